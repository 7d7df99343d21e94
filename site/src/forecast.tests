test "a forecast has the kite's new height, and those of all the kites beyond it" {
  rig = Rig.of(10, [(0, 14), (1, 17), (0, 7), (2, 12)])
  expect forecast_of(rig, 1)
    == :swings_to(6, [Landing { kite: 2, height: 3 }, Landing { kite: 4, height: 8 }])
  expect forecast_of(rig, 3) == :swings_to(13, [])
}

test "a kite beyond it is listed even if it has a lower number, or would stay where it is" {
  var rig = Rig.of(10, [(0, 10), (0, 13)])
  rig.retie(1, 2)
  expect forecast_of(rig, 2) == :swings_to(7, [Landing { kite: 1, height: 10 }])
}

test "of two kites that would come down, it names the one that the refusal does" {
  var rig = Rig.of(5, [(0, 12), (0, 11)])
  expect forecast_of(rig, 2) == :would_ground(2)
  rig.retie(1, 2)
  expect forecast_of(rig, 2) == :would_ground(1)
  expect rig.swing(2) fails :would_ground(1)
}
