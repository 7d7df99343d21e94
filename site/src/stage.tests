test "a branch stays together, after its parent and after any smaller branch" {
  rig = Rig.of(9, [(0, 9), (1, 9), (0, 9), (1, 9)])
  expect columns_of(rig.ties) == [0, 2, 3, 1, 4]
  expect columns_of(rig.ties.retied(1, 3)) == [0, 2, 3, 1, 4]
  expect columns_of(rig.ties.retied(3, 2)) == [0, 1, 3, 4, 2]
}

type Swung = Int where 1 <= it <= 4

test "no swing takes a kite off the top of the ladder, or changes the ladder" (
  swings: List<Swung>,
) {
  var rig = Rig.of(14, [(0, 9), (1, 2), (2, 6), (0, 20)])
  for kite in swings {
    rig.swing(kite) catch _ { continue }
    expect top_step(rig, [3]) == 31
    expect rig.heights.all(height => height < 31)
  }
}

test "the ladder reaches a target that's above every kite" {
  expect top_step(Rig.of(5, [(0, 7)]), [5, 26]) == 27
}

test "a label leaves its rung only to make room for another" {
  // The rungs are ten apart, and the first is at 312.
  stage = Stage { width: 400.0, height: 374.0, top: 30.0, columns: 5 }
  expect stage.label_ys([], 20.0).is_empty()
  expect stage.label_ys([1, 3, 9], 20.0) == [312.0, 292.0, 232.0]
  expect stage.label_ys([1, 10, 11, 12, 20], 20.0) == [312.0, 232.0, 212.0, 192.0, 122.0]
}
