test "a kite's reach counts each string on the way to it as going up" {
  rig = Rig.of(14, [(0, 9), (1, 2), (2, 6), (0, 20)])
  expect [0, 1, 2, 3, 4].map(kite => highest_reach(rig, kite)) == [14, 19, 26, 30, 20]
  expect reaches_above(rig, 29) and not reaches_above(rig, 30)
}
