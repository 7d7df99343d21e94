test "only a pull toward the other side of the parent folds a branch" {
  rig = Rig.of(10, [(0, 14), (1, 14)])
  expect [3.0, -2.0, -8.0, -30.0].map(steps => amount_for(rig, 1, steps)) == [0.0, 0.25, 1.0, 1.0]
  expect amount_for(rig, 2, each(-2.0, 2.0)) == 0.5
}

test "halfway through, the branch is level with its pivot" {
  expect heights(Rig.of(10, [(0, 14), (1, 17), (0, 7)]), 1, 0.5) == [10.0, 10.0, 10.0, 7.0]
}

test "a branch can't be dragged into the ground" {
  expect heights(Rig.of(5, [(0, 9), (1, 13)]), 1, 1.0) == [5.0, 3.0, 1.0]
}
