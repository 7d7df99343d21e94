test "only a pull toward the other side of the parent folds a branch" {
  rig = Rig.of(10, [(0, 14), (1, 14)])
  expect [3.0, -2.0, -8.0, -30.0].map(steps => amount_for(rig, 1, steps)) == [0.0, 0.25, 1.0, 1.0]
  expect amount_for(rig, 2, each(-2.0, 2.0)) == 0.5
}

test "halfway through, the branch is level with its pivot" {
  expect heights(Rig.of(10, [(0, 14), (1, 17), (0, 7)]), 1, 0.5) == [10.0, 10.0, 10.0, 7.0]
}

test "a branch can't be dragged into the ground" {
  expect heights(Rig.of(5, [(0, 9), (1, 13)]), 1, 1.0) == [5.0, 3.0, 1.0]
}

type Low = Int where 1 <= it <= 30
type Swung = Int where 1 <= it <= 3

test "no drag takes a kite under the lowest step, and a whole one ends where the swing does" (
  start: [Low; 4],
  head: Swung,
  part: u8,
) {
  rig = Rig.of(start[0], [(0, start[1]), (1, start[2]), (2, start[3])])
  expect heights(rig, head, F64(part) / 255.0).all(height => height > 0.999)
  if rig.after(:swing(head)) is some(swung) {
    expect heights(rig, head, 1.0) == swung.heights.map(height => F64(height))
  }
}
