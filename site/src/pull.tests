// The kites after the white one are four steps below it, four above it and level with it.
const sky = Rig.of(10, [(0, 6), (0, 14), (0, 10)])

fn asks(kite: Int, pulls: [F64]) -> List<Bool> {
  pulls.map(pulled => asks_for_swing(sky, kite, pulled, 100.0))
}

test "a pull asks for a swing from the pixel that's nearest to the parent's height" {
  expect asks(1, [-900.0, 399.0, 399.5, 900.0]) == [false, false, true, true]
  expect asks(2, [900.0, -399.0, -399.5, -900.0]) == [false, false, true, true]
}

test "a kite that's level with its parent takes a step and a third, either way" {
  expect asks(3, [-136.0, -135.0, 0.0, 135.0, 136.0]) == [true, false, false, false, true]
}
