test "a string with nothing in its way hangs only a little" {
  expect sag_of(Rig.of(10, [(0, 17), (0, 10)]), [0, 1, 2], each(1, 2)) == 0.4
}

test "a string dips under a kite that's in line with it" {
  expect sag_of(Rig.of(10, [(0, 12), (0, 14)]), [0, 1, 2], 2) == 2.0
}

test "near the ground, it arches over instead" {
  expect sag_of(Rig.of(1, [(0, 2), (0, 3)]), [0, 1, 2], 2) == -2.2
}
