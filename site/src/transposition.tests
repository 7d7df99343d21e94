test "the key goes six semitones each way, and no further" {
  expect shifted(0, :up) == 1 and shifted(0, :down) == -1
  expect shifted(5, :up) == 6 and shifted(6, :up) is none and shifted(6, :down) == 5
  expect shifted(-5, :down) == -6 and shifted(-6, :down) is none and shifted(-6, :up) == -5
}

test "a key is named by how far it is from the puzzle's own" {
  expect key_name(2) == "Key +2" and key_name(-1) == "Key −1" and key_name(0) == "Original key"
}
