test "a list that's empty is left out, with its word" {
  expect describe(1, [6, 10, 13, 17], some([6, 10, 13])) == "1 swing. C major 7. Extra B4."
  expect describe(2, [6, 13, 6], some([6, 10, 13])) == "2 swings. C open fifth. Missing E4."
}

test "notes are listed once each and from the lowest up, whichever kites hum them" {
  expect describe(0, [18, 9, 13, 18], some([6, 10, 13]))
    == "0 swings. C minor. Missing C4, E4. Extra E♭4, C5."
  expect describe(0, [18, 9, 13, 18], none) == "0 swings. C minor. E♭4, G4, C5."
}

test "a chord that has no name goes by its letters" {
  expect describe(1, [13, 9, 12], some([13, 17, 20]))
    == "1 swing. E♭ F♯ G. Missing B4, D5. Extra E♭4, F♯4."
}
