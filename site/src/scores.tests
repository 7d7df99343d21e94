fn flown(number: day.Number, swings: [Int]) -> Flight {
  var flight = Flight(day.puzzle(number).start)
  for kite in swings {
    flight.make(:swing(kite)) catch _ { panic("that swing is refused") }
  }

  flight
}

test "a flight that's unfinished, or is another puzzle's, earns nothing" {
  var scores = Scores()
  scores.record(1, flown(1, [2]))
  scores.record(2, flown(1, [1]))

  // This one sounds the first puzzle's target, but didn't begin where that puzzle does.
  scores.record(1, Flight(flown(1, [1]).rig))
  expect scores == Scores()

  scores.record(1, flown(1, [2, 1, 2]))
  expect [1, 2].map(number => scores.stars(day.Number(number))) == [2, 0]
}

test "a visit starts at the first gap in the results, or at the first puzzle if there's none" {
  var scores = Scores { fewest: Map.of(day.numbers, number => (Int(number), 5)) }
  expect scores.first_unsolved() == 1
  scores.fewest.retain((number, _) => number != 7 and number != 12)
  expect scores.first_unsolved() == 7
}
