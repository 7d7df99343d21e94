fn chain() -> Rig { Rig.of(6, [(0, 9), (1, 13), (0, 8)]) }

test "only swings that were made are counted" {
  var flight = Flight(chain())
  expect flight.make(:swing(1)) fails :would_ground(2)
  flight.make(:swing(2))
  flight.make(:retie(3, 1))
  flight.make(:swing(3))
  expect flight.swings() == 2
  expect flight.stages().map(stage => copy stage.heights)
    == [[6, 9, 13, 8], [6, 9, 5, 8], [6, 9, 5, 8], [6, 9, 5, 10]]
}

test "there's one retie, and a bad knot doesn't use it up" {
  var flight = Flight(chain())
  expect flight.make(:retie(1, 2)) fails :bad_knot
  expect flight.has_spare()
  flight.make(:retie(2, 0))
  expect flight.make(:retie(2, 1)) fails :no_spare
}

type Kite = Int where 0 <= it <= 3

test "the last stage is where the kites are" (attempts: List<(Kite, Kite?)>) {
  var flight = Flight(chain())
  for (kite, parent) in attempts {
    move: Move = if parent is some(other) { :retie(kite, other) } else { :swing(kite) }
    flight.make(move) catch _ { continue }
  }

  expect flight.stages().last() == flight.rig
}
