fn at(x: F64, y: F64) -> PointerEvent { PointerEvent { client_x: x, client_y: y, pressure: 0.5 } }

fn begun() -> Press {
  Press.begun_by(at(0.0, 0.0)) else panic("it's the main button")
}

test "a press is a drag from ten pixels on, even if it comes back" {
  var press = begun()
  expect press.follow(at(7.0, -7.0)) == :ignored and press.is_tap
  expect press.follow(at(6.0, -8.0)) == :pulled(8.0)
  expect press.follow(at(0.0, 1.0)) == :pulled(-1.0)
  expect press.release(at(0.0, 0.0)) and not press.is_tap
  expect press.follow(at(0.0, 50.0)) == :ignored and not press.release(at(0.0, 50.0))
}

test "another button begins no press, and another pointer neither moves nor ends one" {
  expect Press.begun_by(PointerEvent { button: each(1, 2) }) is none
  var press = begun()
  other = PointerEvent { ..at(0.0, 50.0), id: 2 }
  expect press.follow(other) == :ignored and not press.release(other) and press.is_tap
}

test "a loss of pressure is a lost release only for a mouse" {
  var press = begun()
  expect press.follow(PointerEvent { touch: true }) == :ignored
  expect press.follow(PointerEvent { pen: true }) == :ignored
  expect press.follow(PointerEvent {}) == :lost
}

test "a release that's far away is a tap only on what can't be dragged" {
  can_drag = each(true, false)
  var press = begun()
  expect press.release(at(0.0, 50.0), can_drag: can_drag) and press.is_tap == not can_drag
}

test "giving up spoils a tap, unless it's already over" {
  var held = begun(), over = begun()
  expect over.release(at(0.0, 0.0))
  held.give_up()
  over.give_up()
  expect not held.is_tap and not held.release(at(0.0, 0.0)) and over.is_tap
}
