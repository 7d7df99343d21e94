import ./model { Model }

test "a kite moves alone, and stops at the ladder's ends" {
  var draft = Draft()
  draft.move(1, -1)
  expect draft.rig.heights == [13, 16, 20]
  draft.move(lead, 99)
  draft.move(2, -99)
  expect draft.rig.heights == [30, 16, 1]
}

test "a new kite is level with its parent, and seven is the most" {
  var draft = Draft()
  for parent in [2, 0, 1, 4] { draft.add(parent) }
  expect Model.of(draft.rig)
    == Model { heights: [13, 17, 20, 20, 13, 17, 13], parents: [0, 0, 1, 2, 0, 1, 4] }
  expect not draft.can_add()
}

test "a removed kite's children go to its parent, even one that has a later color" {
  var draft = Draft.of(Rig.of(6, [(0, 7), (1, 8), (0, 9), (2, 10)]), [3]) else panic("it fits")
  draft.retie(1, 3)
  draft.remove(1)
  expect Model.of(draft.rig) == Model { heights: [6, 8, 9, 10], parents: [0, 2, 0, 1] }
  expect draft.rig.ties.knots.map(knot => knot.depth) == [0, 2, 1, 3] and draft.target == [3]
}

test "white is never removed, and two kites are always left" {
  var draft = Draft()
  expect not draft.can_remove(lead) and draft.can_remove(1)
  draft.remove(1)
  expect not draft.can_remove(1)
}

test "lines are kept in order, and an eighth is refused" {
  var draft = Draft()
  for rung in [30, 9, 1, 12, 10, 11, 2] { draft.toggle(Rung(rung)) }
  expect draft.toggle(5) fails TooManyLines {}
  expect draft.target == [1, 2, 9, 10, 11, 12, 30]
  draft.toggle(10)
  draft.toggle(5)
  expect draft.target == [1, 2, 5, 9, 11, 12, 30]
}

test "only what fits in the workshop makes a draft" {
  pair = Rig.of(30, [(0, 1)])
  expect Draft.of(pair, [30, 1, 1, 1, 1, 1, 1, 1])?.target == some([1, 30])
  expect Draft.of(pair, [31]) is none and Draft.of(pair, [1, 2, 3, 4, 5, 6, 7, 8]) is none
  expect Draft.of(Rig.of(31, [(0, 1)]), []) is none and Draft.of(Rig(5), []) is none
  expect Draft.of(Rig.of(5, List.filled(7, (0, Height(5)))), []) is none
}
