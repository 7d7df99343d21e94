// 10 ─ 14 ─ 17
//   \    \
//    7    12
fn forked() -> Rig { Rig.of(10, [(0, 14), (1, 17), (1, 12), (0, 7)]) }

test "a swing mirrors the kite and all beyond it about its parent, and no others" {
  var rig = forked()
  rig.swing(1)
  expect rig.heights == [10, 6, 3, 8, 7]
  rig.swing(2)
  expect rig.heights == [10, 6, 9, 8, 7]
}

test "a kite may swing down to the lowest step, but not to the ground" {
  expect Rig.of(5, [(0, 9)]).after(:swing(1))?.heights == [5, 1]
  expect Rig.of(5, [(0, 10)]).after(:swing(1)) is none
}

test "a swing is refused if it would ground a kite further along, and says which" {
  var rig = Rig.of(6, [(0, 9), (1, 13)])
  expect rig.swing(1) fails :would_ground(2)
  expect rig.heights == [6, 9, 13]
}

test "the lead kite and kites that aren't there can't swing" {
  var rig = forked()
  expect rig.swing(each(-1, 0, 5)) fails :no_parent
}

test "a kite that's level with its parent stays put, and its branch still flips" {
  expect Rig.of(8, [(0, 8), (1, 11)]).after(:swing(1))?.heights == [8, 8, 5]
}

test "a retie moves no kite, and the branch then swings about its new parent" {
  var rig = forked()
  rig.retie(4, 1)
  expect rig.heights == [10, 14, 17, 12, 7]
  rig.swing(4)
  expect rig.heights == [10, 14, 17, 12, 21]
}

test "a branch can't be retied to one of its own kites" {
  var rig = forked()
  expect rig.retie(1, 2) fails :bad_knot
}
