// 0 ─ 1 ─ 2 ─ 3
//  \   \
//   5   4
fn forked() -> Ties {
  var ties = Ties()
  for parent in [0, 1, 2, 1, 0] { ties.add(parent) }
  ties
}

fn branch(ties: Ties, head: Int) -> List<Int> {
  List.filled_by(ties.size(), kite => kite).filter(kite => ties.is_in_branch(kite, head))
}

test "a branch is a kite and everything tied beyond it" {
  expect branch(forked(), 0) == [0, 1, 2, 3, 4, 5]
  expect branch(forked(), 1) == [1, 2, 3, 4]
  expect branch(forked(), 2) == [2, 3]
  expect branch(forked(), 5) == [5]
}

test "a retied branch takes its kites with it, even to a kite with a later number" {
  ties = forked().retied(2, 5)
  expect branch(ties, 1) == [1, 4]
  expect branch(ties, 5) == [2, 3, 5]
}

test "a branch can't be tied to itself, to where it is, or to a kite that isn't there" {
  expect [-1, 0, 1, 2, 3, 4, 5, 6].filter(parent => forked().can_retie(2, parent)) == [0, 4, 5]
}

test "the lead kite can't be retied" { expect not forked().can_retie(lead, each(0..6)) }
