// One attempt at a puzzle: where the kites began, the moves so far, and where they are now.
import ./rig { Move, Refusal, Rig }

pub type Flight { pub readonly start: Rig, pub readonly rig: Rig, pub readonly moves: List<Move> }
  // The kites are where the moves lead from the start.
  claim @start.leads_to(@moves, @rig)
  // There's one spare move.
  claim @moves.count(move => move is :retie(_, _)) <= 1
  // No kite is ever gained or lost.
  claim @rig.size() == @start.size()

pub fn Flight.new(take start: Rig) -> Flight {
  claim result.start == old start and result.rig == old start and result.moves.is_empty()

  Flight { start: copy start, rig: start, moves: [] }
}

pub fn swings_in(moves: [Move]) -> Int { moves.count(move => move is :swing(_)) }

pub fn Flight.swings(self) -> Int {
  claim result == @moves.size - reties_in(@moves)

  swings_in(@moves)
}

pub fn Flight.has_spare(self) -> Bool {
  claim result == every move in @moves { move is :swing(_) }

  @moves.count(move => move is :retie(_, _)) == 0
}

pub spec fn reties_in(moves: [Move]) -> Int { moves.count(move => move is :retie(_, _)) }

// Whether the player may go on with these moves, and they'd leave the kites as they are in `end`.
pub spec fn Flight.can_go(self, moves: [Move], end: Rig) -> Bool {
  @rig.leads_to(moves, end) and reties_in(@moves) + reties_in(moves) <= 1
}

pub fn Flight.make(edit self, move: Move) {
  spec before = old self
  claim @start == before.start

  // A move that's refused costs nothing, and a retie isn't counted as a swing.
  claim if fails { identical(self, before) } else { @moves == before.moves + [move] }
  claim if succeeds {
    @swings() == before.swings() + (if move is :swing(_) { 1 } else { 0 })
  }

  // Apart from a second retie, a flight allows just what its rig does, with the same outcome.
  claim succeeds
    == (before.rig.after(move) is not none and (move is :swing(_) or before.has_spare()))
  claim if succeeds { before.rig.after(move) == @rig }

  // The player is told the truth about a swing that's refused.
  claim if fails reason {
    if move is :swing(head) { before.rig.is_reason_to_refuse(head, reason) }
  }

  if move is :retie(_, _) and not @has_spare() { fail Refusal.no_spare }
  @rig.make(move)
  @moves.push(move)
}

// The kites at the start and after each move.
pub fn Flight.stages(self) -> List<Rig> {
  claim result.size == @moves.size + 1 and result[0] == @start and result[@moves.size] == @rig
  claim every i, move in @moves { result[i].becomes(move, result[i + 1]) }

  var rig = @start
  var stages: List<Rig> = [rig]
  for made, move in @moves {
    invariant stages.size == made + 1 and stages[0] == @start and stages[made] == rig
    invariant every end: Rig {
      if @start.leads_to(@moves[..made], end) { end == rig }
    }

    rig = rig.after(move) else panic("a move that was made is now refused")
    stages.push(rig)
  }

  stages
}
