// Turns what the player does to a kite into moves.
import ./game
import ./sound

pub fn pick(kite: Int) {
  sound.wake()
  had_spare = game.flight.has_spare()
  game.pick(kite)

  rig = game.flight.rig
  if game.notice is some(:refused(_)) {
    sound.thud()
  } else if had_spare and game.flight.moves.last() is some(:retie(head, parent)) {
    sound.twang(rig.heights[head], rig.heights[parent])
  }
}
