// The game that's being played. It's kept in the browser, and is the same in every tab.
import storage
import ./rules/game { Game, Move }
import ./rules/pearl { Ring }

live saved = storage.slot("pearl", Game())

// The layer of the sliced pearl that's being looked at.
pub var ring = Ring.skin

pub live game = @saved.value
pub live life = @game.life
pub live stage = @game.stage
pub live occasion = @game.occasion()

// The story that's drawn on the canvas and written beneath it.
pub live shown = @game.shown(@ring)

pub fn look_at(chosen: Ring) { @ring = chosen }

// `seen` is the game that the player was asked about.
pub fn start_over(seen: Game) {
  save_over(seen, Game())
  @ring = :skin
}

pub fn play(move: Move) {
  var next = copy @game
  next.play(move)
  save_over(@game, next)
}

// A tab that was frozen may have missed another's moves. Its button was meant for the game that the
// player had seen, so if that's no longer the one that's saved, the tab only catches up.
fn save_over(seen: Game, next: Game) {
  @saved.change(it => if it == seen { it = next })
}
