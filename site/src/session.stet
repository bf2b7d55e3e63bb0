// The game that's being played. It's kept in the browser, and is the same in every tab.
import storage
import ./rules/game { Game, Move }

live saved = storage.slot("pearl", Game())

pub live game = @saved.value
pub live life = @game.life
pub live stage = @game.stage
pub live occasion = @game.occasion()

// The story that's drawn on the canvas and written beneath it.
pub live shown = match @stage {
  :composing(draft) | :challenged(draft) => draft
  :comparing(detail) => @life.memory().corrected_through(detail)
  else => @life.memory()
}

pub fn play(move: Move) { @saved.change(it => it.play(move)) }
