// The game that's being played. It's kept in the browser, and is the same in every tab.
import storage
import ./rules/game { Game, Move }
import ./rules/gaze { Gaze, Gesture }

const save_key = "pearl"

live slot = storage.slot(save_key, Game(), on.outside_change: reset_gaze())

var gaze = Gaze()

// The layer of the sliced pearl that's being looked at.
pub live ring = @gaze.ring()

// This is none while there's a save that can't be read.
pub live saved: Game? = if @slot.is_unreadable { none } else { @slot.value }

pub live game = @saved else Game()
pub live life = @game.life
pub live stage = @game.stage
pub live occasion = @game.occasion()

// The story that's drawn on the canvas and written beneath it.
pub live shown = @game.shown(@ring)

pub fn look(gesture: Gesture) {
  claim never uses Storage.set

  @gaze.follow(gesture)
}

fn reset_gaze() { @gaze = Gaze() }

// `seen` is what was saved when the player was asked.
pub fn start_over(seen: Game?) {
  save_over(seen, Game())
  reset_gaze()
}

pub fn play(move: Move) {
  seen = @saved else return
  var next = copy seen
  next.play(move)
  save_over(seen, next)
}

// A tab that was frozen may have missed another's moves. Its button was meant for the game that the
// player had seen, so if that's no longer the one that's saved, the tab only catches up.
fn save_over(seen: Game?, next: Game) {
  // The slot's own `change` would write over a save that it can't read.
  @slot.read_again()
  if @saved != seen { return }

  // The slot doesn't write a value that it already holds, and it may hold a new game in place of an
  // unreadable one. So that has to be removed, which also works when storage is full.
  if seen is none { _ = Storage.set(:local, save_key, none) }
  @slot.set(next)
}
