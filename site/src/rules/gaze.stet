// Which ring of the sliced pearl is being looked at. One is held, and pointing previews another.
import ./pearl { Ring }

// A gesture has no ring if the pointer is off the pearl. Choosing an age counts as a press, and so
// does each step of a drag.
pub type Gesture = point(Ring?) | press(Ring?)

pub type Gaze { held: Ring, previewed: Ring? }

pub fn Gaze.new() -> Gaze {
  claim result.held == :skin and result.ring() == :skin

  Gaze { held: :skin, previewed: none }
}

pub fn Gaze.ring(self) -> Ring { @previewed else @held }

pub fn Gaze.follow(edit self, gesture: Gesture) {
  // A press on a ring holds it, and nothing else loses the one that was held.
  claim if gesture is :press(some(ring)) { @held == ring } else { @held == old @held }

  // No earlier preview hides the ring that you've just chosen, or lingers once you're off the
  // pearl.
  claim match gesture {
    :point(some(ring)) | :press(some(ring)) => @ring() == ring
    else => @ring() == @held
  }

  match gesture {
    :point(ring) => @previewed = ring
    :press(ring) => {
      @held = ring else @held
      @previewed = none
    }
  }
}
