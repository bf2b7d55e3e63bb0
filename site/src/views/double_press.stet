// Going on can scroll the canvas under the second half of a double tap. The page drops a second
// click by itself, but the canvas hears the pointer, so it has to ask here.

// Two presses are one double press if they're this close, in time and on the screen.
const longest_pause_ms = 500.0
const farthest_slip_pixels = 24.0

var last_going_on: PointerEvent? = none

pub fn note_going_on(press: PointerEvent) { @last_going_on = press }

pub fn repeats_going_on(event: PointerEvent) -> Bool {
  first = @last_going_on else return false
  slip = (event.client_x - first.client_x).hypot(event.client_y - first.client_y)
  event.time_stamp - first.time_stamp < longest_pause_ms and slip < farthest_slip_pixels
}
