// The canvas, and the loop that keeps it painted.
import browser
import ../art/brush { Brush }
import ../art/slice
import ../art/theater { Theater }
import ../rules/occasion { Occasion }
import ../rules/pearl { Ring }
import ../script/wording
import ../session
import ./double_press

fn animate(canvas: HTMLCanvasElement) {
  brush = Brush { pen: canvas.get_context("2d") else return }
  var scene = Theater(session.game, session.shown)
  var last_frame = await Window.next_frame()
  loop {
    now = await Window.next_frame()
    is_still = Window.matches_media("(prefers-reduced-motion: reduce)")
    (step, time) = if is_still { (10.0, 0.0) } else { ((now - last_frame) / 700.0, now / 1000.0) }
    last_frame = now
    scene.follow(session.game, session.shown, step)
    fit_to_screen(canvas, brush)
    scene.draw(brush, session.game, session.ring, time)
  }
}

// Gives the canvas a pixel for each of the screen's, and scales the brush to match.
fn fit_to_screen(canvas: HTMLCanvasElement, brush: Brush) {
  width = (F64(canvas.client_width) * window.device_pixel_ratio).to_int_clamped(4, 2400)
  if canvas.width != width {
    canvas.width = width
    canvas.height = width * 3 / 4
  }

  scale = F64(width) / theater.width
  brush.pen.set_transform(scale, 0, 0, scale, 0, 0)
}

// The ring at a point of a canvas that's `width` pixels across.
fn ring_under(x: F64, y: F64, width: F64) -> Ring? {
  if session.stage != :sliced { return none }
  scale = theater.width / width
  slice.ring_at(x * scale, y * scale)
}

fn follow_pointer(event: PointerEvent) {
  // Slicing the pearl can scroll it under the second half of a double tap.
  if double_press.repeats_going_on(event) { return }
  ring = ring_under(event.x, event.y, event.width)

  // A finger or a pen that's touching counts as the main button.
  is_down = browser.event_of(event.handle)?.as<MouseEvent>()?.buttons == 1
  session.look(if is_down { :press(ring) } else { :point(ring) })
}

// A finger that lands on the pearl slides over its rings. One that lands beside it can still
// scroll.
fn keep_touches_on_pearl(canvas: HTMLCanvasElement) {
  canvas.on_touchstart(event => {
    box = canvas.get_bounding_client_rect()
    for touch in event.changed_touches {
      ring = ring_under(touch.client_x - box.left, touch.client_y - box.top, box.width)
      if ring is not none { event.prevent_default() }
    }
  }, passive: false)
}

fn cracks_in_words() -> Text {
  cracked = Occasion.all.filter_map(occasion => {
    cracks = pearl.cracks_at(session.life, occasion)
    if cracks.is_empty() { none } else { some("{wording.questions(cracks)} at {occasion.age}") }
  })

  if cracked.is_empty() { return "The pearl has no cracks." }
  "A crack marks each detail told over an unsettled objection: {cracked.join("; ")}."
}

pub view Picture() {
  claim never uses Storage.set

  <canvas
    width="960"
    height="720"
    role="img"
    aria-label="A drawing of this story: {wording.in_full(session.shown)}"
    aria-description={if session.stage == :sliced { some(cracks_in_words()) } else { none }}
    class.sliced={session.stage == :sliced}
    on.pointerdown={follow_pointer(event)}
    on.pointermove={follow_pointer(event)}
    on.pointerleave={session.look(:point(none))}
    on.mount={
      keep_touches_on_pearl(element)
      await animate(element)
    }
  ></canvas>
}
