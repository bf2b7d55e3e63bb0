// The canvas, and the loop that keeps it painted.
import browser
import ../art/brush { Brush }
import ../art/slice
import ../art/theater { Theater }
import ../script/wording
import ../session

fn animate(canvas: HTMLCanvasElement) {
  brush = Brush { pen: canvas.get_context("2d") else return }
  var scene = Theater(session.game, session.shown)
  var last_frame = await Window.next_frame()
  loop {
    now = await Window.next_frame()
    is_still = Window.matches_media("(prefers-reduced-motion: reduce)")
    (step, time) = if is_still { (10.0, 0.0) } else { ((now - last_frame) / 700.0, now / 1000.0) }
    last_frame = now
    scene.follow(session.game, session.shown, step)
    fit_to_screen(canvas, brush)
    scene.draw(brush, session.game, session.ring, time)
  }
}

// Gives the canvas a pixel for each of the screen's, and scales the brush to match.
fn fit_to_screen(canvas: HTMLCanvasElement, brush: Brush) {
  width = (F64(canvas.client_width) * window.device_pixel_ratio).to_int_clamped(4, 2400)
  if canvas.width != width {
    canvas.width = width
    canvas.height = width * 3 / 4
  }

  scale = F64(width) / theater.width
  brush.pen.set_transform(scale, 0, 0, scale, 0, 0)
}

fn point_at_pearl(event: PointerEvent) {
  if session.stage != :sliced { return }
  scale = theater.width / event.width
  session.look_at(slice.ring_at(event.x * scale, event.y * scale) else return)
}

pub view Picture() {
  <canvas
    width="960"
    height="720"
    role="img"
    aria-label="A drawing of this story: {wording.in_full(session.shown)}"
    class.sliced={session.stage == :sliced}
    on.pointerdown={point_at_pearl(event)}
    on.pointermove={point_at_pearl(event)}
    on.mount={await animate(element)}
  ></canvas>
}
