// The canvas, and the loop that keeps it painted.
import browser
import ../art/blend { Blend }
import ../art/brush { Brush }
import ../art/meadow
import ../art/picnic
import ../rules/story { original }

fn animate(canvas: HTMLCanvasElement) {
  brush = Brush { pen: canvas.get_context("2d") else return }
  loop {
    now = await Window.next_frame()
    brush.at(0.0, meadow.headroom, () => picnic.draw(brush, Blend(original), now / 1000.0))
  }
}

pub view Picture() {
  <canvas
    width="960"
    height="720"
    role="img"
    aria-label="The picnic"
    on.mount={await animate(element)}
  ></canvas>
}
