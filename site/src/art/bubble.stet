// The picnic as it's carried in someone's head. Each telling adds a coat of nacre to its edge, and
// rounds off its corners a little more.
import ./blend { Blend }
import ./brush { Brush }
import ./meadow { height, width }
import ./picnic

const nacre = ["#fdf3ee", "#bba8e0", "#f4fbf6", "#e2a6bc", "#fff8e4", "#94cbd0"]
const coat_width = 2.6

// `openness` is 1 while the afternoon is still happening and has no edge, and 0 afterward.
pub fn draw(brush: Brush, blend: Blend, coats: Int, time: F64, openness: F64 = 0.0) {
  edge = outline(-meadow.headroom * openness, F64(coats) * 19.0 + 4.0)
  for coat in reverse 0..coats {
    brush.line(edge, nacre[coat % nacre.size], 6.0 + F64(coat + 1) * coat_width * 2.0)
  }

  brush.line(edge, "#4a342c", 6.0)
  brush.inside(edge, () => picnic.draw(brush, blend, time))
}

// The beads that lead from a head up to its bubble.
pub fn draw_trail(brush: Brush, x: F64, y: F64) {
  for i in 0..3 {
    step = F64(i)
    brush.disc(x + step * 13.0, y - step * 17.0, 3.5 + step * 2.2, nacre[0])
  }
}

fn outline(top: F64, radius: F64) -> Text {
  turn = "a{radius} {radius} 0 0 1"
  "M{radius} {top} H{width - radius} {turn} {radius} {radius} "
    + "V{height - radius} {turn} {-radius} {radius} H{radius} {turn} {-radius} {-radius} "
    + "V{top + radius} {turn} {radius} {-radius}Z"
}
