// The whole afternoon, as one story has it.
import ./blend { Blend }
import ./brush { Brush }
import ./cake
import ./meadow
import ./motives
import ./picnickers

pub fn draw(brush: Brush, blend: Blend, time: F64) {
  meadow.draw(brush, blend, time)
  draw_blanket(brush)
  motives.draw(brush, blend, time)
  cake.draw(brush, blend, time)
  picnickers.draw(brush, blend, time)
  meadow.draw_weather(brush, blend, time)
}

fn draw_blanket(brush: Brush) {
  cloth = "M596 340 H790 L810 398 H562Z"
  brush.shape(cloth, "#fbf3df")
  brush.inside(cloth, () => {
    for i in 0..7 {
      brush.line("M{604 + i * 30} 338 L{574 + i * 38} 400", "#d9503f70", 15.0)
    }

    for i in 0..3 { brush.line("M560 {348 + i * 20} H810", "#d9503f70", 9.0) }
  })

  // The cake stand is empty in every version.
  brush.shape("M602 380 q12 -4 12 -16 h6 q0 12 12 16Z", "#c9d3d8")
  brush.oval(617.0, 362.0, 28.0, 6.5, "#aab8c0")
  brush.oval(617.0, 360.0, 28.0, 6.0, "#ffffff")
  brush.line("M733 350 q17 -32 34 0", "#8a6238", 3.5)
  brush.shape("M726 348 h48 l-5 28 h-38Z", "#b98a4e")
  brush.line("M729 357 h42 M731 367 h38", "#8a6238", 1.5)
}
