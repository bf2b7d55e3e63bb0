// The cake, and the three things that may have become of it.
import ./blend { Blend }
import ./brush { Brush, scatter }
import ./person { icing_color }

const sponge = "#f3d28c"
const cream = "#fff7ec"

pub fn draw(brush: Brush, blend: Blend, time: F64) {
  brush.faded(blend.share(:deed, :raw), () => brush.at(112.0, 380.0, () => draw_sunk(brush, time)))
  brush.at(272.0, 396.0, () => {
    brush.faded(blend.share(:deed, :smoothed), () => draw_dropped(brush))
    brush.faded(blend.share(:deed, :polished), () => draw_chipped(brush))
  })
}

pub fn draw_whole(brush: Brush) {
  brush.shape("M-34 0 V-34 q0 -6 6 -6 H28 q6 0 6 6 V0Z", icing_color)
  brush.shape("M-34 -30 v-4 q0 -6 6 -6 H28 q6 0 6 6 v4 {"q-8.5 11 -17 0 ".repeat(4)}Z", cream)
  for i in 0..5 {
    x = F64(i) * 12.0 - 24.0
    brush.line("M{x} -41 v-12", if i % 2 == 0 { "#3f84a8" } else { "#d9503f" }, 3.0)
    brush.disc(x * 1.1, -7.0, 2.5, "#d23f5a")
  }
}

fn draw_sunk(brush: Brush, time: F64) {
  for i in 0..3 {
    spread = (time * 0.3 + F64(i) / 3.0).floor_mod(1.0)
    brush.faded(
      0.4 - spread * 0.4,
      () => brush.oval(0.0, 0.0, 40.0 + spread * 60.0, 9.0 + spread * 17.0, cream),
    )
  }

  brush.inside("M-90 -90 H90 V-4 Q0 12 -90 -4Z", () => {
    brush.at(-4.0, 8.0 + (time * 1.6).sin() * 2.5, () => draw_whole(brush), scale: 1.15, turn: 0.26)
  })

  for i in 0..5 {
    brush.oval(scatter(i, 20) * 150.0 - 80.0, 16.0 + scatter(i, 21) * 40.0, 7.0, 2.5, icing_color)
  }
}

fn draw_dropped(brush: Brush) {
  brush.shape(
    "M-42 0 q-6 -12 12 -13 q2 -22 22 -19 q14 -10 24 6 q18 0 17 15 q18 6 6 14 q-40 12 -81 -3Z",
    icing_color,
  )
  brush.shape("M-22 -12 l8 -16 l16 7 l-3 13Z M10 -6 l7 -15 l13 13Z", sponge)
  brush.line("M-28 -14 l-10 -9 M22 -24 l6 -11 M-18 14 l12 3", "#3f84a8", 3.0)
  brush.at(6.0, -35.0, () => brush.oval(0.0, 0.0, 34.0, 5.0, cream), turn: 0.3)
  for i in 0..8 {
    brush.disc(scatter(i, 22) * 80.0 - 34.0, 8.0 + scatter(i, 23) * 20.0, 2.5, icing_color)
  }
}

fn draw_chipped(brush: Brush) {
  brush.shape("M-32 4 Q-24 -8 -25 -30 H25 Q24 -8 32 4Z", "#70513a")
  brush.oval(0.0, -31.0, 44.0, 6.0, cream)
  brush.at(0.0, -32.0, () => {
    draw_whole(brush)
    brush.shape("M34 -18 l-9 6 l3 5 l-4 7 H34Z", sponge)
    for i in 0..5 { brush.oval(F64(i) * 12.0 - 24.0, -59.0, 2.5, 4.5, "#ffdf6b") }
  })

  brush.shape("M30 12 l8 -11 l7 12Z", icing_color)
}
