// The place where the picnic happened, and its weather, which follows how the story ends.
import ./blend { Blend }
import ./brush { Brush, scatter }

pub const width = 960.0
pub const height = 470.0

// The sky goes on this far above the picture, for when the afternoon fills the whole canvas.
pub const headroom = 250.0

const bunting_colors = ["#d9503f", "#fbf3df", "#3f84a8", "#f2b93b"]

pub fn draw(brush: Brush, blend: Blend, time: F64) {
  draw_sky(brush, blend, time)
  draw_hills(brush)
  draw_grass(brush, time)
  draw_river(brush, time)
  draw_fence(brush)
  draw_oak(brush, time)
  draw_bunting(brush, time)
}

// This goes over everything else, so that the people stand in the same light as the land.
pub fn draw_weather(brush: Brush, blend: Blend, time: F64) {
  brush.faded(blend.share(:ending, :smoothed), () => {
    brush.wash(width, -headroom, height, "#33456018", "#3a507828")
    for i in 0..110 {
      y = (scatter(i, 1) + time * 0.7).floor_mod(1.0) * (height + headroom) - headroom
      brush.line("M{scatter(i, 2) * 1060.0 - y * 0.2} {y} l-4 20", "#eaf2fa80", 1.4)
    }
  })

  brush.faded(blend.share(:ending, :polished), () => {
    brush.wash(width, -headroom, height, "#ff9a5c10", "#f0783c40")
    for i in 0..16 {
      drift = (time * 0.6 + F64(i)).sin() * 12.0
      brush.glow(
        scatter(i, 3) * width + drift,
        190.0 + scatter(i, 4) * 250.0 - drift,
        9.0,
        "#fff6c2",
      )
    }
  })
}

fn draw_sky(brush: Brush, blend: Blend, time: F64) {
  level = blend.level(:ending)
  brush.wash(width, -headroom, 240.0, "#3f93c6", "#dcefe8")
  brush.faded(level, () => brush.wash(width, -headroom, 240.0, "#5a6880", "#bcc6cb"))
  brush.faded(level - 1.0, () => brush.wash(width, -headroom, 240.0, "#8a56a8", "#ffc98a"))

  sun_y = blend.mix(:ending, 62.0, 110.0, 150.0)
  brush.faded(blend.mix(:ending, 1.0, 0.0, 1.0), () => {
    brush.glow(230.0, sun_y, 190.0, "#fff3c4")
    brush.disc(230.0, sun_y, blend.mix(:ending, 28.0, 34.0, 46.0), "#fffbe6")
  })

  for i in 0..7 {
    x = (F64(i) * 470.0 + time * (3.0 + F64(i % 3))).floor_mod(1300.0) - 170.0
    brush.at(
      x,
      95.0 - F64(i) * 44.0,
      () => {
        cloud = "M-80 0 a22 22 0 0 1 28 -22 a36 36 0 0 1 68 -10 a26 26 0 0 1 42 14 q22 0 24 18Z"
        brush.faded(blend.mix(:ending, 0.85, 0.0, 0.4), () => brush.shape(cloud, "#fffaf0"))
        brush.faded(blend.share(:ending, :smoothed), () => brush.shape(cloud, "#6b778c"))
      },
      scale: (0.7 + scatter(i, 5) * 0.5) * blend.mix(:ending, 1.0, 2.0, 1.0),
    )
  }
}

fn draw_hills(brush: Brush) {
  brush.shape("M0 160 Q90 128 220 172 T470 160 T720 150 T960 160 V260 H0Z", "#8fb5a6")
  for i in 0..22 {
    x = scatter(i, 6) * width
    brush.oval(x, 200.0, 13.0 + scatter(i, 7) * 12.0, 14.0 + scatter(i, 8) * 18.0, "#6a9a84")
  }

  brush.shape("M0 196 Q150 210 330 198 T660 196 T960 190 V270 H0Z", "#a9c279")
  brush.shape("M0 236 Q240 214 480 228 T960 222 V470 H0Z", "#93b562")
  brush.shape("M0 300 Q300 270 560 292 T960 280 V470 H0Z", "#7fa856")
  brush.shape("M0 400 Q320 356 600 380 T960 368 V470 H0Z", "#6b994c")
}

fn draw_grass(brush: Brush, time: F64) {
  for i in 0..90 {
    (x, nearness) = (scatter(i, 9) * width, scatter(i, 10))
    (y, size) = (245.0 + nearness * 225.0, 4.0 + nearness * 7.0)
    sway = (time * 1.3 + x * 0.02).sin() * 2.0
    brush.line("M{x - 4.0 + sway} {y - size} L{x} {y} l{3.0 + sway} {-size}", "#4c7c3e90", 1.5)
    if i % 3 == 0 { brush.disc(x + 3.0 + sway, y - size, size * 0.28, "#fdf6dc") }
  }
}

fn draw_river(brush: Brush, time: F64) {
  water = "M168 204 C120 226 90 236 -10 268 V480 H214 C250 410 226 350 190 310 S130 240 186 204Z"
  brush.line(water, "#d3cd98", 7.0)
  brush.inside(water, () => {
    brush.wash(260.0, 200.0, height, "#a6d3d8", "#2f7597")
    for i in 0..26 {
      along = (scatter(i, 11) + time * 0.02).floor_mod(1.0)
      ripple = "M{scatter(i, 12) * 220.0} {200.0 + along * 275.0} h{6.0 + along * 26.0}"
      brush.line(ripple, "#ffffff58", 2.0)
    }
  })

  for i in 0..7 {
    (x, top) = (14.0 + F64(i) * 9.0, 222.0 - F64(i) * 3.0 + scatter(i, 13) * 14.0)
    brush.line("M{x} {262.0 - F64(i) * 3.0} V{top}", "#55803f", 1.5)
    brush.line("M{x} {top} v8", "#7a5335", 4.0)
  }
}

fn draw_fence(brush: Brush) {
  brush.line("M270 212 H560 M270 226 H560", "#b79b74", 4.0)
  for i in 0..7 { brush.line("M{278 + i * 46} 204 v34", "#9c805c", 5.0) }
}

fn draw_oak(brush: Brush, time: F64) {
  brush.oval(860.0, 326.0, 130.0, 16.0, "#2c502830")
  brush.shape(
    "M838 326 Q866 290 858 170 L790 70 l18 -12 L868 130 L880 20 h26 L908 150 Q902 290 932 326Z",
    "#654833",
  )
  brush.line("M880 300 q4 -50 -2 -96 M894 250 v-80", "#4e3626", 2.5)
  for tier, color in ["#2f5c41", "#40744a", "#5b8f52"] {
    for i in 0..16 {
      (angle, reach) = (F64(i) * 2.4 + F64(tier), (F64(i) / 16.0).sqrt())
      x = 872.0 + angle.cos() * reach * 165.0 + (time * 0.8 + angle).sin() * 2.0
      y = -6.0 + angle.sin() * reach * 92.0 - F64(tier) * 12.0
      brush.disc(x, y, 56.0 - F64(tier) * 15.0, color)
    }
  }
}

fn draw_bunting(brush: Brush, time: F64) {
  brush.line("M590 110 V284", "#e9ddc0", 4.0)
  brush.line("M590 114 Q725 174 860 134", "#fbf3df", 1.5)
  for i in 0..10 {
    along = (F64(i) + 0.5) / 10.0
    brush.at(
      590.0 + along * 270.0,
      114.0 + along * (120.0 - 100.0 * along),
      () => {
        brush.shape("M-10 0 H10 L0 22Z", bunting_colors[i % bunting_colors.size])
      },
      turn: 0.4 - along * 0.7 + (time * 2.0 + F64(i)).sin() * 0.08,
    )
  }
}
