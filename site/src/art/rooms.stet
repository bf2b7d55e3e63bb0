// The places where the story is told. Each is a strip along the bottom of the canvas, with its
// origin at the strip's top left, and its wall goes on up behind the memory.
import ../rules/occasion { Occasion }
import ./brush { Brush, scatter }
import ./cake
import ./furniture { counter, flowers, lamp, wall, window }

// `people` is called between the background and the furniture that stands in front of them.
pub fn draw(brush: Brush, occasion: Occasion, time: F64, people: fn()) {
  match occasion {
    :tent => draw_tent(brush, people)
    :date => draw_restaurant(brush, time, people)
    :interview => draw_office(brush, people)
    :wedding => draw_wedding(brush, time, people)
    :bedtime => draw_bedroom(brush, people)
    :drive => draw_car(brush, time, people)
    :farewell => draw_party(brush, time, people)
    :hospital => draw_ward(brush, time, people)
  }
}

fn draw_tent(brush: Brush, people: fn()) {
  wall(brush, "#1b2748")
  for i in 0..70 {
    brush.disc(scatter(i, 40) * 960.0, scatter(i, 41) * 680.0 - 470.0, 1.3, "#e8ecff")
  }

  brush.shape("M40 250 L400 -120 H560 L920 250Z", "#5c4426")
  brush.shape("M130 250 L420 -120 H540 L830 250Z", "#8f6a30")
  brush.line("M230 55 L0 190 M730 55 L960 190", "#b9a98a", 1.5)
  brush.glow(480.0, 130.0, 250.0, "#ffdf8a")
  people()
  brush.shape("M220 250 q10 -62 130 -56 t112 56Z", "#35597e")
  brush.shape("M500 250 q0 -62 116 -56 t126 56Z", "#8c3b3b")
  brush.shape("M468 196 L408 -30 H552 L492 196Z", "#fff3c028")
  brush.shape("M466 196 h28 l-6 14 v40 h-16 v-40Z", "#c9ccd2")
}

fn draw_restaurant(brush: Brush, time: F64, people: fn()) {
  wall(brush, "#5a2234")
  brush.box(0.0, 170.0, 960.0, 80.0, "#38161f")
  window(brush, 60.0, "#1d2446")
  counter(brush, 785.0, 895.0, "#6e3a30")
  lamp(brush, 840.0)
  brush.glow(480.0, 140.0, 190.0 + (time * 7.0).sin() * 5.0, "#ffb864")
  people()
  counter(brush, 240.0, 720.0, "#f3e6d6")
  brush.line("M480 204 V158", "#fff6dd", 9.0)
  brush.oval(480.0 + (time * 6.0).sin(), 143.0, 4.5, 9.0, "#ffe58a")
  for x in [432, 528] {
    brush.line("M{x} 184 v20 m-9 0 h18", "#cbb9b4", 2.0)
    brush.shape("M{x - 11} 166 h22 q0 20 -11 20 t-11 -20Z", "#8a1230")
  }
}

fn draw_office(brush: Brush, people: fn()) {
  wall(brush, "#6c8582")
  window(brush, 750.0, "#c8e2ea")
  for i in 0..6 {
    brush.box(750.0, 38.0 + F64(i) * 11.0, 140.0, 6.0, "#e9e6d6")
  }

  for i in 0..3 {
    brush.box(90.0, 70.0 + F64(i) * 61.0, 110.0, 58.0, "#43585a")
    brush.line("M132 {94 + i * 61} h26", "#c4cbc4", 4.0)
  }

  furniture.clock(brush, 480.0, 66.0)
  people()
  counter(brush, 450.0, 860.0, "#7a5236")
  for i in 0..4 {
    brush.box(730.0 + scatter(i, 42) * 9.0, 194.0 - F64(i) * 7.0, 76.0, 5.5, "#f4efe0")
  }

  brush.shape("M484 202 l8 -22 h34 l8 22Z M480 178 q29 -20 58 0 h-14 q-15 -6 -30 0Z", "#24222a")
}

fn draw_wedding(brush: Brush, time: F64, people: fn()) {
  wall(brush, "#96606e")
  for i in 0..24 {
    (x, y) = (F64(i) * 40.0 + 20.0, 12.0 + (F64(i) * 0.52).sin().abs() * 30.0)
    brush.glow(x, y, 30.0 + (time * 2.0 + F64(i)).sin() * 5.0, "#ffe3a0")
    brush.disc(x, y, 4.0, "#fff8dc")
  }

  people()
  counter(brush, 60.0, 900.0, "#fbf3ea")
  brush.at(480.0, 204.0, () => cake.draw_whole(brush), scale: 1.5)
  for x in [105.0, 745.0, 845.0] { flowers(brush, x, "#fff4f0") }
}

fn draw_bedroom(brush: Brush, people: fn()) {
  wall(brush, "#34396e")
  window(brush, 80.0, "#161c40")
  brush.shape("M120 48 a18 18 0 1 0 16 26 a15 15 0 0 1 -16 -26Z", "#fbf0c4")
  lamp(brush, 840.0)
  counter(brush, 780.0, 900.0, "#8a6244")
  furniture.bed(brush, "#a87850", "#d9788a", people)
  for i in 0..12 {
    brush.disc(510.0 + F64(i) * 19.0, 224.0 + F64(i % 2) * 16.0, 4.0, "#fbe2b4")
  }
}

fn draw_car(brush: Brush, time: F64, people: fn()) {
  wall(brush, "#18222e")
  for i in 0..8 {
    far = (time * 0.12 + F64(i) / 8.0).floor_mod(1.0)
    x = 480.0 + (if i % 2 == 0 { 1.0 } else { -1.0 }) * (560.0 - far * 380.0)
    brush.glow(x, 50.0 + far * 70.0, 80.0 - far * 55.0, "#ffb54e")
  }

  windshield = "M190 220 L250 40 Q480 14 710 40 L770 220Z"
  brush.shape(windshield, "#2f4356")
  brush.line("M350 150 v60 M610 150 v60", "#1f2a38", 124.0)
  people()
  brush.ring(350.0, 222.0, 54.0, "#14161c", 10.0)
  for i in 0..40 {
    y = 40.0 + (scatter(i, 43) + time * 0.1).floor_mod(1.0) * 175.0
    brush.oval(250.0 + scatter(i, 44) * 460.0, y, 1.3, 3.0, "#cfe6ff70")
  }

  brush.line(windshield, "#7d2f32", 14.0)
  for x in [300.0, 560.0] {
    brush.at(
      x,
      220.0,
      () => brush.line("M0 0 H95", "#101218", 4.0),
      turn: (time * 1.6).cos() * 0.7 - 0.8,
    )
  }

  brush.shape("M140 250 Q150 216 190 214 H770 Q810 216 820 250Z", "#93393a")
}

fn draw_party(brush: Brush, time: F64, people: fn()) {
  wall(brush, "#356468")
  for i, color in ["#e06a58", "#f2c35b", "#9fc7e8", "#e9a4c4"] {
    (x, y) = (750.0 + F64(i) * 42.0, 62.0 + F64(i % 2) * 26.0 + (time + F64(i)).sin() * 4.0)
    brush.line("M{x} {y} L812 200", "#e9e6d6", 1.0)
    brush.oval(x, y, 24.0, 30.0, color)
  }

  people()
  counter(brush, 60.0, 900.0, "#e4e0d0")
  brush.shape("M426 204 q20 -8 20 -40 a34 34 0 0 1 68 0 q0 32 20 40Z", "#c79a3e")
  furniture.clock(brush, 480.0, 166.0)
  flowers(brush, 105.0, "#f2c35b")
}

fn draw_ward(brush: Brush, time: F64, people: fn()) {
  wall(brush, "#3f5666")
  brush.glow(610.0, 60.0, 240.0, "#f6e2b4")
  brush.line("M840 130 V250", "#9aa8b0", 5.0)
  brush.box(785.0, 66.0, 110.0, 70.0, "#b5c0c4")
  brush.box(792.0, 73.0, 96.0, 56.0, "#0f1f22")
  brush.inside("M792 73 h{(time * 30.0 + 90.0).floor_mod(96.0)} v56 H792Z", () => {
    brush.line("M792 104 h30 l5 -20 l7 34 l5 -14 h49", "#7ee8b0", 2.0)
  })

  furniture.bed(brush, "#9aa8b0", "#b4d0d4", people)
}

pub fn draw_parlor(brush: Brush, time: F64, people: fn()) {
  wall(brush, "#80604a")
  brush.glow(830.0, 90.0, 300.0, "#ffe2a8")
  window(brush, 760.0, "#fbe6b8")
  counter(brush, 70.0, 190.0, "#5c3e2c")
  flowers(brush, 130.0, "#f4e6f2")
  brush.line("M350 130 V250 M610 130 V250", "#58323a", 156.0)
  people()
  counter(brush, 240.0, 720.0, "#efe4d2")
  brush.at(480.0, 206.0, () => cake.draw_whole(brush))
  for x in [400.0, 560.0] {
    brush.shape("M{x - 14.0} 184 h28 q0 22 -14 22 t-14 -22Z", "#6f9cc4")
    brush.line("M{x} 176 q{(time * 1.5 + x).sin() * 8.0} -8 0 -16 t0 -16", "#ffffff60", 2.5)
  }
}
