// The pearl, cut in half. It has a wedge for each detail, and each ring of a wedge is as pale as
// that detail was polished.
import math { pi, tau }
import ../rules/feel
import ../rules/life { Life }
import ../rules/occasion { Occasion }
import ../rules/pearl { Ring, rings }
import ../rules/story { Detail, Polish }
import ../script/wording
import ./brush { Brush, scatter }

pub const center_x = 480.0
pub const center_y = 474.0

const core_radius = 42.0
const ring_width = 19.0
const skin_width = 34.0
const wedge = tau / F64(Detail.all.size)
const gold = "#ffc95c"

table color(polish: Polish) -> Str {
  :raw      => "#5e4034"
  :smoothed => "#b892b4"
  :polished => "#ece6f2"
}

table meaning(polish: Polish) -> Str {
  :raw      => "as it happened"
  :smoothed => "smoothed"
  :polished => "polished"
}

fn outer_radius(ring: Ring) -> F64 {
  match ring {
    :core => core_radius
    :telling(occasion) => core_radius + F64(Int(occasion) + 1) * ring_width
    :skin => core_radius + F64(rings.size - 2) * ring_width + skin_width
  }
}

fn inner_radius(ring: Ring) -> F64 {
  match ring {
    :core => 0.0
    :telling(_) => outer_radius(ring) - ring_width
    :skin => outer_radius(ring) - skin_width
  }
}

fn middle_radius(ring: Ring) -> F64 { (inner_radius(ring) + outer_radius(ring)) / 2.0 }

pub fn ring_at(x: F64, y: F64) -> Ring? {
  distance = (x - center_x).hypot(y - center_y)
  rings.first_where(ring => distance < outer_radius(ring))
}

// The wedges go clockwise from the top.
fn start_angle(detail: Detail) -> F64 { F64(Int(detail)) * wedge - pi / 2.0 }

// As `opened` goes from 0 to 1, the uncut half of the pearl slides away.
pub fn draw(brush: Brush, life: Life, chosen: Ring, opened: F64, time: F64) {
  brush.faded(opened, () => draw_legend(brush))
  brush.at(center_x, center_y, () => {
    brush.glow(0.0, 0.0, 420.0, "#8f7cc0")
    for ring in rings.reversed() { draw_ring(brush, life, ring) }
    draw_grit(brush)
    draw_sheen(brush, time)
    for radius in [inner_radius(chosen), outer_radius(chosen)] {
      brush.ring(0.0, 0.0, radius, "#6a4010", 4.5)
      brush.ring(0.0, 0.0, radius, gold, 2.5)
    }

    draw_wedges(brush, life)
    draw_ages(brush)
    for occasion in Occasion.all { draw_beads_and_cracks(brush, life, occasion) }
    brush.faded(
      2.0 - opened * 2.0,
      () => brush.at(opened * 460.0, 0.0, () => draw_whole(brush, life, time)),
    )
  })
}

fn draw_ring(brush: Brush, life: Life, ring: Ring) {
  story = pearl.story_in(life, ring)
  for detail in Detail.all {
    brush.pie(outer_radius(ring), start_angle(detail), wedge, color(story.at(detail)))
  }

  brush.ring(0.0, 0.0, outer_radius(ring) - 3.0, "#ffffff1c", 5.0)
  brush.ring(0.0, 0.0, outer_radius(ring), "#2a1c3460", 1.2)
}

fn draw_grit(brush: Brush) {
  corners = List.filled_by(13, i => {
    (angle, reach) = (F64(i) * tau / 13.0, 25.0 + scatter(i, 50) * 15.0)
    "{angle.cos() * reach} {angle.sin() * reach}"
  })

  brush.shape("M{corners.join(" L")}Z", "#2c1c18")
}

fn outline() -> Text {
  radius = outer_radius(:skin)
  "M{-radius} 0 a1 1 0 0 0 {radius * 2.0} 0 a1 1 0 0 0 {radius * -2.0} 0Z"
}

fn draw_sheen(brush: Brush, time: F64) {
  brush.inside(outline(), () => {
    for i, tint in ["#ffb4d2", "#9cecea", "#fff0b8"] {
      angle = F64(i) * tau / 3.0 + time * 0.2
      brush.faded(0.4, () => brush.glow(angle.cos() * 190.0, angle.sin() * 190.0, 210.0, tint))
    }
  })
}

fn draw_ages(brush: Brush) {
  brush.line("M0 {-core_radius - 8.0} V{8.0 - inner_radius(:skin)}", "#241c30", 26.0)
  brush.label("Edie", 0.0, 0.0, "#f1e9df", size: 18)
  for occasion in Occasion.all {
    radius = middle_radius(:telling(occasion))
    brush.label("{occasion.age}", -1.0, 1.0 - radius, "#f1e9df", size: 16)
  }
}

fn draw_beads_and_cracks(brush: Brush, life: Life, occasion: Occasion) {
  radius = middle_radius(:telling(occasion))
  for detail in life.replaced_at(occasion) {
    angle = start_angle(detail) + wedge / 2.0
    draw_bead(brush, angle.cos() * radius, angle.sin() * radius)
  }

  // A crack runs along its ring, short of the middle of the wedge, where there may be a bead.
  for detail in pearl.cracks_at(life, occasion) {
    angle = start_angle(detail) + wedge / 4.0
    (x, y) = (angle.cos() * radius, angle.sin() * radius)
    brush.at(x, y, () => draw_crack(brush), turn: angle + pi / 2.0)
  }
}

fn draw_wedges(brush: Brush, life: Life) {
  for detail in Detail.all {
    seam = "M{core_radius} 0 H{outer_radius(:skin)}"
    brush.at(0.0, 0.0, () => brush.line(seam, "#2a1c3470", 1.2), turn: start_angle(detail))
    ink = if life.memory().at(detail) == :raw { "#f8efe4" } else { "#2a1c34" }
    angle = start_angle(detail) + wedge / 2.0
    brush.curved_label(wording.question(detail), middle_radius(:skin), angle, ink)
  }
}

fn draw_bead(brush: Brush, x: F64, y: F64) {
  brush.disc(x, y, 7.5, "#3a2418")
  brush.disc(x, y, 6.0, gold)
}

// It's dark with pale edges, so that it shows on any layer.
fn draw_crack(brush: Brush) {
  zigzag = "M-16 1 L-9 -3 L-4 3 L0 0 L4 -3 L9 3 L16 -1"
  brush.line(zigzag, "#ffd9d4", 7.0)
  brush.line(zigzag, "#14060c", 4.0)
}

// From outside, the pearl is as bright as the memory is painless.
fn draw_whole(brush: Brush, life: Life, time: F64) {
  radius = outer_radius(:skin) + 2.0
  brush.disc(0.0, 0.0, radius, color(:raw))
  luster = 1.0 - F64(feel.sting(life.memory())) / F64(feel.worst_sting)
  brush.faded(luster, () => brush.disc(0.0, 0.0, radius, "#dcd2e6"))
  draw_sheen(brush, time)
  brush.inside(outline(), () => {
    brush.faded(0.8, () => brush.glow(95.0, 110.0, 260.0, "#4a3870"))
    for size in [190.0, 70.0, 36.0] { brush.glow(-75.0, -85.0, size, "#ffffff") }
  })
}

// On a small canvas the type grows, so that it can still be read, and the rows spread out to suit.
fn draw_legend(brush: Brush) {
  size = max(21, brush.size_for(12.0))
  growth = F64(size - 21)
  x = 122.0 + growth * 0.6
  for i, polish in Polish.all {
    y = 454.0 + F64(i - 1) * (82.0 + growth * 1.5)
    brush.line("M{x - 22.0} {y} h44", color(polish), 18.0)
    brush.label(meaning(polish), x, y + 27.0 + growth / 2.0, "#cfc5da", size: size)
  }

  (bead, crack) = if size <= 24 {
    ("told twice running,\nand memory changed", "told over an\nunsettled objection")
  } else {
    ("told twice\nrunning,\nand memory\nchanged", "told over an\nunsettled\nobjection")
  }

  bead_y = 400.0 - growth * 4.6
  crack_y = bead_y + 54.0 + F64(bead.lines().size * (size + 4))
  draw_bead(brush, 838.0, bead_y)
  brush.at(838.0, crack_y, () => draw_crack(brush))
  for (y, lines) in [(bead_y, bead), (crack_y, crack)] {
    for i, line in lines.lines() {
      brush.label(line, 838.0, y + 28.0 + growth / 2.0 + F64(i * (size + 4)), "#cfc5da", size: size)
    }
  }
}

test "a point is in the ring that's drawn there" {
  expect ring_at(480.0, 474.0) == Ring.core
  expect ring_at(480.0, 424.0) == Ring.telling(:tent)
  expect ring_at(670.0, 474.0) == Ring.telling(:hospital)
  expect ring_at(260.0, 474.0) == Ring.skin
  expect ring_at(650.0, 644.0) is none
}
