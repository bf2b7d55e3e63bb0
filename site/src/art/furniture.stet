// Things that several rooms have.
import ./brush { Brush }

// How far down the canvas a room's strip begins.
pub const room_top = 470.0

pub fn wall(brush: Brush, color: Str) {
  brush.box(0.0, -room_top, 960.0, 720.0, color)
  brush.wash(960.0, -room_top, 60.0, "#1f1a2c", "#1f1a2c00")
}

pub fn window(brush: Brush, x: F64, sky: Str) {
  brush.box(x, 36.0, 140.0, 116.0, sky)
  brush.line("M{x} 36 h140 v116 h-140Z m70 0 v116 m-70 -58 h140", "#cdbfae", 5.0)
}

pub fn counter(brush: Brush, left: F64, right: F64, color: Str) {
  brush.shape("M{left + 14.0} 196 H{right - 14.0} L{right} 214 V250 H{left} V214Z", color)
  brush.box(left, 214.0, right - left, 36.0, "#2a103028")
}

pub fn lamp(brush: Brush, x: F64) {
  brush.glow(x, 118.0, 170.0, "#ffcf80")
  brush.line("M{x} 130 V198 m-16 0 h32", "#b08a4a", 6.0)
  brush.shape("M{x - 20.0} 88 h40 l14 46 h-68Z", "#ffe9b8")
}

pub fn clock(brush: Brush, x: F64, y: F64) {
  brush.disc(x, y, 24.0, "#f7f2e2")
  brush.ring(x, y, 24.0, "#3a3030", 3.0)
  brush.line("M{x} {y - 16.0} v16 l10 6", "#3a3030", 2.5)
}

pub fn flowers(brush: Brush, x: F64, color: Str) {
  for i in 0..5 {
    (top_x, top_y) = (x + F64(i - 2) * 12.0, 130.0 + F64((i - 2) * (i - 2)) * 5.0)
    brush.line("M{x} 186 L{top_x} {top_y}", "#6f9a5c", 2.0)
    brush.disc(top_x, top_y, 8.0, color)
    brush.disc(top_x, top_y, 2.5, "#d98a3a")
  }

  brush.shape("M{x - 8.0} 172 h16 q12 30 -2 32 h-12 q-14 -2 -2 -32Z", "#8fb4c8")
}

pub fn bed(brush: Brush, frame: Str, quilt: Str, people: fn()) {
  brush.shape("M495 250 V100 Q610 30 725 100 V250Z", frame)
  brush.line("M565 132 H655", "#f4efe6", 84.0)
  people()
  brush.shape("M476 250 Q486 196 540 200 H680 Q734 196 744 250Z", quilt)
  brush.line("M516 204 Q610 194 704 204", "#f4efe6", 13.0)
}
