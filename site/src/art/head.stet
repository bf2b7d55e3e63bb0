// A head and its expression. The origin is the middle of the face.
import ./brush { Brush }

pub type Haircut = crop | mop | curls | braids | bun

pub data Head { skin: Text, hair: Text, haircut: Haircut, is_old: Bool = false }

// `smile`, `worry` and `gaze` go from -1 to 1, where negative worry is a scowl and a negative gaze
// is to the left. The others go from 0 to 1.
pub data Face {
  smile: F64 = 0.0,
  worry: F64 = 0.0,
  gaze: F64 = 0.0,
  downcast: F64 = 0.0,
  gape: F64 = 0.0,
  tears: F64 = 0.0,
}

const ink = "#33202a"

// Draws the hair that hangs behind the head and shoulders.
pub fn draw_back(brush: Brush, head: Head) {
  match head.haircut {
    :crop => brush.oval(0.0, -6.0, 24.0, 22.0, head.hair)
    :mop => brush.shape("M-27 12 C-36 -40 36 -40 27 12 Q0 20 -27 12Z", head.hair)
    :curls => for i in 0..9 {
      angle = 2.9 + F64(i) * 0.453
      brush.disc(angle.cos() * 22.0, angle.sin() * 22.0 - 2.0, 10.0, head.hair)
    }
    :braids => for side in [-1.0, 1.0] {
      brush.oval(side * 3.0, -4.0, 23.0, 24.0, head.hair)
      for i in 0..4 {
        brush.disc(side * (23.0 + F64(i) * 3.5), 8.0 + F64(i) * 7.0, 5.5, head.hair)
      }
    }
    :bun => {
      brush.disc(0.0, -31.0, 11.0, head.hair)
      brush.oval(0.0, -4.0, 26.0, 24.0, head.hair)
    }
  }
}

table fringe(haircut: Haircut) -> Str {
  :crop           => "M-23 -4 C-25 -32 25 -32 23 -4 Q19 -10 15 -16 Q-4 -9 -18 -14Z M0 -26 l7 -9 l1 10Z"
  :mop            => "M-24 2 C-28 -34 28 -34 24 2 L17 -13 L10 -11 L6 -16 L-4 -11 L-8 -15 L-18 -10Z"
  :curls          => "M-22 -8 C-20 -32 20 -32 22 -8 q-8 0 -10 -8 q-6 5 -12 -1 q-6 6 -12 1 q-2 8 -10 8Z"
  :braids or :bun => "M-24 0 C-26 -34 26 -34 24 0 Q14 -10 0 -19 Q-14 -10 -24 0Z"
}

pub fn draw(brush: Brush, head: Head, face: Face) {
  brush.oval(0.0, 3.0, 25.5, 5.5, head.skin)
  brush.oval(0.0, 0.0, 22.0, 23.0, head.skin)
  brush.shape(fringe(head.haircut), head.hair)
  brush.at(face.gaze * 4.0, face.downcast * 5.0, () => {
    for side in [-1.0, 1.0] { draw_eye(brush, face, side) }
    brush.line("M-1.5 6.5 q1.5 1.5 3 0", "#5a2a2060", 1.3)
    draw_mouth(brush, face)
    if head.is_old { draw_glasses(brush) }
  })
}

fn draw_eye(brush: Brush, face: Face, side: F64) {
  x = side * 8.5
  brush.oval(side * 13.0, 8.5, 4.5, 3.0, "#e2584c40")
  if face.gape > 0.6 {
    brush.line("M{x - 3.5} 2 q3.5 {face.smile * -5.0} 7 0", ink, 1.7)
  } else {
    brush.oval(x, 1.0, 2.1, 2.7 - face.downcast * 1.6, ink)
  }

  tilt = face.worry * 2.2
  brush.line("M{x - side * 3.5} {-6.0 - tilt} L{x + side * 3.5} {-6.0 + tilt * 0.6}", ink, 1.3)
  brush.faded(
    face.tears,
    () => brush.line("M{x + side * 2.0} 5 q{side * 5.0} 6 {side * 4.0} 17", "#8fd4f5", 3.2),
  )
}

fn draw_mouth(brush: Brush, face: Face) {
  corner = 13.5 - face.smile * 2.0
  middle = corner + face.smile * 6.0
  lips = "M-6 {corner} Q0 {middle - face.gape * 6.0} 6 {corner} Q0 {middle + face.gape * 9.0} -6 {corner}Z"
  brush.shape(lips, "#6d2430")
  brush.line(lips, "#4c1c26", 1.5)
}

fn draw_glasses(brush: Brush) {
  for side in [-1.0, 1.0] {
    brush.ring(side * 8.5, 1.5, 6.0, "#8a7668", 1.1)
    brush.line("M{side * 8.0} 10 q{side * 3.0} 3 {side * 2.0} 7", "#5a2a2040", 1.0)
  }

  brush.line("M-2.5 1 h5", "#8a7668", 1.1)
}
