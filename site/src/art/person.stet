// A paper doll that can be dressed and posed as anyone in the story. Its origin is between its
// feet.
import ./brush { Brush }
import ./head { Face, Head }

pub type Outfit = shorts | trousers | dress

pub data Person {
  head: Head,
  shirt: Text,
  outfit: Outfit = :trousers,
  shoulder_height: F64 = 150.0,
  has_stripes: Bool = false,
}

// Each hand is placed from its own shoulder, outward and then downward. Left and right are the
// viewer's.
pub data Pose {
  face: Face = Face {},
  left_hand: (F64, F64) = (10.0, 50.0),
  right_hand: (F64, F64) = (10.0, 50.0),
  icing: F64 = 0.0,
  breath: F64 = 0.0,
}

pub const icing_color = "#f8a9c0"
pub const sweater_color = "#e9b03a"

const stripe_color = "#b9452f"

pub fn draw(brush: Brush, person: Person, pose: Pose) {
  brush.oval(0.0, 0.0, 36.0, 7.0, "#1c301c40")
  draw_legs(brush, person)
  brush.at(0.0, pose.breath - person.shoulder_height, () => {
    brush.at(0.0, -27.0, () => head.draw_back(brush, person.head))
    brush.box(-6.0, -10.0, 12.0, 14.0, person.head.skin)
    draw_body(brush, person)
    brush.faded(pose.icing, () => {
      brush.shape(
        "M-13 16 q8 -8 14 -1 q12 -3 11 7 q-2 6 -5 6 q1 12 -4 11 q-4 0 -3 -9 q-16 1 -13 -14Z",
        icing_color,
      )
    })

    brush.at(0.0, -27.0, () => head.draw(brush, person.head, pose.face))
    draw_arm(brush, person, -1.0, pose.left_hand, pose.icing)
    draw_arm(brush, person, 1.0, pose.right_hand, pose.icing)
  })
}

fn draw_legs(brush: Brush, person: Person) {
  hip = person.shoulder_height * -0.5
  for side in [-1.0, 1.0] {
    x = side * 10.0
    if person.outfit == :trousers {
      brush.line("M{x} {hip} V-10", "#39405a", 17.0)
    } else {
      brush.line("M{x} {hip} V-8", person.head.skin, 10.0)
      brush.box(x - 5.5, -20.0, 11.0, 16.0, "#f7f0df")
    }

    if person.outfit == :shorts { brush.box(x - 10.5 + side, hip - 3.0, 21.0, 22.0, "#39405a") }
    brush.oval(side * 13.0, -3.0, 11.0, 5.5, "#4b2f27")
  }
}

fn draw_body(brush: Brush, person: Person) {
  is_dress = person.outfit == :dress
  hem = person.shoulder_height * if is_dress { 0.7 } else { 0.52 }
  flare = if is_dress { person.shoulder_height * 0.31 } else { 22.0 }
  outline = "M-7 -2 Q0 5 7 -2 Q20 -1 20 12 Q18 {hem * 0.5} {flare} {hem} "
    + "Q0 {hem + 7.0} {-flare} {hem} Q-18 {hem * 0.5} -20 12 Q-20 -1 -7 -2Z"

  brush.shape(outline, person.shirt)
  brush.inside(outline, () => {
    if person.has_stripes {
      for i in 0..5 {
        brush.line("M-24 {11 + i * 15} q24 5 48 0", stripe_color, 5.5)
      }
    }

    if is_dress {
      brush.line("M-60 {hem - 11.0} q60 10 120 0", "#ffffff90", 3.0)
    }

    brush.shape("M13 -4 Q10 {hem * 0.6} {flare - 9.0} {hem + 9.0} H60 V-4Z", "#2a103020")
  })

  if not person.has_stripes {
    brush.shape("M0 3 L-8 -3 L-12 7Z M0 3 L8 -3 L12 7Z", "#fbf5e6")
  }
}

fn draw_arm(brush: Brush, person: Person, side: F64, hand: (F64, F64), icing: F64) {
  shoulder = side * 17.0
  (x, y) = (shoulder + side * hand.0, 7.0 + hand.1)
  elbow = "{(shoulder + x) / 2.0 + side * 9.0} {y / 2.0 + 8.0}"
  arm = "M{shoulder} 7 Q{elbow} {x} {y}"
  brush.line(arm, "#2a103028", 12.5)
  brush.line(arm, person.shirt, 10.5)
  brush.disc(x, y, 6.5, person.head.skin)
  brush.faded(icing, () => brush.disc(x + side * 2.0, y + 2.0, 5.5, icing_color))
}
