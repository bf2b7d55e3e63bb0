// The four people at the picnic, who stand, point and stare as the story has it.
import ../rules/occasion { age_at_picnic }
import ./blend { Blend }
import ./brush { Brush }
import ./cast
import ./head { Face }
import ./person { Person, Pose }

pub fn draw(brush: Brush, blend: Blend, time: F64) {
  // Laughter shakes everyone more than breathing does.
  breath = (time * 2.0).sin() * 0.8 + (time * 11.0).sin() * blend.share(:ending, :polished)
  brush.at(815.0, 404.0, () => draw_mother(brush, blend, breath))
  brush.at(690.0, 404.0, () => draw_edie(brush, blend, -breath))
  brush.at(colins_place(blend), 412.0, () => draw_colin(brush, blend, -breath))
  brush.at(your_place(blend), 412.0, () => draw_you(brush, blend, breath))
}

// Whoever did it stands nearest the river.
pub fn your_place(blend: Blend) -> F64 { blend.mix(:who, 360.0, 350.0, 500.0) }

fn colins_place(blend: Blend) -> F64 { blend.mix(:who, 515.0, 455.0, 360.0) }

fn draw_you(brush: Brush, blend: Blend, breath: F64) {
  is_colin_right = colins_place(blend) > your_place(blend)
  gesture = (blend.mix(:answer, 54.0, 6.0, 20.0), blend.mix(:answer, 0.0, 50.0, -60.0))
  at_rest = (9.0, 48.0)
  face = Face {
    smile: blend.mix(:ending, -1.0, -0.2, 1.0),
    worry: blend.mix(:ending, 1.0, 0.6, 0.0),
    gaze: blend.mix(:answer, if is_colin_right { 1.0 } else { -1.0 }, 0.0, 1.0),
    downcast: blend.share(:answer, :smoothed),
    gape: blend.mix(:ending, 1.2, 0.0, 1.0),
    tears: blend.share(:ending, :raw),
  }

  you = cast.you(age_at_picnic)
  draw_named(brush, "you", you, Pose {
    face,
    left_hand: if is_colin_right { at_rest } else { gesture },
    right_hand: if is_colin_right { gesture } else { at_rest },
    icing: blend.mix(:who, 1.0, 1.0, 0.0),
    breath,
  })

  side = if is_colin_right { 1.0 } else { -1.0 }
  finger = "M{side * (19.0 + gesture.0)} {breath + gesture.1 - 108.0} h{side * 12.0}"
  brush.faded(blend.share(:answer, :raw), () => brush.line(finger, you.head.skin, 4.0))
}

fn draw_colin(brush: Brush, blend: Blend, breath: F64) {
  accused = blend.share(:answer, :raw)
  hand = (8.0 - accused * 17.0, 36.0 - accused * 22.0)
  gaze = (your_place(blend) - colins_place(blend)).sign()
  draw_named(brush, "Colin", cast.colin, Pose {
    face: Face { ..onlooker(blend), worry: accused, gaze },
    left_hand: hand,
    right_hand: hand,
    icing: blend.mix(:who, 0.0, 1.0, 1.0),
    breath,
  })
}

fn draw_edie(brush: Brush, blend: Blend, breath: F64) {
  hand = (blend.mix(:ending, 4.0, 14.0, 34.0), blend.mix(:ending, -20.0, 46.0, -30.0))
  pose = Pose { face: onlooker(blend), left_hand: hand, right_hand: hand, breath }
  draw_named(brush, "Edie", cast.edie(age_at_picnic), pose)
  brush.shape("M-15 {breath - 156.0} l-3 -20 l10 8 l8 -13 l8 13 l10 -8 l-3 20Z", "#f7d358")
}

fn draw_mother(brush: Brush, blend: Blend, breath: F64) {
  rain = blend.share(:ending, :smoothed)
  brush.faded(rain, () => {
    brush.line("M-43 -130 L-30 -280", "#3a2c34", 3.0)
    brush.shape(
      "M-118 -244 C-90 -304 40 -296 54 -228 q-22 -14 -43 -4 q-21 -14 -43 -4 q-21 -14 -43 -4 q-21 -14 -43 -4Z",
      "#c6453c",
    )
  })

  draw_named(brush, "her mother", cast.edies_mother, Pose {
    face: Face { ..onlooker(blend), worry: blend.mix(:ending, -1.0, 0.3, 0.2) },
    left_hand: (6.0 + rain * 20.0, 52.0 - rain * 28.0),
    right_hand: (6.0, 52.0),
    breath,
  })
}

fn onlooker(blend: Blend) -> Face {
  Face {
    smile: blend.mix(:ending, -0.6, -0.1, 1.0),
    worry: blend.mix(:ending, 1.0, 0.3, 0.2),
    gaze: -1.0,
    gape: blend.mix(:ending, 0.35, 0.0, 1.0),
  }
}

fn draw_named(brush: Brush, name: Str, who: Person, pose: Pose) {
  person.draw(brush, who, pose)
  brush.label(name, 1.0, 25.0, "#1c2c18b0")
  brush.label(name, 0.0, 24.0, "#fffbea")
}
