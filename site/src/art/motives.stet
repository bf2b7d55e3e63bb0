// The three reasons that it may have happened.
import ./blend { Blend }
import ./brush { Brush, scatter }
import ./cast
import ./head { Face }
import ./person { Pose }

pub fn draw(brush: Brush, blend: Blend, time: F64) {
  brush.faded(
    blend.share(:why, :raw),
    () => brush.at(596.0, 290.0, () => draw_bicycle(brush, time)),
  )
  brush.faded(blend.share(:why, :smoothed), () => draw_big_boys(brush, time))
  brush.faded(blend.share(:why, :polished), () => draw_wasps(brush, time))
}

fn draw_bicycle(brush: Brush, time: F64) {
  brush.glow(0.0, -16.0, 100.0 + (time * 2.0).sin() * 8.0, "#fffbc8")
  for x in [-36.0, 36.0] {
    brush.ring(x, 0.0, 23.0, "#2f2a33", 4.0)
    brush.line("M{x} -21 v42 m-21 -21 h42 m-36 -15 l30 30 m0 -30 l-30 30", "#f1f1ea", 1.0)
  }

  brush.line("M-36 0 L-16 -32 L-3 0Z M-3 0 L25 -33 H-16 M22 -43 L36 0", "#de2f2f", 5.0)
  brush.line("M-27 -41 h17 M22 -44 q0 -8 -12 -7", "#2f2a33", 5.0)
  brush.shape("M25 -42 l-12 -9 v17Z M25 -42 l14 -9 v17Z", "#f7d358")
}

fn draw_big_boys(brush: Brush, time: F64) {
  for i, boy in cast.big_boys {
    wave = (time * 5.0 + F64(i) * 2.0).sin()
    pose = Pose {
      face: Face { smile: 0.8, worry: -1.0, gape: 0.6 },
      left_hand: (26.0 + wave * 6.0, -40.0),
      right_hand: if i == 1 { (26.0 - wave * 6.0, -40.0) } else { (-4.0, -18.0) },
      breath: wave * 2.0,
    }

    brush.at(325.0 + F64(i) * 80.0, 240.0, () => person.draw(brush, boy, pose), scale: 0.6)
  }
}

fn draw_wasps(brush: Brush, time: F64) {
  brush.line("M752 84 v20", "#4e3626", 3.0)
  brush.oval(752.0, 118.0, 16.0, 20.0, "#dcc596")
  brush.line("M740 109 h24 M737 119 h30", "#a98f62", 2.0)
  brush.disc(752.0, 129.0, 4.0, "#4e3626")
  for i in 0..26 {
    // Most of the swarm is over the cake, and a few stragglers lead back to the nest.
    behind = scatter(i, 30).powi(3)
    angle = time * (1.5 + scatter(i, 31)) + F64(i)
    x = 290.0 + behind * 420.0 + angle.cos() * 60.0 * (1.1 - behind)
    y = 225.0 - behind * 110.0 + (angle * 1.3).sin() * 48.0 * (1.1 - behind)
    brush.at(x, y, () => draw_wasp(brush), turn: angle.sin() * 0.5)
  }
}

fn draw_wasp(brush: Brush) {
  brush.oval(1.0, -6.0, 3.5, 5.5, "#ffffffc0")
  brush.oval(0.0, 0.0, 8.0, 4.5, "#ffd12e")
  brush.line("M-2 -3.5 v7 M3 -3 v6 M8 0 h2", "#2b2020", 2.0)
  brush.disc(-8.0, 0.0, 3.0, "#2b2020")
}
