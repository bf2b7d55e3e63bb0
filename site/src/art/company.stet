// The teller and the listeners, whose faces follow the story as it's changed.
import ../rules/game { Game }
import ../rules/listeners
import ../rules/mood { Mood, mood_of }
import ../rules/occasion { Listener, Occasion, age_at_visit }
import ../rules/standing
import ../rules/story { original }
import ./brush { Brush }
import ./cast
import ./head { Face }
import ./person { Person, Pose }

pub data Sitter { person: Person, x: F64, face: Face }

pub const your_seat = 350.0
const askers_seat = 610.0
const guests_seat = 205.0

const objecting = Face { smile: -0.1, worry: -0.3, gape: 0.5 }
const unconvinced = Face { smile: -0.35, worry: -0.5 }

table face_for(mood: Mood) -> Face {
  :pained => Face { smile: -0.9, worry: 1.0 }
  :unsure => Face { smile: 0.0, worry: 0.3 }
  :warm   => Face { smile: 1.0, worry: 0.2 }
}

pub fn at_occasion(game: Game, occasion: Occasion) -> List<Sitter> {
  mood = mood_of(occasion, game.telling())
  is_caught_out = occasion.audience().any(listener => is_objecting(game, occasion, listener))
  your_face = face_for(if is_caught_out { :pained } else { mood })
  you = Sitter { person: cast.you(occasion.age), x: your_seat, face: your_face }
  others = occasion.audience().map(listener => Sitter {
    person: cast.listener(listener, occasion.age),
    x: if listener == occasion.asker { askers_seat } else { guests_seat },
    face: face_of(game, occasion, listener, mood),
  })

  others + [you]
}

fn face_of(game: Game, occasion: Occasion, listener: Listener, mood: Mood) -> Face {
  if is_objecting(game, occasion, listener) { return objecting }
  impression = standing.impression_of(game.life, occasion, game.telling(), listener)
  if game.stage == :told and mood == :warm and not impression.can_smile() { return unconvinced }
  face_for(mood)
}

pub fn at_visit(game: Game) -> List<Sitter> {
  mood: Mood = match game.stage {
    :comparing(detail) if game.life.memory().at(detail) == original.at(detail) => :warm
    :comparing(_) => :pained
    else => :unsure
  }

  [
    Sitter { person: cast.edie(age_at_visit), x: askers_seat, face: face_for(mood) },
    Sitter { person: cast.you(age_at_visit), x: your_seat, face: face_for(mood) },
  ]
}

fn is_objecting(game: Game, occasion: Occasion, listener: Listener) -> Bool {
  game.stage is :challenged(draft)
    and not listeners.unsettled(game.life, occasion, draft, listener).is_empty()
}

pub fn draw(brush: Brush, sitters: [Sitter], time: F64) {
  for sitter in sitters {
    height = sitter.person.shoulder_height
    (scale, shoulder_y) = if height < 100.0 { (1.35, 156.0) } else { (1.65, 130.0) }
    pose = Pose {
      face: Face { ..sitter.face, gaze: if sitter.x > your_seat { -1.0 } else { 1.0 } },
      breath: (time * 1.5 + sitter.x).sin() * 0.8,
    }

    brush.at(
      sitter.x,
      shoulder_y + height * scale,
      () => person.draw(brush, sitter.person, pose),
      scale: scale,
    )
  }
}

test "the asker's face follows the draft" {
  var game = Game()
  game.play(:go_on)
  expect at_occasion(game, :tent)[0].face.smile < 0.0
  game.play(:choose(:ending, :smoothed))
  expect at_occasion(game, :tent)[0].face.smile > 0.0
}
