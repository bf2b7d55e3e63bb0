// Stories and lives that several files' tests use.
import ./game { Game, Move, Stage }
import ./life { Life }
import ./story { Detail, Polish, Story, original }

pub const dare = Story { ..original, why: :smoothed }
pub const wasps = Story { ..original, why: :polished }
pub const both = Story { ..original, who: :smoothed }
pub const dropped = Story { ..original, deed: :smoothed }
pub const quiet = Story { ..original, answer: :smoothed }
pub const rain = Story { ..original, ending: :smoothed }
pub const dare_and_rain = Story { ..dare, ending: :smoothed }
pub const dropped_and_rain = Story { ..dropped, ending: :smoothed }
pub const both_and_dropped = Story { ..both, deed: :smoothed }

// Each asker is told what they want to hear, which leaves Robin and Sam fond.
pub const eager_start: List<Story> = [rain, dare, quiet]
pub const eager_life: List<Story> = eager_start + [dropped, both, original, dare, rain]

// Robin and Sam hear the truth, and then three changes at once, of which two are remembered.
pub const brazen_life: List<Story> = [
  original,
  original,
  both_and_dropped,
  Story { ..both_and_dropped, ending: :smoothed },
] + List.filled(4, both_and_dropped)

// Every detail ends up with a different history. The reason is fully polished, and the ending and
// the culprit are smoothed. The cake is changed twice, but not twice running, and the answer only
// in the last telling.
pub const mixed_life: List<Story> = [
  rain,
  dare_and_rain,
  dare_and_rain,
  Story { ..dare_and_rain, deed: :smoothed },
  Story { ..dare_and_rain, who: :smoothed },
  Story { ..wasps, who: :smoothed, deed: :smoothed, ending: :smoothed },
  Story { ..wasps, who: :smoothed, ending: :smoothed },
  Story { ..wasps, who: :smoothed, answer: :smoothed, ending: :smoothed },
]

// These are just recorded, so they needn't be stories that a player could have chosen.
pub fn life_of(tellings: [Story]) -> Life {
  var life = Life()
  for told in tellings { life.tell(told) }
  life
}

// Goes on to this stage, changing nothing more and sticking to every story.
pub fn gone_on_to(take game: Game, stage: Stage) -> Game {
  while game.stage != stage { game.play(:go_on) }
  game
}

pub fn sliced(take game: Game) -> Game { gone_on_to(game, :sliced) }

// Goes on to the next occasion, chooses as much of a story as is on offer, and tells it.
fn tell_next(take game: Game, wanted: Story) -> Game {
  game.play(:go_on)
  for detail in Detail.all { game.play(:choose(detail, wanted.at(detail))) }
  gone_on_to(game, :told)
}

// Tells these stories by a player's own moves, goes on to what comes next, and makes `then`'s
// moves.
pub fn game_after(tellings: [Story], then: [Move] = []) -> Game {
  var game = Game()
  for told in tellings {
    game = tell_next(game, told)
    expect game.life.last_told() == told
  }

  game.play(:go_on)
  for move in then { game.play(move) }
  game
}

// Polishes the story toward a goal as fast as the rules allow, and stops when `count` are told.
pub fn polished_toward(goal: Story, count: Int) -> Game {
  var game = Game()
  for _ in 0..count {
    memory = game.life.memory()
    a_step_nearer = Story.from_each(it => Polish.all[min(Int(memory.at(it)) + 1, Int(goal.at(it)))])
    game = tell_next(game, a_step_nearer)
  }

  game
}

pub fn all_stories() -> List<Story> {
  var stories: List<Story> = [original]
  for detail in Detail.all {
    stories = stories.flat_map(it => Polish.all.map(polish => it.changed(detail, polish)))
  }

  stories
}

// A game for each kind of screen, all from one life, and then an interruption with something to own
// up to.
pub fn every_screen() -> List<Game> {
  stages = [
    Stage.picnic,
    :told,
    :composing(dare),
    :challenged(dare),
    :arrival,
    :comparing(:why),
    :comparing(:ending),
    :sliced,
  ]

  var game = Game(), games = List<Game>()
  for stage in stages {
    while game.stage != stage {
      game.play(:go_on)
      if game.occasion() == :wedding { game.play(:choose(:why, :smoothed)) }
    }

    games.push(game)
  }

  games + [eager_wedding()]
}

// Robin and Sam each have two objections to Dropped, of which one can be owned up to.
pub fn eager_wedding() -> Game {
  game_after(eager_start, then: [:choose(:deed, :smoothed), :go_on])
}

// Rain is told in the tent and on the first date, and is the memory from then on.
pub fn rainy_pearl() -> Game { sliced(game_after([rain; 8])) }

// Robin and Sam are both owned up to at the eager wedding, and nothing is changed after that.
pub fn owned_up_pearl() -> Game {
  var game = eager_wedding()
  game.play(:own_up(:robin, :ending))
  game.play(:own_up(:sam, :why))
  sliced(game)
}
