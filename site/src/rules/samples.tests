// Stories and lives that several files' tests use.
import ./game { Game, Stage }
import ./life { Life }
import ./story { Detail, Polish, Story, original }

pub const dare = Story { ..original, why: :smoothed }
pub const wasps = Story { ..original, why: :polished }
pub const both = Story { ..original, who: :smoothed }
pub const dropped = Story { ..original, deed: :smoothed }
pub const quiet = Story { ..original, answer: :smoothed }
pub const rain = Story { ..original, ending: :smoothed }
pub const dare_and_rain = Story { ..dare, ending: :smoothed }
pub const dropped_and_rain = Story { ..dropped, ending: :smoothed }
pub const both_and_dropped = Story { ..both, deed: :smoothed }

// Each asker is told what they want to hear, which leaves Robin and Sam fond.
pub const eager_start: List<Story> = [rain, dare, quiet]
pub const eager_life: List<Story> = eager_start + [dropped, both, original, dare, rain]

// Robin and Sam hear the truth, and then three changes at once, of which two are remembered.
pub const brazen_life: List<Story> = [
  original,
  original,
  both_and_dropped,
  Story { ..both_and_dropped, ending: :smoothed },
] + List.filled(4, both_and_dropped)

pub fn life_of(tellings: [Story]) -> Life {
  var life = Life()
  for told in tellings { life.tell(told) }
  life
}

// Tells these stories by a player's own moves, and goes on to whatever comes next.
pub fn game_after(tellings: [Story]) -> Game {
  var game = Game()
  game.play(:go_on)
  for told in tellings {
    for detail in Detail.all { game.play(:choose(detail, told.at(detail))) }
    while game.stage != :told { game.play(:go_on) }
    expect game.life.last_told() == told
    game.play(:go_on)
  }

  game
}

// Polishes the story toward a goal as fast as the rules allow, and stops when `count` are told.
pub fn polished_toward(goal: Story, count: Int) -> Game {
  var game = Game()
  for _ in 0..count {
    game.play(:go_on)
    memory = game.life.memory()
    for detail in memory.differences(goal) {
      game.play(:choose(detail, Polish.all[Int(memory.at(detail)) + 1]))
    }

    while game.stage != :told { game.play(:go_on) }
  }

  game
}

pub fn all_stories() -> List<Story> {
  var stories: List<Story> = [original]
  for detail in Detail.all {
    stories = stories.flat_map(it => Polish.all.map(polish => it.changed(detail, polish)))
  }

  stories
}

// A game for each kind of screen, all from one life, and then an interruption with something to own
// up to.
pub fn every_screen() -> List<Game> {
  stages = [
    Stage.picnic,
    :told,
    :composing(dare),
    :challenged(dare),
    :arrival,
    :comparing(:why),
    :comparing(:ending),
    :sliced,
  ]

  var game = Game(), games = List<Game>()
  for stage in stages {
    while game.stage != stage {
      game.play(:go_on)
      if game.occasion() == :wedding { game.play(:choose(:why, :smoothed)) }
    }

    games.push(game)
  }

  games + [eager_wedding()]
}

// Robin and Sam each have two objections to Dropped, of which one can be owned up to.
pub fn eager_wedding() -> Game {
  var game = game_after(eager_start)
  game.play(:choose(:deed, :smoothed))
  game.play(:go_on)
  game
}

// Rain is told in the tent and on the first date, and is the memory from then on.
pub fn rainy_pearl() -> Game { sliced(game_after([rain; 8])) }

// Goes on to the end, changing nothing more.
pub fn sliced(take game: Game) -> Game {
  while game.stage != :sliced { game.play(:go_on) }
  game
}
