// Stories and lives that several files' tests use.
import ./game { Game }
import ./life { Life }
import ./story { Detail, Story, original }

pub const dare = Story { ..original, why: :smoothed }
pub const wasps = Story { ..original, why: :polished }
pub const both = Story { ..original, who: :smoothed }
pub const dropped = Story { ..original, deed: :smoothed }
pub const quiet = Story { ..original, answer: :smoothed }
pub const rain = Story { ..original, ending: :smoothed }
pub const dare_and_rain = Story { ..dare, ending: :smoothed }

pub fn life_of(tellings: [Story]) -> Life {
  var life = Life()
  for told in tellings { life.tell(told) }
  life
}

// Tells these stories by a player's own moves, and goes on to whatever comes next.
pub fn game_after(tellings: [Story]) -> Game {
  var game = Game()
  game.play(:go_on)
  for told in tellings {
    for detail in Detail.all { game.play(:choose(detail, told.at(detail))) }
    while game.stage != :told { game.play(:go_on) }
    expect game.life.last_told() == told
    game.play(:go_on)
  }

  game
}
