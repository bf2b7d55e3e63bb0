// Stories and lives that several files' tests use.
import ./life { Life }
import ./story { Story, original }

pub const dare = Story { ..original, why: :smoothed }
pub const wasps = Story { ..original, why: :polished }
pub const dare_and_rain = Story { ..dare, ending: :smoothed }

pub fn life_of(tellings: [Story]) -> Life {
  var life = Life()
  for told in tellings { life.tell(told) }
  life
}
