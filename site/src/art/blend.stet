// A story as it's drawn, in which a detail may be partway between two of its versions.
import ../rules/story { Detail, Polish, Story }

// Each detail has a level, from 0 for raw to 2 for polished.
pub type Blend { levels: List<F64> }

pub fn Blend.new(story: Story) -> Blend {
  Blend { levels: Detail.all.map(detail => F64(Int(story.at(detail)))) }
}

pub fn Blend.move_toward(edit self, story: Story, step: F64) {
  for i, goal in Blend(story).levels { @levels[i] = approach(@levels[i], goal, step) }
}

pub fn Blend.level(self, detail: Detail) -> F64 { @levels[Int(detail)] }

// How much of one version shows, from 0 to 1.
pub fn Blend.share(self, detail: Detail, polish: Polish) -> F64 {
  ease(max(0.0, 1.0 - (@level(detail) - F64(Int(polish))).abs()))
}

// A measure, such as a position, that has a value for each version of a detail.
pub fn Blend.mix(self, detail: Detail, raw: F64, smoothed: F64, polished: F64) -> F64 {
  raw * @share(detail, :raw)
    + smoothed * @share(detail, :smoothed)
    + polished * @share(detail, :polished)
}

pub fn approach(value: F64, goal: F64, step: F64) -> F64 { goal.clamp(value - step, value + step) }

// Makes a movement from 0 to 1 start and end gently.
pub fn ease(part: F64) -> F64 { part * part * (3.0 - 2.0 * part) }

test "a detail passes between its versions, and stops at the one that it's moving to" {
  goal = story.original.changed(:who, :smoothed)
  var blend = Blend(story.original)
  blend.move_toward(goal, 0.5)
  expect blend.mix(:who, 10.0, 20.0, 90.0) == 15.0 and blend.mix(:why, 10.0, 20.0, 90.0) == 10.0
  blend.move_toward(goal, 5.0)
  expect blend.mix(:who, 10.0, 20.0, 90.0) == 20.0
}
