// How each listener feels about the teller. It's worked out from the life, and is never saved.
import ./life { Admission, Life }
import ./listeners
import ./mood { Mood, mood_of }
import ./occasion { Listener, Occasion }
import ./story { Detail, Story }

pub type Standing = cold | wary | open | fond | close

// What one listener makes of a telling. Only the asker has a mood, and only someone who's there and
// has heard it before counts differences, which leaves out one that was owned up to.
pub data Impression { mood: Mood?, differences: Int? }

pub fn Impression.can_smile(self) -> Bool { not (@differences is some(count) and count >= 2) }

// What a telling does to one listener, and why.
pub data Shift { from: Standing, to: Standing, impression: Impression }

pub table steps_for_mood(mood: Mood?) -> Int {
  some(:warm)   => 1
  some(:pained) => -1
  else          => 0
}

pub table steps_for_differences(count: Int?) -> Int {
  some(0)         => 1
  none or some(1) => 0
  some(2)         => -1
  else            => -2
}

fn Standing.moved_by(self, impression: Impression) -> Standing {
  steps = steps_for_mood(impression.mood) + steps_for_differences(impression.differences)
  Standing.all[(Int(self) + steps).clamp(Int(Standing.cold), Int(Standing.close))]
}

pub fn impression_of(
  life: Life,
  occasion: Occasion,
  told: Story,
  listener: Listener,
) -> Impression {
  if not occasion.is_heard_by(listener) { return Impression { mood: none, differences: none } }
  hearing = listeners.hearing_before(life, occasion, listener)
  Impression {
    mood: if listener == occasion.asker { mood_of(occasion, told) } else { none },
    differences: hearing.map(_ => listeners.unsettled(life, occasion, told, listener).size),
  }
}

// A listener's standing after the first `count` tellings.
fn after_tellings(life: Life, count: Int, listener: Listener) -> Standing {
  require 0 <= count <= life.layers.size
  claim Int(result) == ruled_after(life, count, listener)

  var standing = Standing.open
  for index in 0..count {
    invariant Int(standing) == ruled_after(life, index, listener)

    impression = impression_of(life, Occasion.all[index], life.layers[index].told, listener)
    standing = standing.moved_by(impression)
  }

  standing
}

pub fn standing_of(life: Life, listener: Listener) -> Standing {
  after_tellings(life, life.layers.size, listener)
}

// For the occasion that's under way and its draft, this is a forecast.
pub fn shift_of(life: Life, occasion: Occasion, told: Story, listener: Listener) -> Shift {
  claim Int(result.to) == ruled(life, occasion, told, listener, Int(result.from))
  claim if life.next_occasion() == occasion { result.from == standing_of(life, listener) }

  from = after_tellings(life, Int(occasion), listener)
  impression = impression_of(life, occasion, told, listener)
  Shift { from, to: from.moved_by(impression), impression }
}

// Those at the next occasion who are wary or cold.
pub fn doubters(life: Life) -> List<Listener> {
  claim every listener: Listener {
    result.has(listener)
      == (life.next_occasion()?.is_heard_by(listener) == true
        and standing_of(life, listener) is :wary | :cold)
  }

  occasion = life.next_occasion() else return []
  occasion.audience().filter(listener => standing_of(life, listener) is :wary | :cold)
}

// Where a telling leaves a listener, counting from 0 for cold to 4 for close.
spec fn ruled(life: Life, occasion: Occasion, told: Story, listener: Listener, from: Int) -> Int {
  if not occasion.is_heard_by(listener) { return from }
  mood = mood_of(occasion, told)
  reaction = if listener != occasion.asker or mood == :unsure {
    0
  } else if mood == :warm {
    1
  } else {
    -1
  }

  count = Detail.all.count(detail => listeners.is_unsettled(life, occasion, told, listener, detail))
  is_new = listeners.hearing_before(life, occasion, listener) is none
  max(0, min(4, from + reaction + if is_new { 0 } else { max(1 - count, -2) }))
}

spec fn ruled_after(life: Life, count: Int, listener: Listener) -> Int {
  require 0 <= count <= life.layers.size

  if count == 0 { return Int(Standing.open) }
  before = ruled_after(life, count - 1, listener)
  ruled(life, Occasion.all[count - 1], life.layers[count - 1].told, listener, before)
}

pub proof fn everyone_begins_open(listener: Listener) {
  claim standing_of(Life(), listener) == :open
}

// Nothing that's told or owned up to later changes what the first `count` tellings did.
proof fn past_standings_stay(before: Life, after: Life, count: Int, listener: Listener) {
  require 0 <= count <= before.layers.size <= after.layers.size
  require after.layers[..before.layers.size] == before.layers
  require every it: Admission {
    if Int(it.occasion) < count { after.admissions.has(it) == before.admissions.has(it) }
  }

  claim ruled_after(after, count, listener) == ruled_after(before, count, listener)

  if count > 0 { past_standings_stay(before, after, count - 1, listener) }
}

// If a telling was added and this listener heard it, they stand as was forecast for that story.
// Otherwise they stand as they did.
pub spec fn is_as_forecast(before: Life, after: Life, listener: Listener) -> Bool {
  if after.layers.get(before.layers.size) is some(added)
      and before.next_occasion() is some(occasion)
      and occasion.is_heard_by(listener) {
    standing_of(after, listener) == shift_of(before, occasion, added.told, listener).to
  } else {
    standing_of(after, listener) == standing_of(before, listener)
  }
}

pub proof fn forecasts_come_true(before: Life, after: Life, listener: Listener) {
  require before.layers.size <= after.layers.size <= before.layers.size + 1
  require after.layers[..before.layers.size] == before.layers
  require every it: Admission {
    if Int(it.occasion) < after.layers.size {
      after.admissions.has(it) == before.admissions.has(it)
    }
  }

  claim is_as_forecast(before, after, listener)

  count = before.layers.size
  past_standings_stay(before, after, count, listener)
  if after.layers.size > count {
    (occasion, told) = (Occasion.all[count], after.layers[count].told)
    from = ruled_after(before, count, listener)
    prove ruled(after, occasion, told, listener, from)
      == ruled(before, occasion, told, listener, from)
    prove Int(standing_of(after, listener)) == ruled(after, occasion, told, listener, from)
    prove Int(shift_of(before, occasion, told, listener).to)
      == ruled(before, occasion, told, listener, from)
  }
}

// Nobody thinks less of you for telling them just what they heard before, however much it pains
// them.
pub proof fn keeping_it_straight_costs_nothing(
  life: Life,
  occasion: Occasion,
  told: Story,
  listener: Listener,
) {
  require life.next_occasion() == occasion
  require listeners.last_hearing(life, listener)?.story == told

  claim Int(shift_of(life, occasion, told, listener).to) >= Int(standing_of(life, listener))
}
