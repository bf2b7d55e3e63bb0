// How each listener feels about the teller. It's worked out from the life, and is never saved.
import ./life { Life }
import ./listeners
import ./mood { Mood, mood_of }
import ./occasion { Listener, Occasion }
import ./story { Story }

pub type Standing = cold | wary | open | fond | close

// What one listener makes of a telling. Only the asker has a mood, and only someone who's there and
// has heard it before counts differences, which leaves out one that was owned up to.
pub data Impression { mood: Mood?, differences: Int? }

pub fn Impression.can_smile(self) -> Bool { not (@differences is some(count) and count >= 2) }

// What a telling does to one listener, and why.
pub data Shift { from: Standing, to: Standing, impression: Impression }

pub table steps_for_mood(mood: Mood?) -> Int {
  some(:warm)   => 1
  some(:pained) => -1
  else          => 0
}

pub table steps_for_differences(count: Int?) -> Int {
  some(0)         => 1
  none or some(1) => 0
  some(2)         => -1
  else            => -2
}

fn Standing.moved_by(self, impression: Impression) -> Standing {
  steps = steps_for_mood(impression.mood) + steps_for_differences(impression.differences)
  Standing.all[(Int(self) + steps).clamp(Int(Standing.cold), Int(Standing.close))]
}

pub fn impression_of(
  life: Life,
  occasion: Occasion,
  told: Story,
  listener: Listener,
) -> Impression {
  if not occasion.is_heard_by(listener) { return Impression { mood: none, differences: none } }
  hearing = listeners.hearing_before(life, occasion, listener)
  Impression {
    mood: if listener == occasion.asker { mood_of(occasion, told) } else { none },
    differences: hearing.map(_ => listeners.unsettled(life, occasion, told, listener).size),
  }
}

// A listener's standing after the first `count` tellings.
fn after_tellings(life: Life, count: Int, listener: Listener) -> Standing {
  require 0 <= count <= life.layers.size

  var standing = Standing.open
  for index in 0..count {
    impression = impression_of(life, Occasion.all[index], life.layers[index].told, listener)
    standing = standing.moved_by(impression)
  }

  standing
}

pub fn standing_of(life: Life, listener: Listener) -> Standing {
  after_tellings(life, life.layers.size, listener)
}

// For the occasion that's under way and its draft, this is a forecast.
pub fn shift_of(life: Life, occasion: Occasion, told: Story, listener: Listener) -> Shift {
  from = after_tellings(life, Int(occasion), listener)
  impression = impression_of(life, occasion, told, listener)
  Shift { from, to: from.moved_by(impression), impression }
}

// Those at the next occasion who are wary or cold.
pub fn doubters(life: Life) -> List<Listener> {
  claim every listener: Listener {
    result.has(listener)
      == (life.next_occasion()?.is_heard_by(listener) == true
        and standing_of(life, listener) is :wary | :cold)
  }

  occasion = life.next_occasion() else return []
  occasion.audience().filter(listener => standing_of(life, listener) is :wary | :cold)
}
