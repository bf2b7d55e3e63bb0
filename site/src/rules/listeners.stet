// What each listener has heard, and what they object to. None of this looks at the teller's memory
// or at the original afternoon, since a listener knows neither.
import ./life { Admission, Layer, Life }
import ./occasion { Listener, Occasion }
import ./story { Detail, Polish, Story }

pub data Hearing { occasion: Occasion, story: Story }

// The latest telling that this listener was there for.
pub fn last_hearing(life: Life, listener: Listener) -> Hearing? {
  last_hearing_in(life.layers, listener)
}

// The version that this listener brought to an occasion that has passed, or is under way.
pub fn hearing_before(life: Life, occasion: Occasion, listener: Listener) -> Hearing? {
  last_hearing_in(life.layers[..Int(occasion)], listener)
}

pub fn last_hearing_in(layers: [Layer], listener: Listener) -> Hearing? {
  past = Occasion.all[..layers.size]
  index = try past.find_last_where(occasion => occasion.is_heard_by(listener))
  Hearing { occasion: past[index], story: layers[index].told }
}

// Everyone who last heard this version, wherever they are now.
pub fn keepers(life: Life, detail: Detail, polish: Polish) -> List<Listener> {
  claim every listener: Listener {
    result.has(listener)
      == (last_hearing(life, listener) is some(heard) and heard.story.at(detail) == polish)
  }

  Listener.all.filter(listener => last_hearing(life, listener)?.story.at(detail) == polish)
}

// The details of a draft that this listener would object to.
pub fn disputed(life: Life, listener: Listener, draft: Story) -> List<Detail> {
  claim every detail: Detail {
    result.has(detail)
      == (last_hearing(life, listener) is some(heard)
        and heard.story.at(detail) != draft.at(detail))
  }

  hearing = last_hearing(life, listener) else return []
  hearing.story.differences(draft)
}

// Whether anyone at the next occasion would object to a draft.
pub fn is_disputed(life: Life, draft: Story) -> Bool {
  occasion = life.next_occasion() else return false
  occasion.audience().any(listener => not disputed(life, listener, draft).is_empty())
}

// This listener's objections to what's told on an occasion, apart from one that was owned up to.
pub fn unsettled(life: Life, occasion: Occasion, told: Story, listener: Listener) -> List<Detail> {
  claim result == Detail.all.filter(detail => is_unsettled(life, occasion, told, listener, detail))
  claim every detail: Detail {
    result.has(detail) == is_unsettled(life, occasion, told, listener, detail)
  }

  hearing = hearing_before(life, occasion, listener) else return []
  Detail.all.filter(detail => {
    hearing.story.at(detail) != told.at(detail)
      and not life.admissions.has(Admission { occasion, listener, detail })
  })
}

// The details that are told over somebody's unsettled objection.
pub fn overruled(life: Life, occasion: Occasion, told: Story) -> List<Detail> {
  claim every detail: Detail {
    result.has(detail)
      == (is_unsettled(life, occasion, told, occasion.asker, detail)
        or (occasion.guest is some(guest) and is_unsettled(life, occasion, told, guest, detail)))
  }

  Detail.all.filter(detail => {
    occasion.audience().any(listener => unsettled(life, occasion, told, listener).has(detail))
  })
}

// Whether the teller could own up to this listener on the occasion that's under way.
pub fn can_own_up(life: Life, draft: Story, listener: Listener, detail: Detail) -> Bool {
  hearing = last_hearing(life, listener) else return false
  life.next_occasion()?.is_heard_by(listener) == true
    and draft.at(detail) == life.memory().at(detail)
    and Int(hearing.story.at(detail)) > Int(draft.at(detail))
    and not life.has_owned_up_to(listener)
}

pub spec fn is_unsettled(
  life: Life,
  occasion: Occasion,
  told: Story,
  listener: Listener,
  detail: Detail,
) -> Bool {
  hearing_before(life, occasion, listener) is some(heard)
    and heard.story.at(detail) != told.at(detail)
    and not life.admissions.has(Admission { occasion, listener, detail })
}

pub proof fn nobody_starts_with_a_version(listener: Listener) {
  claim last_hearing(Life(), listener) is none
}

// Whoever is there keeps exactly what was told, and whoever isn't keeps what they had.
pub proof fn listeners_keep_what_they_heard(before: Life, after: Life, listener: Listener) {
  require after.layers.size == before.layers.size + 1
  require after.layers[..before.layers.size] == before.layers

  spec occasion = Occasion.all[before.layers.size]
  claim last_hearing(after, listener)
    == if occasion.is_heard_by(listener) {
      some(Hearing { occasion, story: after.layers[before.layers.size].told })
    } else {
      last_hearing(before, listener)
    }
}

// Nobody quotes a version that wasn't told in front of them.
pub proof fn nobody_quotes_hearsay(life: Life, listener: Listener) {
  claim if last_hearing(life, listener) is some(heard) {
    heard.occasion.is_heard_by(listener)
      and life.layers.get(Int(heard.occasion))?.told == heard.story
  }
}

// Whoever has always told it the same way is never accused of changing it, even if it's all lies.
pub proof fn a_steady_teller_is_never_accused(life: Life, listener: Listener, story: Story) {
  require every layer in life.layers { layer.told == story }

  claim disputed(life, listener, story).is_empty() and not is_disputed(life, story)
}
