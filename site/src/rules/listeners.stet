// What each listener has heard, and what they object to. None of this looks at the teller's memory
// or at the original afternoon, since a listener knows neither.
import ./life { Admission, Layer, Life }
import ./occasion { Listener, Occasion }
import ./story { Detail, Polish, Story }

pub data Hearing { occasion: Occasion, story: Story }

// The latest telling that this listener was there for, wherever they are now.
pub fn last_hearing(life: Life, listener: Listener) -> Hearing? {
  last_hearing_in(life.layers, listener)
}

// The version that this listener brought to an occasion that has passed, or is under way. Every
// objection is to this version, whether it interrupts, is quoted or leaves a crack.
pub fn hearing_before(life: Life, occasion: Occasion, listener: Listener) -> Hearing? {
  claim if life.next_occasion() == occasion { result == last_hearing(life, listener) }

  last_hearing_in(life.layers[..Int(occasion)], listener)
}

// This is none unless the listener is in the room, and has heard the story before.
pub fn hearing_in_room(life: Life, occasion: Occasion, listener: Listener) -> Hearing? {
  if occasion.is_heard_by(listener) { hearing_before(life, occasion, listener) } else { none }
}

pub fn last_hearing_in(layers: [Layer], listener: Listener) -> Hearing? {
  past = Occasion.all[..layers.size]
  index = try past.find_last_where(occasion => occasion.is_heard_by(listener))
  Hearing { occasion: past[index], story: layers[index].told }
}

// Everyone who last heard this version, wherever they are now.
pub fn keepers(life: Life, detail: Detail, polish: Polish) -> List<Listener> {
  claim every listener: Listener {
    result.has(listener)
      == (last_hearing(life, listener) is some(heard) and heard.story.at(detail) == polish)
  }

  Listener.all.filter(listener => last_hearing(life, listener)?.story.at(detail) == polish)
}

// This listener's objections to what's told on an occasion, apart from one that was owned up to.
pub fn unsettled(life: Life, occasion: Occasion, told: Story, listener: Listener) -> List<Detail> {
  claim result == Detail.all.filter(detail => is_unsettled(life, occasion, told, listener, detail))

  // This follows from that, but `overruled` can't be proved unless it's said a detail at a time.
  claim every detail: Detail {
    result.has(detail) == is_unsettled(life, occasion, told, listener, detail)
  }

  hearing = hearing_before(life, occasion, listener) else return []
  Detail.all.filter(detail => {
    hearing.story.at(detail) != told.at(detail)
      and not life.admissions.has(Admission { occasion, listener, detail })
  })
}

// The details that are told over an unsettled objection from somebody in the room. A draft that has
// any is interrupted, and on the pearl they're its ring's cracks.
pub fn overruled(life: Life, occasion: Occasion, told: Story) -> List<Detail> {
  claim every detail: Detail {
    result.has(detail)
      == (is_unsettled(life, occasion, told, occasion.asker, detail)
        or (occasion.guest is some(guest) and is_unsettled(life, occasion, told, guest, detail)))
  }

  Detail.all.filter(detail => {
    occasion.audience().any(listener => unsettled(life, occasion, told, listener).has(detail))
  })
}

// Whether the teller could own up to this listener on the occasion that's under way.
pub fn can_own_up(life: Life, draft: Story, listener: Listener, detail: Detail) -> Bool {
  occasion = life.next_occasion() else return false
  hearing = hearing_in_room(life, occasion, listener) else return false
  draft.at(detail) == life.memory().at(detail)
    and Int(hearing.story.at(detail)) > Int(draft.at(detail))
    and not life.has_owned_up_to(listener)
}

pub spec fn is_unsettled(
  life: Life,
  occasion: Occasion,
  told: Story,
  listener: Listener,
  detail: Detail,
) -> Bool {
  hearing_before(life, occasion, listener) is some(heard)
    and heard.story.at(detail) != told.at(detail)
    and not life.admissions.has(Admission { occasion, listener, detail })
}

pub proof fn nobody_starts_with_a_version(listener: Listener) {
  claim last_hearing(Life(), listener) is none
}

// Whoever is there keeps exactly what was told, and whoever isn't keeps what they had.
pub proof fn listeners_keep_what_they_heard(before: Life, after: Life, listener: Listener) {
  require after.layers.size == before.layers.size + 1
  require after.layers[..before.layers.size] == before.layers

  spec occasion = Occasion.all[before.layers.size]
  claim last_hearing(after, listener)
    == if occasion.is_heard_by(listener) {
      some(Hearing { occasion, story: after.layers[before.layers.size].told })
    } else {
      last_hearing(before, listener)
    }
}

// Nobody quotes a version that wasn't told in front of them.
pub proof fn nobody_quotes_hearsay(life: Life, listener: Listener) {
  claim if last_hearing(life, listener) is some(heard) {
    heard.occasion.is_heard_by(listener)
      and life.layers.get(Int(heard.occasion))?.told == heard.story
  }
}

// A listener objects to just what differs from the last version that they heard, until it's owned
// up to.
pub proof fn objections_are_to_the_last_hearing(
  life: Life,
  occasion: Occasion,
  draft: Story,
  listener: Listener,
) {
  require life.next_occasion() == occasion

  claim every detail: Detail {
    unsettled(life, occasion, draft, listener).has(detail)
      == (last_hearing(life, listener) is some(heard)
        and heard.story.at(detail) != draft.at(detail)
        and not life.admissions.has(Admission { occasion, listener, detail }))
  }
}

// Whoever has always told it the same way is never accused of changing it, even if it's all lies.
pub proof fn a_steady_teller_is_never_accused(
  life: Life,
  occasion: Occasion,
  listener: Listener,
  story: Story,
) {
  require Int(occasion) <= life.layers.size
  require every layer in life.layers { layer.told == story }

  claim unsettled(life, occasion, story, listener).is_empty()
    and overruled(life, occasion, story).is_empty()
}
