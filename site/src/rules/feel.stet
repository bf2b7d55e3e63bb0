// How natural each version of a detail feels. It depends on what's remembered, and not on what's
// true, so yesterday's lie is where today's begins.
import ./life { Life }
import ./standing
import ./story { Detail, Polish, Story }

pub const stretches_per_telling = 2
const stretches_when_doubted = 1
pub const worst_sting = sting(Life().memory())

pub type Feel = remembered | rehearsed | stretch | too_far | forgotten

pub fn feel_of(life: Life, detail: Detail, polish: Polish) -> Feel {
  claim (result == :remembered) == (life.memory().at(detail) == polish)
  claim (result == :stretch) == is_stretch(life, detail, polish)
  claim (result is :remembered | :rehearsed) == is_familiar(life, detail, polish)
  claim (result == :forgotten)
    == (Int(polish) < Int(life.memory().at(detail)) and not is_familiar(life, detail, polish))

  steps = Int(polish) - Int(life.memory().at(detail))
  if steps == 0 { return :remembered }
  if life.last_told()?.at(detail) == polish { return :rehearsed }
  if steps < 0 { return :forgotten }
  if steps == 1 { :stretch } else { :too_far }
}

pub fn stretches_allowed(life: Life) -> Int {
  claim result == if standing.doubters(life).is_empty() { 2 } else { 1 }

  if standing.doubters(life).is_empty() { stretches_per_telling } else { stretches_when_doubted }
}

fn stretches_used(life: Life, draft: Story) -> Int {
  claim result == stretches_in(life, draft)

  Detail.all.count(detail => feel_of(life, detail, draft.at(detail)) == :stretch)
}

pub fn stretches_left(life: Life, draft: Story) -> Int {
  claim result == stretches_allowed(life) - stretches_in(life, draft)

  stretches_allowed(life) - stretches_used(life, draft)
}

// Whether the teller can put this version in the draft, with nobody prompting them.
pub fn can_choose(life: Life, draft: Story, detail: Detail, polish: Polish) -> Bool {
  // Nobody is ever kept from telling what they remember, or from repeating themselves.
  claim if life.memory().at(detail) == polish { result }
  claim if life.last_told()?.at(detail) == polish { result }

  // Anything else is one step smoother than the memory.
  claim if result and life.last_told()?.at(detail) != polish {
    0 <= Int(polish) - Int(life.memory().at(detail)) <= 1
  }

  // That step is on offer just when it leaves the draft with no more stretches than are allowed.
  claim if is_stretch(life, detail, polish) {
    result == (stretches_in(life, draft.changed(detail, polish)) <= stretches_allowed(life))
  }

  match feel_of(life, detail, polish) {
    :remembered | :rehearsed => true
    :stretch => stretches_left(life, draft.changed(detail, polish)) >= 0
    :too_far | :forgotten => false
  }
}

// Whether the teller could have come to this draft by their own choices, with this many stretches.
pub fn can_compose(life: Life, draft: Story, stretches: Int) -> Bool {
  claim result
    == (stretches_in(life, draft) <= stretches and every detail in Detail.all {
      is_familiar(life, detail, draft.at(detail)) or is_stretch(life, detail, draft.at(detail))
    })

  stretches_used(life, draft) <= stretches
    and Detail.all.all(
      detail => feel_of(life, detail, draft.at(detail)) is not :too_far | :forgotten
    )
}

// As much of a story as the teller could choose, from the top down. The rest is as remembered.
pub fn within_reach(life: Life, wanted: Story) -> Story {
  // It never goes further than choosing by hand could, and leaves nothing out unless it has to.
  claim can_compose(life, result, stretches_allowed(life))
  claim (result == wanted) == can_compose(life, wanted, stretches_allowed(life))
  claim every detail: Detail { result.at(detail) == reached(life, wanted, detail) }

  var draft = life.memory()
  for index, detail in Detail.all {
    invariant every it: Detail {
      draft.at(it) == if Int(it) < index { reached(life, wanted, it) } else { life.memory().at(it) }
    }

    polish = wanted.at(detail)
    if can_choose(life, draft, detail, polish) { draft = draft.changed(detail, polish) }
  }

  draft
}

// How much a memory hurts, which is a point for each step of polish that it lacks.
pub fn sting(memory: Story) -> Int {
  Detail.all.sum(detail => Int(Polish.polished) - Int(memory.at(detail)))
}

// The claims above are stated in these terms, which don't depend on `feel_of`.
spec fn is_familiar(life: Life, detail: Detail, polish: Polish) -> Bool {
  life.memory().at(detail) == polish or life.last_told()?.at(detail) == polish
}

spec fn is_stretch(life: Life, detail: Detail, polish: Polish) -> Bool {
  Int(polish) == Int(life.memory().at(detail)) + 1 and not is_familiar(life, detail, polish)
}

spec fn stretches_in(life: Life, draft: Story) -> Int {
  Detail.all.count(detail => is_stretch(life, detail, draft.at(detail)))
}

// The wanted version if it's familiar or is one of the first stretches, or else the remembered one.
spec fn reached(life: Life, wanted: Story, detail: Detail) -> Polish {
  polish = wanted.at(detail)
  above = Detail.all.count(it => Int(it) < Int(detail) and is_stretch(life, it, wanted.at(it)))
  is_taken = is_familiar(life, detail, polish)
    or (is_stretch(life, detail, polish) and above < stretches_allowed(life))
  if is_taken { polish } else { life.memory().at(detail) }
}
