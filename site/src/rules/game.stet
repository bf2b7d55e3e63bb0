// The course of a game, from the picnic to the sliced pearl. The page changes a game only by
// `play`.
import json { Json }
import ./feel
import ./life { Life }
import ./listeners
import ./occasion { Listener, Occasion, age_at_picnic, age_at_visit }
import ./story { Detail, Polish, Story }

pub type Stage =
  | picnic
  | composing(draft: Story)
  | challenged(draft: Story)
  | told
  | arrival
  | comparing(Detail)
  | sliced

pub type Move = go_on | choose(Detail, Polish) | give_way(Listener, Detail)

pub type Game { pub readonly life: Life, pub readonly stage: Stage }
  claim match @stage {
    :picnic => @life.layers.is_empty()
    :composing(_) | :challenged(_) => @life.layers.size < Occasion.all.size
    :told => not @life.layers.is_empty()
    :arrival | :comparing(_) | :sliced => @life.layers.size == Occasion.all.size
  }

pub Game is Json

pub fn Game.new() -> Game { Game { life: Life(), stage: :picnic } }

// The occasion that's under way, which lasts until its listeners have answered.
pub fn Game.occasion(self) -> Occasion? {
  match @stage {
    :composing(_) | :challenged(_) => @life.next_occasion()
    :told => Occasion.all[@life.layers.size - 1]
    :picnic | :arrival | :comparing(_) | :sliced => none
  }
}

pub fn Game.age(self) -> Int {
  if @stage == :picnic { age_at_picnic } else { @occasion()?.age else age_at_visit }
}

// The story that's being told, or else the one that was told last.
pub fn Game.telling(self) -> Story {
  if @stage is :composing(draft) | :challenged(draft) { return draft }
  @life.last_told() else story.original
}

// A move that isn't allowed at this stage does nothing.
pub fn Game.play(edit self, move: Move) {
  // No move rewrites the past, and only going on adds to it.
  claim old @life.layers.size <= @life.layers.size <= old @life.layers.size + 1
  claim @life.layers[..old @life.layers.size] == old @life.layers
  claim move == :go_on or @life.layers == old @life.layers

  match move {
    :go_on => @go_on()
    :choose(detail, polish) => @choose(detail, polish)
    :give_way(listener, detail) => @give_way(listener, detail)
  }
}

fn Game.go_on(edit self) {
  // A telling is interrupted just when someone who's there last heard something else.
  claim if old @stage is :composing(draft) {
    (@stage is :challenged(_)) == any listener in Listener.all {
      Occasion.all[old @life.layers.size].is_heard_by(listener)
        and listeners.last_hearing(old @life, listener) is some(heard)
        and heard.story != draft
    }
  }

  // What's recorded is the draft, exactly.
  claim if @stage == :told and old @stage is :composing(draft) | :challenged(draft) {
    @life.layers.size == old @life.layers.size + 1 and @life.last_told() == draft
  }

  @stage = match @stage {
    :composing(draft) if listeners.is_disputed(@life, draft) => :challenged(draft)
    :composing(draft) | :challenged(draft) => {
      @life.tell(draft)
      :told
    }
    :told if @life.next_occasion() is none => :arrival
    :picnic | :told => :composing(@life.memory())
    :arrival => :comparing(:why)
    :comparing(:ending) | :sliced => :sliced
    :comparing(detail) => :comparing(Detail.all[Int(detail) + 1])
  }
}

fn Game.choose(edit self, detail: Detail, polish: Polish) {
  :composing(draft) = @stage else return
  if feel.can_choose(@life, draft, detail, polish) {
    @stage = :composing(draft.changed(detail, polish))
  }
}

// Takes a listener's word for a detail. It's the only way back to a version that's been forgotten.
fn Game.give_way(edit self, listener: Listener, detail: Detail) {
  :challenged(draft) = @stage else return
  if @occasion()?.is_heard_by(listener) != true { return }
  heard = listeners.last_hearing(@life, listener) else return
  @stage = :challenged(draft.changed(detail, heard.story.at(detail)))
}
