// The course of a game, from the picnic to the sliced pearl. The page changes a game only by
// `play`.
import json { Json }
import ./feel
import ./life { Admission, Life }
import ./listeners
import ./occasion { Listener, Occasion, age_at_picnic, age_at_visit }
import ./pearl { Ring }
import ./standing
import ./story { Detail, Polish, Story }

pub type Stage =
  | picnic
  | composing(draft: Story)
  | challenged(draft: Story)
  | told
  | arrival
  | comparing(Detail)
  | sliced

pub type Move =
  | go_on
  | choose(Detail, Polish)
  | choose_as_heard(Listener)
  | give_way(Listener, Detail)
  | own_up(Listener, Detail)

pub type Game { pub readonly life: Life, pub readonly stage: Stage }
  claim fits_the_years(@life, @stage)
  // However many choices are made, and in whatever order, the draft never goes too far.
  claim if @stage is :composing(draft) {
    feel.can_compose(@life, draft, feel.stretches_allowed(@life))
  }
  claim if @stage is :challenged(draft) { is_in_reach_or_heard(@life, draft) }
  // What's owned up to during an interruption stays in the draft until it has been told.
  claim every detail in Detail.all {
    if @life.is_owning_up(detail) {
      @stage is :challenged(draft) and draft.at(detail) == @life.memory().at(detail)
    }
  }

pub Game is Json {
  is_saved = true
  version = 2

  // A draft that now has a stretch too many starts again from the memory.
  fn upgrade(take saved: GameV1) -> Game {
    GameV1 { life, stage } = take saved
    goes_too_far =
      stage is :composing(draft) and not feel.can_compose(life, draft, feel.stretches_allowed(life))
    Game { stage: if goes_too_far { :composing(life.memory()) } else { stage }, life }
  }
}

// A game as it was saved before there were standings, when every telling had two stretches.
type GameV1 { life: Life, stage: Stage }
  claim fits_the_years(@life, @stage)
  claim if @stage is :composing(draft) { feel.can_compose(@life, draft, 2) }
  claim if @stage is :challenged(draft) { is_in_reach_or_heard(@life, draft) }
  claim @life.admissions.is_empty()

pub GameV1 is Json

pub fn Game.new() -> Game { Game { life: Life(), stage: :picnic } }

// The occasion that's under way, which lasts until its listeners have answered.
pub fn Game.occasion(self) -> Occasion? {
  claim match @stage {
    :composing(_) | :challenged(_) => result is some(now) and Int(now) == @life.layers.size
    :told => result is some(now) and Int(now) + 1 == @life.layers.size
    else => result is none
  }

  match @stage {
    :composing(_) | :challenged(_) => @life.next_occasion()
    :told => Occasion.all[@life.layers.size - 1]
    :picnic | :arrival | :comparing(_) | :sliced => none
  }
}

pub fn Game.age(self) -> Int {
  if @stage == :picnic { age_at_picnic } else { @occasion()?.age else age_at_visit }
}

// The story that's being told, or else the one that was told last.
pub fn Game.telling(self) -> Story {
  if @stage is :composing(draft) | :challenged(draft) { return draft }
  @life.last_told() else story.original
}

// The story to draw and to write out. `ring` is the one that's chosen in the sliced pearl.
pub fn Game.shown(self, ring: Ring) -> Story {
  // Whatever was told, Edie's corrections and the pearl's core are the afternoon that you began on.
  claim if @stage is :picnic | :comparing(:ending) { result == story.original }
  claim if @stage == :sliced { result == pearl.story_in(@life, ring) }

  // You see just what you're about to tell, and afterward only what you remember.
  claim if @stage is :composing(draft) | :challenged(draft) { result == draft }
  claim if @stage is :told | :arrival { result == @life.memory() }

  // Edie puts back each detail as she comes to it, and the rest are still as you remember them.
  claim if @stage is :comparing(reached) {
    every detail: Detail {
      version = if Int(detail) <= Int(reached) { story.original } else { @life.memory() }
      result.at(detail) == version.at(detail)
    }
  }

  match @stage {
    :composing(draft) | :challenged(draft) => draft
    :comparing(detail) => @life.memory().corrected_through(detail)
    :sliced => pearl.story_in(@life, ring)
    :picnic | :told | :arrival => @life.memory()
  }
}

// A move that isn't allowed at this stage does nothing.
pub fn Game.play(edit self, move: Move) {
  claim never panics

  // No move rewrites the past, and only going on adds to it.
  claim old @life.layers.size <= @life.layers.size <= old @life.layers.size + 1
  claim @life.layers[..old @life.layers.size] == old @life.layers
  claim move == :go_on or @life.layers == old @life.layers

  // A choice that's on offer changes that one detail of the draft, and any other does nothing.
  claim if move is :choose(detail, polish) {
    if old @stage is :composing(draft) and feel.can_choose(old @life, draft, detail, polish) {
      @stage == :composing(draft.changed(detail, polish))
    } else {
      @stage == old @stage
    }
  }

  // Choosing as someone in the room heard it replaces the draft with all of their version that's
  // in reach. It never changes the life, which holds the memory, the standings and what was heard.
  claim if move is :choose_as_heard(listener) {
    @life == old @life
      and if old @stage is :composing(_) and version_in_room(old @life, listener) is some(heard) {
        @stage == :composing(feel.within_reach(old @life, heard))
      } else {
        @stage == old @stage
      }
  }

  // Giving way takes one detail, exactly as it was heard, from someone in the room, unless it has
  // been owned up to.
  claim if move is :give_way(listener, detail) {
    if old @stage is :challenged(draft)
        and version_in_room(old @life, listener) is some(heard)
        and not (old @life).is_owning_up(detail) {
      @stage == :challenged(draft.changed(detail, heard.at(detail)))
    } else {
      @stage == old @stage
    }
  }

  // Owning up is recorded just when it's allowed. No other move records one, and none undoes one.
  claim if move is :own_up(listener, detail) and may_own_up(old self, listener, detail) {
    @occasion() is some(occasion)
      and @life.admissions == old @life.admissions + [Admission { occasion, listener, detail }]
  } else {
    @life.admissions == old @life.admissions
  }

  // It never changes the draft, nor the layers, which hold the memory and all that anyone heard.
  claim if move is :own_up(_, _) { @stage == old @stage and @life.layers == old @life.layers }

  // A standing changes only when a telling that its listener hears is finished, and as forecast.
  claim every listener: Listener { standing.is_as_forecast(old @life, @life, listener) }

  // A telling is interrupted just when someone who's there last heard something else, and then only
  // once. Otherwise it's recorded, exactly as it was drafted. Nothing else is ever recorded.
  claim if move == :go_on {
    match old @stage {
      :composing(draft) if is_contradicted(old @life, draft) =>
        @stage == :challenged(draft) and @life == old @life
      :composing(draft) | :challenged(draft) => @stage == :told
        and @life.layers.size == old @life.layers.size + 1
        and @life.last_told() == draft
      else => @life == old @life
    }
  }

  // Each new draft starts from the memory.
  claim if move == :go_on and old @stage is :picnic | :told {
    @stage == if @life.layers.size < 8 { :composing(@life.memory()) } else { :arrival }
  }

  // Edie goes through every detail, in order, before the pearl is sliced.
  claim if move == :go_on {
    match old @stage {
      :arrival => @stage == :comparing(Detail.all[0])
      :comparing(:ending) | :sliced => @stage == :sliced
      :comparing(done) => @stage is :comparing(next) and Int(next) == Int(done) + 1
      else => @stage is not :comparing(_) | :sliced
    }
  }

  match move {
    :go_on => @go_on()
    :choose(detail, polish) => @choose(detail, polish)
    :choose_as_heard(listener) => @choose_as_heard(listener)
    :give_way(listener, detail) => @give_way(listener, detail)
    :own_up(listener, detail) => @own_up(listener, detail)
  }

  prove every listener: Listener { standing.is_as_forecast(old @life, @life, listener) } by {
    standing.forecasts_come_true(old @life, @life, listener)
  }
}

fn Game.go_on(edit self) {
  @stage = match @stage {
    :composing(draft) if @is_interrupted(draft) => :challenged(draft)
    :composing(draft) | :challenged(draft) => {
      @life.tell(draft)
      :told
    }
    :told if @life.next_occasion() is none => :arrival
    :picnic | :told => :composing(@life.memory())
    :arrival => :comparing(:why)
    :comparing(:ending) | :sliced => :sliced
    :comparing(detail) => :comparing(Detail.all[Int(detail) + 1])
  }
}

fn Game.is_interrupted(self, draft: Story) -> Bool {
  @occasion() is some(occasion) and not listeners.overruled(@life, occasion, draft).is_empty()
}

fn Game.choose(edit self, detail: Detail, polish: Polish) {
  :composing(draft) = @stage else return
  if feel.can_choose(@life, draft, detail, polish) {
    @stage = :composing(draft.changed(detail, polish))
  }
}

fn Game.choose_as_heard(edit self, listener: Listener) {
  (:composing(_), some(occasion)) = (@stage, @occasion()) else return
  heard = listeners.hearing_in_room(@life, occasion, listener) else return
  @stage = :composing(feel.within_reach(@life, heard.story))
}

// Takes a listener's word for a detail. It's the only way back to a version that's been forgotten.
fn Game.give_way(edit self, listener: Listener, detail: Detail) {
  (:challenged(draft), some(occasion)) = (@stage, @occasion()) else return
  heard = listeners.hearing_in_room(@life, occasion, listener) else return
  if @life.is_owning_up(detail) { return }
  @stage = :challenged(draft.changed(detail, heard.story.at(detail)))
}

fn Game.own_up(edit self, listener: Listener, detail: Detail) {
  (:challenged(draft), some(occasion)) = (@stage, @occasion()) else return
  if listeners.can_own_up(@life, draft, listener, detail) {
    @life.own_up(Admission { occasion, listener, detail })
  }
}

pub proof fn choosing_as_heard_again_does_no_more(game: Game, listener: Listener) {
  claim after_move(after_move(game, :choose_as_heard(listener)), :choose_as_heard(listener))
    == after_move(game, :choose_as_heard(listener))
}

// A press never hands back what's been forgotten, or puts words in your mouth that are neither that
// listener's nor your own memory's.
pub proof fn choosing_as_heard_invents_nothing(game: Game, listener: Listener, detail: Detail) {
  require game.stage is :composing(_)

  spec chosen = after_move(game, :choose_as_heard(listener)).telling().at(detail)
  claim feel.feel_of(game.life, detail, chosen) is not :forgotten | :too_far
  claim if version_in_room(game.life, listener) is some(heard) {
    chosen == heard.at(detail) or chosen == game.life.memory().at(detail)
  }
}

spec fn after_move(game: Game, move: Move) -> Game {
  var next = game
  next.play(move)
  next
}

spec fn fits_the_years(life: Life, stage: Stage) -> Bool {
  match stage {
    :picnic => life.layers.is_empty()
    :composing(_) | :challenged(_) => life.layers.size < Occasion.all.size
    :told => not life.layers.is_empty()
    :arrival | :comparing(_) | :sliced => life.layers.size == Occasion.all.size
  }
}

// A version that's out of reach only gets into a draft from someone in the room who heard it.
spec fn is_in_reach_or_heard(life: Life, draft: Story) -> Bool {
  every detail in Detail.all {
    if feel.feel_of(life, detail, draft.at(detail)) is :forgotten | :too_far {
      any listener in Listener.all {
        version_in_room(life, listener)?.at(detail) == draft.at(detail)
      }
    }
  }
}

// The story as a listener last heard it, if they're at the occasion that's under way.
spec fn version_in_room(life: Life, listener: Listener) -> Story? {
  occasion = try Occasion.all.get(life.layers.size)
  if listener != occasion.asker and occasion.guest != listener { return none }
  listeners.last_hearing(life, listener)?.story
}

spec fn may_own_up(game: Game, listener: Listener, detail: Detail) -> Bool {
  remembered = game.life.memory().at(detail)
  game.stage is :challenged(draft)
    and draft.at(detail) == remembered
    and version_in_room(game.life, listener) is some(heard)
    and Int(heard.at(detail)) > Int(remembered)
    and every earlier in game.life.admissions { earlier.listener != listener }
}

spec fn is_contradicted(life: Life, draft: Story) -> Bool {
  any listener in Listener.all {
    version_in_room(life, listener) is some(heard) and heard != draft
  }
}
