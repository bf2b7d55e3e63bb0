// A life is the tellings so far, and what each of them did to the memory.
import json { Json }
import ./listeners
import ./occasion { Listener, Occasion }
import ./story { Detail, Story, original }

// What was told on one occasion, and what was remembered afterward.
pub data Layer { told: Story, remembered: Story }

// The teller owned up to this listener about this detail.
pub data Admission { occasion: Occasion, key listener: Listener, detail: Detail }

// There's a layer for each occasion that has passed, in order. The latest admissions may be from
// the occasion that's under way.
pub type Life { pub readonly layers: List<Layer>, pub readonly admissions: List<Admission> = [] }
  claim @layers.size <= Occasion.all.size
  claim @layers.is_empty() or @layers[0].remembered == original
  // A remembered detail never changes, except to what was told twice running.
  claim every i in 1..@layers.size {
    every detail in Detail.all {
      now = @layers[i].remembered.at(detail)
      now == @layers[i - 1].remembered.at(detail)
        or (now == @layers[i].told.at(detail) and now == @layers[i - 1].told.at(detail))
    }
  }
  // And what was told twice running is always remembered.
  claim every i in 1..@layers.size {
    every detail in Detail.all {
      told = @layers[i].told.at(detail)
      if told == @layers[i - 1].told.at(detail) { @layers[i].remembered.at(detail) == told }
    }
  }
  // Nobody is owned up to twice.
  // allow(slow-guard): there are four listeners, so this is decided by the fifth admission.
  claim every later in 0..@admissions.size {
    every earlier in 0..later { @admissions[earlier].listener != @admissions[later].listener }
  }
  claim every admission in @admissions { is_grounded(@layers, admission) }

pub Life is Json

// The listener was there, and had heard something smoother than what was remembered. If that
// telling is over, it had the remembered version.
spec fn is_grounded(layers: [Layer], admission: Admission) -> Bool {
  (index, detail) = (Int(admission.occasion), admission.detail)
  if not (0 < index <= layers.size) { return false }
  remembered = layers[index - 1].remembered.at(detail)
  admission.occasion.is_heard_by(admission.listener)
    and listeners.last_hearing_in(layers[..index], admission.listener) is some(heard)
    and Int(heard.story.at(detail)) > Int(remembered)
    and (index == layers.size or layers[index].told.at(detail) == remembered)
}

pub fn Life.new() -> Life {
  claim result.layers.is_empty() and result.memory() == original

  Life { layers: [] }
}

pub fn Life.memory(self) -> Story { @layers.last()?.remembered else original }

pub fn Life.last_told(self) -> Story? { @layers.last()?.told }

// This is none once all eight have passed.
pub fn Life.next_occasion(self) -> Occasion? { Occasion.all.get(@layers.size) }

// The remembered details that were replaced by the telling on a past occasion.
pub fn Life.replaced_at(self, occasion: Occasion) -> List<Detail> {
  require Int(occasion) < @layers.size

  // They're those that were told as on the occasion before, and weren't yet remembered that way.
  claim every detail: Detail {
    told = @layers[Int(occasion)].told.at(detail)
    result.has(detail)
      == (@layers.get(Int(occasion) - 1) is some(previous)
        and previous.told.at(detail) == told
        and previous.remembered.at(detail) != told)
  }

  index = Int(occasion)
  before = if index == 0 { original } else { @layers[index - 1].remembered }
  before.differences(@layers[index].remembered)
}

pub fn Life.tell(edit self, told: Story) {
  require @next_occasion() is not none
  require every detail in Detail.all {
    if @is_owning_up(detail) { told.at(detail) == @memory().at(detail) }
  }

  claim @admissions == old @admissions
  claim @layers == old @layers + [Layer { told, remembered: @memory() }]
  claim every detail: Detail {
    is_repeated = (old @last_told())?.at(detail) == told.at(detail)
    @memory().at(detail) == if is_repeated { told.at(detail) } else { (old @memory()).at(detail) }
  }

  (memory, previous) = (@memory(), @last_told())
  remembered = Story.from_each(detail => {
    if previous?.at(detail) == told.at(detail) { told.at(detail) } else { memory.at(detail) }
  })

  @layers.push(Layer { told, remembered })
}

pub fn Life.has_owned_up_to(self, listener: Listener) -> Bool {
  @admissions.any(admission => admission.listener == listener)
}

// Whether this detail has been owned up to on the occasion that's under way.
pub fn Life.is_owning_up(self, detail: Detail) -> Bool {
  @admissions.any(
    admission => Int(admission.occasion) == @layers.size and admission.detail == detail
  )
}

pub fn Life.admissions_at(self, occasion: Occasion) -> List<Admission> {
  @admissions.filter(admission => admission.occasion == occasion)
}

pub fn Life.own_up(edit self, admission: Admission) {
  proved require @next_occasion() == admission.occasion and is_grounded(@layers, admission)
  proved require not @has_owned_up_to(admission.listener)
  claim @layers == old @layers and @admissions == old @admissions + [admission]

  @admissions.push(admission)
}

// Nobody is given a false memory that they didn't talk themselves into, however long ago.
pub proof fn every_false_memory_was_told_twice(life: Life, index: Int, detail: Detail) {
  require 0 <= index < life.layers.size

  spec version = life.layers[index].remembered.at(detail)
  claim version == :raw or any i in 1..=index {
    life.layers[i - 1].told.at(detail) == version and life.layers[i].told.at(detail) == version
  }

  if index > 0 { every_false_memory_was_told_twice(life, index - 1, detail) }
}
