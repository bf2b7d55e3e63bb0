// A life is the tellings so far, and what each of them did to the memory.
import json { Json }
import ./occasion { Occasion }
import ./story { Detail, Story, original }

// What was told on one occasion, and what was remembered afterward.
pub data Layer { told: Story, remembered: Story }

// There's a layer for each occasion that has passed, in order.
pub type Life { pub readonly layers: List<Layer> }
  claim @layers.size <= Occasion.all.size
  claim @layers.is_empty() or @layers[0].remembered == original
  // A remembered detail never changes, except to what was told twice running.
  claim every i in 1..@layers.size {
    every detail in Detail.all {
      now = @layers[i].remembered.at(detail)
      now == @layers[i - 1].remembered.at(detail)
        or (now == @layers[i].told.at(detail) and now == @layers[i - 1].told.at(detail))
    }
  }
  // And what was told twice running is always remembered.
  claim every i in 1..@layers.size {
    every detail in Detail.all {
      told = @layers[i].told.at(detail)
      if told == @layers[i - 1].told.at(detail) { @layers[i].remembered.at(detail) == told }
    }
  }

pub Life is Json

pub fn Life.new() -> Life {
  claim result.layers.is_empty() and result.memory() == original

  Life { layers: [] }
}

pub fn Life.memory(self) -> Story { @layers.last()?.remembered else original }

pub fn Life.last_told(self) -> Story? { @layers.last()?.told }

// This is none once all eight have passed.
pub fn Life.next_occasion(self) -> Occasion? { Occasion.all.get(@layers.size) }

// The remembered details that were replaced by the telling on a past occasion.
pub fn Life.replaced_at(self, occasion: Occasion) -> List<Detail> {
  require Int(occasion) < @layers.size

  // They're those that were told as on the occasion before, and weren't yet remembered that way.
  claim every detail: Detail {
    told = @layers[Int(occasion)].told.at(detail)
    result.has(detail)
      == (@layers.get(Int(occasion) - 1) is some(previous)
        and previous.told.at(detail) == told
        and previous.remembered.at(detail) != told)
  }

  index = Int(occasion)
  before = if index == 0 { original } else { @layers[index - 1].remembered }
  before.differences(@layers[index].remembered)
}

pub fn Life.tell(edit self, told: Story) {
  require @next_occasion() is not none
  claim @layers == old @layers + [Layer { told, remembered: @memory() }]
  claim every detail: Detail {
    is_repeated = (old @last_told())?.at(detail) == told.at(detail)
    @memory().at(detail) == if is_repeated { told.at(detail) } else { (old @memory()).at(detail) }
  }

  (memory, previous) = (@memory(), @last_told())
  remembered = Story.from_each(detail => {
    if previous?.at(detail) == told.at(detail) { told.at(detail) } else { memory.at(detail) }
  })

  @layers.push(Layer { told, remembered })
}

// Nobody is given a false memory that they didn't talk themselves into, however long ago.
pub proof fn every_false_memory_was_told_twice(life: Life, index: Int, detail: Detail) {
  require 0 <= index < life.layers.size

  spec version = life.layers[index].remembered.at(detail)
  claim version == :raw or any i in 1..=index {
    life.layers[i - 1].told.at(detail) == version and life.layers[i].told.at(detail) == version
  }

  if index > 0 { every_false_memory_was_told_twice(life, index - 1, detail) }
}
