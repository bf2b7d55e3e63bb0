// A finished life as a pearl. Edie's version is the core, each telling is a ring around it, and
// what's remembered at the end is the skin.
import ./life { Life }
import ./listeners
import ./occasion { Listener, Occasion }
import ./story { Detail, Story, original }

pub type Ring = core | telling(Occasion) | skin

// These go from the middle outward.
pub const rings: List<Ring> =
  [Ring.core] + Occasion.all.map(occasion => Ring.telling(occasion)) + [Ring.skin]

claim every ring: Ring { rings.has(ring) }
claim rings.size == 10 and rings.first() == Ring.core and rings.last() == Ring.skin

pub fn story_in(life: Life, ring: Ring) -> Story {
  require life.next_occasion() is none
  claim if ring == :core { result == original }

  match ring {
    :core => original
    :telling(occasion) => life.layers[Int(occasion)].told
    :skin => life.memory()
  }
}

// The details that were told over an unsettled objection.
pub fn cracks_at(life: Life, occasion: Occasion) -> List<Detail> {
  require Int(occasion) < life.layers.size
  claim every detail: Detail {
    result.has(detail) == any listener in Listener.all {
      occasion.is_heard_by(listener)
        and listeners.is_unsettled(
          life,
          occasion,
          life.layers[Int(occasion)].told,
          listener,
          detail,
        )
    }
  }

  listeners.overruled(life, occasion, life.layers[Int(occasion)].told)
}

pub proof fn no_layer_is_lost(life: Life) {
  require life.layers.size == 8

  claim story_in(life, rings[0]) == original
  claim every i in 0..8 { story_in(life, rings[i + 1]) == life.layers[i].told }
  claim story_in(life, rings[9]) == life.memory()
}

// Whoever has always told it the same way has no cracks, even if it's all lies.
pub proof fn a_steady_pearl_is_whole(life: Life, occasion: Occasion, story: Story) {
  require Int(occasion) < life.layers.size
  require every layer in life.layers { layer.told == story }

  claim every detail: Detail { not cracks_at(life, occasion).has(detail) }
}
