// A finished life as a pearl. Edie's version is the core, each telling is a ring around it, and
// what's remembered at the end is the skin.
import ./life { Life }
import ./occasion { Occasion }
import ./story { Story, original }

pub type Ring = core | telling(Occasion) | skin

// These go from the middle outward.
pub const rings: List<Ring> =
  [Ring.core] + Occasion.all.map(occasion => Ring.telling(occasion)) + [Ring.skin]

claim every ring: Ring { rings.has(ring) }

pub fn story_in(life: Life, ring: Ring) -> Story {
  require life.next_occasion() is none
  claim if ring == :core { result == original }

  match ring {
    :core => original
    :telling(occasion) => life.layers[Int(occasion)].told
    :skin => life.memory()
  }
}
