// The eight occasions that invite the story, and who is there to hear it.
import ./story { Detail }

pub const age_at_picnic = 12
pub const age_at_visit = 83

pub type Listener = robin | sam | okafor | wren

// The asker is whoever asks for the story, and minds one of its details. A guest hears it too, and
// may also object.
pub table Occasion | age: Int | asker: Listener | guest: Listener? | minds: Detail {
  tent             | 14       | :robin          | none             | :ending
  date             | 21       | :sam            | none             | :why
  interview        | 26       | :okafor         | none             | :answer
  wedding          | 30       | :robin          | :sam             | :deed
  bedtime          | 38       | :wren           | none             | :who
  drive            | 47       | :wren           | none             | :answer
  farewell         | 63       | :okafor         | :robin           | :why
  hospital         | 76       | :sam            | :wren            | :ending
}

pub fn Occasion.is_heard_by(self, listener: Listener) -> Bool {
  listener == @asker or @guest == listener
}

pub fn Occasion.audience(self) -> List<Listener> {
  claim every listener: Listener { result.has(listener) == @is_heard_by(listener) }

  if @guest is some(guest) { [@asker, guest] } else { [@asker] }
}

// The next occasion after this one that a listener will be at.
pub fn Occasion.next_for(self, listener: Listener) -> Occasion? {
  Occasion.all.first_where(later => Int(later) > Int(self) and later.is_heard_by(listener))
}

claim Occasion.all.size == 8
