// The eight occasions that invite the story, and who is there to hear it.

pub const age_at_picnic = 12
pub const age_at_visit = 83

pub type Listener = robin | sam | okafor | wren

// The asker is whoever asks for the story. A guest hears it too, and may also object.
pub table Occasion | age: Int | asker: Listener | guest: Listener? {
  tent             | 14       | :robin          | none
  date             | 21       | :sam            | none
  interview        | 26       | :okafor         | none
  wedding          | 30       | :robin          | :sam
  bedtime          | 38       | :wren           | none
  drive            | 47       | :wren           | none
  farewell         | 63       | :okafor         | :robin
  hospital         | 76       | :sam            | :wren
}

pub fn Occasion.is_heard_by(self, listener: Listener) -> Bool {
  listener == @asker or @guest == listener
}

pub fn Occasion.audience(self) -> List<Listener> {
  claim every listener: Listener { result.has(listener) == @is_heard_by(listener) }

  if @guest is some(guest) { [@asker, guest] } else { [@asker] }
}

claim Occasion.all.size == 8
