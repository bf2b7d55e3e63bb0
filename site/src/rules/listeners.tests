import ./samples { dare, dare_and_rain, life_of, wasps }
import ./story { original }

test "someone who has never heard the story objects to nothing" {
  expect unsettled(life_of([original]), :date, dare_and_rain, :sam).is_empty()
  expect overruled(life_of([original]), :date, dare_and_rain).is_empty()
}

test "a listener keeps their version while the teller's memory moves on" {
  life = life_of([dare_and_rain, wasps, wasps])
  expect life.memory() == wasps
  expect last_hearing(life, :robin) == Hearing { occasion: :tent, story: dare_and_rain }
  expect unsettled(life, :wedding, wasps, :robin) == [Detail.why, Detail.ending]
}

test "a listener who heard a lie accepts it again, and objects to the truth" {
  life = life_of([dare, original, original])
  expect unsettled(life, :wedding, dare, :robin).is_empty()
  expect unsettled(life, :wedding, original, :robin) == [Detail.why]
}

test "a guest hears the story too, and keeps the later of two versions" {
  life = life_of([original, dare, original, wasps])
  expect last_hearing(life, :sam) == Hearing { occasion: :wedding, story: wasps }
}

test "only those in the room can object" {
  expect overruled(life_of([dare, dare, wasps]), :wedding, dare).is_empty()
  expect overruled(life_of([dare, wasps, dare]), :wedding, dare) == [Detail.why]
}

// The claims take the table of occasions as given, so this checks it against the scenes.
test "who is at each occasion, and where they last heard the story" {
  rooms = Occasion.all.map(occasion => {
    life = life_of(List.filled(Int(occasion), original))
    people = occasion.audience().map(listener => {
      "{listener.name} ({last_hearing(life, listener)?.occasion.name else "new"})"
    })

    "{occasion.name} at {occasion.age}: {people.join(", ")}"
  })

  expect rooms == [
    "tent at 14: robin (new)",
    "date at 21: sam (new)",
    "interview at 26: okafor (new)",
    "wedding at 30: robin (tent), sam (date)",
    "bedtime at 38: wren (new)",
    "drive at 47: wren (bedtime)",
    "farewell at 63: okafor (interview), robin (wedding)",
    "hospital at 76: sam (wedding), wren (drive)",
  ]
}
