import ./samples { dare, dare_and_rain, life_of, wasps }
import ./story { original }

test "someone who has never heard the story objects to nothing" {
  expect disputed(life_of([original]), :sam, dare_and_rain).is_empty()
  expect not is_disputed(life_of([original]), dare_and_rain)
}

test "a listener keeps their version while the teller's memory moves on" {
  life = life_of([dare_and_rain, wasps, wasps])
  expect life.memory() == wasps
  expect last_hearing(life, :robin) == Hearing { occasion: :tent, story: dare_and_rain }
  expect disputed(life, :robin, wasps) == [Detail.why, Detail.ending]
}

test "a listener who heard a lie accepts it again, and objects to the truth" {
  life = life_of([dare])
  expect disputed(life, :robin, dare).is_empty()
  expect disputed(life, :robin, original) == [Detail.why]
}

test "a guest hears the story too, and keeps the later of two versions" {
  life = life_of([original, dare, original, wasps])
  expect last_hearing(life, :sam) == Hearing { occasion: :wedding, story: wasps }
}

test "only those in the room can object" {
  expect not is_disputed(life_of([dare, dare, wasps]), dare)
  expect is_disputed(life_of([dare, wasps, dare]), dare)
}
