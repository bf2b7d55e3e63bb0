import ./samples { dare, dare_and_rain, life_of, wasps }
import ./story { original }

fn feels_of_why(tellings: [Story]) -> List<Feel> {
  Polish.all.map(polish => feel_of(life_of(tellings), :why, polish))
}

test "what feels natural moves with the memory" {
  expect feels_of_why([]) == [Feel.remembered, :stretch, :too_far]
  expect feels_of_why([dare]) == [Feel.remembered, :rehearsed, :too_far]
  expect feels_of_why([dare, original]) == [Feel.remembered, :stretch, :too_far]
  expect feels_of_why([dare, dare]) == [Feel.forgotten, :remembered, :stretch]
  expect feels_of_why([dare, dare, wasps, wasps]) == [Feel.forgotten, :forgotten, :remembered]
}

test "a forgotten version can be repeated just after it was told" {
  expect feels_of_why([dare, dare, original]) == [Feel.rehearsed, :remembered, :stretch]
}

test "a telling has room for two stretches, and repeats don't count" {
  expect can_choose(Life(), dare, :ending, :smoothed)
  expect not can_choose(Life(), dare_and_rain, :who, :smoothed)
  expect stretches_left(life_of([dare_and_rain]), dare_and_rain) == 2
}

test "a listener who's wary or cold costs a stretch, but only while they're in the room" {
  expect List.filled_by(8, count => stretches_allowed(life_of(List.filled(count, original))))
    == [2, 2, 2, 1, 2, 1, 1, 2]
  expect stretches_allowed(life_of([samples.rain, original, original])) == 1
  expect stretches_allowed(life_of(samples.brazen_life[..7])) == 1
}

expect (worst_sting, sting(dare), sting(wasps)) == (10, 9, 8)
