import ./samples { dare, dare_and_rain, life_of, wasps }

const tellings: List<Story> = [dare, dare, wasps, dare, dare_and_rain, wasps, wasps, dare_and_rain]

test "the rings are the original, every telling in order, and then the memory" {
  life = life_of(tellings)
  expect rings.map(ring => story_in(life, ring)) == [original] + tellings + [wasps]
}
