import ./samples { dare, dare_and_rain, life_of, wasps }

test "a detail that's told once isn't remembered" { expect life_of([dare]).memory() == original }

test "a detail that's told twice running is remembered, and the others are left alone" {
  expect life_of([dare, dare_and_rain]).memory() == dare
}

test "two tellings with another between them change nothing" {
  expect life_of([dare, original, dare]).memory() == original
  expect life_of([dare, wasps, dare, wasps]).memory() == original
}

test "the truth also has to be told twice running to come back" {
  expect life_of([dare, dare, original]).memory() == dare
  expect life_of([dare, dare, original, original]).memory() == original
}

test "a saved life is refused if its memory changed without cause" {
  saved = json.encode(life_of([dare, dare]))
  expect json.try_decode<Life>(saved)?.memory() == dare
  forged = saved.replace(`"told":{"why":"smoothed"`, `"told":{"why":"raw"`)
  expect json.try_decode<Life>(forged) is none
}
