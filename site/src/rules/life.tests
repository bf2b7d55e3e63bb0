import ./samples { dare, dare_and_rain, life_of, wasps }
import ./story { Polish }

test "a detail that's told once isn't remembered" { expect life_of([dare]).memory() == original }

test "a detail that's told twice running is remembered, and the others are left alone" {
  expect life_of([dare, dare_and_rain]).memory() == dare
}

test "two tellings with another between them change nothing" {
  expect life_of([dare, original, dare]).memory() == original
  expect life_of([dare, wasps, dare, wasps]).memory() == original
}

test "the truth also has to be told twice running to come back" {
  expect life_of([dare, dare, original]).memory() == dare
  expect life_of([dare, dare, original, original]).memory() == original
}

test "a saved life is refused if its memory changed without cause" {
  saved = json.encode(life_of([dare, dare]))
  expect json.try_decode<Life>(saved)?.memory() == dare
  forged = saved.replace(`"told":{"why":"smoothed"`, `"told":{"why":"raw"`)
  expect json.try_decode<Life>(forged) is none
}

// This is saved just as a Life is, but has no rules to keep.
data Forgery { layers: List<Layer> }
Forgery is Json

fn is_read_back(layers: List<Layer>) -> Bool {
  json.try_decode<Life>(json.encode(Forgery { layers })) is not none
}

test "a saved life is refused if a detail was told twice running and isn't remembered" {
  at_14 = Layer { told: dare, remembered: original }
  expect not is_read_back([at_14, Layer { told: dare, remembered: original }])
  expect is_read_back([at_14, Layer { told: dare, remembered: dare }])
}

test "a saved life is read back with the memories that its tellings left, and with no others" {
  detail = each(Detail.all)
  tellings = [each(Polish.all), each(Polish.all), each(Polish.all), each(Polish.all)]
  life = life_of(tellings.map(polish => original.changed(detail, polish)))
  for index, layer in life.layers {
    for polish in Polish.all {
      var layers: List<Layer> = copy life.layers[..=index]
      layers[index].remembered = original.changed(detail, polish)
      expect is_read_back(layers) == (polish == layer.remembered.at(detail))
    }
  }
}
