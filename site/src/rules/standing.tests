import ./samples { brazen_life, dare, dropped, eager_life, eager_start, life_of, rain }
import ./story { original }

// A listener's standing after each telling.
fn history(tellings: [Story], listener: Listener) -> Text {
  List.filled_by(tellings.size, i => standing_of(life_of(tellings[..=i]), listener).name).join(" ")
}

test "everyone begins open" { expect standing_of(Life(), each(Listener.all)) == :open }

test "the truth pains people at first, and keeping to it wins them back" {
  expect history([original; 8], :robin) == "wary wary wary wary wary wary open open"
  expect history([original; 8], :sam) == "open wary wary open open open open open"
  expect history([original; 8], :okafor) == "open open wary wary wary wary wary wary"
  expect history([original; 8], :wren) == "open open open open wary fond fond close"
}

test "pleasing each asker in turn catches up with you" {
  expect history(eager_life, :robin) == "fond fond fond fond fond fond open open"
  expect history(eager_life, :sam) == "open fond fond open open open open wary"
  expect history(eager_life, :okafor) == "open open open open open open wary wary"
  expect history(eager_life, :wren) == "open open open open open fond fond fond"
}

test "a standing stops at cold or close, and the steps past them aren't kept" {
  expect history(brazen_life, :sam) == "open wary wary cold cold cold cold cold"
  expect history(brazen_life, :wren) == "open open open open open close close close"
  expect standing_of(life_of(brazen_life[..7] + [brazen_life[3]]), :sam) == :wary
}

test "the steps are added up before a standing stops" {
  cold = life_of(brazen_life[..3] + [samples.both_and_dropped] + brazen_life[4..7])
  shift = shift_of(cold, :hospital, samples.both_and_dropped, :sam)
  expect shift
    == Shift { from: :cold, to: :cold, impression: Impression { mood: :pained, differences: 0 } }
}

test "a guest goes only by how many details differ" {
  var told = dare, found = List<Standing>()
  for detail in story.Detail.all {
    found.push(shift_of(life_of(eager_start), :wedding, told, :sam).to)
    told = told.changed(detail, :polished)
  }

  expect found == [Standing.close, :fond, :open, :wary, :wary]
}
