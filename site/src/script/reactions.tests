import ../rules/samples { all_stories }
import ../rules/story { Polish, original }

test "in every story, only the detail that the asker minds makes a difference" {
  occasion = each(Occasion.all)
  minded = occasion.minds
  for told in all_stories() {
    expect reaction(occasion, told) == reaction(occasion, original.changed(minded, told.at(minded)))
  }
}

// These are for the raw, the smoothed and the polished version.
fn moods_at(occasion: Occasion) -> Text {
  Polish.all.map(polish => reaction(occasion, Story.from_each(_ => polish)).mood.name).join(" ")
}

test moods_at {
  :tent      => "pained warm warm"
  :date      => "pained warm warm"
  :interview => "pained unsure warm"
  :wedding   => "pained warm unsure"
  :bedtime   => "pained unsure warm"
  :drive     => "warm unsure pained"
  :farewell  => "pained unsure warm"
  :hospital  => "pained unsure warm"
}
