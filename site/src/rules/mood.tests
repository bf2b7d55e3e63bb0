import ./samples { all_stories, rain }
import ./story { original }

test "an asker's mood goes by the detail that they mind, and by no other" {
  expect mood_of(:tent, rain) == :warm and mood_of(:date, rain) == :pained

  occasion = each(Occasion.all)
  minded = occasion.minds
  for told in all_stories() {
    expect mood_of(occasion, told) == mood_of(occasion, original.changed(minded, told.at(minded)))
  }
}

test "only the drive home goes best with the truth" {
  expect Occasion.all.filter(it => mood_of(it, original) == :warm) == [Occasion.drive]
}

// These are for the raw, the smoothed and the polished version.
fn moods_at(occasion: Occasion) -> Text {
  Polish.all.map(polish => mood_of(occasion, Story.from_each(_ => polish)).name).join(" ")
}

test moods_at {
  :tent      => "pained warm warm"
  :date      => "pained warm warm"
  :interview => "pained unsure warm"
  :wedding   => "pained warm unsure"
  :bedtime   => "pained unsure warm"
  :drive     => "warm unsure pained"
  :farewell  => "pained unsure warm"
  :hospital  => "pained unsure warm"
}
