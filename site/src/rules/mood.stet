// How an asker takes the story, which depends only on the detail that they mind.
import ./occasion { Occasion }
import ./story { Polish, Story }

pub type Mood = pained | unsure | warm

pub fn mood_of(occasion: Occasion, told: Story) -> Mood {
  mood_for(occasion, told.at(occasion.minds))
}

table mood_for(occasion: Occasion, polish: Polish) -> Mood {
  :drive                     | :raw      => :warm
  :drive                     | :polished => :pained
  _                          | :raw      => :pained
  :wedding                   | :polished => :unsure
  :tent or :date or :wedding | :smoothed => :warm
  _                          | :smoothed => :unsure
  _                          | :polished => :warm
}
