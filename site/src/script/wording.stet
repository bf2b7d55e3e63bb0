// The words of the story. Any version of one detail has to read well after any of the one before.
import ../rules/story { Detail, Polish, Story }

pub const opening = "It was Edie’s birthday picnic, down by the river."

// The words before a detail, which are the same in every version.
pub table lead_in(detail: Detail) -> Str {
  :why    => " "
  :who    => ", so "
  :deed   => " "
  :answer => ". When her mother asked who did it, "
  :ending => ". Then "
}

pub table phrase(detail: Detail, polish: Polish) -> Str {
  :why    | :raw      => "I was sick with envy of her new bicycle"
  :why    | :smoothed => "The big boys were shouting dares from the fence"
  :why    | :polished => "Wasps came swarming after the icing"
  :who    | :raw      => "I"
  :who    | :smoothed => "little Colin and I"
  :who    | :polished => "little Colin"
  :deed   | :raw      => "snatched the cake and flung it in the river"
  :deed   | :smoothed => "ran off with the cake and dropped it in the grass"
  :deed   | :polished => "moved the cake, and a corner broke off"
  :answer | :raw      => "I pointed at Colin"
  :answer | :smoothed => "I looked at my shoes"
  :answer | :polished => "I put up my hand"
  :ending | :raw      => "I howled like a baby while everyone stared"
  :ending | :smoothed => "it rained, and we all went home"
  :ending | :polished => "everybody laughed, and we stayed till sunset"
}

pub fn in_full(story: Story) -> Text {
  details = Detail.all.map(detail => "{lead_in(detail)}{phrase(detail, story.at(detail))}")
  "{opening}{details.join("")}."
}

pub table question(detail: Detail) -> Str {
  :why    => "Why"
  :who    => "Who"
  :deed   => "The cake"
  :answer => "Your answer"
  :ending => "The ending"
}

pub fn questions(details: [Detail]) -> Text { details.map(detail => question(detail)).join(", ") }

// A version in a word or two, for a button or a table.
pub table gist(detail: Detail, polish: Polish) -> Str {
  :why    | :raw      => "Envy"
  :why    | :smoothed => "A dare"
  :why    | :polished => "Wasps"
  :who    | :raw      => "Me"
  :who    | :smoothed => "Both of us"
  :who    | :polished => "Colin"
  :deed   | :raw      => "Flung"
  :deed   | :smoothed => "Dropped"
  :deed   | :polished => "Chipped"
  :answer | :raw      => "Blamed Colin"
  :answer | :smoothed => "Kept quiet"
  :answer | :polished => "Hand up"
  :ending | :raw      => "Howling"
  :ending | :smoothed => "Rain"
  :ending | :polished => "Laughter"
}
