// What listeners say when the story isn't the one that they heard.
import ../rules/life { Admission }
import ../rules/listeners { Hearing }
import ../rules/occasion { Listener }
import ../rules/story { Detail, Polish }
import ./scenes

pub fn interruption(listener: Listener, hearing: Hearing) -> Text {
  place = scenes.place(hearing.occasion)
  match listener {
    :robin => "Hang on. That’s not how you told it {place}."
    :sam => "That’s funny, love. It was different {place}."
    :okafor => "Forgive me. That isn’t what you said {place}."
    :wren => "No. You’re telling it wrong. I remember how it went {place}."
  }
}

pub table correction(detail: Detail, heard: Polish) -> Str {
  :why    | :raw      => "You said you envied her bicycle."
  :why    | :smoothed => "You said it was a dare."
  :why    | :polished => "You said there were wasps."
  :who    | :raw      => "You said it was just you."
  :who    | :smoothed => "You said it was both of you."
  :who    | :polished => "You said it was Colin."
  :deed   | :raw      => "You said it went in the river."
  :deed   | :smoothed => "You said it fell in the grass."
  :deed   | :polished => "You said it only lost a corner."
  :answer | :raw      => "You said you pointed at Colin."
  :answer | :smoothed => "You said you kept quiet."
  :answer | :polished => "You said you put up your hand."
  :ending | :raw      => "You said you howled."
  :ending | :smoothed => "You said it rained."
  :ending | :polished => "You said everybody laughed."
}

// What a listener says when you own up. It has to suit any detail, and any occasion that they're
// at.
pub table answer_to_owning_up(listener: Listener) -> Str {
  :robin  => "You rotten liar. I’ve been telling it your way for years. Go on, then."
  :sam    => "Oh, love. You didn’t have to tidy it up for me."
  :okafor => "Thank you. I shall amend my notes. Very few people ask me to."
  :wren   => "So you made it nicer for me. Okay. I think I’d rather have this one."
}

pub fn owning_up(admission: Admission) -> Text {
  "You owned up to {scenes.name(admission.listener)} about {topic(admission.detail)}."
}

table topic(detail: Detail) -> Str {
  :why    => "why it happened"
  :who    => "who did it"
  :deed   => "the cake"
  :answer => "your answer"
  :ending => "the ending"
}
