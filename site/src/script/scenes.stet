// What's said on each of the eight occasions.
import ../rules/occasion { Listener, Occasion }

// The hint is about the detail that the asker minds.
pub data Scene { title: Text, setting: Text, request: Text, hint: Text }

pub table name(listener: Listener) -> Str {
  :robin  => "Robin"
  :sam    => "Sam"
  :okafor => "Mrs. Okafor"
  :wren   => "Wren"
}

pub fn audience_names(occasion: Occasion) -> Text {
  occasion.audience().map(listener => name(listener)).join(" and ")
}

// Sam hears the story on the ward, but won't live to keep it.
pub fn survivor_names(occasion: Occasion) -> Text {
  if occasion == :hospital { name(:wren) } else { audience_names(occasion) }
}

pub table place(occasion: Occasion) -> Str {
  :tent      => "in the tent"
  :date      => "on the first date"
  :interview => "at the interview"
  :wedding   => "at the wedding"
  :bedtime   => "at bedtime"
  :drive     => "in the car"
  :farewell  => "at the party"
  :hospital  => "on the ward"
}

pub fn scene(occasion: Occasion) -> Scene {
  match occasion {
    :tent => Scene {
      title: "The tent",
      setting: "Your best friend’s back yard, long after midnight. The flashlight is going yellow.",
      request: "Go on. What’s the worst thing you ever did?",
      hint: "Robin can forgive anything except crying.",
    }
    :date => Scene {
      title: "The first date",
      setting: "A restaurant you can’t afford. It’s going so well that you’re frightened.",
      request: "You went white when the cake came out. There’s a story, isn’t there?",
      hint: "Sam has just left someone for being jealous.",
    }
    :interview => Scene {
      title: "The interview",
      setting: "Ninth floor, borrowed shoes. The rent is due on Friday.",
      request: "Tell me about a time when something went wrong. Any age will do.",
      hint: "She won’t hire anyone who passes the blame.",
    }
    :wedding => Scene {
      title: "The wedding",
      setting: "You and Sam have the knife in your hands when Robin starts tapping a glass.",
      request: "Before this one is allowed near a cake, I think we should all hear about Edie’s.",
      hint: "Ninety guests want a disaster that they can laugh at.",
    }
    :bedtime => Scene {
      title: "Bedtime",
      setting: "Your daughter is six. She has had two stories and a glass of water.",
      request: "Now one about when you were little. A true one.",
      hint: "Wren believes that you have never done anything wrong.",
    }
    :drive => Scene {
      title: "The drive home",
      setting: "Wren is fifteen. She has let a friend be suspended for something that she did.",
      request: "You wouldn’t understand. Your worst thing is that stupid cake.",
      hint: "For once, somebody needs you to have been a coward.",
    }
    :farewell => Scene {
      title: "The farewell party",
      setting: "Thirty-seven years, and a clock. Robin has come, and so has the woman who hired you.",
      request: "I still have my notes from that interview. Let’s have the picnic, one last time.",
      hint: "They’ve just toasted you as someone without a mean bone.",
    }
    :hospital => Scene {
      title: "The ward",
      setting: "Visiting hours are over, and nobody has asked you or Wren to leave.",
      request: "Tell me the cake one. I like knowing how it ends.",
      hint: "Sam would like somewhere warm to fall asleep.",
    }
  }
}
