// What each asker says and does once the story has been told.
import ../rules/life { Life }
import ../rules/occasion { Occasion }
import ../rules/standing
import ../rules/story { Story }

// What came of the telling on a past occasion.
pub fn reaction(life: Life, occasion: Occasion) -> Text {
  told = life.layers[Int(occasion)].told

  // Only one reaction speaks of a smile, and it has to agree with Sam's face in the picture.
  if occasion == :hospital
      and told.ending == :polished
      and not standing.impression_of(life, occasion, told, :sam).can_smile() {
    return till_sunset("eyes closed")
  }

  usual_reaction(occasion, told)
}

fn usual_reaction(occasion: Occasion, told: Story) -> Text {
  outcomes(occasion)[Int(told.at(occasion.minds))]
}

// What comes of the raw, the smoothed and the polished version, in that order.
fn outcomes(occasion: Occasion) -> [Text; 3] {
  match occasion {
    :tent => {
      // Nothing can be fully polished this early in life, here or on the date.
      eased = "“Is that all?” says Robin, and passes you the last cookie. You lie awake, "
        + "astonished at how easy it was."
      [
        "“You howled? At twelve?” Robin does the noise, and by Monday so does the whole class. "
          + "You stay friends, but it takes some work.",
        eased,
        eased,
      ]
    }
    :date => {
      eased = "“Oh, you poor thing. You never stood a chance.” Sam’s hand comes across the "
        + "tablecloth, and stays there through the coffee."
      [
        "“Over a bicycle,” says Sam, and looks at you for a long time. It’s three weeks before "
          + "the telephone rings.",
        eased,
        eased,
      ]
    }
    :interview => [
      "“And how old was Colin?” Seven, you say. She writes it down. You get a job, but it’s the "
        + "one in the basement.",
      "“Most people do,” she says, and glances at the borrowed shoes. You get six months’ trial.",
      "“At twelve. Well.” She puts the cap back on her pen. You get a desk by the window, and a "
        + "name for honesty.",
    ]
    :wedding => [
      "Somebody’s aunt says, “That poor girl.” In the quiet, Sam’s mother moves the cake a little "
        + "farther from you.",
      "The whole room roars. You pretend to trip with the first slice, and that’s the photograph "
        + "that hangs in the hall for fifty years.",
      "“A corner?” someone calls. “That’s the story?” There’s kind applause. You can’t think "
        + "why it ever kept you awake.",
    ]
    :bedtime => [
      "“You did?” Wren studies you as if you’d taken off a mask. Then she asks for the hall "
        + "light to be left on.",
      "“But you were bigger,” says Wren, “so it was mostly you.” She falls asleep still working "
        + "out the fractions.",
      "“Silly Colin,” Wren murmurs, perfectly safe. For years, whatever gets broken in your "
        + "house was broken by Colin.",
    ]
    :drive => [
      "“You pointed at him? Does it ever go away?” You tell her what you know. A mile later she "
        + "asks you to turn the car around.",
      "“So you just stood there.” The wipers go over and back. “Yeah,” she says. “Me too.” It "
        + "takes her until spring to own up.",
      "“Of course you did,” says Wren, and turns to the window. You feel that you once had the "
        + "very thing she needs, and put it somewhere.",
    ]
    :farewell => [
      "“Envy? You?” The laugh doesn’t quite come. Two people who were promoted over you look "
        + "thoughtfully into their cups.",
      "“Easily led,” says Mrs. Okafor. “I did wonder.” She pats your arm, and somebody goes to "
        + "find the coats.",
      "“So it was a rescue!” They drink to the wasps. You can hear the buzzing as you speak, and "
        + "you rub the place where you were stung.",
    ]
    :hospital => [
      "“Oh, love,” says Sam. “All by yourself, with everyone looking.” You had meant to do the "
        + "comforting. It’s the last story you tell in that room.",
      "“Home, then,” says Sam. “That’s all right. Everyone has to go home.” You listen to the "
        + "gutters together until it gets light.",
      till_sunset("eyes closed, smiling"),
    ]
  }
}

fn till_sunset(look: Str) -> Text {
  "“Till sunset,” says Sam, {look}. You stay until yours is the only hand that’s holding on. "
    + "You wouldn’t take back a word."
}
