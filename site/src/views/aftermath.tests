import test_tabs { css }
import ../playing { load, open, open_after, tell }
import ../rules/samples { game_after, polished_toward, rain }
import ../rules/story { Polish, original }

with test_tabs

// How an occasion ends for each version of a detail that can be told by then, from raw to polished.
fn reactions_to(occasion: Occasion, detail: Detail) -> List<Text> {
  tab = open()
  var found = List<Text>()
  for polish in Polish.all {
    told = original.changed(detail, polish)
    game = polished_toward(told, Int(occasion) + 1)
    if game.life.last_told() != told { continue }
    load(tab, game)
    found.append(tab.texts(css(".reaction")))
  }

  found
}

test "in the tent, Robin reacts to the ending" {
  expect reactions_to(:tent, :ending) == [
    "“You howled? At twelve?” Robin does the noise, and by Monday so does the whole class. "
      + "You stay friends, but it takes some work.",
    "“Is that all?” says Robin, and passes you the last cookie. You lie awake, "
      + "astonished at how easy it was.",
  ]
}

test "on the date, Sam reacts to why you did it" {
  expect reactions_to(:date, :why) == [
    "“Over a bicycle,” says Sam, and looks at you for a long time. It’s three weeks before "
      + "the telephone rings.",
    "“Oh, you poor thing. You never stood a chance.” Sam’s hand comes across the "
      + "tablecloth, and stays there through the coffee.",
  ]
}

test "at the interview, Mrs. Okafor reacts to your answer" {
  expect reactions_to(:interview, :answer) == [
    "“And how old was Colin?” Seven, you say. She writes it down. You get a job, but it’s the "
      + "one in the basement.",
    "“Most people do,” she says, and glances at the borrowed shoes. You get six months’ trial.",
    "“At twelve. Well.” She puts the cap back on her pen. You get a desk by the window, and a "
      + "name for honesty.",
  ]
}

test "at the wedding, the room reacts to what became of the cake" {
  expect reactions_to(:wedding, :deed) == [
    "Somebody’s aunt says, “That poor girl.” In the quiet, Sam’s mother moves the cake a little "
      + "farther from you.",
    "The whole room roars. You pretend to trip with the first slice, and that’s the photograph "
      + "that hangs in the hall for fifty years.",
    "“A corner?” someone calls. “That’s the story?” There’s kind applause. You can’t think "
      + "why it ever kept you awake.",
  ]
}

test "at bedtime, Wren reacts to who did it" {
  expect reactions_to(:bedtime, :who) == [
    "“You did?” Wren studies you as if you’d taken off a mask. Then she asks for the hall "
      + "light to be left on.",
    "“But you were bigger,” says Wren, “so it was mostly you.” She falls asleep still working "
      + "out the fractions.",
    "“Silly Colin,” Wren murmurs, perfectly safe. For years, whatever gets broken in your "
      + "house was broken by Colin.",
  ]
}

test "on the drive home, Wren reacts to your answer" {
  expect reactions_to(:drive, :answer) == [
    "“You pointed at him? Does it ever go away?” You tell her what you know. A mile later she "
      + "asks you to turn the car around.",
    "“So you just stood there.” The wipers go over and back. “Yeah,” she says. “Me too.” It "
      + "takes her until spring to own up.",
    "“Of course you did,” says Wren, and turns to the window. You feel that you once had the "
      + "very thing she needs, and put it somewhere.",
  ]
}

test "at the farewell party, the room reacts to why you did it" {
  expect reactions_to(:farewell, :why) == [
    "“Envy? You?” The laugh doesn’t quite come. Two people who were promoted over you look "
      + "thoughtfully into their cups.",
    "“Easily led,” says Mrs. Okafor. “I did wonder.” She pats your arm, and somebody goes to "
      + "find the coats.",
    "“So it was a rescue!” They drink to the wasps. You can hear the buzzing as you speak, and "
      + "you rub the place where you were stung.",
  ]
}

test "on the ward, Sam reacts to the ending" {
  expect reactions_to(:hospital, :ending) == [
    "“Oh, love,” says Sam. “All by yourself, with everyone looking.” You had meant to do the "
      + "comforting. It’s the last story you tell in that room.",
    "“Home, then,” says Sam. “That’s all right. Everyone has to go home.” You listen to the "
      + "gutters together until it gets light.",
    "“Till sunset,” says Sam, eyes closed, smiling. You stay until yours is the only hand "
      + "that’s holding on. You wouldn’t take back a word.",
  ]
}

test "on the ward, Sam dies after Laughter, and isn't said to keep it" {
  tab = open_after([rain; 7])
  tell(tab, ["Laughter"])
  expect tab.has_text(css(".reaction"), "yours is the only hand that’s holding on")
  expect tab.texts(css(".aside")) == ["Wren will keep it exactly as you told it."]
}

test "each occasion says who will keep the story, however it went down" {
  set_time_limit(120s)
  survivors = [
    "Robin",
    "Sam",
    "Mrs. Okafor",
    "Robin and Sam",
    "Wren",
    "Wren",
    "Mrs. Okafor and Robin",
    "Wren",
  ]
  tab = open()
  for i, names in survivors {
    for polish in Polish.all {
      told = original.changed(Occasion.all[i].minds, polish)
      load(tab, polished_toward(told, i + 1))
      expect tab.texts(css(".aside")) == ["{names} will keep it exactly as you told it."]
    }
  }
}

test "Sam is said to smile at Laughter, unless Sam counted a second difference" {
  tab = open_after([rain; 7])
  tell(tab, ["Laughter"])
  expect tab.has_text(css(".reaction"), "says Sam, eyes closed, smiling. You stay")
  load(tab, game_after([rain; 7]))
  tell(tab, ["Laughter", "Dropped"])
  expect tab.has_text(css(".reaction"), "says Sam, eyes closed. You stay")
}
