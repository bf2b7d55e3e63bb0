import random
import test_tabs { BrowserTab, css }
import ../playing {
  begin_telling, buttons, load, offers_to, open, open_after, standings_shown, start, tell_and_go_on,
}
import ../rules/game { Game }
import ../rules/occasion { Listener, Occasion }
import ../rules/samples { both, dare, dare_and_rain, dropped, quiet, rain }
import ../rules/story { Detail, Polish, original }

with test_tabs

// Robin heard the truth, Sam heard that it rained, and neither has heard of the dare.
fn interrupted_wedding() -> BrowserTab {
  tab = start()
  tell_and_go_on(tab, [])
  tell_and_go_on(tab, ["Rain"])
  tell_and_go_on(tab, ["Rain", "A dare"])
  expect tab.texts(css(".aside")) == ["Robin heard it in the tent. Sam heard it on the first date."]
  begin_telling(tab, ["A dare"])
  tab
}

fn objections_of(tab: BrowserTab, name: Str) -> List<Text> {
  tab.texts(css("[aria-label='{name} objects'] q"))
}

test "each listener objects to what differs from their own version, and to nothing else" {
  set_time_limit(120s)
  tab = interrupted_wedding()
  expect objections_of(tab, "Robin") == ["You said you envied her bicycle.", "You said you howled."]
  expect objections_of(tab, "Sam") == ["You said you envied her bicycle."]
  expect tab.texts(css("blockquote p")) == [
    "“Hang on. That’s not how you told it in the tent.”",
    "“That’s funny, love. It was different on the first date.”",
  ]
}

test "giving way to one listener can set off the other" {
  set_time_limit(120s)
  tab = interrupted_wedding()
  tab.click("Give way to Sam: Why")
  tab.click("Give way to Robin: The ending")
  tab.reload()
  expect objections_of(tab, "Robin").is_empty()
  expect objections_of(tab, "Sam") == ["You said it rained."]

  tab.click("Stick to your story")
  tab.click("Let the years pass")
  expect tab.attribute("Howling", "aria-description") == "told last time; kept by Robin, Sam"
}

test "once everyone is satisfied, the story can be finished" {
  tab = start()
  for _ in 0..3 { tell_and_go_on(tab, []) }
  tab.click("Dropped")
  tab.click("Tell it this way")
  tab.click("Give way to Robin: The cake")
  tab.click("Finish the story")
  expect tab.has_text(css(".reaction"), "That poor girl")
}

test "giving way leaves the focus on the chapter, and owning up moves it to the heading" {
  tab = open_after(samples.eager_start)
  begin_telling(tab, ["Dropped"])
  tab.press_in("Give way to Robin: The cake", "enter")
  expect tab.is_focused(css(".chapter")) and not tab.is_focused(css("h2"))
  tab.press_in("Own up to Robin: The ending", "enter")
  expect tab.is_focused(css("h2"))
}

test "a double click gives way on one detail" {
  set_time_limit(120s)
  tab = interrupted_wedding()
  tab.double_click("Give way to Robin: Why")
  expect objections_of(tab, "Robin") == ["You said you howled."]
}

// Nothing here is told twice running, and nobody hears the same version twice.
const restless_life = [rain, dare, quiet, dropped, both, rain, dare]

// All that's said in the room, in order.
fn outcry(tab: BrowserTab) -> List<Text> { tab.texts(css("blockquote, q")) }

test "on the drive home, Wren holds you to the bedtime story" {
  tab = open_after(restless_life[..5])
  begin_telling(tab, ["Rain"])
  expect tab.texts(css("h2")) == ["The drive home"]
  expect outcry(tab) == [
    "“No. You’re telling it wrong. I remember how it went at bedtime.” Wren",
    "You said it was both of you.",
    "You said you howled.",
  ]

  tab.click("Give way to Wren: Who")
  expect objections_of(tab, "Wren") == ["You said you howled."]
  tab.click("Stick to your story")
  expect tab.texts(css(".changes li")) == [
    "Who: Both of us. Told twice running. It’s what you remember now.",
    "The ending: Rain. Only words so far. Tell it next time, and it will set.",
  ]
}

test "at the farewell party, Mrs. Okafor has the interview and Robin has the wedding" {
  tab = open_after(restless_life[..6])
  begin_telling(tab, ["A dare"])
  expect tab.texts(css("h2")) == ["The farewell party"]
  expect outcry(tab) == [
    "“Forgive me. That isn’t what you said at the interview.” Mrs. Okafor",
    "You said you envied her bicycle.",
    "You said you kept quiet.",
    "“Hang on. That’s not how you told it at the wedding.” Robin",
    "You said you envied her bicycle.",
    "You said it fell in the grass.",
  ]

  tab.click("Give way to Robin: Why")
  tab.click("Give way to Mrs. Okafor: Your answer")
  expect outcry(tab) == [
    "“Hang on. That’s not how you told it at the wedding.” Robin",
    "You said it fell in the grass.",
    "You said you pointed at Colin.",
  ]
}

test "on the ward, Sam has the wedding and Wren has the drive home" {
  tab = open_after(restless_life)
  begin_telling(tab, ["Kept quiet"])
  expect tab.texts(css("h2")) == ["The ward"]
  expect outcry(tab) == [
    "“That’s funny, love. It was different at the wedding.” Sam",
    "You said it fell in the grass.",
    "You said you pointed at Colin.",
    "“No. You’re telling it wrong. I remember how it went in the car.” Wren",
    "You said you pointed at Colin.",
    "You said it rained.",
  ]

  tab.click("Give way to Wren: The ending")
  tab.click("Give way to Sam: Your answer")
  expect objections_of(tab, "Sam") == ["You said it fell in the grass.", "You said you howled."]
  expect objections_of(tab, "Wren").is_empty()
  tab.click("Stick to your story")
  expect tab.texts(css(".aside")) == ["Wren will keep it exactly as you told it."]
  expect tab.texts(css(".changes li"))
    == ["The ending: Rain. Only words, and nobody will ask again."]
}

test "nobody objects to the lie that they heard, whatever was told to others" {
  tellings: List<Story> = match each(Occasion.drive, Occasion.farewell, Occasion.hospital) {
    :drive => [dare, both, quiet, dropped, rain]
    :farewell => [dare, both, rain, rain, rain, dare_and_rain]
    else => [dare, both, quiet, rain, dropped, rain, dare]
  }

  tab = open_after(tellings)
  begin_telling(tab, ["Rain"])
  expect outcry(tab).is_empty() and tab.is_visible("Let the years pass")
}

test "a guest objects by herself, even when you tell just what you remember" {
  tab = open_after([original, original, original, original, original, rain, original])
  begin_telling(tab, [])
  expect outcry(tab) == [
    "“No. You’re telling it wrong. I remember how it went in the car.” Wren",
    "You said it rained.",
  ]
}

// Wren heard this version at bedtime, and has just been told another on the drive home.
fn contradicting_wren(detail: Detail, heard: Polish) -> Game {
  smoothed = original.changed(detail, :smoothed)
  earlier = if heard == :polished { smoothed } else { original }
  var game =
    samples.game_after([original, original, earlier, earlier, original.changed(detail, heard)])
  if heard == :raw { game.play(:choose(detail, :smoothed)) }
  game.play(:go_on)
  game
}

test "each of the 15 versions is quoted as it was heard, and is told again if you give way" {
  set_time_limit(120s)

  // Each row is what Wren says, and the words that giving way puts back in the story.
  rows: List<(Detail, Polish, Str, Str)> = [
    (:why, :raw, "You said you envied her bicycle.", "I was sick with envy of her new bicycle"),
    (:why, :smoothed, "You said it was a dare.", "The big boys were shouting dares from the fence"),
    (:why, :polished, "You said there were wasps.", "Wasps came swarming after the icing"),
    (:who, :raw, "You said it was just you.", "so I snatched"),
    (:who, :smoothed, "You said it was both of you.", "so little Colin and I snatched"),
    (:who, :polished, "You said it was Colin.", "so little Colin snatched"),
    (:deed, :raw, "You said it went in the river.", "flung it in the river"),
    (:deed, :smoothed, "You said it fell in the grass.", "dropped it in the grass"),
    (:deed, :polished, "You said it only lost a corner.", "a corner broke off"),
    (:answer, :raw, "You said you pointed at Colin.", "I pointed at Colin"),
    (:answer, :smoothed, "You said you kept quiet.", "I looked at my shoes"),
    (:answer, :polished, "You said you put up your hand.", "I put up my hand"),
    (:ending, :raw, "You said you howled.", "I howled like a baby while everyone stared"),
    (:ending, :smoothed, "You said it rained.", "it rained, and we all went home"),
    (:ending, :polished, "You said everybody laughed.", "everybody laughed"),
  ]

  tab = open()
  for (detail, heard, quote, words) in rows {
    load(tab, contradicting_wren(detail, heard))
    expect tab.texts(css("q")) == [quote] and not tab.has_text(css(".story"), words)
    tab.click(css(".objections button", text: "Give way"))
    expect outcry(tab).is_empty() and tab.has_text(css(".story"), words)
  }
}

test "you can own up to what you remember, if they heard it smoother, and only once" {
  set_time_limit(120s)
  tab = open_after(samples.eager_start)
  begin_telling(tab, ["Dropped"])
  river = "You said it went in the river. Give way"
  expect offers_to(tab, "Robin") == [river, "You said it rained. Own up Give way"]
  expect offers_to(tab, "Sam") == ["You said it was a dare. Own up Give way", river]
  told = tab.texts(css(".story"))
  tab.press_in("Own up to Robin: The ending", "enter")
  expect offers_to(tab, "Robin") == [river] and tab.texts(css(".story")) == told
  expect tab.is_focused(css("h2"))

  tab.click("Stick to your story")
  tab.click("Let the years pass")
  for _ in 0..2 { tell_and_go_on(tab, []) }
  tab.click("Tell it this way")
  expect offers_to(tab, "Robin") == ["You said it fell in the grass. Give way"]
  expect offers_to(tab, "Mrs. Okafor") == ["You said you kept quiet. Own up Give way"]
  tab.click("Own up to Mrs. Okafor: Your answer")
  expect outcry(tab)[0]
    == "“Thank you. I shall amend my notes. Very few people ask me to.” Mrs. Okafor"
}

test "each listener answers an owning up, and you don't say that's how it was" {
  tab = open_after(samples.eager_start)
  begin_telling(tab, [])
  tab.click("Own up to Robin: The ending")
  expect tab.is_visible("Stick to your story")
  tab.click("Own up to Sam: Why")
  expect tab.texts(css(".chapter > :is(p, blockquote, button)")) == [
    "Ninety guests want a disaster that they can laugh at.",
    "“Oh, love. You didn’t have to tidy it up for me.” Sam",
    "You owned up to Sam about why it happened.",
    "“You rotten liar. I’ve been telling it your way for years. Go on, then.” Robin",
    "You owned up to Robin about the ending.",
    "Finish the story",
  ]
}

test "owning up to one listener leaves the other's objection, with no way to give way" {
  tab = open_after([rain, dare, quiet, dropped, original, dropped, original])
  begin_telling(tab, [])
  expect tab.has_text(css(".chapter"), "Or give way")
  tab.click("Own up to Wren: The cake")
  expect outcry(tab)[0]
    == "“So you made it nicer for me. Okay. I think I’d rather have this one.” Wren"
  expect offers_to(tab, "Sam") == ["You said it fell in the grass. Own up"]
  expect tab.is_visible("Stick to your story") and not tab.has_text(css(".chapter"), "Or give way")
}

const once_only = "You can own up only once to each person, and can’t take it back."

test "the warning about owning up goes with the last chance to" {
  tab = open_after(samples.eager_start)
  begin_telling(tab, ["As Robin heard it"])
  expect tab.is_visible(once_only)
  tab.click("Own up to Sam: Why")
  expect not tab.is_visible(once_only) and objections_of(tab, "Sam") == ["You said you howled."]
}

test "that warning is shown once, and just while there's an offer to own up" {
  set_time_limit(120s)
  tab = open()
  for game in samples.every_screen() {
    load(tab, game)
    expect tab.is_visible(once_only) == (game == samples.eager_wedding())
  }

  load(tab, samples.eager_wedding())
  for (button, offers) in [
    ("Give way to Robin: The cake", 2),
    ("Give way to Sam: Why", 1),
    ("Give way to Robin: The ending", 0),
    ("Give way to Robin: Why", 1),
    ("Stick to your story", 0),
  ] {
    tab.click(button)
    expect tab.count(css("button", text: "Own up")) == offers
    expect tab.count(css("p", text: once_only)) == min(offers, 1)
  }
}

// The interruptions, the objections with their buttons, and any warning, from the top down.
fn argument(tab: BrowserTab) -> List<Text> {
  others = tab.texts(css(".aside")).filter(it => it != once_only)
  tab.texts(css("cite, .objections li, .aside")).filter(it => not others.has(it))
}

fn description_of(tab: BrowserTab, button: Str) -> List<Text> {
  id = tab.attribute(button, "aria-describedby") else return []
  tab.texts(css("[id='{id}']"))
}

test "the warning comes before the objections of the first listener that you can own up to" {
  set_time_limit(120s)
  (width, height) = each((390, 664), (667, 375), (844, 390), (1280, 800))
  tab = open()
  tab.resize(width, height)
  load(tab, samples.game_after(samples.eager_start))
  begin_telling(tab, ["Dropped"])
  river = "You said it went in the river. Give way"
  dared = "You said it was a dare. Own up Give way"
  expect argument(tab)
    == ["Robin", once_only, river, "You said it rained. Own up Give way", "Sam", dared, river]
  warning = tab.bounding_box(css("p", text: once_only))
  for button in ["Own up to Robin: The ending", "Own up to Sam: Why"] {
    expect description_of(tab, button) == [once_only]
    expect warning.y + warning.height <= tab.bounding_box(button).y
  }

  tab.click("Own up to Robin: The ending")
  expect outcry(tab)[0].starts_with("“You rotten liar.")
  answer = tab.bounding_boxes(css("blockquote p"))[0]
  expect answer.y >= 0.0 and answer.y + answer.height <= F64(height)
  expect argument(tab) == ["Robin", "Robin", river, "Sam", once_only, dared, river]
  expect description_of(tab, "Own up to Sam: Why") == [once_only]

  tab.click("Own up to Sam: Why")
  expect argument(tab) == ["Sam", "Robin", "Robin", river, "Sam", river]
  expect standings_shown(tab) == ["Robin: fond to close", "Sam: still fond"]
}

test "there's no warning if you can only give way" {
  tab = open_after([original; 3])
  begin_telling(tab, ["Dropped"])
  river = "You said it went in the river. Give way"
  expect argument(tab) == ["Robin", river, "Sam", river]
}

// Each state of each interruption in a life that chooses, gives way and owns up at random.
fn random_interruptions(edit rng: random.Rng) -> List<Game> {
  var game = Game(), games = List<Game>()
  while game.stage != :arrival {
    for _ in 0..6 {
      (listener, detail) = (Listener.all[rng.below(4)], Detail.all[rng.below(5)])
      game.play(:choose(detail, Polish.all[rng.below(3)]))
      if game.stage is :challenged(_) and not games.has(game) { games.push(game) }
      game.play(
        if rng.below(3) > 0 { :own_up(listener, detail) } else { :give_way(listener, detail) }
      )
    }

    game.play(:go_on)
  }

  games
}

test "in any interruption, no owning up is offered before its one warning, or without it" {
  set_time_limit(180s)
  tab = open()
  tab.resize(390, 664)
  var rng = random.new(1), warned = Set<(Occasion?, Text)>()
  for _ in 0..20 {
    for game in random_interruptions(edit rng) {
      load(tab, game)
      said = argument(tab)
      first = said.find_where(it => it.contains("Own up")) else {
        expect not said.has(once_only)
        continue
      }

      // It's between the name and the objections of whoever has the first offer.
      expect said.count(it => it == once_only) == 1
      at = said.find(once_only) else panic("it was just counted")
      expect at < first and said[at + 1..=first].all(it => it.starts_with("You said"))
      expect not said[at - 1].starts_with("You said")
      _ = warned.add((game.occasion(), said[at - 1]))

      warning = tab.bounding_box(css("p", text: once_only))
      offers = tab.bounding_boxes(css("button", text: "Own up"))
      expect offers.all(it => warning.y + warning.height <= it.y)
      for button in buttons(tab).filter(it => tab.texts(it) == ["Own up"]) {
        expect description_of(tab, button) == [once_only]
      }
    }
  }

  // The lives have reached everyone who can object, on each occasion where they can.
  expect warned.size == 7
}
