// Who objects to what, and giving way. See also owning_up.tests and warning.tests.
import test_tabs { BrowserTab, css }
import ../playing {
  begin_telling, load, objections_of, open, open_after, outcry, start, tell_and_go_on,
}
import ../rules/game { Game }
import ../rules/occasion { Occasion }
import ../rules/samples { both, dare, dare_and_rain, dropped, quiet, rain }
import ../rules/story { Detail, Polish, original }

with test_tabs

// Robin heard the truth, Sam heard that it rained, and neither has heard of the dare.
fn interrupted_wedding() -> BrowserTab {
  tab = start()
  tell_and_go_on(tab, [])
  tell_and_go_on(tab, ["Rain"])
  tell_and_go_on(tab, ["Rain", "A dare"])
  expect tab.texts(css(".aside")) == ["Robin heard it in the tent. Sam heard it on the first date."]
  begin_telling(tab, ["A dare"])
  tab
}

// Nothing here is told twice running, and nobody hears the same version twice.
const restless_life = [rain, dare, quiet, dropped, both, rain, dare]

// Wren heard this version at bedtime, and has just been told another on the drive home.
fn contradicting_wren(detail: Detail, heard: Polish) -> Game {
  smoothed = original.changed(detail, :smoothed)
  earlier = if heard == :polished { smoothed } else { original }
  var game =
    samples.game_after([original, original, earlier, earlier, original.changed(detail, heard)])
  if heard == :raw { game.play(:choose(detail, :smoothed)) }
  game.play(:go_on)
  game
}

test "each listener objects to what differs from their own version, and to nothing else" {
  set_time_limit(120s)
  tab = interrupted_wedding()
  expect objections_of(tab, "Robin") == ["You said you envied her bicycle.", "You said you howled."]
  expect objections_of(tab, "Sam") == ["You said you envied her bicycle."]
  expect tab.texts(css("blockquote p")) == [
    "“Hang on. That’s not how you told it in the tent.”",
    "“That’s funny, love. It was different on the first date.”",
  ]
}

test "giving way to one listener can set off the other" {
  set_time_limit(120s)
  tab = interrupted_wedding()
  tab.click("Give way to Sam: Why")
  tab.click("Give way to Robin: The ending")
  tab.reload()
  expect objections_of(tab, "Robin").is_empty()
  expect objections_of(tab, "Sam") == ["You said it rained."]

  tab.click("Stick to your story")
  tab.click("Let the years pass")
  expect tab.attribute("Howling", "aria-description") == "told last time; kept by Robin, Sam"
}

test "once everyone is satisfied, the story can be finished" {
  tab = start()
  for _ in 0..3 { tell_and_go_on(tab, []) }
  tab.click("Dropped")
  tab.click("Tell it this way")
  tab.click("Give way to Robin: The cake")
  tab.click("Finish the story")
  expect tab.has_text(css(".reaction"), "That poor girl")
}

test "giving way leaves the focus on the chapter, and owning up moves it to the heading" {
  tab = open_after(samples.eager_start)
  begin_telling(tab, ["Dropped"])
  tab.press_in("Give way to Robin: The cake", "enter")
  expect tab.is_focused(css(".chapter")) and not tab.is_focused(css("h2"))
  tab.press_in("Own up to Robin: The ending", "enter")
  expect tab.is_focused(css("h2"))
}

test "a double click gives way on one detail" {
  set_time_limit(120s)
  tab = interrupted_wedding()
  tab.double_click("Give way to Robin: Why")
  expect objections_of(tab, "Robin") == ["You said you howled."]
}

test "on the drive home, Wren holds you to the bedtime story" {
  tab = open_after(restless_life[..5])
  begin_telling(tab, ["Rain"])
  expect tab.texts(css("h2")) == ["The drive home"]
  expect outcry(tab) == [
    "“No. You’re telling it wrong. I remember how it went at bedtime.” Wren",
    "You said it was both of you.",
    "You said you howled.",
  ]

  tab.click("Give way to Wren: Who")
  expect objections_of(tab, "Wren") == ["You said you howled."]
  tab.click("Stick to your story")
  expect tab.texts(css(".changes li")) == [
    "Who: Both of us. Told twice running. It’s what you remember now.",
    "The ending: Rain. Only words so far. Tell it next time, and it will set.",
  ]
}

test "at the farewell party, Mrs. Okafor has the interview and Robin has the wedding" {
  tab = open_after(restless_life[..6])
  begin_telling(tab, ["A dare"])
  expect tab.texts(css("h2")) == ["The farewell party"]
  expect outcry(tab) == [
    "“Forgive me. That isn’t what you said at the interview.” Mrs. Okafor",
    "You said you envied her bicycle.",
    "You said you kept quiet.",
    "“Hang on. That’s not how you told it at the wedding.” Robin",
    "You said you envied her bicycle.",
    "You said it fell in the grass.",
  ]

  tab.click("Give way to Robin: Why")
  tab.click("Give way to Mrs. Okafor: Your answer")
  expect outcry(tab) == [
    "“Hang on. That’s not how you told it at the wedding.” Robin",
    "You said it fell in the grass.",
    "You said you pointed at Colin.",
  ]
}

test "on the ward, Sam has the wedding and Wren has the drive home" {
  tab = open_after(restless_life)
  begin_telling(tab, ["Kept quiet"])
  expect tab.texts(css("h2")) == ["The ward"]
  expect outcry(tab) == [
    "“That’s funny, love. It was different at the wedding.” Sam",
    "You said it fell in the grass.",
    "You said you pointed at Colin.",
    "“No. You’re telling it wrong. I remember how it went in the car.” Wren",
    "You said you pointed at Colin.",
    "You said it rained.",
  ]

  tab.click("Give way to Wren: The ending")
  tab.click("Give way to Sam: Your answer")
  expect objections_of(tab, "Sam") == ["You said it fell in the grass.", "You said you howled."]
  expect objections_of(tab, "Wren").is_empty()
  tab.click("Stick to your story")
  expect tab.texts(css(".aside")) == ["Wren will keep it exactly as you told it."]
  expect tab.texts(css(".changes li"))
    == ["The ending: Rain. Only words, and nobody will ask again."]
}

test "nobody objects to the lie that they heard, whatever was told to others" {
  tellings: List<Story> = match each(Occasion.drive, Occasion.farewell, Occasion.hospital) {
    :drive => [dare, both, quiet, dropped, rain]
    :farewell => [dare, both, rain, rain, rain, dare_and_rain]
    else => [dare, both, quiet, rain, dropped, rain, dare]
  }

  tab = open_after(tellings)
  begin_telling(tab, ["Rain"])
  expect outcry(tab).is_empty() and tab.is_visible("Let the years pass")
}

test "a guest objects by herself, even when you tell just what you remember" {
  tab = open_after([original, original, original, original, original, rain, original])
  begin_telling(tab, [])
  expect outcry(tab) == [
    "“No. You’re telling it wrong. I remember how it went in the car.” Wren",
    "You said it rained.",
  ]
}

test "each of the 15 versions is quoted as it was heard, and is told again if you give way" {
  set_time_limit(120s)

  // Each row is what Wren says, and the words that giving way puts back in the story.
  rows: List<(Detail, Polish, Str, Str)> = [
    (:why, :raw, "You said you envied her bicycle.", "I was sick with envy of her new bicycle"),
    (:why, :smoothed, "You said it was a dare.", "The big boys were shouting dares from the fence"),
    (:why, :polished, "You said there were wasps.", "Wasps came swarming after the icing"),
    (:who, :raw, "You said it was just you.", "so I snatched"),
    (:who, :smoothed, "You said it was both of you.", "so little Colin and I snatched"),
    (:who, :polished, "You said it was Colin.", "so little Colin snatched"),
    (:deed, :raw, "You said it went in the river.", "flung it in the river"),
    (:deed, :smoothed, "You said it fell in the grass.", "dropped it in the grass"),
    (:deed, :polished, "You said it only lost a corner.", "a corner broke off"),
    (:answer, :raw, "You said you pointed at Colin.", "I pointed at Colin"),
    (:answer, :smoothed, "You said you kept quiet.", "I looked at my shoes"),
    (:answer, :polished, "You said you put up your hand.", "I put up my hand"),
    (:ending, :raw, "You said you howled.", "I howled like a baby while everyone stared"),
    (:ending, :smoothed, "You said it rained.", "it rained, and we all went home"),
    (:ending, :polished, "You said everybody laughed.", "everybody laughed"),
  ]

  tab = open()
  for (detail, heard, quote, words) in rows {
    load(tab, contradicting_wren(detail, heard))
    expect tab.texts(css("q")) == [quote] and not tab.has_text(css(".story"), words)
    tab.click(css(".objections button", text: "Give way"))
    expect outcry(tab).is_empty() and tab.has_text(css(".story"), words)
  }
}
