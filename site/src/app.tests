import json
import test_tabs { css, open_tab }
import ./playing { start, tell, tell_and_go_on }
import ./rules/game { Game, Move }

with test_tabs

test "the page opens on the afternoon as it happened" {
  expect open_tab("/").texts(css(".story")) == [
    "It was Edie’s birthday picnic, down by the river. I was sick with envy of her new bicycle, "
      + "so I snatched the cake and flung it in the river. When her mother asked who did it, "
      + "I pointed at Colin. Then I howled like a baby while everyone stared.",
  ]
}

test "the example in README.md runs as shown" {
  tab = start()
  expect tab.texts(css("h2, cite")) == ["The tent", "Robin"]
  expect tab.texts(css(".story"))[0].ends_with("Then I howled like a baby while everyone stared.")
  tell(tab, ["Rain"])
  expect tab.texts(css(".changes li"))
    == ["The ending: Rain. Only words so far. Tell it next time, and it will set."]

  tab.click("Let the years pass")
  tell(tab, ["Rain"])
  expect tab.texts(css("h2, .changes li"))
    == ["The first date", "The ending: Rain. Told twice running. It’s what you remember now."]

  tab.click("Let the years pass")
  expect tab.texts(css(".story"))[0].ends_with("Then it rained, and we all went home.")
  expect tab.texts(css("[aria-label='The ending'] button:has(.smudge)")) == ["forgotten"]
}

test "a change is only words the first time, and is remembered the second" {
  tab = start()
  tab.click("Rain")
  expect tab.texts(css(".story mark")) == ["it rained, and we all went home"]
  tell(tab, [])
  expect tab.has_text(css(".reaction"), "passes you the last cookie")
  expect tab.has_text(css(".story"), "I howled")
  expect tab.texts(css(".sting")) == ["The memory stings 10 out of 10."]

  tab.click("Let the years pass")
  tell(tab, ["Rain", "A dare"])
  expect tab.texts(css(".changes li")) == [
    "Why: A dare. Only words so far. Tell it next time, and it will set.",
    "The ending: Rain. Told twice running. It’s what you remember now.",
  ]
  expect tab.has_text(css(".story"), "it rained") and tab.has_text(css(".story"), "envy")
  expect tab.texts(css(".sting")) == ["The memory stings 9 out of 10."]
}

test "once a detail has set, the old version is gone and a smoother one is in reach" {
  tab = start()
  expect tab.is_visible("Howling") and tab.is_disabled("Laughter")
  for _ in 0..2 { tell_and_go_on(tab, ["Rain"]) }
  expect not tab.is_visible("Howling") and not tab.is_disabled("Laughter")
  expect tab.is_disabled("Something else")
  expect tab.texts(css(".detail:last-child small")) == ["forgotten", "remembered", "a stretch"]
}

test "a third stretch has to wait until another is taken back" {
  tab = start()
  tab.click("Rain")
  tab.click("A dare")
  expect tab.is_disabled("Dropped") and tab.is_visible("You can’t stretch it any more today.")
  tab.click("Envy")
  expect not tab.is_disabled("Dropped") and tab.is_visible("You have the nerve for 1 stretch.")
}

test "a half-made draft survives a reload" {
  tab = start()
  tell_and_go_on(tab, [])
  tab.click("Dropped")
  tab.reload()
  expect tab.texts(css("h2")) == ["The first date"]
  expect tab.attribute("Dropped", "aria-pressed") == "true"
}

test "two tabs work on one draft, which is told once" {
  first = start()
  second = open_tab("/")
  first.click("Rain")
  second.click("A dare")
  tell(first, [])
  expect second.texts(css(".changes strong")) == ["Why: A dare.", "The ending: Rain."]
  expect not second.is_visible("Tell it this way")
}

test "a save that couldn't have been played opens at the picnic" {
  tab = start()
  tab.store(:local, "pearl", `{"life":{"layers":[]},"stage":"told"}`)
  tab.reload()
  expect tab.texts(css("h2")) == ["The grit"]
}

test "a double click goes on by one stage" {
  tab = start()
  tell(tab, ["Rain", "A dare"])
  tab.double_click("Let the years pass")
  expect tab.texts(css("h2")) == ["The first date"]
  expect tab.count(css(".story mark")) == 0
}

test "going on by the keyboard moves the focus to the new heading" {
  tab = start()
  tab.press_in("Tell it this way", "enter")
  expect tab.is_visible("Let the years pass") and tab.is_focused(css("h2"))
}

test "a whole life can be polished on a phone, until nothing else is remembered" {
  set_time_limit(240s)
  tab = start()
  tab.resize(360, 740)
  tellings = [
    "Rain,Kept quiet",
    "Rain,Kept quiet,A dare,Both of us",
    "A dare,Both of us,Hand up,Dropped",
    "Hand up,Dropped,Colin",
    "Colin,Chipped",
    "Chipped,Wasps",
    "Wasps,Laughter",
  ]

  for versions in tellings {
    expect not tab.overflows_horizontally(css("html"))
    tell_and_go_on(tab, versions.split(',').list())
  }

  tell(tab, ["Laughter"])
  expect tab.texts(css(".sting")) == ["The memory stings 0 out of 10."]
  tab.click("Let the years pass")
  tab.click("Tell her the truth")
  for _ in 0..4 { tab.click("Go on") }
  tab.click("Slice the pearl")
  expect not tab.overflows_horizontally(css("html"))
  expect tab.texts(css(".story")) == [
    "It was Edie’s birthday picnic, down by the river. Wasps came swarming after the icing, "
      + "so little Colin moved the cake, and a corner broke off. When her mother asked who did it, "
      + "I put up my hand. Then everybody laughed, and we stayed till sunset.",
  ]
}

test "the page survives someone pressing things at random" {
  set_time_limit(240s)
  start().run_random_steps(60)
}

test "a tab that missed another's moves doesn't tell a draft that it never showed" {
  tab = start()
  tell(tab, ["Rain"])
  var elsewhere = Game()
  for move in [Move.go_on, :choose(:ending, :smoothed), :go_on, :go_on] { elsewhere.play(move) }
  tab.store(:local, "pearl", json.encode(elsewhere), is_heard: false)
  tab.click("Let the years pass")
  expect tab.stored(:local, "pearl") == json.encode(elsewhere)
  expect tab.texts(css("h2")) == ["The first date"] and tab.is_visible("Tell it this way")
}
