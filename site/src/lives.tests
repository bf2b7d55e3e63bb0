// Whole stretches of a life, in which standings, owning up and cracks all meet.
import test_tabs { BrowserTab, css }
import ./playing { begin_telling, offers_to, open_after, standings_shown, tell, tell_and_go_on }
import ./rules/samples { dare, eager_start }
import ./rules/story { original }

with test_tabs

fn go_on_to_the_pearl(tab: BrowserTab) {
  while not tab.is_visible("Be twelve again") { tab.click(css(".go-on")) }
}

test "a life that changes nothing wins its listeners back, and has no cracks" {
  set_time_limit(120s)
  tab = open_after([original; 3])
  tab.click("Dropped")
  expect tab.is_disabled("Rain")
  tell(tab, ["Flung"])
  expect standings_shown(tab) == ["Robin: still wary", "Sam: wary to open"]
  tab.click("Let the years pass")
  tell_and_go_on(tab, [])
  tell(tab, [])
  expect standings_shown(tab) == ["Wren: wary to fond"]

  go_on_to_the_pearl(tab)
  expect standings_shown(tab) == ["Robin: open", "Sam: open", "Mrs. Okafor: wary", "Wren: close"]
  expect tab.attribute(css("canvas"), "aria-description") == "The pearl has no cracks."
}

test "a life that sticks to its story at the wedding is held to it" {
  set_time_limit(120s)
  tab = open_after(eager_start)
  tell(tab, ["Dropped"])
  expect tab.has_text(css(".reaction"), "The whole room roars")
  expect standings_shown(tab) == ["Robin: still fond", "Sam: fond to open"]
  tab.click("Let the years pass")
  for version in ["Both of us", "Me", "A dare", "Rain"] { tell_and_go_on(tab, [version]) }

  go_on_to_the_pearl(tab)
  expect standings_shown(tab) == ["Robin: open", "Sam: wary", "Mrs. Okafor: wary", "Wren: fond"]
  tab.click("30")
  expect standings_shown(tab) == ["Robin: fond", "Sam: open"]
}

test "those who were owned up to keep the story as it was then finished" {
  set_time_limit(120s)
  tab = open_after(eager_start)
  tab.click("Tell it this way")
  tab.click("Own up to Robin: The ending")
  tab.click("Own up to Sam: Why")
  tab.click("Finish the story")
  expect standings_shown(tab) == ["Robin: still fond", "Sam: fond to close"]
  tab.click("Let the years pass")
  for version in ["Envy", "Howling"] {
    expect tab.attribute(version, "aria-description")
      == "remembered; kept by Robin, Sam, Mrs. Okafor"
  }
}

test "on the ward, you can own up to both about one detail, and be left with another" {
  set_time_limit(120s)
  tab = open_after(eager_start)
  tell(tab, ["Dropped", "Rain"])
  expect standings_shown(tab) == ["Robin: fond to close", "Sam: fond to wary"]
  tab.click("Let the years pass")
  for version in ["Flung", "Dropped", "Flung"] { tell_and_go_on(tab, [version]) }
  tab.click("Tell it this way")
  (grass, rained) = ("You said it fell in the grass.", "You said it rained.")
  expect offers_to(tab, "Sam") == ["{grass} Own up Give way", "{rained} Own up Give way"]
  expect offers_to(tab, "Wren") == ["{grass} Own up Give way"]
  tab.click("Own up to Sam: The cake")
  expect offers_to(tab, "Sam") == ["{rained} Give way"]
  expect offers_to(tab, "Wren") == ["{grass} Own up"]
  tab.click("Own up to Wren: The cake")
  tab.click("Stick to your story")
  expect standings_shown(tab) == ["Sam: wary to cold", "Wren: open to fond"]

  go_on_to_the_pearl(tab)
  tab.click("76")
  expect tab.is_visible("1 crack: The ending.")
}

test "a truth that's given way to at the wedding, and told again at bedtime, is remembered again" {
  set_time_limit(120s)
  tab = open_after([original, dare, dare])
  tab.click("Tell it this way")
  tab.click("Give way to Robin: Why")
  tab.click("Stick to your story")
  expect tab.texts(css(".sting")) == ["The memory stings 9 out of 10."]
  tab.click("Let the years pass")
  expect tab.texts(css("[aria-label=Why] .rehearsed > *"))[..2] == ["Envy", "told last time"]
  tell(tab, ["Envy"])
  expect tab.texts(css(".changes li"))
    == ["Why: Envy. Told twice running. It’s what you remember now."]
  expect tab.texts(css(".sting")) == ["The memory stings 10 out of 10."]

  go_on_to_the_pearl(tab)
  expect tab.texts(css(".epilogue"))[0].starts_with("“You kept it just as it was")
  expect tab.attribute(css("canvas"), "aria-description")
    == "A crack marks each detail told over an unsettled objection: Why at 30; Why at 63."
  expect standings_shown(tab) == ["Robin: open", "Sam: fond", "Mrs. Okafor: cold", "Wren: close"]
  expect tab.texts(css(".closing"))[..2] == [
    "Robin sends a card every birthday. There’s usually a cake on it.",
    "Sam died sure of you. Seven years on, you still take down two cups.",
  ]
}

test "a life that owns up on the drive and at the party has them on its rings, oldest first" {
  set_time_limit(120s)
  tab = open_after(eager_start + [samples.dropped, samples.both])
  tab.click("Tell it this way")
  expect standings_shown(tab) == ["Wren: open to fond"]
  tab.click("Own up to Wren: Who")
  expect tab.is_visible("You owned up to Wren about who did it.")
  expect standings_shown(tab) == ["Wren: open to close"]
  tab.click("Finish the story")
  tab.click("Let the years pass")

  to_okafor = "You owned up to Mrs. Okafor about your answer."
  to_robin = "You owned up to Robin about the cake."
  tab.click("Tell it this way")
  tab.click("Own up to Mrs. Okafor: Your answer")
  tab.click("Own up to Robin: The cake")
  expect tab.texts(css("blockquote + .aside")) == [to_robin, to_okafor]
  tab.click("Finish the story")

  go_on_to_the_pearl(tab)
  tab.click("63")
  expect tab.texts(css(".ring-notes .shown > div")) == [to_okafor, to_robin]
  tab.click("You")
  last = tab.texts(css(".standings li"))
  expect last[1] == "Sam: wary Sam loved you, and died with a question that never quite got asked."
  expect last[2]
    == "Mrs. Okafor: open Mrs. Okafor wrote once after the party. It was a very fair letter."
}

test "giving way can make a third change, which survives a reload and is only words so far" {
  set_time_limit(120s)
  tab = open_after(eager_start)
  begin_telling(tab, ["Both of us", "Rain"])
  expect tab.has_text(css(".chapter"), "You can own up only once")
  tab.click("Give way to Sam: Why")
  expect not tab.has_text(css(".chapter"), "You can own up only once")
  tab.reload()
  expect tab.texts(css(".story mark")) == [
    "The big boys were shouting dares from the fence",
    "little Colin and I",
    "it rained, and we all went home",
  ]

  tab.click("Stick to your story")
  expect tab.texts(css(".changes li")) == [
    "Why: A dare. Only words so far. Tell it next time, and it will set.",
    "Who: Both of us. Only words so far. Tell it next time, and it will set.",
    "The ending: Rain. Only words so far. Tell it next time, and it will set.",
  ]
  expect standings_shown(tab) == ["Robin: fond to wary", "Sam: fond to open"]
}
