// When you can own up during an interruption, and what's said when you do.
import test_tabs { css }
import ../playing { begin_telling, offers_to, open_after, outcry, standings_shown, tell_and_go_on }
import ../rules/samples { dare, dropped, quiet, rain }
import ../rules/story { original }

with test_tabs

test "you can own up to what you remember, if they heard it smoother, and only once" {
  set_time_limit(120s)
  tab = open_after(samples.eager_start)
  begin_telling(tab, ["Dropped"])
  river = "You said it went in the river. Give way"
  expect offers_to(tab, "Robin") == [river, "You said it rained. Own up Give way"]
  expect offers_to(tab, "Sam") == ["You said it was a dare. Own up Give way", river]
  told = tab.texts(css(".story"))
  tab.press_in("Own up to Robin: The ending", "enter")
  expect offers_to(tab, "Robin") == [river] and tab.texts(css(".story")) == told
  expect tab.is_focused(css("h2"))

  tab.click("Stick to your story")
  tab.click("Let the years pass")
  for _ in 0..2 { tell_and_go_on(tab, []) }
  tab.click("Tell it this way")
  expect offers_to(tab, "Robin") == ["You said it fell in the grass. Give way"]
  expect offers_to(tab, "Mrs. Okafor") == ["You said you kept quiet. Own up Give way"]
  tab.click("Own up to Mrs. Okafor: Your answer")
  expect outcry(tab)[0]
    == "“Thank you. I shall amend my notes. Very few people ask me to.” Mrs. Okafor"
}

test "each listener answers an owning up, and you don't say that's how it was" {
  tab = open_after(samples.eager_start)
  begin_telling(tab, [])
  tab.click("Own up to Robin: The ending")
  expect tab.is_visible("Stick to your story")
  tab.click("Own up to Sam: Why")
  expect tab.texts(css(".chapter > :is(p, blockquote, button)")) == [
    "Ninety guests want a disaster that they can laugh at.",
    "“Oh, love. You didn’t have to tidy it up for me.” Sam",
    "You owned up to Sam about why it happened.",
    "“You rotten liar. I’ve been telling it your way for years. Go on, then.” Robin",
    "You owned up to Robin about the ending.",
    "Finish the story",
  ]
}

test "owning up to one listener leaves the other's objection, with no way to give way" {
  tab = open_after([rain, dare, quiet, dropped, original, dropped, original])
  begin_telling(tab, [])
  expect tab.has_text(css(".chapter"), "Or give way")
  tab.click("Own up to Wren: The cake")
  expect outcry(tab)[0]
    == "“So you made it nicer for me. Okay. I think I’d rather have this one.” Wren"
  expect offers_to(tab, "Sam") == ["You said it fell in the grass. Own up"]
  expect tab.is_visible("Stick to your story") and not tab.has_text(css(".chapter"), "Or give way")
}

test "you can't own up to a rougher version, or to one that you don't remember" {
  tab = open_after([rain, dare, dare])
  tab.click("Tell it this way")
  expect standings_shown(tab) == ["Robin: fond to wary", "Sam: fond to close"]
  expect offers_to(tab, "Robin")
    == ["You said you envied her bicycle. Give way", "You said it rained. Own up Give way"]
  tab.click("Give way to Robin: Why")
  expect offers_to(tab, "Sam") == ["You said it was a dare. Give way"]
  expect standings_shown(tab) == ["Robin: fond to open", "Sam: still fond"]
}
