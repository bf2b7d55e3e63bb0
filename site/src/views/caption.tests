import test_tabs { BrowserTab, css }
import ../playing { load, open, start }
import ../rules/samples { every_screen, game_after, rain }

with test_tabs

const note = "Gold marks what differs from your memory."

test "the note about gold comes and goes with the gold words" {
  tab = start()
  expect tab.count(css("mark")) == 0 and not tab.has_text(css("main"), "Gold")
  tab.click("Rain")
  expect tab.texts(css("mark")) == ["it rained, and we all went home"] and tab.is_visible(note)
  tab.click("Howling")
  expect tab.count(css("mark")) == 0 and not tab.has_text(css("main"), "Gold")
}

fn expect_note_just_with_gold(tab: BrowserTab) {
  expect tab.is_visible(note) == (tab.count(css("mark")) > 0)
}

test "every screen, reply and ring explains gold just when it has some" {
  set_time_limit(120s)
  tab = open()
  for game in every_screen() {
    load(tab, game)
    expect_note_just_with_gold(tab)
  }

  load(tab, game_after([rain; 8]))
  for _ in 0..6 {
    tab.click(css(".go-on"))
    expect_note_just_with_gold(tab)
  }

  for age in tab.texts(css("[role=tab]")) {
    tab.click(age)
    expect_note_just_with_gold(tab)
    expect tab.is_visible(note) == (age == "Edie")
  }
}
