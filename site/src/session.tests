// What happens to the save when it isn't the one that a tab last showed.
import json
import test_tabs { css }
import ./playing { buttons, load, open, start, tell_and_go_on }
import ./rules/samples { every_screen, game_after, rain }

with test_tabs

test "a tab that's behind doesn't erase the years that it missed" {
  tab = start()
  elsewhere = json.encode(game_after([rain; 7]))
  tab.store(:local, "pearl", elsewhere, is_heard: false)
  tab.click("Start over")
  tab.click("Go back to the picnic")
  expect tab.texts(css("h2")) == ["The ward"]
  expect tab.stored(:local, "pearl") == elsewhere

  tab.click("Start over")
  tab.click("Go back to the picnic")
  expect tab.texts(css("h2")) == ["The grit"]
}

test "a question that was left open doesn't erase a life that was begun since" {
  first = start()
  first.click("Start over")
  second = open()
  second.click("Start over")
  second.click("Go back to the picnic")
  second.click("Grow up")
  tell_and_go_on(second, ["Rain"])
  first.click("Go back to the picnic")
  for tab in [first, second] { expect tab.texts(css("h2")) == ["The first date"] }
}

test "in a tab that's behind, every button of every screen only brings it up to date" {
  set_time_limit(120s)
  elsewhere = json.encode(game_after([rain; 7]))
  tab = open()
  for game in every_screen() {
    load(tab, game)
    targets = buttons(tab)
    expect targets.size == tab.count(css("button:enabled:not([role=tab])"))
    for button in targets {
      load(tab, game)
      tab.store(:local, "pearl", elsewhere, is_heard: false)
      tab.click(button)
      if tab.is_visible("Go back to the picnic") { tab.click("Go back to the picnic") }
      expect tab.texts(css("h2")) == ["The ward"]
      expect tab.stored(:local, "pearl") == elsewhere
    }
  }
}

test "a life that this version of the page can't read isn't replaced without asking" {
  tab = open()
  newer = json.encode(game_after([rain; 7])).replace("composing", "hesitating")
  tab.store(:local, "pearl", newer)
  tab.reload()
  tab.click(css(".go-on"))
  expect tab.stored(:local, "pearl") == newer
}
