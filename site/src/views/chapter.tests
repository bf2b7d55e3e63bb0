import json
import test_tabs { BoundingBox, BrowserTab, css }
import ../playing { buttons, load, open, tap_at }
import ../rules/samples { every_screen, game_after, rain }

with test_tabs

test "on every button of every screen, a double click does just what a click does" {
  set_time_limit(180s)
  tab = open()
  for game in every_screen() {
    load(tab, game)
    for button in buttons(tab) {
      outcomes = [false, true].map(is_double => {
        load(tab, game)
        if is_double { tab.double_click(button) } else { tab.click(button) }
        screen = tab.screen()
        if tab.is_visible("Keep this life") { tab.click("Keep this life") }
        screen
      })

      expect outcomes[1] == outcomes[0]
    }
  }
}

// Taps twice on one spot, which is on the button both now and once it has moved to `next`.
fn double_tap(tab: BrowserTab, next: BoundingBox) {
  first = tab.bounding_box(css(".go-on"))
  expect first.overlaps(next)
  y = (first.y + next.y + first.height) / 2.0
  for box in [first, next] { tap_at(tab, css(".go-on"), 50.0, y - box.y) }
}

test "a double click or tap that brings a tab up to date doesn't go on as well" {
  set_time_limit(120s)
  (behind, ahead) = each(
    (game_after([rain]), game_after([rain, rain])),
    (samples.polished_toward(rain, 6), samples.polished_toward(rain, 7)),
  )

  tab = open()
  load(tab, ahead)
  next = tab.bounding_box(css(".go-on"))
  load(tab, behind)
  tab.store(:local, "pearl", json.encode(ahead), is_heard: false)
  if each(false, true) { double_tap(tab, next) } else { tab.double_click(css(".go-on")) }
  expect tab.texts(css("hgroup p")) == ["Age {ahead.age()}"]
  expect tab.stored(:local, "pearl") == json.encode(ahead)
}

test "on any screen that's behind, pressing Enter twice doesn't tell a draft unseen" {
  set_time_limit(120s)
  ahead = json.encode(game_after([rain]))
  tab = open()
  for game in every_screen().filter(it => it.stage != :sliced) {
    load(tab, game)
    tab.store(:local, "pearl", ahead, is_heard: false)
    tab.press_in(css(".go-on"), "enter")
    tab.press("enter")
    expect tab.stored(:local, "pearl") == ahead and tab.is_focused(css("h2"))
  }
}
