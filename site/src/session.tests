// What happens to the save when it isn't the one that a tab last showed.
import json
import test_tabs { css }
import ./playing { buttons, load, open, start, tell_and_go_on }
import ./rules/samples { every_screen, game_after, rain }

with test_tabs

test "a tab that's behind doesn't erase the years that it missed" {
  tab = start()
  elsewhere = json.encode(game_after([rain; 7]))
  tab.store(:local, "pearl", elsewhere, is_heard: false)
  tab.click("Start over")
  tab.click("Go back to the picnic")
  expect tab.texts(css("h2")) == ["The ward"]
  expect tab.stored(:local, "pearl") == elsewhere

  tab.click("Start over")
  tab.click("Go back to the picnic")
  expect tab.texts(css("h2")) == ["The grit"]
}

test "a question that was left open doesn't erase a life that was begun since" {
  set_time_limit(120s)
  first = start()
  first.click("Start over")
  second = open()
  second.click("Start over")
  second.click("Go back to the picnic")
  second.click("Grow up")
  tell_and_go_on(second, ["Rain"])
  first.click("Go back to the picnic")
  for tab in [first, second] { expect tab.texts(css("h2")) == ["The first date"] }
}

test "in a tab that's behind, every button of every screen only brings it up to date" {
  set_time_limit(120s)
  elsewhere = json.encode(game_after([rain; 7]))
  tab = open()
  for game in every_screen() {
    load(tab, game)
    targets = buttons(tab)
    expect targets.size == tab.count(css("button:enabled:not([role=tab])"))
    for button in targets {
      load(tab, game)
      tab.store(:local, "pearl", elsewhere, is_heard: false)
      tab.click(button)
      if tab.is_visible("Go back to the picnic") { tab.click("Go back to the picnic") }
      expect tab.texts(css("h2")) == ["The ward"]
      expect tab.stored(:local, "pearl") == elsewhere
    }
  }
}

// A later version of the page might save a stage that this one doesn't have.
fn newer_save() -> Text {
  json.encode(game_after([rain; 7])).replace("composing", "hesitating")
}

const unreadable_warning = "There’s a life saved here that this page can’t read. A newer version "
  + "may have saved it, so try reloading. It’s kept until you begin a new one."

test "a life that this version of the page can't read isn't replaced without asking" {
  tab = open()
  tab.store(:local, "pearl", newer_save())
  tab.reload()
  tab.click(css(".go-on"))
  expect tab.stored(:local, "pearl") == newer_save()
}

test "no button of any screen replaces a save that has become unreadable behind its back" {
  set_time_limit(120s)
  tab = open()
  for game in every_screen() {
    load(tab, game)
    for button in buttons(tab) {
      load(tab, game)
      tab.store(:local, "pearl", newer_save(), is_heard: false)
      tab.click(button)
      if tab.is_visible("Go back to the picnic") { tab.click("Go back to the picnic") }
      expect tab.stored(:local, "pearl") == newer_save()
      expect tab.texts(css("[role=alert]")) == [unreadable_warning]
    }
  }
}

test "any save that can't be read is reported, and is kept until the player agrees to lose it" {
  set_time_limit(120s)
  text = each(newer_save(), newer_save().first_bytes(20), `{"life":{"layers":[]},"stage":"told"}`)
  tab = start()
  tab.store(:local, "pearl", text)
  if each(false, true) { tab.reload() }
  expect tab.texts(css("[role=alert]")) == [unreadable_warning]
  tab.click("Begin a new life")
  tab.click("Keep this life")
  expect tab.stored(:local, "pearl") == text

  tab.click("Begin a new life")
  tab.click("Go back to the picnic")
  expect tab.count(css("[role=alert]")) == 0
  tab.click("Grow up")
  tab.reload()
  expect tab.texts(css("h2")) == ["The tent"]
}

test "with no room to save, the game goes on and says so, and is saved once there's room" {
  set_time_limit(120s)
  tab = open()
  is_unreadable = each(false, true)
  if is_unreadable { tab.store(:local, "pearl", "?") }
  tab.set_storage_full(true)
  if is_unreadable {
    tab.click("Begin a new life")
    tab.click("Go back to the picnic")
  }

  tab.click("Grow up")
  tell_and_go_on(tab, ["Rain"])
  expect tab.has_text(css("[role=alert]"), "couldn't be saved")
  tab.set_storage_full(false)
  tell_and_go_on(tab, ["Rain"])
  expect tab.stored(:local, "pearl") == json.encode(game_after([rain, rain]))
}
