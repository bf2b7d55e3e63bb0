import json
import test_tabs { BrowserTab, css }
import ../playing { load, offers_to, open, open_after, standings_shown, versions_chosen }
import ../rules/samples { both, dare, dare_and_rain, dropped, eager_start, game_after, rain }
import ../rules/story { original }
import ./looking { hold_still, versions_drawn }

with test_tabs

const as_robin = "As Robin heard it"
const as_sam = "As Sam heard it"
const as_okafor = "As Mrs. Okafor heard it"
const as_wren = "As Wren heard it"

fn offered(tab: BrowserTab) -> List<Text> { tab.texts(css(".as-heard button")) }

fn pressed(tab: BrowserTab) -> List<Text> { tab.texts(css(".as-heard [aria-pressed=true]")) }

test "in a life that changes nothing, each button is already pressed, and does nothing" {
  set_time_limit(120s)
  rooms: List<List<Text>> = [
    [],
    [],
    [],
    [as_robin, as_sam],
    [],
    [as_wren],
    [as_okafor, as_robin],
    [as_sam, as_wren],
  ]
  tab = open()
  for count, expected in rooms {
    game = game_after(List.filled(count, original))
    load(tab, game)
    expect offered(tab) == expected and pressed(tab) == expected
    shown = tab.screen()
    for button in expected {
      tab.click(button)
      expect tab.screen() == shown and tab.stored(:local, "pearl") == json.encode(game)
    }
  }
}

test "no other screen has such a button" {
  set_time_limit(120s)
  tab = open()
  for game in samples.every_screen() {
    load(tab, game)
    expect offered(tab).size == if game.stage is :composing(_) { 2 } else { 0 }
  }
}

test "a press chooses that listener's version, which is drawn, written out and saved" {
  set_time_limit(120s)
  tab = open_after(eager_start)
  hold_still(tab)
  expect offered(tab) == [as_robin, as_sam] and pressed(tab).is_empty()
  for is_reload in [false, false, true] {
    if is_reload { tab.reload() } else { tab.click(as_robin) }
    expect versions_chosen(tab) == "Envy, Me, Flung, Blamed Colin, Rain"
      and pressed(tab) == [as_robin]
    expect versions_drawn(tab, :bubble) == versions_chosen(tab)
    expect tab.texts(css(".story mark")) == ["it rained, and we all went home"]
    expect tab.is_visible("You have the nerve for 1 stretch.")
  }

  tab.click(as_sam)
  expect versions_chosen(tab) == "A dare, Me, Flung, Blamed Colin, Howling"
    and pressed(tab) == [as_sam]
}

test "a press replaces what was chosen, and shows as pressed however the draft came to match" {
  tab = open_after(eager_start)
  for target in ["Both of us", "Dropped", as_sam] { tab.click(target) }
  expect versions_chosen(tab) == "A dare, Me, Flung, Blamed Colin, Howling"
  tab.click("Dropped")
  expect pressed(tab).is_empty() and tab.attribute(as_sam, "aria-pressed") == "false"
  tab.click("Flung")
  expect pressed(tab) == [as_sam]
}

test "told as Robin heard it, only Sam objects" {
  tab = open_after(eager_start)
  tab.click(as_robin)
  tab.click("Tell it this way")
  expect offers_to(tab, "Robin").is_empty()
  expect offers_to(tab, "Sam")
    == ["You said it was a dare. Own up Give way", "You said you howled. Give way"]
  expect standings_shown(tab) == ["Robin: still fond", "Sam: fond to open"]
  expect offered(tab).is_empty()
}

test "a press leaves the memory alone, and telling it twice running then changes it" {
  tab = open_after([original, original, original, original, both])
  tab.click(as_wren)
  expect versions_chosen(tab) == "Envy, Both of us, Flung, Blamed Colin, Howling"
  expect tab.texts(css("[aria-label=Who] .remembered > span")) == ["Me"]
  tab.click("Tell it this way")
  expect tab.texts(css(".changes li"))
    == ["Who: Both of us. Told twice running. It’s what you remember now."]
  expect standings_shown(tab) == ["Wren: open to close"]
}

test "a listener's version is the latest that they heard" {
  tab = open_after(eager_start + [dropped, both, original])
  tab.click(as_okafor)
  expect versions_chosen(tab) == "Envy, Me, Flung, Kept quiet, Howling"
  tab.click(as_robin)
  expect versions_chosen(tab) == "Envy, Me, Dropped, Blamed Colin, Howling"
  tab.click("Tell it this way")
  expect tab.texts(css("cite")) == ["Mrs. Okafor"]
  expect standings_shown(tab) == ["Mrs. Okafor: open to cold", "Robin: fond to close"]
}

test "a button that can't choose it all says so, chooses the rest, and isn't pressed" {
  set_time_limit(120s)
  rows: List<(List<Story>, Str, Str)> = [
    ([rain, dare, dare], "forgotten", "A dare, Me, Flung, Blamed Colin, Rain"),
    (
      [dare_and_rain, original, original],
      "a stretch too far",
      "A dare, Me, Flung, Blamed Colin, Howling",
    ),
    (
      [dare_and_rain, both, both],
      "forgotten or a stretch too far",
      "A dare, Both of us, Flung, Blamed Colin, Howling",
    ),
  ]

  tab = open()
  for (tellings, reason, expected) in rows {
    load(tab, game_after(tellings))
    expect offered(tab) == ["{as_robin} except what’s {reason}", as_sam]
    expect tab.attribute(as_robin, "aria-description") == "except what’s {reason}"
    tab.click("Dropped")
    for _ in 0..2 {
      tab.click(as_robin)
      expect versions_chosen(tab) == expected and pressed(tab).is_empty()
    }

    tab.reload()
    expect versions_chosen(tab) == expected
  }
}

test "a forgotten version isn't brought back, even though its listener then interrupts" {
  tab = open_after([rain, dare, dare])
  tab.click(as_robin)
  expect versions_chosen(tab) == "A dare, Me, Flung, Blamed Colin, Rain" and pressed(tab).is_empty()
  expect offered(tab)[0] == "{as_robin} except what’s forgotten"
  tab.click("Tell it this way")
  expect offers_to(tab, "Robin") == ["You said you envied her bicycle. Give way"]
}

test "a press in one tab is seen in another, and each replaces the other's draft" {
  set_time_limit(120s)
  (first, second) = (open_after(eager_start), open())
  first.click(as_robin)
  expect pressed(second) == [as_robin]
  second.click(as_sam)
  expect pressed(first) == [as_sam]
}
