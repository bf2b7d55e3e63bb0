import test_tabs { BrowserTab, css }
import ../playing { load, open, open_on, standings_shown, tell }
import ../rules/samples { brazen_life, eager_wedding, game_after }
import ../rules/story { original }

with test_tabs

fn lines(tab: BrowserTab) -> List<Text> { tab.texts(css(".standings li")) }

test "each occasion gives its listeners' standings, and their next hearing if they have one" {
  set_time_limit(120s)
  rooms = [
    "Robin: open Robin will hear it again at 30, with Sam.",
    "Sam: open Sam will hear it again at 30, with Robin.",
    "Mrs. Okafor: open Mrs. Okafor will hear it again at 63, with Robin.",
    "Robin: wary Robin will hear it again at 63, with Mrs. Okafor. | "
      + "Sam: wary Sam will hear it again at 76, with Wren.",
    "Wren: open Wren will hear it again at 47.",
    "Wren: wary Wren will hear it again at 76, with Sam.",
    "Mrs. Okafor: wary | Robin: wary",
    "Sam: open | Wren: fond",
  ]

  tab = open()
  for count, expected in rooms {
    load(tab, game_after(List.filled(count, original)))
    expect lines(tab).join(" | ") == expected
  }
}

test "the forecast follows each owning up and survives a reload, and then comes true" {
  tab = open_on(eager_wedding())
  expect tab.is_visible("If you finish now")
  expect standings_shown(tab) == ["Robin: still fond", "Sam: fond to open"]
  tab.click("Own up to Robin: The ending")
  expect standings_shown(tab) == ["Robin: fond to close", "Sam: fond to open"]
  shown = tab.screen()
  tab.reload()
  expect tab.screen() == shown
  tab.click("Own up to Sam: Why")
  expect standings_shown(tab) == ["Robin: fond to close", "Sam: still fond"]

  tab.click("Stick to your story")
  expect standings_shown(tab) == ["Robin: fond to close", "Sam: still fond"]
  counted = "1 difference from what they’d heard, apart from what you owned up to: no change."
  expect tab.texts(css(".reasons")) == ["Warmed to it: a step gained. {counted}", counted]
}

test "after every telling, you see what it did and why" {
  set_time_limit(120s)
  pained = "Was pained by it: a step lost."
  same = "No differences from what they’d heard: a step gained."
  three = "3 differences from what they’d heard: two steps lost."
  one = "1 difference from what they’d heard: no change."
  results = [
    "Robin: open to wary | {pained}",
    "Sam: open to wary | {pained}",
    "Mrs. Okafor: open to wary | {pained}",
    "Robin: wary to cold | Warmed to it: a step gained. {three} | "
      + "Sam: wary to cold | {three} It stops at cold.",
    "Wren: still open | Was unsure of it: no change.",
    "Wren: open to close | Warmed to it: a step gained. {same}",
    "Mrs. Okafor: still wary | {pained} {same} | Robin: still cold | {one}",
    "Sam: still cold | {pained} {one} It stops at cold. | "
      + "Wren: still close | {same} It stops at close.",
  ]

  tab = open()
  for count, expected in results {
    load(tab, game_after(brazen_life[..count]))
    if count == 2 or count == 3 {
      tab.click("Both of us")
      tab.click("Dropped")
    }

    if count == 3 { tab.click("Rain") }
    tell(tab, [])
    expect tab.texts(css(".standings strong, .reasons")).join(" | ") == expected
  }
}
