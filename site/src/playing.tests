// Steps that the page tests share.
import json
import test_tabs { BrowserTab, css, open_blank_tab }
import ./rules/game { Game }
import ./rules/samples { game_after, mixed_life }
import ./rules/story { Story }

// Painting is most of what a test costs, so this tab gets few frames.
pub fn open() -> BrowserTab {
  tab = open_blank_tab()
  tab.set_frame_rate(1)
  tab.visit("/")
  tab
}

// The page takes this up as it would another tab's save.
pub fn load(tab: BrowserTab, game: Game) { tab.store(:local, "pearl", json.encode(game)) }

pub fn open_on(game: Game) -> BrowserTab {
  tab = open()
  load(tab, game)
  tab
}

pub fn open_after(tellings: [Story]) -> BrowserTab { open_on(game_after(tellings)) }

// A target for each button that can be pressed, so that a test also covers any that's added later.
pub fn buttons(tab: BrowserTab) -> List<Text> { buttons_in(tab, "main") }

fn buttons_in(tab: BrowserTab, parent: Str) -> List<Text> {
  button = "button:enabled:not([role=tab])"
  holder = ":has({button})"
  var found = List.filled_by(
    tab.count(css("{parent} > {button}")),
    i => css("{parent} > :nth-child({i + 1} of {button})"),
  )

  for nth in 1..=tab.count(css("{parent} > {holder}")) {
    found.append(buttons_in(tab, "{parent} > :nth-child({nth} of {holder})"))
  }

  found
}

pub fn tap_at(tab: BrowserTab, target: Str, x: F64, y: F64) {
  tab.finger_down(target, x, y)
  tab.finger_up()
}

// Opens the page and goes on to the first occasion.
pub fn start() -> BrowserTab {
  tab = open()
  tab.click("Grow up")
  tab
}

// Tells the story with these versions, as far as any interruption.
pub fn begin_telling(tab: BrowserTab, versions: [Str]) {
  for version in versions { tab.click(version) }
  tab.click("Tell it this way")
}

// Tells the story with these versions, and stands by it if anyone objects.
pub fn tell(tab: BrowserTab, versions: [Str]) {
  begin_telling(tab, versions)
  if tab.is_visible("Stick to your story") { tab.click("Stick to your story") }
}

pub fn tell_and_go_on(tab: BrowserTab, versions: [Str]) {
  tell(tab, versions)
  tab.click("Let the years pass")
}

pub fn versions_chosen(tab: BrowserTab) -> Text {
  tab.texts(css(".version[aria-pressed=true] > span")).join(", ")
}

// Each of a listener's objections, with the buttons beside it.
pub fn offers_to(tab: BrowserTab, name: Str) -> List<Text> {
  tab.texts(css("[aria-label='{name} objects'] li"))
}

pub fn objections_of(tab: BrowserTab, name: Str) -> List<Text> {
  tab.texts(css("[aria-label='{name} objects'] q"))
}

// All that's said in the room, in order.
pub fn outcry(tab: BrowserTab) -> List<Text> { tab.texts(css("blockquote, q")) }

pub fn standings_shown(tab: BrowserTab) -> List<Text> { tab.texts(css(".standings strong")) }

// Opens the page on the mixed life, and hears Edie out.
pub fn slice_the_pearl() -> BrowserTab {
  tab = open_after(mixed_life)
  tab.click("Tell her the truth")
  for _ in 0..4 { tab.click("Go on") }
  tab.click("Slice the pearl")
  tab
}
