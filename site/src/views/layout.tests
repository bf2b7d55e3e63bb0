// What the player can see without scrolling.
import test_tabs { BoundingBox, BrowserTab, css, open_blank_tab, wait }
import ../playing { buttons, load, open, tap_at }
import ../rules/samples { every_screen, game_after, polished_toward, rain }
import ../rules/story { Story, original }

with test_tabs

// Two lines of the largest type that a chapter begins with.
const two_lines = 62.0

// What's said or what happens, as against a hint in small type.
const words = ".chapter > p:not(.aside), blockquote p"

data Screen { tab: BrowserTab, width: Int, height: Int }

fn open_at(size: (Int, Int)) -> Screen {
  (width, height) = size
  tab = open()
  tab.resize(width, height)
  Screen { tab, width, height }
}

fn Screen.holds(self, box: BoundingBox) -> Bool {
  box.x >= 0.0
    and box.x + box.width <= F64(@width)
    and box.y >= 0.0
    and box.y + box.height <= F64(@height)
}

fn Screen.expect_picture(self) {
  picture = @tab.bounding_box(css("canvas"))
  expect @holds(picture) and picture.width >= 288.0
  expect not picture.overlaps(@tab.bounding_box(css("main > header")))
}

fn Screen.expect_uncovered(self, box: BoundingBox) {
  expect @holds(box)
  for other in @tab.bounding_boxes(css("main > header, canvas, figcaption")) {
    expect not other.overlaps(box)
  }
}

fn Screen.go_on(self, button: Str) {
  is_between_replies = @tab.name_of(button) == "Go on"
  @tab.click(button)
  if @tab.is_visible("Go back to the picnic") { @tab.click("Go back to the picnic") }
  @expect_picture()
  first = @tab.bounding_boxes(css(words))[0]
  @expect_uncovered(BoundingBox { ..first, height: min(first.height, two_lines) })
  if not is_between_replies { @expect_uncovered(@tab.bounding_box(css("#chapter"))) }
  expect @tab.is_visible(css(".story")) and not @tab.overflows_horizontally(css("html"))
}

test "on a phone, each press of the rainy life shows the picture and the new words" {
  set_time_limit(180s)
  screen = open_at(each((320, 568), (375, 553), (667, 375), (844, 390)))
  tab = screen.tab
  screen.go_on("Grow up")
  for count in 0..8 {
    tab.click("Rain")
    screen.expect_picture()
    screen.go_on("Tell it this way")
    if count == 0 {
      expect tab.texts(css("h2")) == ["The tent"]
      expect tab.texts(css(words))[0].starts_with("“Is that all?” says Robin")
    }

    screen.go_on("Let the years pass")
  }

  screen.go_on("Tell her the truth")
  for _ in 0..4 { screen.go_on("Go on") }
  screen.go_on("Slice the pearl")
}

test "on a phone, the prologue's parts follow one another, with the caption after the second" {
  tab = open_at(each((320, 568), (667, 375))).tab
  is_unreadable = each(false, true)
  if is_unreadable { tab.store(:local, "pearl", "?") }
  var parts = tab.bounding_boxes(css(".chapter > *"))
  expect parts.size == if is_unreadable { 6 } else { 5 }
  parts.insert(2, tab.bounding_box(css("figcaption")))
  for i in 1..parts.size {
    expect parts[i].x == parts[0].x and parts[i].y >= parts[i - 1].y + parts[i - 1].height
  }
}

test "on a phone, Robin can be seen to interrupt at the wedding" {
  screen = open_at((375, 553))
  load(screen.tab, game_after([rain; 3]))
  screen.tab.click("Dropped")
  screen.go_on("Tell it this way")
  expect screen.tab.texts(css("h2")) == ["The wedding"]
  expect screen.tab.texts(css(words))[0].starts_with("“Hang on.")
}

test "on a touch screen, a long story and its interruptions leave all that in view too" {
  set_time_limit(180s)
  (width, height) = each((320, 568), (375, 553), (844, 390), (944, 592))
  tab = open_blank_tab()
  tab.add_touch_screen()
  tab.set_frame_rate(1)
  tab.resize(width, height)
  tab.visit("/")
  screen = Screen { tab, width, height }
  wordy = Story { ..Story.from_each(_ => :smoothed), ending: :polished }
  for count in 1..8 {
    load(tab, polished_toward(wordy, count))
    screen.go_on("Let the years pass")
    screen.choose(css("[aria-label=Who] > :nth-last-child(1 of button:enabled)"))
    screen.go_on("Tell it this way")
    if tab.is_visible("Stick to your story") { screen.go_on("Stick to your story") }
  }

  load(tab, samples.rainy_pearl())
  picture = tab.bounding_box(css("canvas"))
  tab.tap(css("canvas"))
  expect tab.has_text(css("h3"), "As told to") and tab.bounding_box(css("canvas")) == picture
}

fn Screen.choose(self, version: Str) {
  @tab.hover(version)
  before = @tab.bounding_box(version)
  @tab.click(version)
  expect @tab.bounding_box(version) == before
  @expect_picture()
  @tab.scroll_by(version, 0.0, 2000.0)
  @expect_picture()
}

// Phones both ways up, tablets and laptops, and the tightest window of each layout.
const windows = [
  (320, 568), (375, 553), (560, 568), (640, 568), (600, 592), (768, 1024),
  (667, 375), (932, 430), (1400, 375), (895, 591), (896, 592), (1280, 600), (1280, 800),
]

test "in any window, every button of every screen leaves the picture and any new words in view" {
  set_time_limit(240s)
  screen = open_at(each(windows))
  tab = screen.tab
  for game in every_screen() {
    load(tab, game)
    for button in buttons(tab) {
      load(tab, game)
      is_version = tab.attribute(button, "aria-pressed") is not none
      if is_version {
        screen.choose(button)
      } else {
        // The player may have read to the very end first.
        tab.scroll_by(button, 0.0, 2000.0)
        screen.go_on(button)
      }
    }
  }
}

test "a double press that slices the pearl doesn't hold the ring that scrolls under it" {
  tab = open_at((375, 553)).tab
  load(tab, samples.gone_on_to(game_after([rain; 8]), :comparing(:ending)))
  picture = tab.bounding_box(css("canvas"))
  tab.scroll_by(css("canvas"), 0.0, 2000.0)
  button = tab.bounding_box("Slice the pearl")
  (x, y) = (button.x + 140.0 - picture.x, button.y + 3.0 - picture.y)
  if each(false, true) {
    tab.point_at("Slice the pearl", 140.0, 3.0)
    tab.double_click("Slice the pearl")
  } else {
    tap_at(tab, "Slice the pearl", 140.0, 3.0)
    tap_at(tab, css("canvas"), x + 4.0, y - 4.0)
  }

  expect tab.texts(css("h2, h3")) == ["As you remember it", "The pearl you made"]

  wait(1s)
  tap_at(tab, css("canvas"), x, y)
  expect tab.has_text(css("h3"), "As told to")
}

test "on a phone, an answer to owning up is in view" {
  set_time_limit(120s)
  screen = open_at(each((320, 568), (667, 375)))
  tab = screen.tab
  load(tab, samples.eager_wedding())
  screen.go_on("Own up to Robin: The ending")
  screen.go_on("Own up to Sam: Why")
  expect tab.texts(css(words))[0].starts_with("“Oh, love.")
}

test "in any window, choosing as someone heard it moves neither the page nor the focus" {
  set_time_limit(120s)
  screen = open_at(each(windows))
  tab = screen.tab
  fixtures = css("canvas, #chapter, .as-heard button, .go-on")

  // Robin's version takes all of the nerve and has gold words, and Sam's does neither.
  load(tab, game_after([rain, original, original]))
  for distance in [-2000.0, 2000.0] {
    for button in ["As Robin heard it", "As Sam heard it"] {
      tab.focus(button)
      tab.scroll_by(css("canvas"), 0.0, distance)
      before = tab.bounding_boxes(fixtures)
      tab.press("enter")
      expect tab.attribute(button, "aria-pressed") == "true" and tab.is_focused(button)
      expect tab.bounding_boxes(fixtures) == before
      screen.expect_picture()
    }
  }
}

test "at 1280 by 800, a listener's button and the one that tells it are in view together" {
  set_time_limit(120s)
  screen = open_at((1280, 800))
  tab = screen.tab

  // These have the longest lines about being doubted, and about what a button leaves out.
  lives = [samples.brazen_life, [samples.dare_and_rain] + List.filled(6, samples.both)]
  for tellings in lives {
    for count in [3, 5, 6, 7] {
      load(tab, game_after(tellings[..count]))
      for nth in 1..=tab.count(css(".as-heard button")) {
        tab.click(css(".as-heard > :nth-child({nth})"))
        for box in tab.bounding_boxes(css("h1, .as-heard, .go-on")) { expect screen.holds(box) }
      }
    }
  }
}
