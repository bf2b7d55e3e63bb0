import test_tabs { BrowserTab, css }
import ../playing { load, open, point_at_picture, slice_the_pearl }
import ../rules/game { Game, Stage }
import ../rules/samples { rainy_pearl }

with test_tabs

test "the table sets each layer between Edie's version and yours" {
  tab = slice_the_pearl()
  tab.click("30")
  expect tab.texts(css("tbody tr")) == [
    "Why Envy A dare Wasps",
    "Who Me Me Both of us",
    "The cake Flung Dropped Flung",
    "Your answer Blamed Colin Blamed Colin Blamed Colin",
    "The ending Howling Rain Rain",
  ]
  expect tab.texts(css("h3")) == ["As told to Robin and Sam at the wedding"]
  expect tab.has_text(css(".story"), "so I ran off with the cake")
  expect tab.has_text(css(".epilogue"), "you kept some of it")
}

test "pointing at a ring chooses it, and pointing beside the pearl keeps the choice" {
  tab = slice_the_pearl()
  chosen = css("[role=tab][aria-selected=true]")
  expect tab.texts(chosen) == ["You"]
  point_at_picture(tab, 550.0, 474.0)
  expect tab.texts(chosen) == ["21"]
  point_at_picture(tab, 480.0, 474.0)
  point_at_picture(tab, 900.0, 650.0)
  expect tab.texts(chosen) == ["Edie"]
  expect tab.texts(css(".story")) == [wording.in_full(story.original)]
}

test "a second life starts with nothing told" {
  tab = slice_the_pearl()
  tab.click("Be twelve again")
  tab.click("Go back to the picnic")
  tab.click("Grow up")
  expect tab.is_visible("Robin has never heard it.")
  expect tab.texts(css(".story")) == [wording.in_full(story.original)]
}

fn honest_life_at(stage: Stage) -> Game {
  var game = Game()
  while game.stage != stage { game.play(:go_on) }
  game
}

test "a new pearl opens on what you remember, even if another tab started over" {
  tab = slice_the_pearl()
  tab.click("30")
  load(tab, Game())
  load(tab, honest_life_at(:sliced))
  expect tab.texts(css("h3")) == ["As you remember it"]
}

test "however a tab comes to a second pearl, it shows just what a reload would" {
  set_time_limit(120s)
  tab = slice_the_pearl()
  tab.click("Edie")
  if each(false, true) {
    tab.click("Be twelve again")
    tab.click("Go back to the picnic")
  }

  load(tab, honest_life_at(each(Stage.comparing(:ending), Stage.sliced)))
  if tab.is_visible("Slice the pearl") { tab.click("Slice the pearl") }
  shown = tab.screen()
  tab.reload()
  expect shown == tab.screen()
}

fn open_rainy_pearl() -> BrowserTab {
  tab = open()
  load(tab, rainy_pearl())
  tab
}

fn marked_age(tab: BrowserTab) -> Text {
  tab.texts(css("[role=tab][aria-selected=true]")).join(" ")
}

fn click_picture(tab: BrowserTab, x: F64, y: F64) {
  point_at_picture(tab, x, y)
  tab.pointer_down()
  tab.pointer_up()
}

test "a ring that's clicked is held while the mouse crosses the others, and until a reload" {
  set_time_limit(120s)
  tab = open_rainy_pearl()
  click_picture(tab, 550.0, 474.0)
  for x in 552..960 by 12 {
    point_at_picture(tab, F64(x), 474.0)
    if x == 588 {
      expect tab.texts(css("h3")) == ["As told to Robin and Sam at the wedding"]
    }
  }

  tab.hover(css("table"))
  expect marked_age(tab) == "21"
  expect tab.texts(css("h3")) == ["As told to Sam on the first date"]
  click_picture(tab, 930.0, 690.0)
  expect marked_age(tab) == "21"
  tab.reload()
  expect marked_age(tab) == "You"
}

// The ages are written up the pearl from its core, so that's a likely way to slide.
test "a finger holds the ring that it taps, or the last that it slides to in any direction" {
  set_time_limit(120s)
  tab = open_rainy_pearl()
  tab.resize(390, 664)
  picture = css("canvas")
  scale = tab.bounding_box(picture).width / 960.0
  (x, y) = (480.0 * scale, 474.0 * scale)
  for (right, down) in [(scale, 0.0), (-scale, 0.0), (0.0, -scale), (0.0, scale)] {
    tab.finger_down(picture, x + right * 89.0, y + down * 89.0)
    tab.finger_up()
    expect marked_age(tab) == "26"
    tab.finger_down(picture, x, y)
    tab.finger_move(picture, x + right * 146.0, y + down * 146.0)
    tab.finger_up()
    expect marked_age(tab) == "47"
  }
}
