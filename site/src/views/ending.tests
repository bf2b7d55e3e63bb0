import test_tabs { css }
import ../playing { load, point_at_picture, slice_the_pearl }
import ../rules/game { Game, Stage }

with test_tabs

test "the table sets each layer between Edie's version and yours" {
  tab = slice_the_pearl()
  tab.click("30")
  expect tab.texts(css("tbody tr")) == [
    "Why Envy A dare Wasps",
    "Who Me Me Both of us",
    "The cake Flung Dropped Flung",
    "Your answer Blamed Colin Blamed Colin Blamed Colin",
    "The ending Howling Rain Rain",
  ]
  expect tab.texts(css("h3")) == ["As told to Robin and Sam at the wedding"]
  expect tab.has_text(css(".story"), "so I ran off with the cake")
  expect tab.has_text(css(".epilogue"), "you kept some of it")
}

test "pointing at a ring chooses it, and pointing beside the pearl keeps the choice" {
  tab = slice_the_pearl()
  chosen = css("[role=tab][aria-selected=true]")
  expect tab.texts(chosen) == ["You"]
  point_at_picture(tab, 550.0, 474.0)
  expect tab.texts(chosen) == ["21"]
  point_at_picture(tab, 480.0, 474.0)
  point_at_picture(tab, 900.0, 650.0)
  expect tab.texts(chosen) == ["Edie"]
  expect tab.texts(css(".story")) == [wording.in_full(story.original)]
}

test "a second life starts with nothing told" {
  tab = slice_the_pearl()
  tab.click("Be twelve again")
  tab.click("Go back to the picnic")
  tab.click("Grow up")
  expect tab.is_visible("Robin has never heard it.")
  expect tab.texts(css(".story")) == [wording.in_full(story.original)]
}

fn honest_life_at(stage: Stage) -> Game {
  var game = Game()
  while game.stage != stage { game.play(:go_on) }
  game
}

test "a new pearl opens on what you remember, even if another tab started over" {
  tab = slice_the_pearl()
  tab.click("30")
  load(tab, Game())
  load(tab, honest_life_at(:sliced))
  expect tab.texts(css("h3")) == ["As you remember it"]
}

test "however a tab comes to a second pearl, it shows just what a reload would" {
  set_time_limit(120s)
  tab = slice_the_pearl()
  tab.click("Edie")
  if each(false, true) {
    tab.click("Be twelve again")
    tab.click("Go back to the picnic")
  }

  load(tab, honest_life_at(each(Stage.comparing(:ending), Stage.sliced)))
  if tab.is_visible("Slice the pearl") { tab.click("Slice the pearl") }
  shown = tab.screen()
  tab.reload()
  expect shown == tab.screen()
}
