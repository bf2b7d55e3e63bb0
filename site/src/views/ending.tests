// What's written beside the sliced pearl, and leaving it. Choosing a ring is in pointing.tests.
import test_tabs { css }
import ../playing { load, open, open_on, slice_the_pearl }
import ../rules/game { Game, Stage }
import ../rules/samples { game_after, gone_on_to, rainy_pearl, sliced }

with test_tabs

test "the table sets each layer between Edie's version and yours" {
  tab = slice_the_pearl()
  tab.click("30")
  expect tab.texts(css("tbody tr")) == [
    "Why Envy A dare Wasps",
    "Who Me Me Both of us",
    "The cake Flung Dropped Flung",
    "Your answer Blamed Colin Blamed Colin Blamed Colin",
    "The ending Howling Rain Rain",
  ]
  expect tab.texts(css("h3")) == ["As told to Robin and Sam at the wedding"]
  expect tab.has_text(css(".story"), "so I ran off with the cake")
  expect tab.has_text(css(".epilogue"), "you kept some of it")
}

test "each ring gives its standings, any owning up and its cracks, in a page of one height" {
  set_time_limit(120s)
  tab = open()
  tab.resize(375, 553)
  load(tab, samples.owned_up_pearl())
  height = tab.bounding_box(css("main")).height
  notes = tab.texts(css("[role=tab]")).map(age => {
    tab.click(age)
    expect tab.bounding_box(css("main")).height == height
    tab.texts(css(".ring-notes > * > *")).join(" ")
  })

  expect notes == [
    "",
    "Robin: fond",
    "Sam: fond",
    "Mrs. Okafor: open",
    "Robin: close Sam: fond You owned up to Robin about the ending. "
      + "You owned up to Sam about why it happened. 1 crack: The cake.",
    "Wren: wary",
    "Wren: fond",
    "Mrs. Okafor: wary Robin: close 2 cracks: The cake, Your answer.",
    "Sam: open Wren: close 1 crack: The cake.",
    "Robin: close Robin still sits up past midnight with you, as if under canvas. "
      + "Sam: open Sam has been dead seven years. Most of what mattered got said. "
      + "Mrs. Okafor: wary Mrs. Okafor kept her notes. There’s a question mark in the margin. "
      + "Wren: close Wren lets herself in. These days, whatever goes wrong, you hear it first.",
  ]
}

test "in the table, only what differs from your memory is gold" {
  set_time_limit(120s)
  tab = open_on(sliced(game_after(samples.eager_life)))
  tab.click("30")
  expect tab.texts(css("table mark")) == ["Dropped"]

  load(tab, sliced(game_after(samples.brazen_life)))
  for (age, gold) in [("Edie", "Me, Flung"), ("21", "Me, Flung"), ("30", "Rain"), ("You", "")] {
    tab.click(age)
    expect tab.texts(css("table mark")).join(", ") == gold
  }
}

test "a second life starts with nothing told" {
  tab = slice_the_pearl()
  tab.click("Be twelve again")
  tab.click("Go back to the picnic")
  tab.click("Grow up")
  expect tab.is_visible("Robin has never heard it.")
  expect tab.texts(css(".story")) == [wording.in_full(story.original)]
}

test "Home and End choose the core and the skin, and Escape keeps a life and its ring" {
  set_time_limit(120s)
  tab = open_on(each(rainy_pearl(), sliced(game_after(samples.eager_life))))
  save = tab.stored(:local, "pearl")
  tab.press_in("You", "home")
  expect tab.texts(css("h3")) == ["As Edie saw it"]
  tab.press("end")
  expect tab.texts(css("h3")) == ["As you remember it"]

  tab.click("30")
  tab.click("Be twelve again")
  expect tab.is_visible("Go back to being twelve?")
  expect tab.is_visible("Everything that you’ve told will be untold.")
  tab.press("escape")
  expect not tab.is_visible("Go back to being twelve?") and tab.stored(:local, "pearl") == save
  expect tab.texts(css("h3")) == ["As told to Robin and Sam at the wedding"]
}

test "a new pearl opens on what you remember, even if another tab started over" {
  tab = slice_the_pearl()
  tab.click("30")
  load(tab, Game())
  load(tab, sliced(Game()))
  expect tab.texts(css("h3")) == ["As you remember it"]
}

test "however a tab comes to a second pearl, it shows just what a reload would" {
  set_time_limit(120s)
  tab = slice_the_pearl()
  tab.click("Edie")
  if each(false, true) {
    tab.click("Be twelve again")
    tab.click("Go back to the picnic")
  }

  load(tab, gone_on_to(Game(), each(Stage.comparing(:ending), Stage.sliced)))
  if tab.is_visible("Slice the pearl") { tab.click("Slice the pearl") }
  shown = tab.screen()
  tab.reload()
  expect shown == tab.screen()
}
