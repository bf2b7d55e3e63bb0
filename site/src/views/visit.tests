import test_tabs { css }
import ../playing { grow_old }

with test_tabs

test "Edie corrects the memory a detail at a time, back to the original afternoon" {
  tab = grow_old()
  tab.click("Tell her the truth")
  expect tab.has_text(css("blockquote"), "Wasps! It was April.")
  expect tab.texts(css(".story mark")) == ["I was sick with envy of her new bicycle"]
  expect tab.texts(css("dd")) == ["Wasps Envy", "Both of us", "Flung", "Blamed Colin", "Rain"]

  for _ in 0..4 { tab.click("Go on") }
  expect tab.has_text(css("blockquote"), "There wasn’t a cloud.")
  expect tab.texts(css(".story")) == [wording.in_full(original)]
  expect tab.texts(css("dd")) == [
    "Wasps Envy",
    "Both of us Me",
    "Flung, and she agrees",
    "Blamed Colin, and she agrees",
    "Rain Howling",
  ]
}
