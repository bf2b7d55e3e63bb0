import test_tabs { BrowserTab, css }
import ../playing { start, tell_and_go_on }

with test_tabs

// Robin heard the truth, Sam heard that it rained, and neither has heard of the dare.
fn interrupted_wedding() -> BrowserTab {
  tab = start()
  tell_and_go_on(tab, [])
  tell_and_go_on(tab, ["Rain"])
  tell_and_go_on(tab, ["Rain", "A dare"])
  expect tab.texts(css(".aside")) == ["Robin heard it in the tent. Sam heard it on the first date."]
  tab.click("A dare")
  tab.click("Tell it this way")
  tab
}

fn objections_of(tab: BrowserTab, name: Str) -> List<Text> {
  tab.texts(css("[aria-label='{name} objects'] q"))
}

test "each listener objects to what differs from their own version, and to nothing else" {
  set_time_limit(120s)
  tab = interrupted_wedding()
  expect objections_of(tab, "Robin") == ["You said you envied her bicycle.", "You said you howled."]
  expect objections_of(tab, "Sam") == ["You said you envied her bicycle."]
  expect tab.texts(css("blockquote p")) == [
    "“Hang on. That’s not how you told it in the tent.”",
    "“That’s funny, love. It was different on the first date.”",
  ]
}

test "giving way to one listener can set off the other" {
  set_time_limit(120s)
  tab = interrupted_wedding()
  tab.click("Give way to Sam: Why")
  tab.click("Give way to Robin: The ending")
  tab.reload()
  expect objections_of(tab, "Robin").is_empty()
  expect objections_of(tab, "Sam") == ["You said it rained."]

  tab.click("Stick to your story")
  tab.click("Let the years pass")
  expect tab.attribute("Howling", "aria-description") == "told last time"
}

test "once everyone is satisfied, the story can be finished" {
  tab = start()
  for _ in 0..3 { tell_and_go_on(tab, []) }
  tab.click("Dropped")
  tab.click("Tell it this way")
  tab.click("Give way to Robin: The cake")
  tab.click("Finish the story")
  expect tab.has_text(css(".reaction"), "That poor girl")
}

test "a double click gives way on one detail" {
  set_time_limit(120s)
  tab = interrupted_wedding()
  tab.double_click("Give way to Robin: Why")
  expect objections_of(tab, "Robin") == ["You said you howled."]
}
