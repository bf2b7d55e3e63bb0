import test_tabs { css }
import ../playing { start, tell_and_go_on }

test "starting over asks first, and loses nothing if it's declined" with test_tabs {
  tab = start()
  tell_and_go_on(tab, ["Rain"])
  tab.click("Start over")
  tab.click("Keep this life")
  expect tab.texts(css("[aria-current=step]")) == ["21"]
  expect tab.texts(css(".years .past")) == ["12", "14"]

  tab.click("Start over")
  tab.click("Go back to the picnic")
  expect tab.texts(css("[aria-current=step]")) == ["12"] and tab.is_disabled("Start over")
}
