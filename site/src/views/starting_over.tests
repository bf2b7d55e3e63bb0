import test_tabs { css, wait }
import ../playing { load, open, start, tell_and_go_on }
import ../rules/samples { every_screen }

test "starting over asks first, and loses nothing if it's declined" with test_tabs {
  tab = start()
  tell_and_go_on(tab, ["Rain"])
  tab.click("Start over")
  tab.click("Keep this life")
  expect tab.texts(css("[aria-current=step]")) == ["21"]
  expect tab.texts(css(".years .past")) == ["12", "14"]

  tab.click("Start over")
  tab.click("Go back to the picnic")
  expect tab.texts(css("[aria-current=step]")) == ["12"] and tab.is_disabled("Start over")
}

test "starting over works at every stage, and saves a new life" with test_tabs {
  set_time_limit(120s)
  tab = open()
  for game in every_screen().filter(it => it.stage != :picnic) {
    load(tab, game)
    tab.click("Start over")
    tab.click("Go back to the picnic")
    wait(2s)
    expect tab.texts(css("h2")) == ["The grit"]
    expect tab.stored(:local, "pearl")
      == `{"stet_version":2,"life":{"layers":[],"admissions":[]},"stage":"picnic"}`
  }
}
