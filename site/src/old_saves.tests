// Saves from before there were standings. They're written out here as that page wrote them.
import json
import test_tabs { BrowserTab, css }
import ./playing { open, standings_shown, versions_chosen }
import ./rules/samples { dropped_and_rain, eager_life }
import ./rules/story { Story, original }

with test_tabs

// None of these tellings may change the memory.
fn open_old_save(tellings: [Story], stage: Str) -> BrowserTab {
  layers = tellings.map(
    told => `{"told":` + json.encode(told) + `,"remembered":` + json.encode(original) + "}"
  )
  tab = open()
  tab.store(:local, "pearl", `{"life":{"layers":[` + layers.join(",") + `]},"stage":` + stage + "}")
  tab.reload()
  tab
}

test "an old draft with a stretch too many starts again from memory, and can be played on" {
  tab = open_old_save([original; 3], `{"composing":` + json.encode(dropped_and_rain) + "}")
  expect tab.texts(css("h2")) == ["The wedding"]
  expect tab.is_visible("Robin and Sam are wary, so you have one stretch instead of two.")
  expect versions_chosen(tab) == "Envy, Me, Flung, Blamed Colin, Howling"
  tab.click("Rain")
  tab.reload()
  expect versions_chosen(tab) == "Envy, Me, Flung, Blamed Colin, Rain"
}

test "an old draft that was interrupted is kept, with a forecast" {
  tab = open_old_save([original; 3], `{"challenged":` + json.encode(dropped_and_rain) + "}")
  expect tab.texts(css(".story mark"))
    == ["ran off with the cake and dropped it in the grass", "it rained, and we all went home"]
  expect standings_shown(tab) == ["Robin: still wary", "Sam: wary to cold"]
}

test "an old finished life has the cracks and the standings that its tellings give" {
  tab = open_old_save(eager_life, `"sliced"`)
  expect tab.attribute(css("canvas"), "aria-description")
    == "A crack marks each detail told over an unsettled objection: Why, The cake, The ending at 30; "
      + "Who at 47; Why, The cake, Your answer at 63; The cake, The ending at 76."
  expect standings_shown(tab) == ["Robin: open", "Sam: wary", "Mrs. Okafor: wary", "Wren: fond"]
}
