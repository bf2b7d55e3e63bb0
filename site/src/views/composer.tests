import test_tabs { BrowserTab, css }
import ../playing { load, open, open_after, versions_chosen }
import ../rules/samples { dare_and_rain, game_after }
import ../rules/story { original }

with test_tabs

test "each occasion says who's asking, who has heard it before and which detail matters" {
  set_time_limit(120s)
  occasions = [
    "Age 14 | The tent | Robin | Robin has never heard it. | The ending | "
      + "Robin can forgive anything except crying.",
    "Age 21 | The first date | Sam | Sam has never heard it. | Why | "
      + "Sam has just left someone for being jealous.",
    "Age 26 | The interview | Mrs. Okafor | Mrs. Okafor has never heard it. | Your answer | "
      + "She won’t hire anyone who passes the blame.",
    "Age 30 | The wedding | Robin | Robin heard it in the tent. Sam heard it on the first date. | "
      + "The cake | Ninety guests want a disaster that they can laugh at.",
    "Age 38 | Bedtime | Wren | Wren has never heard it. | Who | "
      + "Wren believes that you have never done anything wrong.",
    "Age 47 | The drive home | Wren | Wren heard it at bedtime. | Your answer | "
      + "For once, somebody needs you to have been a coward.",
    "Age 63 | The farewell party | Mrs. Okafor | "
      + "Mrs. Okafor heard it at the interview. Robin heard it at the wedding. | Why | "
      + "They’ve just toasted you as someone without a mean bone.",
    "Age 76 | The ward | Sam | Sam heard it at the wedding. Wren heard it in the car. | "
      + "The ending | Sam would like somewhere warm to fall asleep.",
  ]

  tab = open()
  for count, expected in occasions {
    load(tab, game_after(List.filled(count, original)))
    expect tab.texts(css("hgroup > *, cite, .aside, .minded > span, .hint")).join(" | ") == expected
  }
}

fn versions_of(tab: BrowserTab, question: Str) -> List<Text> {
  tab.texts(css("[aria-label='{question}'] button"))
}

test "each version says how it feels, and a forgotten one has no name" {
  tab = open_after([dare_and_rain, dare_and_rain.changed(:who, :smoothed)])
  expect versions_of(tab, "Why") == ["forgotten", "A dare remembered R S", "Wasps a stretch"]
  expect versions_of(tab, "Who")
    == ["Me remembered R", "Both of us told last time S", "Colin too far, for now"]
  expect versions_chosen(tab) == "A dare, Me, Flung, Blamed Colin, Rain"

  tab.click("Both of us")
  expect tab.is_visible("You have the nerve for 2 stretches.")
}

test "the page names whoever leaves you with one stretch" {
  set_time_limit(120s)
  tab = open()
  for count, cause in [
    "",
    "",
    "",
    "Robin and Sam are",
    "",
    "Wren is",
    "Mrs. Okafor and Robin are",
    "",
  ] {
    load(tab, game_after(List.filled(count, original)))
    if cause.is_empty() {
      expect tab.count(css(".doubt")) == 0 and tab.is_visible("You have the nerve for 2 stretches.")
    } else {
      expect tab.texts(css(".doubt")) == ["{cause} wary, so you have one stretch instead of two."]
      expect tab.is_visible("You have the nerve for 1 stretch.")
    }
  }

  load(tab, game_after([samples.rain, original, original]))
  expect tab.is_visible("Sam is wary, so you have one stretch instead of two.")
  load(tab, game_after(samples.brazen_life[..6]))
  expect tab.is_visible(
    "Robin is cold and Mrs. Okafor is wary, so you have one stretch instead of two."
  )
}

// Each version that somebody keeps, with their names.
fn marks(tab: BrowserTab) -> List<Text> {
  names = tab.texts(css(".keepers:has(i)"))
  versions = tab.texts(css(".version:has(i) > span"))
  List.filled_by(names.size, i => "{versions[i]}: {names[i]}")
}

test "each version is marked with everyone who keeps it, in the room or not" {
  tab = open_after([])
  expect marks(tab).is_empty()
  load(tab, game_after([samples.rain]))
  expect marks(tab) == ["Envy: R", "Me: R", "Flung: R", "Blamed Colin: R", "Rain: R"]
  load(tab, game_after(samples.eager_life[..5]))
  expect tab.texts(css(".keepers-key")) == ["Kept by R Robin S Sam O Mrs. Okafor W Wren"]
  expect marks(tab) == [
    "Envy: R S O W",
    "Me: R S O",
    "Both of us: W",
    "Flung: O W",
    "Dropped: R S",
    "Blamed Colin: R S W",
    "Kept quiet: O",
    "Howling: R S O W",
  ]
}

test "a forgotten version is marked, for a screen reader too, but stays unreadable" {
  tab = open_after([samples.rain, samples.dare, samples.dare])
  expect versions_of(tab, "Why") == ["forgotten R", "A dare remembered S O", "Wasps a stretch"]
  expect tab.attribute("Something else", "aria-description") == "forgotten; kept by Robin"
  expect tab.attribute("A dare", "aria-description") == "remembered; kept by Sam, Mrs. Okafor"
  expect tab.attribute("Wasps", "aria-description") == "a stretch"
}
