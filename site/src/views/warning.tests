// The warning that you can own up only once: when it's shown, and where.
import random
import test_tabs { BrowserTab, css }
import ../playing { begin_telling, buttons, load, objections_of, open, outcry, standings_shown }
import ../rules/game { Game }
import ../rules/occasion { Listener, Occasion }
import ../rules/samples { eager_start, eager_wedding, every_screen, game_after }
import ../rules/story { Detail, Polish, original }

with test_tabs

const once_only = "You can own up only once to each person, and can’t take it back."
const river = "You said it went in the river. Give way"

// The interruptions, the objections with their buttons, and any warning, from the top down.
fn argument(tab: BrowserTab) -> List<Text> {
  others = tab.texts(css(".aside")).filter(it => it != once_only)
  tab.texts(css("cite, .objections li, .aside")).filter(it => not others.has(it))
}

fn description_of(tab: BrowserTab, button: Str) -> List<Text> {
  id = tab.attribute(button, "aria-describedby") else return []
  tab.texts(css("[id='{id}']"))
}

// Each state of each interruption in a life that chooses, gives way and owns up at random.
fn random_interruptions(edit rng: random.Rng) -> List<Game> {
  var game = Game(), games = List<Game>()
  while game.stage != :arrival {
    for _ in 0..6 {
      (listener, detail) = (Listener.all[rng.below(4)], Detail.all[rng.below(5)])
      game.play(:choose(detail, Polish.all[rng.below(3)]))
      if game.stage is :challenged(_) and not games.has(game) { games.push(game) }
      game.play(
        if rng.below(3) > 0 { :own_up(listener, detail) } else { :give_way(listener, detail) }
      )
    }

    game.play(:go_on)
  }

  games
}

test "the warning is shown once, and just while there's an offer to own up" {
  set_time_limit(120s)
  tab = open()
  for game in every_screen() {
    load(tab, game)
    expect tab.is_visible(once_only) == (game == eager_wedding())
  }

  load(tab, eager_wedding())
  for (button, offers) in [
    ("Give way to Robin: The cake", 2),
    ("Give way to Sam: Why", 1),
    ("Give way to Robin: The ending", 0),
    ("Give way to Robin: Why", 1),
    ("Stick to your story", 0),
  ] {
    tab.click(button)
    expect tab.count(css("button", text: "Own up")) == offers
    expect tab.count(css("p", text: once_only)) == min(offers, 1)
  }

  // It goes with the last chance to own up, though an objection is left.
  load(tab, game_after(eager_start))
  begin_telling(tab, ["As Robin heard it"])
  expect tab.is_visible(once_only)
  tab.click("Own up to Sam: Why")
  expect not tab.is_visible(once_only) and objections_of(tab, "Sam") == ["You said you howled."]

  // It never comes if you can only give way.
  load(tab, game_after([original; 3]))
  begin_telling(tab, ["Dropped"])
  expect argument(tab) == ["Robin", river, "Sam", river]
}

test "the warning comes before the objections of the first listener that you can own up to" {
  set_time_limit(120s)
  (width, height) = each((390, 664), (667, 375), (844, 390), (1280, 800))
  tab = open()
  tab.resize(width, height)
  load(tab, game_after(eager_start))
  begin_telling(tab, ["Dropped"])
  dared = "You said it was a dare. Own up Give way"
  expect argument(tab)
    == ["Robin", once_only, river, "You said it rained. Own up Give way", "Sam", dared, river]
  warning = tab.bounding_box(css("p", text: once_only))
  for button in ["Own up to Robin: The ending", "Own up to Sam: Why"] {
    expect description_of(tab, button) == [once_only]
    expect warning.y + warning.height <= tab.bounding_box(button).y
  }

  tab.click("Own up to Robin: The ending")
  expect outcry(tab)[0].starts_with("“You rotten liar.")
  answer = tab.bounding_boxes(css("blockquote p"))[0]
  expect answer.y >= 0.0 and answer.y + answer.height <= F64(height)
  expect argument(tab) == ["Robin", "Robin", river, "Sam", once_only, dared, river]
  expect description_of(tab, "Own up to Sam: Why") == [once_only]

  tab.click("Own up to Sam: Why")
  expect argument(tab) == ["Sam", "Robin", "Robin", river, "Sam", river]
  expect standings_shown(tab) == ["Robin: fond to close", "Sam: still fond"]
}

test "in any interruption, no owning up is offered before its one warning, or without it" {
  set_time_limit(180s)
  tab = open()
  tab.resize(390, 664)
  var rng = random.new(1), warned = Set<(Occasion?, Text)>()
  for _ in 0..20 {
    for game in random_interruptions(edit rng) {
      load(tab, game)
      said = argument(tab)
      first = said.find_where(it => it.contains("Own up")) else {
        expect not said.has(once_only)
        continue
      }

      // It's between the name and the objections of whoever has the first offer.
      expect said.count(it => it == once_only) == 1
      at = said.find(once_only) else panic("it was just counted")
      expect at < first and said[at + 1..=first].all(it => it.starts_with("You said"))
      expect not said[at - 1].starts_with("You said")
      _ = warned.add((game.occasion(), said[at - 1]))

      warning = tab.bounding_box(css("p", text: once_only))
      offers = tab.bounding_boxes(css("button", text: "Own up"))
      expect offers.all(it => warning.y + warning.height <= it.y)
      for button in buttons(tab).filter(it => tab.texts(it) == ["Own up"]) {
        expect description_of(tab, button) == [once_only]
      }
    }
  }

  // The lives have reached everyone who can object, on each occasion where they can.
  expect warned.size == 7
}
