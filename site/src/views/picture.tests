// These read the canvas back, at places that were worked out by hand.
import math { tau }
import test_tabs { BrowserTab, TestColor, css, wait }
import ../playing { load, open, slice_the_pearl, start, tell, tell_and_go_on }
import ../rules/samples { all_stories, dare_and_rain, game_after, polished_toward }
import ../rules/story { Polish, Story, original }
import ./looking { color_at, hold_still, is_gold, pixels_per_unit, versions_drawn, versions_in }

with test_tabs

fn is_icing(color: TestColor) -> Bool { color.r > color.b > color.g > 130 }

// This one doesn't hold the picture still, so each change has to finish fading in.
test "the drawing follows the draft, and goes back unless the change was told twice" {
  set_time_limit(120s)
  tab = start()
  expect versions_drawn(tab, :bubble) == "Envy, Me, Flung, Blamed Colin, Howling"
  tab.click("A dare")
  expect versions_drawn(tab, :bubble) == "A dare, Me, Flung, Blamed Colin, Howling"
  tab.click("Dropped")
  expect versions_drawn(tab, :bubble) == "A dare, Me, Dropped, Blamed Colin, Howling"
  tell_and_go_on(tab, [])
  expect versions_drawn(tab, :bubble) == "Envy, Me, Flung, Blamed Colin, Howling"

  tab.click("Kept quiet")
  expect versions_drawn(tab, :bubble) == "Envy, Me, Flung, Kept quiet, Howling"
  tab.click("Both of us")
  expect versions_drawn(tab, :bubble) == "Envy, Both of us, Flung, Kept quiet, Howling"
  tell(tab, ["Dropped"])
  expect versions_drawn(tab, :bubble) == "Envy, Me, Dropped, Blamed Colin, Howling"

  tab.click("Let the years pass")
  tab.click("Rain")
  expect versions_drawn(tab, :bubble) == "Envy, Me, Dropped, Blamed Colin, Rain"
}

// A wedge from the core out to the skin. Each ring is r, s or p for its polish, with a * after it
// if it has a bead, and a ! if it has a crack.
fn read_wedge(tab: BrowserTab, wedge: Int) -> Text {
  var rings = ""
  for radius in [38.0, 51.0, 70.0, 89.0, 108.0, 127.0, 146.0, 165.0, 184.0, 211.0] {
    blue = color_in_pearl(tab, F64(wedge) + 0.78, radius).b
    rings.add(if blue < 120 { "r" } else if blue < 208 { "s" } else { "p" })
    if is_gold(color_in_pearl(tab, F64(wedge) + 0.5, radius)) { rings.add("*") }
    if radius > 42.0 and color_in_pearl(tab, F64(wedge) + 0.25, radius).r < 60 { rings.add("!") }
  }

  rings
}

fn color_in_pearl(tab: BrowserTab, wedges_around: F64, radius: F64) -> TestColor {
  angle = wedges_around * tau / 5.0
  color_at(tab, 480.0 + angle.sin() * radius, 474.0 - angle.cos() * radius)
}

test "the sliced pearl shows every telling, and a bead wherever the memory changed" {
  set_time_limit(120s)
  tab = slice_the_pearl()
  tab.resize(1600, 950)
  wait(5s)
  expect List.filled_by(5, wedge => read_wedge(tab, wedge))
    == ["rrss*s!sp!p*!p!p", "rrrrrss*s!s!s", "rrrrs!rs!r!r!r", "rrrrrrrrs!r", "rss*sssssss"]
}

test "a crack shows beside a bead, and an owning up leaves none" {
  set_time_limit(120s)
  tab = open()
  tab.resize(1280, 800)
  tab.set_reduced_motion(true)
  load(tab, samples.sliced(game_after(samples.brazen_life)))
  for age in ["You", "30"] {
    tab.click(age)
    wait(2s)
    expect List.filled_by(5, wedge => read_wedge(tab, wedge))
      == ["rrrrrrrrrr", "rrrss*!sssss", "rrrss*!sssss", "rrrrrrrrrr", "rrrrs!rrr!r!r"]
  }

  load(tab, samples.owned_up_pearl())
  wait(2s)
  expect List.filled_by(5, wedge => read_wedge(tab, wedge))
    == ["rrsrrrrrrr", "rrrrrrrrrr", "rrrrs!rrr!r!r", "rrrsrrrr!rr", "rsrrrrrrrr"]
}

test "her picnic stays as it happened, while yours follows the chosen layer" {
  set_time_limit(120s)
  tab = slice_the_pearl()
  for (age, is_yours_in_the_river) in [("26", true), ("30", false)] {
    tab.click(age)
    wait(5s)
    expect is_icing(color_at(tab, 79.0, 187.0))
    expect is_icing(color_at(tab, 557.0, 187.0)) == is_yours_in_the_river
  }
}

test "each of the 243 stories is drawn with its own five versions, and no others" {
  set_time_limit(240s)
  (why, ending) = (each(Polish.all), each(Polish.all))
  tab = open()
  hold_still(tab)
  for memory in all_stories().filter(it => it.why == why and it.ending == ending) {
    load(tab, polished_toward(memory, 8))
    expect versions_drawn(tab, :bubble) == versions_in(memory)
  }
}

test "the page opens on a drawing of the original, and each choice draws its own version" {
  set_time_limit(120s)
  tab = open()
  hold_still(tab)
  expect versions_drawn(tab, :whole) == "Envy, Me, Flung, Blamed Colin, Howling"

  load(tab, game_after([original, dare_and_rain, dare_and_rain.changed(:deed, :smoothed)]))
  expect versions_drawn(tab, :bubble) == "A dare, Me, Flung, Blamed Colin, Rain"
  tab.click("Wasps")
  tab.click("Dropped")
  expect versions_drawn(tab, :bubble) == "Wasps, Me, Dropped, Blamed Colin, Rain"
  tab.click("Tell it this way")
  tab.click("Give way to Robin: The ending")
  expect versions_drawn(tab, :bubble) == "Wasps, Me, Dropped, Blamed Colin, Howling"
  tab.click("Stick to your story")
  expect versions_drawn(tab, :bubble) == "A dare, Me, Dropped, Blamed Colin, Rain"
}

test "you're in tears only while the story ends in howling" {
  tab = open()
  hold_still(tab)
  for ending in Polish.all {
    load(tab, polished_toward(original.changed(:ending, ending), 8))
    wait(2s)
    expect (color_at(tab, 362.6, 296.0).b > 220) == (ending == :raw)
  }
}

test "Edie's corrections redraw the picnic a detail at a time" {
  set_time_limit(120s)
  tab = open()
  hold_still(tab)
  load(tab, polished_toward(Story.from_each(_ => :polished), 8))
  for expected in [
    "Wasps, Colin, Chipped, Hand up, Laughter",
    "Envy, Colin, Chipped, Hand up, Laughter",
    "Envy, Me, Chipped, Hand up, Laughter",
    "Envy, Me, Flung, Hand up, Laughter",
    "Envy, Me, Flung, Blamed Colin, Laughter",
    "Envy, Me, Flung, Blamed Colin, Howling",
  ] {
    tab.click(css(".go-on"))
    expect versions_drawn(tab, :bubble) == expected
  }
}

test "every ring of the pearl is drawn, named and tabled as it was told, beside the original" {
  set_time_limit(120s)
  layers = [
    ("Edie", "As Edie saw it", "Envy, Me, Flung, Blamed Colin, Howling"),
    ("14", "As told to Robin in the tent", "Envy, Me, Flung, Blamed Colin, Rain"),
    ("21", "As told to Sam on the first date", "A dare, Me, Flung, Blamed Colin, Rain"),
    ("26", "As told to Mrs. Okafor at the interview", "A dare, Me, Flung, Blamed Colin, Rain"),
    ("30", "As told to Robin and Sam at the wedding", "A dare, Me, Dropped, Blamed Colin, Rain"),
    ("38", "As told to Wren at bedtime", "A dare, Both of us, Flung, Blamed Colin, Rain"),
    ("47", "As told to Wren in the car", "Wasps, Both of us, Dropped, Blamed Colin, Rain"),
    (
      "63",
      "As told to Mrs. Okafor and Robin at the party",
      "Wasps, Both of us, Flung, Blamed Colin, Rain",
    ),
    ("76", "As told to Sam and Wren on the ward", "Wasps, Both of us, Flung, Kept quiet, Rain"),
    ("You", "As you remember it", "Wasps, Both of us, Flung, Blamed Colin, Rain"),
  ]

  tab = slice_the_pearl()
  hold_still(tab)
  for (age, title, versions) in layers {
    tab.click(age)
    expect tab.texts(css("h3")) == [title]
    expect tab.texts(css("tbody tr > :nth-child(3)")).join(", ") == versions
    expect versions_drawn(tab, :yours) == versions
    expect versions_drawn(tab, :hers) == "Envy, Me, Flung, Blamed Colin, Howling"
    expect tab.name_of(css("canvas")) == "A drawing of this story: {tab.texts(css(".story"))[0]}"
  }
}

test "each occasion is drawn in its own room, with those who are there and nobody else" {
  set_time_limit(120s)
  shirts = [("4f8a5b", "Robin"), ("8fa9dc", "Sam"), ("8a3558", "Okafor"), ("a685cc", "Wren")]
  rooms = [
    ("1b2748", "Robin"),
    ("5a2234", "Sam"),
    ("6c8582", "Okafor"),
    ("96606e", "Robin, Sam"),
    ("34396e", "Wren"),
    ("18222e", "Wren"),
    ("356468", "Okafor, Robin"),
    ("3f5666", "Sam, Wren"),
  ]

  tab = open()
  hold_still(tab)
  for count, (wall, people) in rooms {
    load(tab, game_after(List.filled(count, original)))
    wait(2s)
    seated = [610.0, 205.0].filter_map(x => {
      worn = hex_at(tab, x, 655.0)
      shirts.first_where(shirt => shirt.0 == worn)?.1
    })

    expect hex_at(tab, 8.0, 630.0) == wall and seated.join(", ") == people
  }
}

fn hex_at(tab: BrowserTab, x: F64, y: F64) -> Text {
  color = color_at(tab, x, y)
  "{color.r.hex(2)}{color.g.hex(2)}{color.b.hex(2)}"
}

// How many pixels wide the word "polished" is, under the last swatch of the pearl's key.
fn width_of_polished(tab: BrowserTab) -> F64 {
  pixel = 1.0 / pixels_per_unit(tab)
  var swatch = 480.0
  while not [112.0, 120.0, 128.0, 136.0, 144.0].all(x => color_at(tab, x, swatch).g > 210) {
    swatch += pixel
  }

  columns = List.filled_by((230.0 / pixel).to_int_clamped(0, 960), i => i)
  inked = columns.filter(
    i => [36.0, 44.0, 52.0].any(down => color_at(tab, F64(i) * pixel, swatch + down).g > 80)
  )
  [first, .., last] = inked else return 0.0
  F64(last - first + 1)
}

test "the pearl's key is in type of at least 12 pixels, on a phone too" {
  set_time_limit(120s)
  (width, height, ratio) =
    each((390, 664, 3.0), (320, 568, 2.0), (667, 375, 2.0), (896, 592, 1.0), (1280, 800, 1.0))
  tab = open()
  tab.resize(width, height, pixel_ratio: ratio)
  tab.set_reduced_motion(true)
  load(tab, samples.rainy_pearl())
  wait(2s)

  // At 12 pixels the word is 41 wide in the narrowest of our fonts, of which these rows see 39.
  expect width_of_polished(tab) >= 39.0
}
