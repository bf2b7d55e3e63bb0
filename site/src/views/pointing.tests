// Holding and previewing the pearl's rings, by the mouse, a finger and the keys.
import random
import test_tabs { BrowserTab, css, wait }
import ../playing { open_on, slice_the_pearl, tap_at }
import ../rules/samples { rainy_pearl }
import ../rules/story { original }
import ../script/wording
import ./looking { is_gold, pixels_per_unit, point_at_picture }

with test_tabs

// The rainy life's rings, from the middle outward. Each is pointed at `radius` from the middle.
table Band  | age: Str | radius: F64 | edge: F64 | title: Str {
  core      | "Edie"   | 20.0        | 42.0      | "As Edie saw it"
  tent      | "14"     | 51.0        | 61.0      | "As told to Robin in the tent"
  date      | "21"     | 70.0        | 80.0      | "As told to Sam on the first date"
  interview | "26"     | 89.0        | 99.0      | "As told to Mrs. Okafor at the interview"
  wedding   | "30"     | 108.0       | 118.0     | "As told to Robin and Sam at the wedding"
  bedtime   | "38"     | 127.0       | 137.0     | "As told to Wren at bedtime"
  drive     | "47"     | 146.0       | 156.0     | "As told to Wren in the car"
  party     | "63"     | 165.0       | 175.0     | "As told to Mrs. Okafor and Robin at the party"
  ward      | "76"     | 184.0       | 194.0     | "As told to Sam and Wren on the ward"
  skin      | "You"    | 211.0       | 228.0     | "As you remember it"
}

// The picture outlines a ring in gold, so the outermost gold line is that ring's edge.
fn outlined_band(tab: BrowserTab) -> Band? {
  wait(1s)
  scale = pixels_per_unit(tab)
  Band.all.last_where(band => {
    is_gold(tab.color_at(css("canvas"), (480.0 + band.edge) * scale, 474.0 * scale))
  })
}

fn expect_shown(tab: BrowserTab, band: Band) {
  expect marked_age(tab) == band.age
  expect tab.texts(css("h3")) == [band.title]
  expect tab.texts(css("tbody tr:last-child > :nth-child(3)"))
    == [if band == :core { "Howling" } else { "Rain" }]
  expect outlined_band(tab) == band
}

// A press on words could pick up a selection, and the browser keeps such a drag to itself.
fn point_at_margin(tab: BrowserTab) { tab.point_at(css("main"), 10.0, 300.0) }

fn marked_age(tab: BrowserTab) -> Text {
  tab.texts(css("[role=tab][aria-selected=true]")).join(" ")
}

fn click_picture(tab: BrowserTab, x: F64, y: F64) {
  point_at_picture(tab, x, y)
  tab.pointer_down()
  tab.pointer_up()
}

test "pointing at a ring previews it, and pointing beside the pearl goes back to the held one" {
  tab = slice_the_pearl()
  expect marked_age(tab) == "You"
  point_at_picture(tab, 550.0, 474.0)
  expect marked_age(tab) == "21"
  point_at_picture(tab, 480.0, 474.0)
  expect marked_age(tab) == "Edie"
  expect tab.texts(css(".story")) == [wording.in_full(original)]
  point_at_picture(tab, 900.0, 650.0)
  expect marked_age(tab) == "You"
  expect tab.is_visible("Each ring is a telling. Click one to hold it, or choose an age.")
}

test "a ring that's clicked is held while the mouse crosses the others, and until a reload" {
  set_time_limit(120s)
  tab = open_on(rainy_pearl())
  click_picture(tab, 550.0, 474.0)
  for x in 552..960 by 12 {
    point_at_picture(tab, F64(x), 474.0)
    if x == 588 {
      expect tab.texts(css("h3")) == ["As told to Robin and Sam at the wedding"]
    }
  }

  tab.hover(css("table"))
  expect marked_age(tab) == "21"
  expect tab.texts(css("h3")) == ["As told to Sam on the first date"]
  click_picture(tab, 930.0, 690.0)
  expect marked_age(tab) == "21"
  tab.reload()
  expect marked_age(tab) == "You"
}

test "a chosen age comes back when the mouse jumps off the canvas" {
  tab = open_on(rainy_pearl())
  tab.click("30")
  point_at_picture(tab, 480.0, 474.0)
  expect tab.texts(css("h3")) == ["As Edie saw it"]
  expect tab.texts(css("tbody tr:last-child")) == ["The ending Howling Howling Rain"]
  tab.hover(css("table"))
  expect marked_age(tab) == "30"
  expect tab.texts(css("tbody tr:last-child")) == ["The ending Howling Rain Rain"]
}

test "the keyboard chooses an age at once, wherever the mouse is resting" {
  set_time_limit(120s)
  tab = open_on(rainy_pearl())
  for resting in [Band.core, Band.wedding, Band.bedtime] {
    tab.click("30")
    point_at_picture(tab, 480.0 + resting.radius, 474.0)
    tab.press("right")
    expect tab.texts(css("h3")) == ["As told to Wren at bedtime"]
    tab.hover(css("table"))
    expect tab.texts(css("h3")) == ["As told to Wren at bedtime"]
  }
}

test "a finger beside the pearl scrolls the page, and leaves the ring as it was" {
  tab = open_on(rainy_pearl())
  tab.resize(390, 664)
  tab.finger_down(css("canvas"), 30.0, 250.0)
  tab.finger_move(css("canvas"), 30.0, 50.0)
  tab.finger_up()
  expect tab.bounding_box(css("h1")).y < -100.0 and marked_age(tab) == "You"
}

// The ages are written up the pearl from its core, so that's a likely way to slide.
test "a finger holds the ring that it taps, or the last that it slides to in any direction" {
  set_time_limit(120s)
  tab = open_on(rainy_pearl())
  tab.resize(390, 664)
  picture = css("canvas")
  scale = pixels_per_unit(tab)
  (x, y) = (480.0 * scale, 474.0 * scale)
  for (right, down) in [(scale, 0.0), (-scale, 0.0), (0.0, -scale), (0.0, scale)] {
    tap_at(tab, picture, x + right * 89.0, y + down * 89.0)
    expect marked_age(tab) == "26"
    tab.finger_down(picture, x, y)
    tab.finger_move(picture, x + right * 146.0, y + down * 146.0)
    tab.finger_up()
    expect marked_age(tab) == "47"
  }
}

test "whatever the mouse and keys do, every part shows the ring pointed at, or else the held one" {
  set_time_limit(180s)
  var rng = random.new(each(1, 2, 3))
  tab = open_on(rainy_pearl())
  tab.set_reduced_motion(true)
  save = tab.stored(:local, "pearl")
  point_at_picture(tab, 900.0, 650.0)
  var held = Band.skin, shown = Band.skin, under: Band? = none, is_down = false
  for _ in 0..60 {
    band = Band.all[rng.below(10)]
    match rng.below(8) {
      0..=2 => {
        point_at_picture(tab, 480.0 - band.radius, 474.0)
        if is_down { held = band }
        (under, shown) = (band, band)
      }
      3 => {
        point_at_picture(tab, 900.0, 650.0)
        (under, shown) = (none, held)
      }
      _ if is_down => {
        tab.pointer_up()
        is_down = false
      }
      4 => {
        tab.pointer_down()
        is_down = true
        held = under else held
        shown = held
      }
      5 => {
        point_at_margin(tab)
        (under, shown) = (none, held)
      }
      6 => {
        tab.click(band.age)
        expect_shown(tab, band)
        point_at_margin(tab)  // Otherwise the next press would click that age again.
        (under, held, shown) = (none, band, band)
      }
      else => {
        tab.press_in(held.age, "right")
        held = Band.all[(Int(held) + 1) % 10]
        shown = held
      }
    }

    expect_shown(tab, shown)
  }

  expect tab.stored(:local, "pearl") == save
}
