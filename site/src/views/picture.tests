// These read the canvas back, at places that were worked out by hand.
import math { tau }
import test_tabs { BrowserTab, TestColor, css, wait }
import ../playing { slice_the_pearl, start, tell, tell_and_go_on }

with test_tabs

fn color_at(tab: BrowserTab, x: F64, y: F64) -> TestColor {
  scale = tab.bounding_box(css("canvas")).width / 960.0
  tab.color_at(css("canvas"), x * scale, y * scale)
}

fn is_icing(color: TestColor) -> Bool { color.r > color.b > color.g > 130 }

fn is_red(color: TestColor) -> Bool { color.r > 170 and color.g < 90 }

fn is_blue(color: TestColor) -> Bool { color.b > 190 and color.r < 110 }

fn is_yellow(color: TestColor) -> Bool { color.r > 190 and color.g > 150 and color.b < 110 }

// What can be seen of the original afternoon, in the picnic that floats over a room.
fn sights(tab: BrowserTab) -> Text {
  wait(3s)
  found = [
    ("bicycle", is_red(color_at(tab, 589.0, 265.0))),
    ("Colin apart", is_blue(color_at(tab, 511.0, 364.0))),
    ("sunk cake", is_icing(color_at(tab, 149.0, 367.0))),
    ("pointing arm", is_yellow(color_at(tab, 415.0, 312.0))),
    ("noon sun", color_at(tab, 255.0, 90.0).b > 220),
  ]

  found.filter(sight => sight.1).map(sight => sight.0).join(", ")
}

test "the drawing follows the draft, and goes back unless the change was told twice" {
  set_time_limit(120s)
  tab = start()
  everything = "bicycle, Colin apart, sunk cake, pointing arm, noon sun"
  expect sights(tab) == everything
  tab.click("A dare")
  expect sights(tab) == "Colin apart, sunk cake, pointing arm, noon sun"
  tab.click("Dropped")
  expect sights(tab) == "Colin apart, pointing arm, noon sun"
  tell_and_go_on(tab, [])
  expect sights(tab) == everything

  tab.click("Kept quiet")
  expect sights(tab) == "bicycle, Colin apart, sunk cake, noon sun"
  tab.click("Both of us")
  expect sights(tab) == "bicycle, sunk cake, noon sun"
  tell(tab, ["Dropped"])
  expect sights(tab) == "bicycle, Colin apart, pointing arm, noon sun"

  tab.click("Let the years pass")
  tab.click("Rain")
  expect sights(tab) == "bicycle, Colin apart, pointing arm"
}

// A wedge from the first telling out to the skin. Each ring is r, s or p for its polish, with a *
// after it if it has a bead.
fn read_wedge(tab: BrowserTab, wedge: Int) -> Text {
  var rings = ""
  for radius in [51.0, 70.0, 89.0, 108.0, 127.0, 146.0, 165.0, 184.0, 211.0] {
    blue = color_in_pearl(tab, F64(wedge) + 0.78, radius).b
    rings.add(if blue < 120 { "r" } else if blue < 208 { "s" } else { "p" })
    if is_yellow(color_in_pearl(tab, F64(wedge) + 0.5, radius)) { rings.add("*") }
  }

  rings
}

fn color_in_pearl(tab: BrowserTab, wedges_around: F64, radius: F64) -> TestColor {
  angle = wedges_around * tau / 5.0
  color_at(tab, 480.0 + angle.sin() * radius, 474.0 - angle.cos() * radius)
}

test "the sliced pearl shows every telling, and a bead wherever the memory changed" {
  set_time_limit(120s)
  tab = slice_the_pearl()
  tab.resize(1600, 950)
  wait(5s)
  expect List.filled_by(5, wedge => read_wedge(tab, wedge))
    == ["rss*sspp*pp", "rrrrss*sss", "rrrsrsrrr", "rrrrrrrsr", "ss*sssssss"]
}

test "her picnic stays as it happened, while yours follows the chosen layer" {
  set_time_limit(120s)
  tab = slice_the_pearl()
  for (age, is_yours_in_the_river) in [("26", true), ("30", false)] {
    tab.click(age)
    wait(5s)
    expect is_icing(color_at(tab, 79.0, 187.0))
    expect is_icing(color_at(tab, 557.0, 187.0)) == is_yours_in_the_river
  }
}
