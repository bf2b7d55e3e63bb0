// Points at the canvas, and reads it back. The places and paints are written out here, so that a
// slip in art/ can't move them too.
import test_tabs { BrowserTab, TestColor, css, wait }
import ../rules/story { Detail, Story }
import ../script/wording

// The picture is 960 units wide, whatever its size on the screen.
pub fn pixels_per_unit(tab: BrowserTab) -> F64 { tab.bounding_box(css("canvas")).width / 960.0 }

pub fn point_at_picture(tab: BrowserTab, x: F64, y: F64) {
  scale = pixels_per_unit(tab)
  tab.point_at(css("canvas"), x * scale, y * scale)
}

pub fn color_at(tab: BrowserTab, x: F64, y: F64) -> TestColor {
  scale = pixels_per_unit(tab)
  tab.color_at(css("canvas"), x * scale, y * scale)
}

pub fn is_gold(color: TestColor) -> Bool { color.r > 200 and color.g > 150 and color.b < 110 }

// Where on the canvas a picnic is drawn.
pub table Frame | left: F64 | top: F64 | scale: F64 {
  whole         | 0.0       | 250.0    | 1.0
  bubble        | 48.0      | 34.0     | 0.9
  hers          | 30.0      | 24.0     | 0.44
  yours         | 508.0     | 24.0     | 0.44
}

table Paint    | rgb: Int {
  bicycle      | 0xde2f2f
  boys_shirt   | 0xa33d3a
  nest         | 0xdcc596
  icing        | 0xf8a9c0
  sweater      | 0xe9b03a
  colins_shirt | 0x5f9fd0
  stump        | 0x70513a
  sun          | 0xfffbe6
  umbrella     | 0xc6453c
  blue_sky     | 0xa6cfdc
  gray_sky     | 0x9aa5b1
  red_sky      | 0xd6a194
}

data Picnic { tab: BrowserTab, frame: Frame, pixels_per_unit: F64 }

// Makes the picture large, and keeps raindrops and wasps from drifting over a landmark.
pub fn hold_still(tab: BrowserTab) {
  tab.resize(1600, 950)
  tab.set_reduced_motion(true)
}

// Reads a story back from a drawn picnic, by landmarks that only one version of a detail has. It
// gives every version that can be seen, so a detail that's drawn twice or not at all shows up too.
pub fn versions_drawn(tab: BrowserTab, frame: Frame) -> Text {
  wait(2s)
  it = Picnic { tab, frame, pixels_per_unit: pixels_per_unit(tab) }

  // Whoever did it stands nearest the river, with icing on their chest.
  is_you = it.has(:icing, 360.0, 321.0) and it.has(:colins_shirt, 515.0, 344.0)
  is_both = it.has(:icing, 350.0, 321.0) and it.has(:icing, 455.0, 349.0)
  is_colin = it.has(:icing, 360.0, 349.0) and it.has(:sweater, 500.0, 321.0)

  // You answer with the arm that's nearer to Colin.
  (you, side) = if is_colin { (500.0, -1.0) } else if is_both { (350.0, 1.0) } else { (360.0, 1.0) }
  versions = [
    ("Envy", it.has(:bicycle, 581.0, 258.0)),
    ("A dare", it.has(:boys_shirt, 323.0, 176.0)),
    ("Wasps", it.has(:nest, 752.0, 114.0)),
    ("Me", is_you),
    ("Both of us", is_both),
    ("Colin", is_colin),
    ("Flung", it.has(:icing, 112.0, 370.0)),
    ("Dropped", it.has(:icing, 240.0, 392.0)),
    ("Chipped", it.has(:icing, 290.0, 348.0) and it.has(:stump, 272.0, 385.0)),
    ("Blamed Colin", it.has(:sweater, you + side * 52.0, 309.0)),
    ("Kept quiet", it.has(:sweater, you + side * 26.0, 338.0)),
    ("Hand up", it.has(:sweater, you + side * 35.0, 267.0)),
    ("Howling", it.has(:sun, 222.0, 70.0) and it.has(:blue_sky, 560.0, 70.0)),
    ("Rain", it.has(:umbrella, 755.0, 142.0) and it.has(:gray_sky, 560.0, 70.0)),
    ("Laughter", it.has(:sun, 230.0, 135.0) and it.has(:red_sky, 560.0, 70.0)),
  ]

  versions.filter(version => version.1).map(version => version.0).join(", ")
}

pub fn versions_in(story: Story) -> Text {
  Detail.all.map(detail => wording.gist(detail, story.at(detail))).join(", ")
}

// Rain and sunset each wash the whole picnic with a little of their own color.
fn Picnic.has(self, paint: Paint, x: F64, y: F64) -> Bool {
  seen = @tab.color_at(
    css("canvas"),
    (@frame.left + x * @frame.scale) * @pixels_per_unit,
    (@frame.top + y * @frame.scale) * @pixels_per_unit,
  )

  for (wash, most) in [(0x3a5078, 16), (0xf0783c, 25)] {
    for percent in 0..=most {
      if is_mix(seen, paint.rgb, wash, percent) { return true }
    }
  }

  false
}

fn is_mix(seen: TestColor, paint: Int, wash: Int, percent: Int) -> Bool {
  [(seen.r, 16), (seen.g, 8), (seen.b, 0)].all(((level, shift)) => {
    (under, over) = ((paint >> shift) & 0xff, (wash >> shift) & 0xff)
    (level - (under + (over - under) * percent / 100)).abs() <= 8
  })
}
