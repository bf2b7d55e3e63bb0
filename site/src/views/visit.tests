import test_tabs { css }
import ../playing { open_after, open_on }
import ../rules/samples { mixed_life, polished_toward }
import ../rules/story { Polish, Story }

with test_tabs

test "Edie corrects the memory a detail at a time, back to the original afternoon" {
  tab = open_after(mixed_life)
  tab.click("Tell her the truth")
  expect tab.has_text(css("blockquote"), "Wasps! It was April.")
  expect tab.texts(css(".story mark")) == ["I was sick with envy of her new bicycle"]
  expect tab.texts(css("dd")) == ["Wasps Envy", "Both of us", "Flung", "Blamed Colin", "Rain"]

  for _ in 0..4 { tab.click("Go on") }
  expect tab.has_text(css("blockquote"), "There wasn’t a cloud.")
  expect tab.texts(css(".story")) == [wording.in_full(original)]
  expect tab.texts(css("dd")) == [
    "Wasps Envy",
    "Both of us Me",
    "Flung, and she agrees",
    "Blamed Colin, and she agrees",
    "Rain Howling",
  ]
}

// Plays the visit to someone who remembers every detail with this polish. It returns each of Edie's
// replies with the verdict beside it, and then her last words.
fn visit_with(polish: Polish) -> List<Text> {
  tab = open_on(polished_toward(Story.from_each(_ => polish), 8))
  tab.click("Let the years pass")
  tab.click("Tell her the truth")
  var lines = List<Text>()
  for row in 0..5 {
    lines.push(tab.texts(css("dd"))[row])
    lines.append(tab.texts(css("blockquote p")))
    tab.click(css(".go-on"))
  }

  lines + tab.texts(css(".epilogue"))
}

test "Edie agrees with each detail that you kept" {
  expect visit_with(:raw) == [
    "Envy, and she agrees",
    "“The bicycle. I always thought so. I’d have let you ride it, you know. I was about to ask.”",
    "Me, and she agrees",
    "“Yes. All by yourself. I was surprised that you could lift it.”",
    "Flung, and she agrees",
    "“It floated, didn’t it? All the way to the bridge. I still think that was rather wonderful.”",
    "Blamed Colin, and she agrees",
    "“You did. I came here to make you say that, and you’ve had it ready all along.”",
    "Howling, and she agrees",
    "“Such a noise. That’s why I never told on you. I thought you were already paying.”",
    "“You kept it just as it was,” says Edie. “Didn’t it hurt?” It did. It’s no pearl, but "
      + "there are two of you who were at the same picnic, and she stays for supper.",
  ]
}

test "Edie answers each smoothed detail with what really happened" {
  expect visit_with(:smoothed) == [
    "A dare Envy",
    "“What boys? There was a cow. You’d been staring at my new bicycle since eleven o’clock.”",
    "Both of us Me",
    "“Colin was on the blanket, doing up his sandal. It was only you.”",
    "Dropped Flung",
    "“We’d have eaten it off the grass. No, it went in the river. Overarm.”",
    "Kept quiet Blamed Colin",
    "“You looked at your shoes afterward. First you pointed at him. He got three hours in that car.”",
    "Rain Howling",
    "“There wasn’t a cloud. Your face was wet because you howled, and we all stood and watched.”",
    nothing_left,
  ]
}

test "Edie answers each polished detail with what really happened" {
  expect visit_with(:polished) == [
    "Wasps Envy",
    "“Wasps! It was April. There was my new red bicycle, and there was your face, looking at it.”",
    "Colin Me",
    "“Colin. He was seven, he couldn’t have lifted it. It was you. You were pink to the wrists.”",
    "Chipped Flung",
    "“Then what did it taste like? No, you can’t say. It went in the river, candles and all.”",
    "Hand up Blamed Colin",
    "“Your hand did go up. About halfway, with one finger out. He got three hours in that car.”",
    "Laughter Howling",
    "“Oh, I wish I’d been at that one. Nobody laughed. You howled, and we all stood and watched.”",
    nothing_left,
  ]
}

const nothing_left =
  "“It’s a lovely story,” says Edie. “I’m sorry I wasn’t there.” You believe her, and you "
    + "try to see it her way. But she only said it once, and by evening yours is all there is."

test "a double click or tap on “Go on” doesn't skip one of Edie's replies" {
  tab = open_after(mixed_life)
  tab.click("Tell her the truth")
  if each(false, true) {
    for _ in 0..2 { tab.tap("Go on") }
  } else {
    tab.double_click("Go on")
  }

  expect tab.texts(css("blockquote p"))
    == ["“Colin was on the blanket, doing up his sandal. It was only you.”"]
}

test "each press of Enter brings one reply, and the focus stays on the button" {
  tab = open_after(mixed_life)
  tab.click("Tell her the truth")
  tab.press_in("Go on", "enter")
  tab.press("enter")
  expect tab.has_text(css("blockquote"), "It floated") and tab.is_focused("Go on")
  for _ in 0..2 { tab.press("enter") }
  expect tab.is_focused("Slice the pearl")
}
