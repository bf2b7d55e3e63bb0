// What Edie says when she visits.
import ../rules/story { Detail, Polish, Story, original }

pub fn reply(detail: Detail, remembered: Polish) -> Text { replies(detail)[Int(remembered)] }

// Her answers to the raw, the smoothed and the polished version, in that order.
fn replies(detail: Detail) -> [Text; 3] {
  match detail {
    :why => [
      "The bicycle. I always thought so. I’d have let you ride it, you know. I was about to ask.",
      "What boys? There was a cow. You’d been staring at my new bicycle since eleven o’clock.",
      "Wasps! It was April. There was my new red bicycle, and there was your face, looking at it.",
    ]
    :who => [
      "Yes. All by yourself. I was surprised that you could lift it.",
      "Colin was on the blanket, doing up his sandal. It was only you.",
      "Colin. He was seven, he couldn’t have lifted it. It was you. You were pink to the wrists.",
    ]
    :deed => [
      "It floated, didn’t it? All the way to the bridge. I still think that was rather wonderful.",
      "We’d have eaten it off the grass. No, it went in the river. Overarm.",
      "Then what did it taste like? No, you can’t say. It went in the river, candles and all.",
    ]
    :answer => [
      "You did. I came here to make you say that, and you’ve had it ready all along.",
      "You looked at your shoes afterward. First you pointed at him. He got three hours in that car.",
      "Your hand did go up. About halfway, with one finger out. He got three hours in that car.",
    ]
    :ending => [
      "Such a noise. That’s why I never told on you. I thought you were already paying.",
      "There wasn’t a cloud. Your face was wet because you howled, and we all stood and watched.",
      "Oh, I wish I’d been at that one. Nobody laughed. You howled, and we all stood and watched.",
    ]
  }
}

// Hearing the truth once doesn't replace a memory, any more than telling it once would.
pub fn epilogue(memory: Story) -> Text {
  match memory.differences(original).size {
    0 => "“You kept it just as it was,” says Edie. “Didn’t it hurt?” It did. It’s no pearl, but "
      + "there are two of you who were at the same picnic, and she stays for supper."
    1..=4 => "“Well, you kept some of it,” says Edie, and leaves you the rest of the cake. You "
      + "believe every word that she said. But she only said it once, and by evening it has healed over."
    else =>
      "“It’s a lovely story,” says Edie. “I’m sorry I wasn’t there.” You believe her, and you "
        + "try to see it her way. But she only said it once, and by evening yours is all there is."
  }
}

test "the epilogue depends on whether all, some or none of the afternoon is left" {
  none_left = Story.from_each(_ => :smoothed)
  expect epilogue(original).starts_with("“You kept it just as it was")
  expect epilogue(none_left.changed(:who, :raw)).starts_with("“Well, you kept some")
  expect epilogue(none_left).starts_with("“It’s a lovely story")
}
