// A story of the picnic is five details, each told with some amount of polish.
import json { Json }

// These are in the order in which they come up in a telling.
pub type Detail = why | who | deed | answer | ending

// The raw version of a detail is what really happened.
pub type Polish = raw | smoothed | polished

pub data Story { why: Polish, who: Polish, deed: Polish, answer: Polish, ending: Polish }
pub Story is Json

// The afternoon as it happened. It's a constant, so no telling can reach it.
pub const original = Story { why: :raw, who: :raw, deed: :raw, answer: :raw, ending: :raw }

claim every detail: Detail { original.at(detail) == :raw }

pub fn Story.at(self, detail: Detail) -> Polish {
  match detail {
    :why => @why
    :who => @who
    :deed => @deed
    :answer => @answer
    :ending => @ending
  }
}

pub fn Story.from_each(polish_of: fn(Detail) -> Polish) -> Story {
  Story {
    why: polish_of(:why),
    who: polish_of(:who),
    deed: polish_of(:deed),
    answer: polish_of(:answer),
    ending: polish_of(:ending),
  }
}

pub fn Story.changed(self, detail: Detail, polish: Polish) -> Story {
  claim result.at(detail) == polish
  claim every other: Detail { other == detail or result.at(other) == @at(other) }

  Story.from_each(other => if other == detail { polish } else { @at(other) })
}

pub fn Story.differences(self, other: Story) -> List<Detail> {
  claim every detail: Detail { result.has(detail) == (@at(detail) != other.at(detail)) }

  Detail.all.filter(detail => @at(detail) != other.at(detail))
}

// This story with its details put back as they happened, up to and including `last`.
pub fn Story.corrected_through(self, last: Detail) -> Story {
  claim if last == :ending { result == original }
  claim every detail: Detail {
    result.at(detail) == if Detail.all[..=Int(last)].has(detail) { :raw } else { @at(detail) }
  }

  Story.from_each(detail => if Int(detail) <= Int(last) {
    original.at(detail)
  } else {
    @at(detail)
  })
}

// Nearly every claim reads a story through `at`, so it mustn't overlook any part of one.
pub proof fn a_story_is_its_details(story: Story) {
  claim Story.from_each(detail => story.at(detail)) == story
}

expect original.changed(:deed, :polished).differences(original) == [Detail.deed]
