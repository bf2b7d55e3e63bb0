// What's said about how the listeners stand.
import ../rules/life { Life }
import ../rules/mood { Mood }
import ../rules/occasion { Listener, Occasion }
import ../rules/standing { Shift, Standing, standing_of }
import ./scenes { name }

// This is none if nobody in the room is wary or cold.
pub fn cause_of_one_stretch(life: Life) -> Text? {
  causes = Standing.all.filter_map(held => {
    names = standing.doubters(life).filter(it => standing_of(life, it) == held).map(it => name(it))
    if names.is_empty() { return none }
    some("{names.join(" and ")} {if names.size == 1 { "is" } else { "are" }} {held.name}")
  })

  if causes.is_empty() { return none }
  "{causes.join(" and ")}, so you have one stretch instead of two."
}

pub fn label(listener: Listener, held: Standing) -> Text { "{name(listener)}: {held.name}" }

pub fn change(listener: Listener, shift: Shift) -> Text {
  if shift.from == shift.to { return "{name(listener)}: still {shift.to.name}" }
  "{name(listener)}: {shift.from.name} to {shift.to.name}"
}

pub fn next_hearing(occasion: Occasion, listener: Listener) -> Text? {
  next = try occasion.next_for(listener)
  other = next.audience().first_where(it => it != listener)
  "{name(listener)} will hear it again at {next.age}{other.map(it => ", with {name(it)}") else ""}."
}

// Why a telling did what it did, with a sentence for each thing that was added up.
pub fn reasons(shift: Shift, has_owned_up: Bool) -> Text {
  for_mood = standing.steps_for_mood(shift.impression.mood)
  for_differences = standing.steps_for_differences(shift.impression.differences)
  var sentences = List<Text>()
  if shift.impression.mood is some(mood) { sentences.push("{taken(mood)}: {in_steps(for_mood)}.") }
  if shift.impression.differences is some(count) {
    noticed = if count == 0 {
      "No differences"
    } else {
      count.with_noun("difference", "differences")
    }

    aside = if has_owned_up { ", apart from what you owned up to" } else { "" }
    sentences.push("{noticed} from what they’d heard{aside}: {in_steps(for_differences)}.")
  }

  if Int(shift.to) != Int(shift.from) + for_mood + for_differences {
    sentences.push("It stops at {shift.to.name}.")
  }

  sentences.join(" ")
}

table taken(mood: Mood) -> Str {
  :pained => "Was pained by it"
  :unsure => "Was unsure of it"
  :warm   => "Warmed to it"
}

table in_steps(steps: Int) -> Str {
  1    => "a step gained"
  0    => "no change"
  -1   => "a step lost"
  else => "two steps lost"
}

// Any standing can come of the truth or of lies, and after any reaction, so these say nothing of
// what was told or how it went down.
pub table closing_line(listener: Listener, last: Standing) -> Str {
  :robin  | :cold or :wary  => "Robin is still your friend, but saves the real news for someone else."
  :robin  | :open           => "Robin sends a card every birthday. There’s usually a cake on it."
  :robin  | :fond or :close => "Robin still sits up past midnight with you, as if under canvas."
  :sam    | :cold or :wary  => "Sam loved you, and died with a question that never quite got asked."
  :sam    | :open           => "Sam has been dead seven years. Most of what mattered got said."
  :sam    | :fond or :close => "Sam died sure of you. Seven years on, you still take down two cups."
  :okafor | :cold or :wary  => "Mrs. Okafor kept her notes. There’s a question mark in the margin."
  :okafor | :open           => "Mrs. Okafor wrote once after the party. It was a very fair letter."
  :okafor | :fond or :close => "Mrs. Okafor sent you her pen, and signed the note with her first name."
  :wren   | :cold or :wary  => "Wren visits when she can, and listens politely, with her coat on."
  :wren   | :open           => "Wren rings most Sundays, and tells you about half of it."
  :wren   | :fond or :close => "Wren lets herself in. These days, whatever goes wrong, you hear it first."
}

test "each listener has three closing lines, and Sam's speak of someone who has died" {
  listener = each(Listener.all)
  lines = Standing.all.map(last => closing_line(listener, last))
  expect lines[0] == lines[1] and lines[3] == lines[4] and Set.of(lines).size == 3
  for line in lines {
    expect line.starts_with(name(listener))
    expect (line.contains("died") or line.contains("dead")) == (listener == :sam)
  }
}
