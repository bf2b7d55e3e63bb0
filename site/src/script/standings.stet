// What's said about how the listeners stand.
import ../rules/life { Life }
import ../rules/mood { Mood }
import ../rules/occasion { Listener, Occasion }
import ../rules/standing { Shift, Standing, standing_of }
import ./scenes { name }

// This is none if nobody in the room is wary or cold.
pub fn cause_of_one_stretch(life: Life) -> Text? {
  causes = Standing.all.filter_map(held => {
    names = standing.doubters(life).filter(it => standing_of(life, it) == held).map(it => name(it))
    if names.is_empty() { return none }
    some("{names.join(" and ")} {if names.size == 1 { "is" } else { "are" }} {held.name}")
  })

  if causes.is_empty() { return none }
  "{causes.join(" and ")}, so you have one stretch instead of two."
}

pub fn label(listener: Listener, held: Standing) -> Text { "{name(listener)}: {held.name}" }

pub fn change(listener: Listener, shift: Shift) -> Text {
  if shift.from == shift.to { return "{name(listener)}: still {shift.to.name}" }
  "{name(listener)}: {shift.from.name} to {shift.to.name}"
}

pub fn next_hearing(occasion: Occasion, listener: Listener) -> Text? {
  next = try occasion.next_for(listener)
  other = next.audience().first_where(it => it != listener)
  "{name(listener)} will hear it again at {next.age}{other.map(it => ", with {name(it)}") else ""}."
}

// Why a telling did what it did, with a sentence for each thing that was added up.
pub fn reasons(shift: Shift, has_owned_up: Bool) -> Text {
  for_mood = standing.steps_for_mood(shift.impression.mood)
  for_differences = standing.steps_for_differences(shift.impression.differences)
  var sentences = List<Text>()
  if shift.impression.mood is some(mood) { sentences.push("{taken(mood)}: {in_steps(for_mood)}.") }
  if shift.impression.differences is some(count) {
    noticed = if count == 0 { "No differences" } else { count.with_noun("difference", "differences") }
    aside = if has_owned_up { ", apart from what you owned up to" } else { "" }
    sentences.push("{noticed} from what they’d heard{aside}: {in_steps(for_differences)}.")
  }

  if Int(shift.to) != Int(shift.from) + for_mood + for_differences {
    sentences.push("It stops at {shift.to.name}.")
  }

  sentences.join(" ")
}

table taken(mood: Mood) -> Str {
  :pained => "Was pained by it"
  :unsure => "Was unsure of it"
  :warm   => "Warmed to it"
}

table in_steps(steps: Int) -> Str {
  1    => "a step gained"
  0    => "no change"
  -1   => "a step lost"
  else => "two steps lost"
}
