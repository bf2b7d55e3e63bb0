// What each move does. What a save may hold is in saves.tests.
import ./samples { dare, dare_and_rain, eager_start, game_after, life_of, rain, wasps }
import ./story { original }

// Unlike `game_after`, this skips the rules of choosing, so a telling may have a version that was
// too far or forgotten. A save that was edited by hand can have such a past.
fn after_forced(tellings: [Story], moves: [Move]) -> Game {
  var game = Game { life: life_of(tellings), stage: :told }
  game.play(:go_on)
  for move in moves { game.play(move) }
  game
}

test "each draft starts from the memory, and not from the last telling" {
  expect game_after([dare]).stage == :composing(original)
  expect game_after([dare, dare]).stage == :composing(dare)
}

test "a version that's too far or forgotten can't be chosen" {
  expect game_after([dare], then: [:choose(:why, :polished)]).stage == :composing(original)
  expect game_after([dare, dare], then: [:choose(:why, :raw)]).stage == :composing(dare)
}

test "with someone wary in the room, a second stretch can't be chosen" {
  moves = [Move.choose(:why, :smoothed), :choose(:ending, :smoothed)]
  expect game_after([original; 3], then: moves).stage == :composing(dare)
  expect game_after([original; 4], then: moves).stage == :composing(dare_and_rain)
}

test "giving way to a listener brings back a forgotten version" {
  game = game_after([original, dare, dare], then: [:go_on, :give_way(:robin, :why), :go_on])
  expect game.life.last_told() == original and game.life.memory() == dare
}

test "you can't give way to someone who's absent, or before they object" {
  expect after_forced([original, dare, wasps], [:go_on, :give_way(:okafor, :why)]).stage
    == :challenged(original)
  expect game_after([original, dare, dare], then: [:give_way(:robin, :why)]).stage
    == :composing(dare)
}

test "giving way isn't a choice, so it can make a third stretch, and that game is saved" {
  game = game_after(eager_start, then: [
    :choose(:who, :smoothed),
    :choose(:ending, :smoothed),
    :go_on,
    :give_way(:sam, :why),
  ])
  expect game.stage == :challenged(dare_and_rain.changed(:who, :smoothed))
  expect json.try_decode<Game>(json.encode(game)) == game
}

test "choosing as someone heard it replaces the whole draft, and nothing else" {
  moves = [Move.choose(:who, :smoothed), :choose(:deed, :smoothed), :choose_as_heard(:sam)]
  expect game_after(eager_start, then: moves)
    == Game { life: life_of(eager_start), stage: :composing(dare) }
}

test "you can't choose as someone heard it if they're absent or new to it, or once interrupted" {
  chosen = Move.choose(:deed, :smoothed)
  expect game_after(eager_start, then: [chosen, :choose_as_heard(:okafor)])
    == game_after(eager_start, then: [chosen])
  expect game_after([dare], then: [chosen, :choose_as_heard(:sam)])
    == game_after([dare], then: [chosen])
  expect game_after(eager_start, then: [:go_on, :choose_as_heard(:sam)])
    == game_after(eager_start, then: [:go_on])
}

test "choosing as heard leaves out a forgotten version, and takes the rest" {
  moves = [Move.choose(:why, :polished), :choose_as_heard(:robin)]
  expect game_after([rain, dare, dare], then: moves).stage == :composing(dare_and_rain)
}

test "choosing as heard leaves out a stretch too many, but what was told last time isn't one" {
  press = [Move.choose_as_heard(:robin)]
  expect game_after([dare_and_rain, original, original], then: press).stage == :composing(dare)
  expect game_after([dare_and_rain, original, dare], then: press).stage == :composing(dare_and_rain)
}

test "choosing as heard leaves out a version that's too far, once the truth is remembered again" {
  tellings = [dare, dare, wasps, original, original, original]
  expect after_forced(tellings, [:choose_as_heard(:okafor)]).stage == :composing(original)
}

test "owning up does nothing before an interruption, to someone absent, or a second time" {
  expect game_after(eager_start, then: [:own_up(:robin, :ending)]) == game_after(eager_start)
  expect game_after(eager_start, then: [:go_on, :own_up(:okafor, :answer)])
    == game_after(eager_start, then: [:go_on])
  game = game_after([dare_and_rain, original, original], then: [
    :go_on, :own_up(:robin, :why), :own_up(:robin, :ending),
  ])
  expect game.life.admissions == [Admission { occasion: :wedding, listener: :robin, detail: :why }]
}

test "after owning up, you can give way to nobody on that detail, until the next telling" {
  var game = game_after([rain, original, rain], then: [
    :go_on, :own_up(:robin, :ending), :give_way(:robin, :ending),
  ])
  expect game.stage == :challenged(original)
  while game.occasion() != :farewell or game.stage is not :challenged(_) { game.play(:go_on) }
  game.play(:give_way(:okafor, :ending))
  expect game.stage == :challenged(rain)
}

test "the witness comes after the eighth telling, and goes through every detail" {
  var game = game_after([original; 8])
  expect game.stage == :arrival
  for detail in Detail.all {
    game.play(:go_on)
    expect game.stage == :comparing(detail)
  }

  game.play(:go_on)
  expect game.stage == :sliced
}

test "each of the 243 stories can become the one that's remembered, within a life" {
  expect Set.of(samples.all_stories()).size == 243
  for goal in samples.all_stories() {
    expect samples.polished_toward(goal, 8).life.memory() == goal
  }
}

test "any game can be saved, read back and finished" (moves: List<Move>) {
  var game = Game()
  for move in moves { game.play(move) }
  expect json.try_decode<Game>(json.encode(game)) == game
  for _ in 0..31 { game.play(:go_on) }
  expect game.stage == :sliced
}
