import ./samples { dare, life_of, wasps }
import ./story { original }

fn after(tellings: [Story], moves: [Move]) -> Game {
  var game = Game { life: life_of(tellings), stage: :told }
  game.play(:go_on)
  for move in moves { game.play(move) }
  game
}

test "each draft starts from the memory, and not from the last telling" {
  expect after([dare], []).stage == :composing(original)
  expect after([dare, dare], []).stage == :composing(dare)
}

test "a version that's too far or forgotten can't be chosen" {
  expect after([dare], [:choose(:why, :polished)]).stage == :composing(original)
  expect after([dare, dare], [:choose(:why, :raw)]).stage == :composing(dare)
}

test "giving way to a listener brings back a forgotten version" {
  game = after([original, dare, dare], [:go_on, :give_way(:robin, :why), :go_on])
  expect game.life.last_told() == original and game.life.memory() == dare
}

test "you can't give way to someone who's absent, or before they object" {
  expect after([original, dare, wasps], [:go_on, :give_way(:okafor, :why)]).stage
    == :challenged(original)
  expect after([original, dare, dare], [:give_way(:robin, :why)]).stage == :composing(dare)
}

test "the witness comes after the eighth telling, and goes through every detail" {
  var game = after([original; 8], [])
  expect game.stage == :arrival
  for detail in Detail.all {
    game.play(:go_on)
    expect game.stage == :comparing(detail)
  }

  game.play(:go_on)
  expect game.stage == :sliced
}

test "any game can be saved, read back and finished" (moves: List<Move>) {
  var game = Game()
  for move in moves { game.play(move) }
  expect json.try_decode<Game>(json.encode(game)) == game
  for _ in 0..31 { game.play(:go_on) }
  expect game.stage == :sliced
}
