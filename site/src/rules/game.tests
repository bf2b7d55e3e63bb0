import ./samples { dare, dare_and_rain, life_of, wasps }
import ./story { original }

fn after(tellings: [Story], moves: [Move]) -> Game {
  var game = Game { life: life_of(tellings), stage: :told }
  game.play(:go_on)
  for move in moves { game.play(move) }
  game
}

test "each draft starts from the memory, and not from the last telling" {
  expect after([dare], []).stage == :composing(original)
  expect after([dare, dare], []).stage == :composing(dare)
}

test "a version that's too far or forgotten can't be chosen" {
  expect after([dare], [:choose(:why, :polished)]).stage == :composing(original)
  expect after([dare, dare], [:choose(:why, :raw)]).stage == :composing(dare)
}

test "giving way to a listener brings back a forgotten version" {
  game = after([original, dare, dare], [:go_on, :give_way(:robin, :why), :go_on])
  expect game.life.last_told() == original and game.life.memory() == dare
}

test "you can't give way to someone who's absent, or before they object" {
  expect after([original, dare, wasps], [:go_on, :give_way(:okafor, :why)]).stage
    == :challenged(original)
  expect after([original, dare, dare], [:give_way(:robin, :why)]).stage == :composing(dare)
}

test "choosing as someone heard it replaces the whole draft, and nothing else" {
  moves = [Move.choose(:who, :smoothed), :choose(:deed, :smoothed), :choose_as_heard(:sam)]
  expect after(samples.eager_start, moves)
    == Game { life: life_of(samples.eager_start), stage: :composing(dare) }
}

test "that does nothing for someone who's absent or new to it, or once you're interrupted" {
  (start, chosen) = (samples.eager_start, Move.choose(:deed, :smoothed))
  expect after(start, [chosen, :choose_as_heard(:okafor)]) == after(start, [chosen])
  expect after([dare], [chosen, :choose_as_heard(:sam)]) == after([dare], [chosen])
  expect after(start, [:go_on, :choose_as_heard(:sam)]) == after(start, [:go_on])
}

test "it leaves out a forgotten version, and takes the rest" {
  moves = [Move.choose(:why, :polished), :choose_as_heard(:robin)]
  expect after([samples.rain, dare, dare], moves).stage == :composing(dare_and_rain)
}

test "it leaves out a stretch too many, but what was told last time isn't one" {
  press = [Move.choose_as_heard(:robin)]
  expect after([dare_and_rain, original, original], press).stage == :composing(dare)
  expect after([dare_and_rain, original, dare], press).stage == :composing(dare_and_rain)
}

test "it leaves out a version that's too far, now that the truth is remembered again" {
  tellings = [dare, dare, wasps, original, original, original]
  expect after(tellings, [:choose_as_heard(:okafor)]).stage == :composing(original)
}

test "the witness comes after the eighth telling, and goes through every detail" {
  var game = after([original; 8], [])
  expect game.stage == :arrival
  for detail in Detail.all {
    game.play(:go_on)
    expect game.stage == :comparing(detail)
  }

  game.play(:go_on)
  expect game.stage == :sliced
}

test "any game can be saved, read back and finished" (moves: List<Move>) {
  var game = Game()
  for move in moves { game.play(move) }
  expect json.try_decode<Game>(json.encode(game)) == game
  for _ in 0..31 { game.play(:go_on) }
  expect game.stage == :sliced
}

// This is saved just as a Game is, but has no rules to keep. The first saves had no version.
data Forgery { version: Int?, life: Life, stage: Stage }
Forgery is Json

fn read_back(save: Forgery) -> Game? {
  json.try_decode<Game>(json.encode(save).replace(`"version"`, `"stet_version"`))
}

fn is_read_back(tellings: [Story], stage: Stage) -> Bool {
  game = read_back(Forgery { version: 2, life: life_of(tellings), stage })
  expect read_back(Forgery { version: none, life: life_of(tellings), stage }) == game
  game is not none
}

test "only an old save may have a stretch too many, and only that draft starts again" {
  (doubted, trusted) = (life_of([original; 3]), life_of(samples.eager_start))
  old_save = Forgery { version: none, life: doubted, stage: :composing(dare_and_rain) }
  expect read_back(old_save) == Game { life: doubted, stage: :composing(original) }
  expect read_back(Forgery { ..old_save, version: 2 }) is none
  expect read_back(Forgery { ..old_save, life: trusted })?.stage == old_save.stage
  for stage in [Stage.composing(dare), :challenged(dare_and_rain), :told] {
    expect read_back(Forgery { ..old_save, stage }) == Game { life: doubted, stage }
  }
}

test "with someone wary in the room, a second stretch can't be chosen" {
  moves = [Move.choose(:why, :smoothed), :choose(:ending, :smoothed)]
  expect after([original; 3], moves).stage == :composing(dare)
  expect after([original; 4], moves).stage == :composing(dare_and_rain)
}

test "a saved draft is refused if it couldn't have been chosen" {
  three_changes = dare_and_rain.changed(:who, :smoothed)
  expect is_read_back([], :composing(dare_and_rain))
  expect is_read_back([dare], :composing(three_changes))
  expect not is_read_back([], :composing(three_changes))
  expect not is_read_back([], :composing(wasps))
  expect not is_read_back([dare, dare], :composing(original))
}

test "a saved interruption has a forgotten version only if someone in the room heard it" {
  expect is_read_back([original, dare, dare], :challenged(original))
  expect not is_read_back([dare, dare, dare], :challenged(original))
  expect not is_read_back([original, dare, dare, dare, dare], :challenged(original))
}

test "a saved game is refused if its stage doesn't fit the number of tellings" {
  count = each(0..=8)
  tellings = List.filled(count, original)
  expect is_read_back(tellings, :picnic) == (count == 0)
  expect is_read_back(tellings, :composing(original)) == (count < 8)
  expect is_read_back(tellings, :told) == (count > 0)
  for stage in [Stage.arrival, :comparing(:deed), :sliced] {
    expect is_read_back(tellings, stage) == (count == 8)
  }
}

test "giving way isn't a choice, so it can make a third stretch, and that game is saved" {
  game = after(samples.eager_start, [
    :choose(:who, :smoothed),
    :choose(:ending, :smoothed),
    :go_on,
    :give_way(:sam, :why),
  ])
  expect game.stage == :challenged(dare_and_rain.changed(:who, :smoothed))
  expect json.try_decode<Game>(json.encode(game)) == game
}

test "each of the 243 stories can become the one that's remembered, within a life" {
  expect Set.of(samples.all_stories()).size == 243
  for goal in samples.all_stories() {
    expect samples.polished_toward(goal, 8).life.memory() == goal
  }
}

test "owning up does nothing before an interruption, to someone absent, or a second time" {
  start = samples.eager_start
  expect after(start, [:own_up(:robin, :ending)]) == after(start, [])
  expect after(start, [:go_on, :own_up(:okafor, :answer)]) == after(start, [:go_on])
  game = after(
    [dare_and_rain, original, original],
    [:go_on, :own_up(:robin, :why), :own_up(:robin, :ending)],
  )
  expect game.life.admissions == [Admission { occasion: :wedding, listener: :robin, detail: :why }]
}

test "after owning up, you can give way to nobody on that detail, until the next telling" {
  var game = after(
    [samples.rain, original, samples.rain],
    [:go_on, :own_up(:robin, :ending), :give_way(:robin, :ending)],
  )
  expect game.stage == :challenged(original)
  while game.occasion() != :farewell or game.stage is not :challenged(_) { game.play(:go_on) }
  game.play(:give_way(:okafor, :ending))
  expect game.stage == :challenged(samples.rain)
}

// Each admission is an occasion, a listener and a detail.
fn is_read_back_with(game: Game, admissions: [Str]) -> Bool {
  written = admissions.map(admission => {
    words = admission.split(' ').list()
    json.fill(`{"occasion":?,"listener":?,"detail":?}`, words[0], words[1], words[2])
  })

  forged = json.encode(game).replace(`"admissions":[]`, `"admissions":[` + written.join(",") + "]")
  json.try_decode<Game>(forged) is not none
}

test "a saved life is refused if it has an owning up that the rules forbid" {
  game = after(samples.eager_life, [])
  var accepted = List<Text>()
  for occasion in Occasion.all {
    for listener in Listener.all {
      for detail in Detail.all {
        admission = "{occasion.name} {listener.name} {detail.name}"
        if is_read_back_with(game, [admission]) { accepted.push(admission) }
      }
    }
  }

  expect accepted == [
    "wedding robin ending",
    "wedding sam why",
    "drive wren who",
    "farewell robin deed",
    "farewell okafor answer",
    "hospital sam deed",
  ]
  expect is_read_back_with(game, ["wedding robin ending", "hospital sam deed"])
  expect not is_read_back_with(game, ["wedding robin ending", "farewell robin deed"])
  expect not is_read_back_with(game, ["wedding robin ending", "wedding robin ending"])
}

test "a saved owning up that isn't yet told needs an interrupted draft that keeps to it" {
  (start, admission) = (samples.eager_start, "wedding robin ending")
  expect is_read_back_with(after(start, [:go_on]), [admission])
  expect not is_read_back_with(after(start, []), [admission])
  expect not is_read_back_with(after(start[..2], []), [admission])
  expect not is_read_back_with(after(start[..2], [:go_on]), [admission])
  expect not is_read_back_with(after(start, [:go_on, :give_way(:robin, :ending)]), [admission])
}
