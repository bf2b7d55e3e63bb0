// Which saved games are read back, and which are refused. Forged memories are in life.tests.
import json { Json }
import ./game { Game, Stage }
import ./life { Life }
import ./occasion { Listener, Occasion }
import ./samples { dare, dare_and_rain, eager_start, game_after, life_of, wasps }
import ./story { Detail, Story, original }

// This is saved just as a Game is, but has no rules to keep. The first saves had no version.
data Forgery { version: Int?, life: Life, stage: Stage }
Forgery is Json

fn read_back(save: Forgery) -> (Life, Stage)? {
  game = try json.try_decode<Game>(json.encode(save).replace(`"version"`, `"stet_version"`))
  (game.life, game.stage)
}

fn is_read_back(tellings: [Story], stage: Stage) -> Bool {
  game = read_back(Forgery { version: 2, life: life_of(tellings), stage })
  expect read_back(Forgery { version: none, life: life_of(tellings), stage }) == game
  game is not none
}

// Each admission is an occasion, a listener and a detail.
fn is_read_back_with(game: Game, admissions: [Str]) -> Bool {
  written = admissions.map(admission => {
    words = admission.split(' ').list()
    json.fill(`{"occasion":?,"listener":?,"detail":?}`, words[0], words[1], words[2])
  })

  forged = json.encode(game).replace(`"admissions":[]`, `"admissions":[` + written.join(",") + "]")
  json.try_decode<Game>(forged) is not none
}

test "only an old save may have a stretch too many, and only that draft starts again" {
  (doubted, trusted) = (life_of([original; 3]), life_of(eager_start))
  old_save = Forgery { version: none, life: doubted, stage: :composing(dare_and_rain) }
  expect read_back(old_save) == some((doubted, Stage.composing(original)))
  expect read_back(Forgery { ..old_save, version: 2 }) is none
  expect read_back(Forgery { ..old_save, life: trusted }) == some((trusted, old_save.stage))
  for stage in [Stage.composing(dare), :challenged(dare_and_rain), :told] {
    expect read_back(Forgery { ..old_save, stage }) == some((doubted, stage))
  }
}

test "a saved draft is refused if it couldn't have been chosen" {
  three_changes = dare_and_rain.changed(:who, :smoothed)
  expect is_read_back([], :composing(dare_and_rain))
  expect is_read_back([dare], :composing(three_changes))
  expect not is_read_back([], :composing(three_changes))
  expect not is_read_back([], :composing(wasps))
  expect not is_read_back([dare, dare], :composing(original))
}

test "a saved interruption has a forgotten version only if someone in the room heard it" {
  expect is_read_back([original, dare, dare], :challenged(original))
  expect not is_read_back([dare, dare, dare], :challenged(original))
  expect not is_read_back([original, dare, dare, dare, dare], :challenged(original))
}

test "a saved game is refused if its stage doesn't fit the number of tellings" {
  count = each(0..=8)
  tellings = List.filled(count, original)
  expect is_read_back(tellings, :picnic) == (count == 0)
  expect is_read_back(tellings, :composing(original)) == (count < 8)
  expect is_read_back(tellings, :told) == (count > 0)
  for stage in [Stage.arrival, :comparing(:deed), :sliced] {
    expect is_read_back(tellings, stage) == (count == 8)
  }
}

test "a saved life is refused if it has an owning up that the rules forbid" {
  game = game_after(samples.eager_life)
  var accepted = List<Text>()
  for occasion in Occasion.all {
    for listener in Listener.all {
      for detail in Detail.all {
        admission = "{occasion.name} {listener.name} {detail.name}"
        if is_read_back_with(game, [admission]) { accepted.push(admission) }
      }
    }
  }

  expect accepted == [
    "wedding robin ending",
    "wedding sam why",
    "drive wren who",
    "farewell robin deed",
    "farewell okafor answer",
    "hospital sam deed",
  ]
  expect is_read_back_with(game, ["wedding robin ending", "hospital sam deed"])
  expect not is_read_back_with(game, ["wedding robin ending", "farewell robin deed"])
  expect not is_read_back_with(game, ["wedding robin ending", "wedding robin ending"])
}

test "a saved owning up that isn't yet told needs an interrupted draft that keeps to it" {
  (start, admission) = (eager_start, "wedding robin ending")
  expect is_read_back_with(game_after(start, then: [:go_on]), [admission])
  expect not is_read_back_with(game_after(start), [admission])
  expect not is_read_back_with(game_after(start[..2]), [admission])
  expect not is_read_back_with(game_after(start[..2], then: [:go_on]), [admission])
  expect not is_read_back_with(game_after(start, then: [:go_on, :give_way(:robin, :ending)]), [
    admission,
  ])
}
