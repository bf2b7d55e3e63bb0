// A plain model of standing, owning up and choosing as someone heard it. It keeps running totals,
// where the game looks back.
import json
import random
import ./feel
import ./game { Game }
import ./occasion { Listener, Occasion }
import ./pearl
import ./standing
import ./story { Detail, Polish, Story }

data Person {
  standing: Int = 2,
  heard: Story? = none,
  settled: Detail? = none,
  is_owned_up_to: Bool = false,
}

// The detail that each asker minds, and the step that each of its versions brings.
const reactions: List<(Detail, [Int; 3])> = [
  (:ending, [-1, 1, 1]),
  (:why, [-1, 1, 1]),
  (:answer, [-1, 0, 1]),
  (:deed, [-1, 1, 0]),
  (:who, [-1, 0, 1]),
  (:answer, [1, 0, -1]),
  (:why, [-1, 0, 1]),
  (:ending, [-1, 0, 1]),
]

fn Person.objects(self, told: Story, detail: Detail) -> Bool {
  @heard is some(heard) and heard.at(detail) != told.at(detail) and @settled != detail
}

fn Person.hear(edit self, told: Story, reaction: Int) {
  count = Detail.all.count(detail => @objects(told, detail))
  steps = if @heard is none { 0 } else { [1, 0, -1, -2, -2, -2][count] }
  @standing = max(0, min(4, @standing + reaction + steps))
  @heard = told
  @settled = none
}

// The draft after a press on this person's button.
fn Person.as_heard(self, game: Game, stretches: Int) -> Story {
  heard = @heard else return game.telling()
  var draft = game.life.memory(), left = stretches
  for detail in heard.differences(game.life.memory()) {
    if game.life.last_told()?.at(detail) != heard.at(detail) {
      if left == 0 or Int(heard.at(detail)) != Int(draft.at(detail)) + 1 { continue }
      left -= 1
    }

    draft = draft.changed(detail, heard.at(detail))
  }

  draft
}

// Gives way and owns up at random, whether or not that's allowed, and returns what's then told.
fn argue(edit game: Game, edit people: List<Person>, edit rng: random.Rng) -> Story {
  :challenged(first) = game.stage else return game.telling()
  var draft = first
  for _ in 0..rng.below(30) {
    (listener, detail) = (Listener.all[rng.below(4)], Detail.all[rng.below(5)])
    is_owning_up = rng.below(3) > 0
    game.play(if is_owning_up { :own_up(listener, detail) } else { :give_way(listener, detail) })
    if game.occasion()?.is_heard_by(listener) != true { continue }
    heard = people[Int(listener)].heard?.at(detail) else continue
    if not is_owning_up {
      if people.all(it => it.settled != detail) { draft = draft.changed(detail, heard) }
    } else if draft.at(detail) == game.life.memory().at(detail)
        and Int(heard) > Int(draft.at(detail)) {
      edit person = people[Int(listener)]
      if not person.is_owned_up_to { person.settled = detail }
      person.is_owned_up_to = true
    }
  }

  expect json.try_decode<Game>(json.encode(game)) == game
  game.play(:go_on)
  draft
}

test "random lives have the model's stretches, tellings, cracks and standings, and are saved" (
  seed: u32,
) {
  var rng = random.new(seed), game = Game(), people = List.filled(4, Person {})
  var cracks = List<List<Detail>>()
  for occasion in Occasion.all {
    game.play(:go_on)
    room = occasion.audience().map(listener => Int(listener))
    stretches = if room.any(i => people[i].standing < 2) { 1 } else { 2 }
    expect feel.stretches_allowed(game.life) == stretches
    for _ in 0..6 {
      game.play(:choose(Detail.all[rng.below(5)], Polish.all[rng.below(3)]))
    }

    for i, person in people {
      draft = if room.has(i) { person.as_heard(game, stretches) } else { game.telling() }
      var pressed = copy game
      for _ in 0..2 {
        pressed.play(:choose_as_heard(Listener.all[i]))
        expect pressed.stage == :composing(draft) and pressed.life == game.life
      }

      expect json.try_decode<Game>(json.encode(pressed)) == pressed
    }

    game.play(:go_on)
    told = argue(edit game, edit people, edit rng)
    expect game.life.last_told() == told

    cracks.push(Detail.all.filter(detail => room.any(i => people[i].objects(told, detail))))
    (minded, steps) = reactions[Int(occasion)]
    for i in room {
      people[i].hear(told, if i == room[0] { steps[Int(told.at(minded))] } else { 0 })
    }

    expect Listener.all.map(it => Int(standing.standing_of(game.life, it)))
      == people.map(it => it.standing)
  }

  expect Occasion.all.map(occasion => pearl.cracks_at(game.life, occasion)) == cracks
  expect json.try_decode<Game>(json.encode(game)) == game
}
