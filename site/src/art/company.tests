import ../rules/samples { game_after, rain }

fn objectors(game: Game) -> List<Person> {
  at_occasion(game, :wedding).filter(it => it.face == objecting).map(it => it.person)
}

test "only the listener who is objecting looks it" {
  var game = game_after([original, rain, original])
  expect objectors(game).is_empty()
  game.play(:go_on)
  expect objectors(game) == [cast.listener(:sam, 30)]
  game.play(:give_way(:sam, :ending))
  expect objectors(game) == [cast.listener(:robin, 30)]
}

test "Edie smiles at the details that you kept, and at no others" {
  var game = game_after([rain; 8])
  for has_kept in [true, true, true, true, false] {
    game.play(:go_on)
    expect (at_visit(game)[0].face.smile > 0.0) == has_kept
  }
}

test "a listener whose only objection was owned up to stops objecting" {
  var game = game_after(samples.eager_start)
  game.play(:go_on)
  game.play(:own_up(:robin, :ending))
  expect objectors(game) == [cast.listener(:sam, 30)]
}

test "after a warm telling, whoever counted two differences doesn't smile" {
  var game = samples.eager_wedding()
  (to_robin, to_sam) = (each(false, true), each(false, true))
  if to_robin { game.play(:own_up(:robin, :ending)) }
  if to_sam { game.play(:own_up(:sam, :why)) }
  game.play(:go_on)
  expect at_occasion(game, :wedding)[..2].map(it => it.face.smile > 0.0) == [to_robin, to_sam]
}

test "the faces follow a draft that's chosen as someone heard it" {
  var game = game_after([samples.dropped, original, original])
  for (listener, is_warm) in [(Listener.robin, true), (Listener.sam, false)] {
    game.play(:choose_as_heard(listener))
    expect at_occasion(game, :wedding).all(it => (it.face.smile > 0.0) == is_warm)
  }
}
