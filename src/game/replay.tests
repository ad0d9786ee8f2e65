import ../helpers { at }
import ../reader

test "careless commentary still ends with a replay that fits it" (seed: u32) {
  set_time_limit(120s)
  var rng = random.new(seed), game = Game.new(seed)
  while not game.is_over() { game.take_turn(game.draw_turn(edit rng, is_careless: true)) }

  replay = game.replay()
  expect pitch.is_legal(replay) and replay.size == last_beat + 1
  expect pitch.fits(replay, game.glimpses)
  for i, line in game.lines {
    :standing(:card(call), _) = line else continue
    expect pitch.fits(replay, call.clues(i + 1))
    expect pitch.fits(replay, reader.meaning_of(call, i + 1).keys())
  }

  expect game.real_match() == Game.new(seed).real.scenes
}

test "if I say where the ball went on an unseen goal's minute, the replay's miss goes there" {
  // Kay really does carry the ball to E2, and then scores.
  target = each("C2", "D1", "D2", "D3")
  var game = Game.new(35)
  game.say(:dribble, :kay, "E2")
  game.say(:hoof, :kay, target)
  while not game.is_over() { game.waffle(0) }

  (told, real) = (game.replay(), game.real_match())
  expect real[2].ball == :goal(:rovers) and told[2].ball == :loose(at(target))
  for beat, scene in real {
    expect told[beat].places == scene.places
    expect told[beat].ball == scene.ball
      or (scene.ball is :goal(_) and told[beat].ball is :loose(_))
  }
}
