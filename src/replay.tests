import ./helpers { at }

fn silent_replay(seed: u32 = 2) -> Replay {
  var game = Game.new(seed)
  while not game.is_over() { game.waffle(0) }
  Replay.new(game)
}

test "the replay of a silent broadcast is the real match, if the crowd saw every goal" {
  replay = silent_replay(19)
  expect replay.told == replay.real
}

test "the replay leaves out the real goals that nobody called or saw" {
  replay = silent_replay(35)
  expect replay.real.count(scene => scene.ball is :goal(_)) == 4
  expect replay.told.count(scene => scene.ball is :goal(_)) == 1
  expect replay.told[9].ball == :goal(:town) and pitch.is_legal(replay.told)

  // Each of those goals changes one scene, and the rest is as it really was.
  expect List
      .filled_by(last_beat + 1, beat => replay.told[beat] != replay.real[beat])
      .count(differs => differs)
    == 3
}

test "two unseen goals change just the ball on their minutes, with or without a score check" {
  has_check = each(false, true)
  var game = Game.new(170)
  for beat in 1..=last_beat {
    if has_check and beat == 12 { game.check_score(0) } else { game.waffle(0) }
  }

  expect game.objections.is_empty()
  replay = Replay.new(game)
  var expected = copy replay.real
  for (beat, misses) in [(11, ["C2", "D3"]), (28, ["C2", "D1"])] {
    expect misses.any(square => replay.told[beat].ball == :loose(at(square)))
    expected[beat].ball = replay.told[beat].ball
  }

  expect replay.told == expected
}

test "a replay rests on every beat in turn, and stops at the whistle" {
  var replay = silent_replay(), rests = List<Int>()
  for _ in 0..(last_beat + 2) * (ticks_per_beat + 1) {
    if replay.percent() == 100 { rests.push(replay.beat) }
    replay.tick()
  }

  rests.dedup()
  expect rests == List.filled_by(last_beat + 1, beat => beat) and not replay.is_playing
}

test "a replay waits while it's paused, and after a step" {
  var replay = silent_replay()
  replay.play_or_pause()
  for _ in 0..100 { replay.tick() }
  expect replay.beat == 0

  replay.play_or_pause()
  for _ in 0..3 { replay.step_forward() }
  for _ in 0..100 { replay.tick() }
  expect replay.beat == 3

  replay.play_or_pause()
  replay.step_back()
  for _ in 0..100 { replay.tick() }
  expect replay.beat == 2
}
