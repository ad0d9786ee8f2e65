fn silent_replay() -> Replay {
  var game = Game.new(2)
  while not game.is_over() { game.waffle(0) }
  Replay.new(game)
}

test "the replay of a silent broadcast is the real match" {
  replay = silent_replay()
  expect replay.told == replay.real
}

test "a replay rests on every beat in turn, and stops at the whistle" {
  var replay = silent_replay(), rests = List<Int>()
  for _ in 0..(last_beat + 2) * (ticks_per_beat + 1) {
    if replay.percent() == 100 { rests.push(replay.beat) }
    replay.tick()
  }

  rests.dedup()
  expect rests == List.filled_by(last_beat + 1, beat => beat) and not replay.is_playing
}

test "a replay waits while it's paused, and after a step" {
  var replay = silent_replay()
  replay.play_or_pause()
  for _ in 0..100 { replay.tick() }
  expect replay.beat == 0

  replay.play_or_pause()
  for _ in 0..3 { replay.step_forward() }
  for _ in 0..100 { replay.tick() }
  expect replay.beat == 3

  replay.play_or_pause()
  replay.step_back()
  for _ in 0..100 { replay.tick() }
  expect replay.beat == 2
}
