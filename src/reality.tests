fn from_seed(seed: u32) -> Reality {
  var rng = random.new(seed)
  Reality.new(edit rng)
}

test "a seed always gives the same legal match" (seed: u32) {
  expect pitch.is_legal(from_seed(seed).scenes) and from_seed(seed) == from_seed(seed)
}

test "real matches use the whole field, and have a few goals" {
  balls = List
    .filled_by(20, seed => from_seed(u32(seed)))
    .flat_map(real => real.scenes.map(scene => scene.ball))
  expect squares.all(square => balls.any(ball => ball.square() == square))
  expect 10 <= balls.count(ball => ball is :goal(_)) <= 80
}

test "the fog parts six times for a silent commentator, one glimpse at a time" (seed: u32) {
  real = from_seed(seed)
  glimpses = List.filled_by(last_beat + 1, beat => real.glimpse([], beat)).filter_map(seen => seen)
  expect glimpses.size == 6 and pitch.fits(real.scenes, glimpses)
  for i in 1..glimpses.size { expect glimpses[i].beat - delay > glimpses[i - 1].beat }
}

test "the fog shows something else if the story can't reach its first choice" {
  still = List.filled(last_beat + 1, pitch.kickoff)
  story = [Clue { beat: 7, fact: :player(:lee, Square { column: 6, row: 2 }) }]
  both = Reality {
    scenes: still,
    openings: [Opening { beat: 10, subjects: [:player(:lee), :ball] }],
  }

  expect both.glimpse([], 7)?.fact is some(:player(:lee, _))
  expect both.glimpse(story, 7) == Clue { beat: 10, fact: :ball(pitch.kickoff.ball) }

  one = Reality { scenes: still, openings: [Opening { beat: 10, subjects: [:player(:lee)] }] }
  expect one.glimpse(story, 7) is none
}
