import ../helpers { at, ball_at }

test "a glimpse that's reached in silence moves the story's ball, and earns nothing" {
  var game = Game.new(lee_on_the_ball)
  for _ in 0..4 { game.waffle(0) }
  expect game.ball == :held(:lee, at("E1")) and game.points() == 0
}

test "the ball stays where the story last had it, through a waffle or a run" {
  var game = Game.new(orr_in_the_corner)
  game.say(:dribble, :kay, "C2")
  game.say(:pass, :lee, "B1")
  if each(true, false) { game.waffle(0) } else { game.say(:run, :poe, "F1") }
  expect game.ball == :held(:lee, at("B1"))
}

test "a glimpse of the holder elsewhere takes the ball there too" {
  var game = Game.new(orr_in_the_corner)
  game.say(:intercept, :orr, "F3")
  for _ in 0..3 { game.waffle(0) }
  expect game.ball == :held(:orr, at("G3"))
}

test "after a goal, waffle leaves the ball loose on the center spot until it has to roll" {
  var game = Game.new(orr_in_the_corner)
  game.say(:dribble, :kay, "E2")
  game.say(:screamer, :kay, "E2")
  for square in ["D2", "D2", "D2", "D2", "D2", "D1"] {
    game.waffle(0)
    expect game.ball == :loose(at(square))
  }

  expect game.coming_glimpse() == ball_at(game.beat() + 1, :held(:poe, at("E1")))
}

test "an objection puts the ball back where the field had it before the call that's named" {
  var game = Game.new(orr_in_the_corner)
  game.waffle(0)
  game.say(:run, :orr, "C3")
  game.say(:pass, :lee, "C1")
  game.waffle(0)
  expect game.objections is [objection] and objection.culprit_beat == 2
  expect game.ball == :held(:kay, at("D2"))
}

// The plain version of the field's ball, after a line that was said with these glimpses in view. It
// solves the story afresh, and tries each ball in the order of the rules.
fn ball_by_the_rules(before: Game, after: Game) -> Ball? {
  now = after.beat()
  var known = before.glimpses.filter(glimpse => glimpse.beat <= now)
  for i, line in after.lines {
    if line is :standing(call, _) { known.append(call.clues(i + 1)) }
  }

  for clue in known {
    if clue.beat == now and clue.fact is :ball(given) { return given }
  }

  objection = after.objections.get(before.objections.size)
  had = objection?.culprit.from() else before.ball
  in_order = helpers.balls.filter(ball => ball is not :goal(_)).sorted_by(ball => {
    owner = if ball.holder() is some(player) { Int(player) } else { pitch.player_count }
    (ball.holder() != had.holder(), had.square().steps_to(ball.square()), owner, "{ball.square()}")
  })

  story = Checkpoint.new(known, now)
  ahead = before.glimpses.filter(glimpse => {
    glimpse.beat > now and story.is_possible([glimpse], glimpse.beat)
  })

  if objection is none {
    onward = Checkpoint.new(known + [ball_at(now - 1, had)], now)
    if first_that_fits(in_order, onward, ahead) is some(ball) { return ball }
  }

  first_that_fits(in_order, story, ahead)
}

fn first_that_fits(balls: [Ball], story: Checkpoint, ahead: [Clue]) -> Ball? {
  last = ahead.first()?.beat else story.beat
  balls.first_where(ball => story.is_possible(ahead + [ball_at(story.beat, ball)], last))
}

fn check_each_ball(seed: u32, beats: Size) {
  var rng = random.new(seed), game = Game.new(seed)
  while game.beat() < beats {
    before = copy game
    card = if rng.chance(0.6) { Card.run } else { game.hand[0] }
    if rng.chance(0.25) and game.draw_call(card, edit rng) is some(call) {
      game.hand[0] = card
      game.announce(0, call)
    } else if game.can_check_score() and rng.chance(0.5) {
      game.check_score(0)
    } else {
      game.waffle(0)
    }

    expect game.ball == ball_by_the_rules(before, game)
  }
}

test "the field picks the ball that the rules say, after any kind of line" (seed: u32) {
  set_time_limit(120s)
  check_each_ball(seed, 15)
}

test "the field goes by the same rules up to the whistle" {
  set_time_limit(120s)
  check_each_ball(each(9, 29, 77, 127), last_beat)
}
