test "a score check earns flow and keeps it going" {
  var game = Game.new(orr_in_the_corner)
  for _ in 0..4 { game.waffle(0) }
  game.say(:run, :lee, "C1")
  game.check_score(0)
  game.say(:run, :lee, "C1")
  expect game.lines[4..].map(line => line.points()) == [1, 3 + 1, 1 + 2]
  expect game.first_check_beat() == 6 + 5
}

test "a score check leaves the hand, the ball and the fog as a waffle does" (
  seed: u32,
  slot: Slot,
) {
  var game = Game.new(seed)
  for _ in 0..4 + seed % 6 { game.waffle(0) }
  var checked = copy game
  checked.check_score(slot)
  game.waffle(slot)
  expect checked.hand == game.hand and checked.ball == game.ball
  expect checked.glimpses == game.glimpses and checked.spot_on_count() == 0
}

test "a score check is taken back with an earlier call, and then holds up no other" {
  var game = Game.new(19)
  for _ in 0..3 { game.waffle(0) }
  game.say(:dribble, :kay, "E2")
  game.check_score(0)
  expect game.objections is [objection]
    and objection.culprit_beat == 4
    and objection.reason is :ball
  expect game.lines[4] is :withdrawn(_) and game.can_check_score()
}

test "a goal that's taken back counts for nothing in the next goal's drama, or in the wait" {
  var game = Game.new(690)
  game.say(:dribble, :kay, "E2")
  game.say(:screamer, :kay, "E2")
  expect game.first_check_beat() == 2 + 5
  for _ in 0..2 { game.waffle(0) }
  expect game.can_check_score()

  game.say(:collect, :kay, "D2")
  game.say(:dribble, :kay, "E2")
  expect game.points_for(:card(call_of(game, :screamer, :kay, "E2"))) == 8 + 2 + 8
}
