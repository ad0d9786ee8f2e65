import ../helpers { at }

test "a player's reach counts from where the story last had them, and so does a listener" {
  var game = Game.new(orr_in_the_corner)
  game.say(:run, :lee, "B1")
  game.waffle(0)
  in_reach = Card.run.calls(game.ball, game.score())
    .filter(call => call.player is :lee and game.player_has_time(call))
  expect in_reach.map(call => "{call.target}").join(" ") == "A1 A2 B1 B2 B3 C1 C2 D1"

  game.say(:run, :lee, "E1")
  expect game.objections is [objection]
    and objection.reason is :dash(dash)
    and dash == listeners.Dash {
      player: :lee,
      from: Sighting { beat: 1, square: at("B1") },
      to: Sighting { beat: 3, square: at("E1") },
    }
}

test "whoever has the story's ball is with it now, even after a waffle" {
  var game = Game.new(orr_in_the_corner)
  game.waffle(0)
  expect game.last_seen(:kay) == Sighting { beat: 1, square: at("D2") }
}

test "a call that's marked as too far never stands" {
  seed = each(u32(0), u32(2), u32(12))
  var rng = random.new(seed), game = Game.new(seed)
  while game.beat() < 6 {
    turn = game.draw_turn(edit rng)
    expect game.calls(turn.slot)
      .all(call => game.player_has_time(call) or not game.would_stand(:standing(:card(call), 0)))
    game.take_turn(turn)
  }
}
