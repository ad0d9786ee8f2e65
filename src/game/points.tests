import ../helpers { at, ball_at, goalless }
import ../reader

test "a call earns its thrill, with bonuses for danger and for keeping going" {
  var game = Game.new(orr_in_the_corner)
  game.say(:dribble, :kay, "E2")
  game.say(:screamer, :kay, "E2")
  game.waffle(0)
  game.say(:collect, :lee, "D2")
  expect game.lines.map(line => line.points()) == [2 + 2, 8 + 1 + 4, 0, 1]
  expect game.points() == 18 and game.objections.is_empty()
}

test "the bonus for calls in a row stops at 3, and starts again after a waffle or an objection" {
  var game = Game.new(orr_in_the_corner)
  for _ in 0..5 { game.say(:run, :lee, "C1") }
  if each(true, false) { game.waffle(0) } else { game.say(:run, :lee, "G3") }
  for _ in 0..2 { game.say(:run, :lee, "C1") }
  expect game.lines.map(line => line.points()) == [1, 2, 3, 4, 4, 0, 1, 2]
}

fn goal_by(player: Player) -> Call {
  square = at(if player.team is :rovers { "F2" } else { "B2" })
  :card(Card.finish.calls(:held(player, square), goalless)[0])
}

test "only a player's own third standing goal is a hat trick, and that never doubles" {
  (earlier, (beat, drama)) = (each(0..5), each((25, 4), (26, 8), (30, 8)))
  var game = Game.new(orr_in_the_corner)
  game.lines = [:standing(goal_by(:lee), 8), :withdrawn(goal_by(:kay))]
  game.lines.grow_by(earlier, :standing(goal_by(:kay), 8))
  game.lines.grow_to(beat - 1, :waffle)
  expect game.points_for(goal_by(:kay)) == 8 + drama + if earlier == 2 { 15 } else { 0 }
}

test "a glimpse comes three calls early, and saying just what it shows earns a bonus" {
  var game = Game.new(lee_on_the_ball)
  game.say(:dribble, :kay, "D1")
  expect game.coming_glimpse() == ball_at(4, :held(:lee, at("E1")))
  game.waffle(0)
  game.waffle(0)
  game.say(:pass, :lee, "E1")
  expect game.coming_glimpse() is none and game.points() == 2 + 2 + spot_on_bonus
}

fn check_first_bonus(seed: u32) {
  var rng = random.new(seed), game = Game.new(seed)
  while game.beat() < 5 {
    if game.coming_glimpse() is some(glimpse) and glimpse.beat == game.beat() + 1 {
      for call in Card.all.flat_map(
        card => card.calls(game.ball, game.score()).filter(c => c.card == card)
      ) {
        var next = copy game
        next.hand[0] = call.card
        next.announce(0, call)

        stands = next.lines.last() is some(:standing(_, _))
        is_due = stands and reader.meaning_of(call, glimpse.beat).has(glimpse)
        expect game.would_be_spot_on(call) == is_due
        expect next.spot_on_count() == if is_due { 1 } else { 0 }
        if stands {
          expect next.points() - game.points() - game.points_for(:card(call))
            == if is_due { 12 } else { 0 }
        }
      }
    }

    game.take_turn(game.draw_turn(edit rng))
  }
}

test "any card earns the bonus just when it stands and its words say what was seen" (seed: u32) {
  set_time_limit(120s)
  check_first_bonus(seed)
}

test "the bonus goes by the same rule after an early goal" { check_first_bonus(4182430278) }
