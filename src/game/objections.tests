import ../reader

test "a missed glimpse takes back the first impossible call and those after it" {
  var game = Game.new(orr_in_the_corner)
  game.say(:intercept, :orr, "E2")
  game.say(:dribble, :orr, "D2")
  game.say(:dribble, :orr, "C2")
  expect game.objections.is_empty()

  game.waffle(0)
  expect game.objections is [objection] and objection.beat == 4 and objection.culprit_beat == 2
  expect game.lines is [:standing(_, _), :withdrawn(_), :withdrawn(_), :waffle]
  expect game.objections[0].cost == 3 + 6 + objection_cost and game.points() == 3 - objection_cost
}

test "a call that contradicts the story draws an objection at once" {
  var game = Game.new(orr_in_the_corner)
  expect not game.player_has_time(call_of(game, :pass, :lee, "E1"))
  expect game.player_has_time(call_of(game, :pass, :lee, "D1"))
  game.say(:pass, :lee, "E1")
  expect game.objections is [objection] and objection.reason is :dash(dash) and dash.player == :lee
  expect game.ball == pitch.kickoff.ball
}

test "a glimpse that's still ahead counts in an objection, so it brings no second one" {
  var game = Game.new(orr_in_the_corner)
  game.say(:intercept, :orr, "E2")
  game.say(:dribble, :orr, "D2")
  game.say(:run, :lee, "G3")
  game.waffle(0)
  expect game.objections.map(raised => (raised.beat, raised.culprit_beat)) == [(3, 2)]
}

test "a goal that draws an objection at once was never in the score, so it isn't chalked off" {
  var game = Game.new(lee_on_the_ball)
  game.say(:dribble, :kay, "E2")
  game.say(:dribble, :kay, "F2")
  game.say(:dribble, :kay, "G2")
  game.say(:finish, :kay, "G2")
  expect game.objections is [objection] and objection.chalked_off.is_empty()
  expect game.score() == Score { rovers: 0, town: 0 }
}

test "falling silent as soon as the fog parts is always safe" (seed: u32) {
  var rng = random.new(seed), game = Game.new(seed)
  while game.beat() < 10 {
    var turn = game.draw_turn(edit rng)
    if game.coming_glimpse() is not none { turn.call = none }
    objections = game.objections.size
    game.take_turn(turn)
    if turn.call is none { expect game.objections.size == objections }
  }
}

// The plain version of the listeners. Only the glimpses that are due make them ring, but then they
// count them all.
fn beat_objected_to(lines: [Line], glimpses: [Clue]) -> Int? {
  _ = try first_impossible_beat(lines, glimpses.filter(glimpse => glimpse.beat <= lines.size))
  first_impossible_beat(lines, glimpses)
}

// Adds one line at a time, until no match fits.
fn first_impossible_beat(lines: [Line], glimpses: [Clue]) -> Int? {
  var clues = copy glimpses
  for i, line in lines {
    :standing(call, _) = line else continue
    clues.append(call.clues(i + 1))
    latest = try clues.max_by(clue => clue.beat)
    if not solver.is_possible(clues, latest.beat) { return i + 1 }
  }

  none
}

test "listeners object just when the story is impossible, and to its first bad call" (seed: u32) {
  set_time_limit(120s)
  var rng = random.new(seed), game = Game.new(seed)
  for beat in 1..=10 {
    turn = game.draw_turn(edit rng, is_careless: true)
    (points, shown) = (game.points(), game.glimpses)
    line: Line = match turn.call {
      some(call) => :standing(:card(call), game.points_for(:card(call)))
      none => :waffle
    }

    said = game.lines + [line]
    var earned = line.points()
    game.take_turn(turn)

    objection = game.objections.first_where(raised => raised.beat == beat)
    expect objection?.culprit_beat == beat_objected_to(said, shown)

    // An objection costs just what the listener says, and its reason was said or seen.
    is_spot_on = game.glimpses.any(glimpse => glimpse.beat == beat and game.is_spot_on(glimpse))
    if is_spot_on { earned += 12 }
    expect game.points() - points == if objection is some(raised) { -raised.cost } else { earned }
    raised = objection else continue
    known = shown + claims_in(said[..raised.culprit_beat]).flat_map(clues => clues) + lineup
    if raised.reason is :dash(dash) {
      placed = listeners.sightings(known, dash.player)
      expect placed.has(dash.from) and placed.has(dash.to)
    } else {
      // The listener blames the ball, so the players alone could have done all that's known.
      expect raised.reason is :ball
      places = reader.with_holders_placed(known).keys().filter(clue => clue.fact is :player(_, _))
      expect solver.is_possible(places, beat + delay)
    }
  }
}
