import ./helpers { at, ball_at, goalless, player_at }
import ./reader

fn call_of(game: Game, card: Card, player: Player, target: Str) -> Call {
  Call { card, from: game.ball, score: game.score(), player, target: at(target) }
}

// Makes a call with a card from up the sleeve.
fn Game.say(edit self, card: Card, player: Player, target: Str) {
  @hand[0] = card
  @announce(0, call_of(self, card, player, target))
}

// One of a card's calls at random. Only a careless commentator picks one that's too far, and
// seldom.
fn Game.draw_call(self, card: Card, edit rng: random.Rng, is_careless: Bool = false) -> Call? {
  calls = card.calls(@ball, @score())
  rng.choice(calls.filter(call => (is_careless and rng.chance(0.1)) or @is_in_reach(call)))
}

// A card to spend, and the call to make with it. With no call, it goes on a waffle.
type Turn { slot: Slot, call: Call? }

fn Game.draw_turn(self, edit rng: random.Rng, is_careless: Bool = false) -> Turn {
  slot = rng.below(hand_size)
  Turn { slot, call: @draw_call(@hand[slot], edit rng, is_careless) }
}

fn Game.take_turn(edit self, turn: Turn) {
  if turn.call is some(call) { @announce(turn.slot, call) } else { @waffle(turn.slot) }
}

expect cards.full_deck().size == hand_size + last_beat

// With this seed, the first glimpse is of Orr at G3 on beat 4.
const orr_in_the_corner = 0

// With this one, it's of Lee with the ball at E1 on beat 4.
const lee_on_the_ball = 2

test "a call earns its thrill, with bonuses for danger and for keeping going" {
  var game = Game.new(orr_in_the_corner)
  game.say(:dribble, :kay, "E2")
  game.say(:screamer, :kay, "E2")
  game.waffle(0)
  game.say(:collect, :lee, "D2")
  expect game.lines.map(line => line.points()) == [2 + 2, 8 + 1 + 4, 0, 1]
  expect game.points() == 18 and game.objections.is_empty()
}

test "the bonus for calls in a row stops at 3, and starts again after a waffle or an objection" {
  var game = Game.new(orr_in_the_corner)
  for _ in 0..5 { game.say(:run, :lee, "C1") }
  if each(true, false) { game.waffle(0) } else { game.say(:run, :lee, "G3") }
  for _ in 0..2 { game.say(:run, :lee, "C1") }
  expect game.lines.map(line => line.points()) == [1, 2, 3, 4, 4, 0, 1, 2]
}

fn goal_by(player: Player) -> Call {
  square = at(if player.team is :rovers { "F2" } else { "B2" })
  Card.finish.calls(:held(player, square), goalless)[0]
}

test "only a player's own third standing goal is a hat trick, and that never doubles" {
  (earlier, (beat, drama)) = (each(0..5), each((25, 4), (26, 8), (30, 8)))
  var game = Game.new(orr_in_the_corner)
  game.lines = [:standing(goal_by(:lee), 8), :withdrawn(goal_by(:kay))]
  game.lines.grow_by(earlier, :standing(goal_by(:kay), 8))
  game.lines.grow_to(beat - 1, :waffle)
  expect game.points_for(goal_by(:kay)) == 8 + drama + if earlier == 2 { 15 } else { 0 }
}

test "the card that's played or thrown away is replaced, and the others stay" {
  slot = each(0..hand_size)
  var game = Game.new(lee_on_the_ball), expected = copy game.hand
  expected[slot] = game.deck[game.deck.size - 1]
  if each(true, false) { game.waffle(slot) } else { game.announce(slot, game.calls(slot)[0]) }
  expect game.hand == expected
}

test "a match draws the deck in order, and leaves the spent cards to come round in theirs" (
  seed: u32,
) {
  var rng = random.new(seed), game = Game.new(seed), spent = List<Card>()
  for next in game.deck.reversed() {
    slot = rng.below(hand_size)
    spent.push(game.hand[slot])
    game.replace_card(slot)
    expect game.hand[slot] == next
  }

  expect spent.size == last_beat and game.deck.reversed() == spent
}

test "a glimpse comes three calls early, and saying just what it shows earns a bonus" {
  var game = Game.new(lee_on_the_ball)
  game.say(:dribble, :kay, "D1")
  expect game.coming_glimpse() == ball_at(4, :held(:lee, at("E1")))
  game.waffle(0)
  game.waffle(0)
  game.say(:pass, :lee, "E1")
  expect game.coming_glimpse() is none and game.points() == 2 + 2 + spot_on_bonus
}

test "a glimpse that's reached in silence moves the story's ball, and earns nothing" {
  var game = Game.new(lee_on_the_ball)
  for _ in 0..4 { game.waffle(0) }
  expect game.ball == :held(:lee, at("E1")) and game.points() == 0
}

test "the ball stays where the story last had it, through a waffle or a run" {
  var game = Game.new(orr_in_the_corner)
  game.say(:dribble, :kay, "C2")
  game.say(:pass, :lee, "B1")
  if each(true, false) { game.waffle(0) } else { game.say(:run, :poe, "F1") }
  expect game.ball == :held(:lee, at("B1"))
}

test "a glimpse of the holder elsewhere takes the ball there too" {
  var game = Game.new(orr_in_the_corner)
  game.say(:intercept, :orr, "F3")
  for _ in 0..3 { game.waffle(0) }
  expect game.ball == :held(:orr, at("G3"))
}

test "after a goal, waffle leaves the ball loose on the center spot until it has to roll" {
  var game = Game.new(orr_in_the_corner)
  game.say(:dribble, :kay, "E2")
  game.say(:screamer, :kay, "E2")
  for square in ["D2", "D2", "D2", "D2", "D2", "D1"] {
    game.waffle(0)
    expect game.ball == :loose(at(square))
  }

  expect game.coming_glimpse() == ball_at(game.beat() + 1, :held(:poe, at("E1")))
}

test "an objection puts the ball back where the field had it before the call that's named" {
  var game = Game.new(orr_in_the_corner)
  game.waffle(0)
  game.say(:run, :orr, "C3")
  game.say(:pass, :lee, "C1")
  game.waffle(0)
  expect game.objections is [objection] and objection.culprit_beat == 2
  expect game.ball == :held(:kay, at("D2"))
}

test "a missed glimpse takes back the first impossible call and those after it" {
  var game = Game.new(orr_in_the_corner)
  game.say(:intercept, :orr, "E2")
  game.say(:dribble, :orr, "D2")
  game.say(:dribble, :orr, "C2")
  expect game.objections.is_empty()

  game.waffle(0)
  expect game.objections is [objection] and objection.beat == 4 and objection.culprit_beat == 2
  expect game.lines is [:standing(_, _), :withdrawn(_), :withdrawn(_), :waffle]
  expect game.objections[0].cost == 3 + 6 + objection_cost and game.points() == 3 - objection_cost
}

test "a call that contradicts the story draws an objection at once" {
  var game = Game.new(orr_in_the_corner)
  expect not game.is_in_reach(call_of(game, :pass, :lee, "E1"))
  expect game.is_in_reach(call_of(game, :pass, :lee, "D1"))
  game.say(:pass, :lee, "E1")
  expect game.objections is [objection] and objection.reason is :dash(dash) and dash.player == :lee
  expect game.ball == pitch.kickoff.ball
}

test "a glimpse that's still ahead counts in an objection, so it brings no second one" {
  var game = Game.new(orr_in_the_corner)
  game.say(:intercept, :orr, "E2")
  game.say(:dribble, :orr, "D2")
  game.say(:run, :lee, "G3")
  game.waffle(0)
  expect game.objections.map(raised => (raised.beat, raised.culprit_beat)) == [(3, 2)]
}

test "a goal that draws an objection at once was never in the score, so it isn't chalked off" {
  var game = Game.new(lee_on_the_ball)
  game.say(:dribble, :kay, "E2")
  game.say(:dribble, :kay, "F2")
  game.say(:dribble, :kay, "G2")
  game.say(:finish, :kay, "G2")
  expect game.objections is [objection] and objection.chalked_off.is_empty()
  expect game.score() == Score { rovers: 0, town: 0 }
}

test "a player's reach counts from where the story last had them, and so does a listener" {
  var game = Game.new(orr_in_the_corner)
  game.say(:run, :lee, "B1")
  game.waffle(0)
  in_reach = Card.run.calls(game.ball, game.score())
    .filter(call => call.player is :lee and game.is_in_reach(call))
  expect in_reach.map(call => "{call.target}").join(" ") == "A1 A2 B1 B2 B3 C1 C2 D1"

  game.say(:run, :lee, "E1")
  expect game.objections is [objection]
    and objection.reason is :dash(dash)
    and dash == listeners.Dash {
      player: :lee,
      from: Sighting { beat: 1, square: at("B1") },
      to: Sighting { beat: 3, square: at("E1") },
    }
}

test "whoever has the story's ball is with it now, even after a waffle" {
  var game = Game.new(orr_in_the_corner)
  game.waffle(0)
  expect game.last_seen(:kay) == Sighting { beat: 1, square: at("D2") }
}

test "a call that's marked as too far never stands" {
  seed = each(u32(0), u32(2), u32(12))
  var rng = random.new(seed), game = Game.new(seed)
  while game.beat() < 6 {
    turn = game.draw_turn(edit rng)
    expect game.calls(turn.slot)
      .all(call => game.is_in_reach(call) or not game.would_stand(:standing(call, 0)))
    game.take_turn(turn)
  }
}

test "a score check earns flow and keeps it going" {
  var game = Game.new(orr_in_the_corner)
  for _ in 0..4 { game.waffle(0) }
  game.say(:run, :lee, "C1")
  game.check_score(0)
  game.say(:run, :lee, "C1")
  expect game.lines[4..].map(line => line.points()) == [1, 3 + 1, 1 + 2]
  expect game.first_check_beat() == 6 + 5
}

test "a score check leaves the hand, the ball and the fog as a waffle does" (
  seed: u32,
  slot: Slot,
) {
  var game = Game.new(seed)
  for _ in 0..4 + seed % 6 { game.waffle(0) }
  var checked = copy game
  checked.check_score(slot)
  game.waffle(slot)
  expect checked.hand == game.hand and checked.ball == game.ball
  expect checked.glimpses == game.glimpses and checked.spot_on_count() == 0
}

test "a score check is taken back with an earlier call, and then holds up no other" {
  var game = Game.new(19)
  for _ in 0..3 { game.waffle(0) }
  game.say(:dribble, :kay, "E2")
  game.check_score(0)
  expect game.objections is [objection]
    and objection.culprit_beat == 4
    and objection.reason is :ball
  expect game.lines[4] is :withdrawn(_) and game.can_check_score()
}

test "a goal that's taken back counts for nothing in the next goal's drama, or in the wait" {
  var game = Game.new(690)
  game.say(:dribble, :kay, "E2")
  game.say(:screamer, :kay, "E2")
  expect game.first_check_beat() == 2 + 5
  for _ in 0..2 { game.waffle(0) }
  expect game.can_check_score()

  game.say(:collect, :kay, "D2")
  game.say(:dribble, :kay, "E2")
  expect game.points_for(call_of(game, :screamer, :kay, "E2")) == 8 + 2 + 8
}

test "a swap neither earns flow nor breaks it" {
  var game = Game.new(orr_in_the_corner)
  for _ in 0..3 {
    game.swap(1)
    game.say(:run, :lee, "C1")
  }

  expect game.lines.map(line => line.points()) == [1, 2, 3] and game.points() == 6 - 3 * 2
}

test "there's one swap before each call, waffle or score check, even after one that's taken back" {
  var game = Game.new(orr_in_the_corner)
  for _ in 0..4 { game.waffle(0) }
  game.swap(1)
  expect not game.can_swap()

  match each(0..4) {
    0 => game.waffle(0)
    1 => game.check_score(0)
    2 => game.say(:run, :lee, "C1")
    else => game.say(:run, :orr, "A1")
  }

  expect game.can_swap()
}

test "I can swap before every call, and always have five of the deck's cards" (seed: u32) {
  set_time_limit(120s)
  var rng = random.new(seed), game = Game.new(seed)
  for _ in 0..last_beat {
    game.swap(rng.below(hand_size))
    game.waffle(rng.below(hand_size))
    held = game.hand + game.deck
    expect game.hand.size == 5
    expect Card.all.all(card => held.count(other => other == card) == card.copies)
  }

  expect game.is_over() and not game.can_swap() and game.points() == -60
}

test "a story goes just as it would without the swaps, apart from 2 points for each" (seed: u32) {
  set_time_limit(120s)
  var rng = random.new(seed), game = Game.new(seed), plain = Game.new(seed), swaps = 0
  for _ in 0..10 {
    if rng.chance(0.5) {
      game.swap(rng.below(hand_size))
      swaps += 1
    }

    turn = game.draw_turn(edit rng, is_careless: true)
    plain.hand[turn.slot] = game.hand[turn.slot]
    game.take_turn(turn)
    plain.take_turn(turn)
    expect Game { ..game, hand: plain.hand, deck: plain.deck, swaps: [] } == plain
    expect game.points() == plain.points() - 2 * swaps
  }
}

// The plain version of the listeners. Only the glimpses that are due make them ring, but then they
// count them all.
fn beat_objected_to(lines: [Line], glimpses: [Clue]) -> Int? {
  _ = try first_impossible_beat(lines, glimpses.filter(glimpse => glimpse.beat <= lines.size))
  first_impossible_beat(lines, glimpses)
}

// Adds one line at a time, until no match fits.
fn first_impossible_beat(lines: [Line], glimpses: [Clue]) -> Int? {
  var clues = copy glimpses
  for i, line in lines {
    :standing(call, _) = line else continue
    clues.append(call.clues(i + 1))
    latest = try clues.max_by(clue => clue.beat)
    if not solver.is_possible(clues, latest.beat) { return i + 1 }
  }

  none
}

test "listeners object just when the story is impossible, and to its first bad call" (seed: u32) {
  set_time_limit(120s)
  var rng = random.new(seed), game = Game.new(seed)
  for beat in 1..=10 {
    turn = game.draw_turn(edit rng, is_careless: true)
    (points, shown) = (game.points(), game.glimpses)
    said = game.lines + [if turn.call is some(call) { Line.standing(call, 0) } else { :waffle }]
    var earned: Int = if turn.call is some(call) { game.points_for(call) } else { 0 }
    game.take_turn(turn)

    objection = game.objections.first_where(raised => raised.beat == beat)
    expect objection?.culprit_beat == beat_objected_to(said, shown)

    // An objection costs just what the listener says, and its reason was said or seen.
    is_spot_on = game.glimpses.any(glimpse => glimpse.beat == beat and game.is_spot_on(glimpse))
    if is_spot_on { earned += 12 }
    expect game.points() - points == if objection is some(raised) { -raised.cost } else { earned }
    raised = objection else continue
    known = shown + claims_in(said[..raised.culprit_beat]).flat_map(clues => clues) + lineup
    if raised.reason is :dash(dash) {
      placed = listeners.sightings(known, dash.player)
      expect placed.has(dash.from) and placed.has(dash.to)
    } else {
      // The listener blames the ball, so the players alone could have done all that's known.
      expect raised.reason is :ball
      places = reader.with_holders_placed(known).keys().filter(clue => clue.fact is :player(_, _))
      expect solver.is_possible(places, beat + delay)
    }
  }
}

test "careless commentary still ends with a replay that fits it" (seed: u32) {
  set_time_limit(120s)
  var rng = random.new(seed), game = Game.new(seed)
  while not game.is_over() { game.take_turn(game.draw_turn(edit rng, is_careless: true)) }

  replay = game.replay()
  expect pitch.is_legal(replay) and replay.size == last_beat + 1
  expect pitch.fits(replay, game.glimpses)
  for i, line in game.lines {
    :standing(call, _) = line else continue
    expect pitch.fits(replay, call.clues(i + 1))
    expect pitch.fits(replay, reader.meaning_of(call, i + 1).keys())
  }

  expect game.real_match() == Game.new(seed).real.scenes
}

test "if I say where the ball went on an unseen goal's minute, the replay's miss goes there" {
  // Kay really does carry the ball to E2, and then scores.
  target = each("C2", "D1", "D2", "D3")
  var game = Game.new(35)
  game.say(:dribble, :kay, "E2")
  game.say(:hoof, :kay, target)
  while not game.is_over() { game.waffle(0) }

  (told, real) = (game.replay(), game.real_match())
  expect real[2].ball == :goal(:rovers) and told[2].ball == :loose(at(target))
  for beat, scene in real {
    expect told[beat].places == scene.places
    expect told[beat].ball == scene.ball
      or (scene.ball is :goal(_) and told[beat].ball is :loose(_))
  }
}

fn check_first_bonus(seed: u32) {
  var rng = random.new(seed), game = Game.new(seed)
  while game.beat() < 5 {
    if game.coming_glimpse() is some(glimpse) and glimpse.beat == game.beat() + 1 {
      for call in Card.all.flat_map(
        card => card.calls(game.ball, game.score()).filter(c => c.card == card)
      ) {
        var next = copy game
        next.hand[0] = call.card
        next.announce(0, call)

        stands = next.lines.last() is some(:standing(_, _))
        is_due = stands and reader.meaning_of(call, glimpse.beat).has(glimpse)
        expect game.would_be_spot_on(call) == is_due
        expect next.spot_on_count() == if is_due { 1 } else { 0 }
        if stands {
          expect next.points() - game.points() - game.points_for(call)
            == if is_due { 12 } else { 0 }
        }
      }
    }

    game.take_turn(game.draw_turn(edit rng))
  }
}

test "any card earns the bonus just when it stands and its words say what was seen" (seed: u32) {
  set_time_limit(120s)
  check_first_bonus(seed)
}

test "the bonus goes by the same rule after an early goal" { check_first_bonus(4182430278) }

test "falling silent as soon as the fog parts is always safe" (seed: u32) {
  var rng = random.new(seed), game = Game.new(seed)
  while game.beat() < 10 {
    var turn = game.draw_turn(edit rng)
    if game.coming_glimpse() is not none { turn.call = none }
    objections = game.objections.size
    game.take_turn(turn)
    if turn.call is none { expect game.objections.size == objections }
  }
}

// The plain version of the field's ball, after a line that was said with these glimpses in view. It
// solves the story afresh, and tries each ball in the order of the rules.
fn ball_by_the_rules(before: Game, after: Game) -> Ball? {
  now = after.beat()
  var known = before.glimpses.filter(glimpse => glimpse.beat <= now)
  for i, line in after.lines {
    if line is :standing(call, _) { known.append(call.clues(i + 1)) }
  }

  for clue in known {
    if clue.beat == now and clue.fact is :ball(given) { return given }
  }

  objection = after.objections.get(before.objections.size)
  had = objection?.culprit.from else before.ball
  in_order = helpers.balls.filter(ball => ball is not :goal(_)).sorted_by(ball => {
    owner = if ball.holder() is some(player) { Int(player) } else { pitch.player_count }
    (ball.holder() != had.holder(), had.square().steps_to(ball.square()), owner, "{ball.square()}")
  })

  story = Checkpoint.new(known, now)
  ahead = before.glimpses.filter(glimpse => {
    glimpse.beat > now and story.is_possible([glimpse], glimpse.beat)
  })

  if objection is none {
    onward = Checkpoint.new(known + [ball_at(now - 1, had)], now)
    if first_that_fits(in_order, onward, ahead) is some(ball) { return ball }
  }

  first_that_fits(in_order, story, ahead)
}

fn first_that_fits(balls: [Ball], story: Checkpoint, ahead: [Clue]) -> Ball? {
  last = ahead.first()?.beat else story.beat
  balls.first_where(ball => story.is_possible(ahead + [ball_at(story.beat, ball)], last))
}

fn check_each_ball(seed: u32, beats: Size) {
  var rng = random.new(seed), game = Game.new(seed)
  while game.beat() < beats {
    before = copy game
    card = if rng.chance(0.6) { Card.run } else { game.hand[0] }
    if rng.chance(0.25) and game.draw_call(card, edit rng) is some(call) {
      game.hand[0] = card
      game.announce(0, call)
    } else if game.can_check_score() and rng.chance(0.5) {
      game.check_score(0)
    } else {
      game.waffle(0)
    }

    expect game.ball == ball_by_the_rules(before, game)
  }
}

test "the field picks the ball that the rules say, after any kind of line" (seed: u32) {
  set_time_limit(120s)
  check_each_ball(seed, 15)
}

test "the field goes by the same rules up to the whistle" {
  set_time_limit(120s)
  check_each_ball(each(9, 29, 77, 127), last_beat)
}
