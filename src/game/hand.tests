expect cards.full_deck().size == hand_size + last_beat

test "the card that's played or thrown away is replaced, and the others stay" {
  slot = each(0..hand_size)
  var game = Game.new(lee_on_the_ball), expected = copy game.hand
  expected[slot] = game.deck[game.deck.size - 1]
  if each(true, false) { game.waffle(slot) } else { game.announce(slot, game.calls(slot)[0]) }
  expect game.hand == expected
}

test "a match draws the deck in order, and leaves the spent cards to come round in theirs" (
  seed: u32,
) {
  var rng = random.new(seed), game = Game.new(seed), spent = List<Card>()
  for next in game.deck.reversed() {
    slot = rng.below(hand_size)
    spent.push(game.hand[slot])
    game.replace_card(slot)
    expect game.hand[slot] == next
  }

  expect spent.size == last_beat and game.deck.reversed() == spent
}

test "a swap neither earns flow nor breaks it" {
  var game = Game.new(orr_in_the_corner)
  for _ in 0..3 {
    game.swap(1)
    game.say(:run, :lee, "C1")
  }

  expect game.lines.map(line => line.points()) == [1, 2, 3] and game.points() == 6 - 3 * 2
}

test "there's one swap before each call, waffle or score check, even after one that's taken back" {
  var game = Game.new(orr_in_the_corner)
  for _ in 0..4 { game.waffle(0) }
  game.swap(1)
  expect not game.can_swap()

  match each(0..4) {
    0 => game.waffle(0)
    1 => game.check_score(0)
    2 => game.say(:run, :lee, "C1")
    else => game.say(:run, :orr, "A1")
  }

  expect game.can_swap()
}

test "I can swap before every call, and always have five of the deck's cards" (seed: u32) {
  set_time_limit(120s)
  var rng = random.new(seed), game = Game.new(seed)
  for _ in 0..last_beat {
    game.swap(rng.below(hand_size))
    game.waffle(rng.below(hand_size))
    held = game.hand + game.deck
    expect game.hand.size == 5
    expect Card.all.all(card => held.count(other => other == card) == card.copies)
  }

  expect game.is_over() and not game.can_swap() and game.points() == -60
}

test "a story goes just as it would without the swaps, apart from 2 points for each" (seed: u32) {
  set_time_limit(120s)
  var rng = random.new(seed), game = Game.new(seed), plain = Game.new(seed), swaps = 0
  for _ in 0..10 {
    if rng.chance(0.5) {
      game.swap(rng.below(hand_size))
      swaps += 1
    }

    turn = game.draw_turn(edit rng, is_careless: true)
    plain.hand[turn.slot] = game.hand[turn.slot]
    game.take_turn(turn)
    plain.take_turn(turn)
    expect Game { ..game, hand: plain.hand, deck: plain.deck, swaps: [] } == plain
    expect game.points() == plain.points() - 2 * swaps
  }
}
