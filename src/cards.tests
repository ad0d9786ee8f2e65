import ./helpers { at, ball_at, balls, goalless, player_at }

fn targets(card: Card, from: Ball) -> Text {
  card.calls(from, goalless).map(call => "{call.player.title} {call.target}").join(", ")
}

test "each card reaches the squares that it says" {
  corner = Ball.held(:kay, at("A1"))
  expect targets(:pass, corner) == "Lee A2, Lee A3, Lee B1, Lee B2, Lee C1"
  expect targets(:long_ball, corner) == "Lee A3, Lee B2, Lee B3, Lee C1, Lee C2, Lee D1"
  expect targets(:dribble, corner) == "Kay A2, Kay B1"
  expect targets(:nutmeg, corner) == "Orr A2, Orr B1, Poe A2, Poe B1"
  expect targets(:tackle, corner) == "Orr A1, Orr A2, Orr B1, Poe A1, Poe A2, Poe B1"
  expect Card.hoof.calls(corner, goalless).size == 8
    and Card.intercept.calls(corner, goalless).size == 16
  expect Card.run.calls(corner, goalless).size == 3 * 21
}

test "the numbers on a card's face are the distances that it can go" {
  card = each(Card.all.filter(other => other is not :run | :nutmeg))
  distances = balls
    .flat_map(from => card.calls(from, goalless))
    .filter(call => call.card == card)
    .map(call => {
      from = call.from.square()
      is_shot = card.hint.ends_with("from net")
      if is_shot { call.player.team.steps_to_net(from) } else { from.steps_to(call.target) }
    })

  numbers = card.hint.bytes.filter(byte => byte.is_digit()).map(digit => Int(digit - '0'))
  expect numbers.first() == distances.min() and numbers.last() == distances.max()
}

test "a shot needs the right range" {
  expect targets(:finish, :held(:kay, at("G1"))) == "Kay G1"
  expect targets(:finish, :held(:kay, at("E2"))) == ""
  expect targets(:screamer, :held(:orr, at("C2"))) == "Orr C2"
  expect targets(:screamer, :held(:orr, at(each("B2", "D2", "E2")))) == ""
  expect targets(:woodwork, :held(:kay, at("E2"))) == "Kay F2, Kay G1, Kay G2, Kay G3"
  expect targets(:woodwork, :held(:kay, at("E1"))) == ""
}

test "any card but a run collects a ball that nobody has" {
  card = each(Card.all.filter(other => other is not :run))
  expect targets(card, :goal(:rovers)) == "Orr D2, Poe D2"
  expect card.calls(:loose(at("A1")), goalless).count(call => call.card is :collect) == 4 * 3
}

test "a call claims what it says, and no more" {
  from = Ball.held(:kay, at("D2"))
  call = CardCall { card: :tackle, from, score: goalless, player: :orr, target: at("E2") }
  won: List<Clue> = [ball_at(4, from), ball_at(5, :held(:orr, at("E2"))), player_at(5, :orr, "E2")]
  expect call.clues(5) == won + [player_at(5, :kay, "E2")]
  expect CardCall { ..call, card: :intercept }.clues(5) == won
  expect CardCall { ..call, card: :run }.clues(5) == [player_at(5, :orr, "E2")]
  expect CardCall { ..call, card: :hoof, player: :kay }.clues(5)
    == [ball_at(4, from), ball_at(5, :loose(at("E2")))]
  expect CardCall { ..call, card: :nutmeg }.clues(5)
    == [ball_at(4, from), ball_at(5, :held(:kay, at("E2"))), player_at(5, :orr, "D2")]
}

test "every call moves the ball legally" (from: Ball) {
  for call in Card.all.flat_map(card => card.calls(from, goalless)) {
    if call.ball_after() is some(ball) { expect from.can_become(ball) }
  }
}

test "the more exciting the card, the more it earns" {
  for card in Card.all {
    thrill = match card {
      :run | :hoof | :collect => 1
      :pass | :dribble => 2
      :intercept => 3
      :long_ball | :tackle => 4
      :nutmeg => 5
      :woodwork | :finish | :screamer => 8
    }

    expect card.thrill == thrill
  }
}

// Where a call that names `player` earns the bonus for danger, if Kay had the ball.
fn dangerous_targets(card: Card, player: Player) -> Text {
  pitch.squares
    .filter(
      target => CardCall {
        card,
        from: pitch.kickoff.ball,
        score: goalless,
        player,
        target,
      }.is_dangerous()
    )
    .map(target => "{target}")
    .join(" ")
}

test dangerous_targets {
  :pass, :lee      => "E2 F1 F2 F3 G1 G2 G3"
  :nutmeg, :orr    => "E2 F1 F2 F3 G1 G2 G3"
  :intercept, :orr => "A1 A2 A3 B1 B2 B3 C2"
  :run, :lee       => ""
  :hoof, :kay      => ""
  :finish, :kay    => ""
}
