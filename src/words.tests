import ./helpers { at, balls, goalless }
import ./reader
import ./score { Score }

test "a call's words name every player and square that it's held to" (from: Ball) {
  beat = each(1, 2)
  for call in Card.all.flat_map(card => card.calls(from, goalless)) {
    said = for_card_call(call, beat)
    for clue in call.clues(beat) {
      match clue.fact {
        :player(player, square) | :ball(:held(player, square)) => {
          expect said.contains(player.title) and said.contains("{square}")
        }
        :ball(:loose(square)) => { expect said.contains("{square}") }
        :ball(:goal(_)) => { expect said.contains("GOAL") == (clue.beat == beat) }
        :no_goal => panic("no card in the deck says that")
      }
    }
  }
}

test "a call's words say exactly what it's held to" {
  (card, beat) = (each(Card.all), each(1, 2))
  for call in balls.flat_map(from => card.calls(from, goalless)) {
    expect reader.meaning_of(call, beat) == reader.with_holders_placed(call.clues(beat))
  }
}

test "a goal's words end with the new score, Rovers first, and no other card's give one" {
  (card, beat) = (each(Card.all), each(1, 2))
  for call in balls.flat_map(from => card.calls(from, Score { rovers: 2, town: 4 })) {
    said = for_card_call(call, beat)
    match call.ball_after() {
      some(:goal(:rovers)) => { expect said.ends_with(" 3-4!") }
      some(:goal(:town)) => { expect said.ends_with(" 2-5!") }
      else => { expect not said.contains("-") }
    }
  }
}

test "every call fits in a row of the transcript, even when it's taken back" {
  (card, beat) = (each(Card.all), each(1, 2))
  for call in balls.flat_map(from => card.calls(from, Score { rovers: 10, town: 10 })) {
    expect " 90' {for_card_call(call, beat)} taken back".size <= 80
  }
}

test "an objection gives the distance and the time" {
  dash = listeners.Dash {
    player: :lee,
    from: Sighting { beat: 1, square: at("C1") },
    to: Sighting { beat: 3, square: at("F2") },
  }

  culprit = Call.card(Card.run.calls(pitch.kickoff.ball, goalless)[0])
  expect for_objection(Objection {
    beat: 3,
    culprit_beat: 1,
    culprit,
    reason: :dash(dash),
    cost: 11,
  }) == "Lee at C1 on 3', and at F2 on 9'? That's 4 steps, with time for 2!"
}

test "an objection says so if a player is in two places at once" {
  here = Sighting { beat: 4, square: at("C1") }
  dash = listeners.Dash { player: :poe, from: here, to: Sighting { ..here, square: at("C2") } }
  culprit = Call.card(Card.run.calls(pitch.kickoff.ball, goalless)[0])
  expect for_objection(Objection {
    beat: 4,
    culprit_beat: 4,
    culprit,
    reason: :dash(dash),
    cost: 11,
  }) == "Poe at C1 on 12', and at C2 on 12'? That's two places at once!"
}

test for_fact {
  :player(:orr, at("G3"))      => "Orr at G3"
  :ball(:held(:lee, at("E1"))) => "Lee with the ball at E1"
  :ball(:loose(at("B3")))      => "the ball loose at B3"
  :ball(:goal(:rovers))        => "a goal for Rovers"
  :ball(:goal(:town))          => "a goal for Town"
}
