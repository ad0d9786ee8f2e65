// What the field shows of the story and the fog, and how its ball moves when no call gives it.
import ../helpers { at }
import ../pitch { Ball, Scene }
import ../tester { Tester }
import ../viewer { has_ball }

test "the field shows the story, and how long ago it placed each player" {
  var tester = Tester.new()
  _ = tester.say("2", :lee, "D1")
  screen = tester.say("4", :orr, "E2")
  story = Scene { places: [at("D2"), at("D1"), at("E2"), at("F2")], ball: :held(:lee, at("D1")) }
  expect viewer.play_on(screen) == viewer.facts_of(story)
  expect screen.contains("Kay+2") and screen.contains("Poe+2") and not screen.contains("Orr+")
}

test "a glimpse stays on the field until the story reaches it" {
  var tester = Tester.in_match(12)
  expect viewer.glimpses_on(tester.press("")).is_empty()
  for _ in 0..3 {
    expect viewer.glimpses_on(tester.press("1w")) == [:player(:lee, at("D1"))]
  }

  screen = tester.press("1w")
  expect viewer.glimpses_on(screen).is_empty() and viewer.squares_with(screen, "Lee") == [at("D1")]
}

test "the fog doesn't show what's out of reach of the ball that's on the field" {
  // Kay really gets to G3 by 15', which is four steps from where two waffles have left the ball.
  var tester = Tester.in_match(83)
  screen = tester.press("3w2w")
  expect has_ball(screen, :held(:kay, at("D2")))
  expect screen.contains("on 15'. 3 calls to get there.")
  expect not screen.contains("Kay at G3")
}

test "the ball moves toward a glimpse when it must, so a call can still get there" {
  var tester = Tester.in_match(24)
  screen = tester.press("1w1w")
  expect screen.contains("Kay with the ball at F2 on 12'")
    and has_ball(screen, :held(:kay, at("D2")))
  expect has_ball(tester.press("1w"), :held(:kay, at("E2")))
  expect tester.say("2", :kay, "F2").contains("SPOT ON! +12") and tester.app.game.points() == 16
}

test "waffle doesn't take the ball off a player who could keep it" {
  var tester = Tester.in_match(21)
  for square in ["D2", "D2", "D2", "E2", "F2", "F2"] {
    expect has_ball(tester.press("1w"), :held(:kay, at(square)))
  }
}

test "the ball changes hands if that's the only way to a glimpse" {
  var tester = Tester.in_match(19)
  before = tester.press("1w1w1w")
  expect before.contains("a goal for Town on 15'") and has_ball(before, :held(:kay, at("D2")))

  after = tester.press("1w")
  expect has_ball(after, :held(:orr, at("C2"))) or has_ball(after, :held(:poe, at("C2")))
  expect tester.press("2\r").contains("SPOT ON! +12") and tester.app.game.points() == 24
}

test "a loose ball is picked up during a run, if that's the only way to a glimpse" {
  var tester = Tester.in_match(159)
  expect tester.say("1", :kay, "A2").contains("the ball loose at F3 on 12'")
  expect has_ball(tester.say("3", :kay, "C2"), :held(:lee, at("B2")))
    and tester.app.game.points() == 3
}

// In match 29, Orr has the ball at F2, with two calls left before Town score at the other end.
fn Tester.with_orr_far_from_goal() -> Tester {
  var tester = Tester.in_match(29)
  screen = tester.press("1w".repeat(13))
  expect screen.contains("a goal for Town on 45'") and has_ball(screen, :held(:orr, at("F2")))
  tester
}

test "the ball is passed if its player can't carry it far enough" {
  var tester = Tester.with_orr_far_from_goal()
  (keys, points) = each(("1w", 0), ("1s", 3))
  expect has_ball(tester.press(keys), :held(:poe, at("C2")))
  expect tester.app.game.points() == points and tester.app.game.objections.is_empty()
}

test "a loose ball is picked up if it can't roll far enough" {
  var tester = Tester.with_orr_far_from_goal()
  expect has_ball(tester.press("1w1w1w"), :loose(at("D2")))

  screen = tester.press("1w")
  expect screen.contains("Kay with the ball at G2 on 57'") and has_ball(screen, :loose(at("D2")))
  expect has_ball(tester.press("1w"), :held(:lee, at("D2")))
    and tester.app.game.objections.is_empty()
}

test "the ball follows on from the one that the field showed" {
  (number, waffles, had, next) = each(
    (u32(9), 7, Ball.held(:kay, at("C2")), Ball.held(:lee, at("E2"))),
    (u32(77), 13, Ball.loose(at("D2")), Ball.held(:kay, at("D2"))),
  )

  var tester = Tester.in_match(number)
  expect has_ball(tester.press("1w".repeat(waffles)), had)
  expect has_ball(tester.press("1w"), next)
}

test "if a run leaves no ball that follows on, the field's still leads to the glimpse" {
  var tester = Tester.with_orr_far_from_goal()
  expect has_ball(tester.say("2", :poe, "G1"), :held(:orr, at("C2")))
  expect tester.app.game.points() == 1 and tester.app.game.objections.is_empty()
}
