// Reaching a glimpse: the crowd's line, and the bonus for being spot on.
import random
import ../helpers { at }
import ../reader
import ../reality
import ../tester { Tester }
import ../viewer { has_ball, stands_at }
import ../words

test "the example in README.md plays as it says" {
  var tester = Tester.in_match(2)
  tester.app.read_rules(:play)
  expect has_ball(tester.press("\r"), :held(:kay, at("D2")))

  parted = tester.press("5\r")
  expect parted.contains("THE FOG PARTS: Lee with the ball at E1 on 12'. 3 calls to get there.")
  expect parted.contains("Points: 4") and tester.press("1w1w").contains(" 9' of 90'")
  expect tester.press("2\x1b[D\x1b[A").contains("+2 (thrill 2) and +12 for being spot on")

  screen = tester.press("\r")
  expect stands_at(screen, "Rovers 0, Town 0", 18)
  expect screen.lines()[12..17] == [
    "     The crowd saw Lee with the ball at E1, just as you said. SPOT ON! +12",
    "  3' Kay carries it from D2 to E2, head up. +4",
    "  6' I'm told that there's a lovely view from here.",
    "  9' That's either the referee or a corner flag.",
    " 12' Kay, from E2, slips it to Lee at E1. +2",
  ]
}

test "a glimpse counts down, and can be called spot on" {
  var tester = Tester.new()
  expect tester.press("1w").contains("Lee with the ball at E1 on 12'. 3 calls to get there.")
  expect tester.press("1w1w2hk").contains("and +12 for being spot on")
  expect tester.press("\r").contains("SPOT ON! +12")
}

test "a run onto a glimpse of the ball says nothing about the ball, and earns no bonus" {
  var tester = Tester.new()
  _ = tester.press("1w1w1w")
  expect not tester.aim("4", :lee, "E1").contains("spot on")

  screen = tester.press("\r")
  said =
    screen.lines().first_where(line => line.starts_with(" 12' ")) else panic("nothing was said")
  expect said.contains("Lee") and said.contains("E1") and not said.contains("ball")
  expect screen.contains("The crowd saw Lee with the ball at E1. Your story holds.")
  expect tester.app.game.points() == 1
}

test "a pass that names both the glimpsed ball and its holder is spot on once" {
  var tester = Tester.new()
  _ = tester.press("1w1w1w")
  expect tester.say("2", :lee, "E1").contains("SPOT ON! +12")
  expect tester.app.game.points() == 14 and tester.app.game.spot_on_count() == 1
}

test "a nutmeg onto a glimpse of its player is spot on" {
  var tester = Tester.with_lee_due_at_d1()
  expect tester.aim("2", :poe, "D1").contains("+8 (thrill 5 + flow 3) and +12 for being spot on")

  screen = tester.press("\r")
  expect screen.contains("SPOT ON! +12") and screen.contains("Points: 33")

  full_time = tester.press("1w".repeat(26))
  expect full_time.contains("33 points, 1 of 6 glimpses spot on, 0 objections")
  expect full_time.contains("1.1 out of 10")
}

test "a nutmeg that misses the glimpse draws an objection, and no bonus" {
  var tester = Tester.with_lee_due_at_d1()
  screen = tester.say("2", :poe, "E2")
  expect screen.contains("impossible on 12'") and not screen.contains("SPOT ON")
  expect tester.app.game.points() == 3
}

test "putting the ball where a player was seen isn't spot on" {
  var tester = Tester.with_lee_due_at_d1()
  expect tester.say("1", :lee, "D1").contains("Your story holds") and tester.app.game.points() == 17
}

test "naming a glimpse a call early isn't offered as spot on" {
  var tester = Tester.new()
  _ = tester.press("1w1w")
  preview = tester.aim("2", :lee, "E1")
  expect preview.contains("+2 (thrill 2)") and not preview.contains("spot on")
}

test "full time says that a glimpse on 90' was spot on" {
  var tester = Tester.in_match(7)
  _ = tester.press("1w".repeat(29))
  screen = tester.say("4", :lee, "C2")
  expect screen.contains("FULL TIME") and screen.contains("13 points, 1 of 6 glimpses spot on")
  expect screen.contains("The crowd saw Lee at C2, just as you said. SPOT ON! +12")
}

test "the crowd has a line for each glimpse on its minute, up to full time, and at no other time" {
  // The first of these matches has its last glimpse on 90', and the second on 87'.
  (deal, latest) = each((u32(7), 30), (u32(2), 29))
  var tester = Tester.in_match(deal)
  for beat in 1..=reality.last_beat {
    screen = tester.press("1w")
    if tester.app.game.glimpses.first_where(seen => seen.beat == beat) is some(glimpse) {
      expect screen.contains("The crowd saw {words.for_fact(glimpse.fact)}. Your story holds.")
    } else {
      expect not screen.contains("The crowd saw")
    }
  }

  expect tester.app.game.glimpses.last()?.beat == latest
}

test "the preview, the crowd, the points and the final count agree on each bonus" (deal: u32) {
  set_time_limit(120s)
  var rng = random.new(deal), tester = Tester.in_match(deal), earned = 0
  for beat in 1..=reality.last_beat {
    game = copy tester.app.game
    glimpse = game.glimpses.first_where(seen => seen.beat == beat)
    options = [0, 1, 2, 3, 4].flat_map(slot => game.calls(slot).map(call => (slot, call)))
    safe = options.filter(((_, call)) => game.player_has_time(call))
    apt = safe.filter(
      ((_, call)) => glimpse is some(seen) and reader.meaning_of(call, beat).has(seen)
    )
    (slot, call) = rng.choice(if apt.is_empty() { safe } else { apt }) else {
      _ = tester.press("1w ")
      continue
    }

    preview = tester.aim("{slot + 1}", call.player, "{call.target}")
    screen = tester.press("\r")
    is_due = not apt.is_empty() and not screen.contains("A LISTENER RINGS IN")
    expect preview.contains("+12 for being spot on") == is_due
    expect screen.contains("SPOT ON! +12") == is_due
    expect screen.contains("The crowd saw") == (glimpse is not none)
    if is_due {
      earned += 1
      expect screen.contains("Points: {game.points() + game.points_for(:card(call)) + 12}")
    }

    _ = tester.press(" ")
  }

  expect tester.press("").contains(", {earned} of {tester.app.game.glimpses.size} glimpses spot on")
}
