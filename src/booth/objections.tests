// What a listener says on ringing in, and what it takes to get them off the line.
import ../helpers { at }
import ../tester { Tester }
import ../viewer { has_ball, stands_at }

test "an objection quotes the first impossible call, and waits for an apology" {
  var tester = Tester.new()
  screen = tester.press("1w1w2hhh\r1w")
  expect screen.contains("impossible on 9', when you said:")
  expect screen.contains("finds Lee at B2. Tidy. taken back")
  expect screen.contains("Lee at B2 on 9', and at E1 on 12'? That's 4 steps, with time for 1!")
  expect screen.contains("and lose 12 points") and screen.contains("Points: -10")
  expect screen.contains("The crowd saw Lee with the ball at E1.") and not screen.contains("holds")
  expect screen.count("finds Lee at B2. Tidy.") == 2
  expect tester.press("1w") == screen
  expect tester.press(" ").contains("Pick a card")
}

test "a ◆ on a glimpse's minute can put a player in two places at once" {
  var tester = Tester.in_match(2)
  _ = tester.press("1w1w1w")
  preview = tester.aim("4", :lee, "D1")
  expect viewer.squares_with(preview, "◆").has(at("D1")) and preview.contains("+1 (thrill 1)")

  screen = tester.press("\r")
  expect screen.contains("impossible on 12'") and stands_at(screen, "Rovers 0, Town 0", -10)
  expect screen.contains("Lee at E1 on 12', and at D1 on 12'? That's two places at once!")
}

test "more Enters leave a listener on the line, and Space apologizes" {
  var tester = Tester.in_match(19)
  screen = tester.press("1w".repeat(4) + "1\r\r\r")
  expect screen.contains("A LISTENER RINGS IN") and screen.contains("impossible on 15'")
  expect screen.lines()[23] == "space apologize  shift+q quit"

  after = tester.press(" ")
  expect after.contains("Pick a card") and after.contains("15' of 90'    Points: -10")
}

test "no key that's used during the match dismisses a listener" (choices: List<u8>) {
  // Each of these ends with an objection: to a call, after a waffle, and to a score check.
  (number, keys) = each((u32(19), "1w1w1w1w1\r"), (u32(2), "1w1w2hhh\r1w"), (u32(19), "1w1w1w1w1s"))
  var tester = Tester.in_match(number)
  _ = tester.press(keys[..keys.size - 1])
  events = tester.session.active_events()
  screen = tester.press(keys[keys.size - 1..])
  expect screen.contains("A LISTENER RINGS IN")
  for choice in choices {
    tester.session.send_event(events[choice % events.size])
    expect tester.press("") == screen
  }
}

test "the call that draws an objection never earned anything, so its points aren't lost" {
  var tester = Tester.new()
  expect tester.press("5\r").contains("Points: 4")

  screen = tester.say("2", :lee, "G2")
  expect screen.contains("impossible on 6'") and screen.contains("Points: -6")
  expect screen.contains("and lose 10 points")
}

test "a listener doesn't blame what came after a call for what came before it" {
  var tester = Tester.in_match(159)
  _ = tester.say("1", :kay, "A2")
  _ = tester.say("3", :kay, "C2")
  expect tester.press("3w2w").contains("The crowd saw the ball loose at F3.")
  _ = tester.say("4", :orr, "G3")

  // Only Lee can have sent the ball on from A2 in time for that glimpse, which leaves G3 too far.
  screen = tester.say("1", :lee, "G2")
  expect screen.contains("Orr leaves Lee at G3") and screen.contains("impossible on 18'")
  expect screen.contains("If so, nobody could have got the ball everywhere it had to be in time!")
  expect not screen.contains("After that")
}

// In match 0, Orr has dribbled too far from the glimpse, and there are two calls left before it.
fn Tester.with_the_glimpse_lost() -> Tester {
  var tester = Tester.in_match(0)
  expect tester.say("3", :orr, "E2").contains("Orr at G3 on 12'")
  expect viewer.squares_with(tester.aim("4", :orr, "D2"), "◆").has(at("D2"))

  screen = tester.press("\r")
  expect screen.contains("Points: 6") and not screen.contains("A LISTENER RINGS IN")
  tester
}

test "once a listener rings, the coming glimpse counts too, and I pay once" {
  var tester = Tester.with_the_glimpse_lost()
  expect viewer.squares_with(tester.aim("2", :poe, "A2"), "×").has(at("A2"))

  screen = tester.press("\r")
  expect screen.contains("impossible on 6'")
    and screen.contains("Orr at D2 on 6', and at G3 on 12'?")
  expect screen.contains("and lose 13 points") and screen.contains("Points: -7")
  expect has_ball(screen, :held(:orr, at("F3"))) or has_ball(screen, :held(:orr, at("G2")))

  later = tester.press(" 1w")
  expect later.contains("Your story holds") and later.contains("Points: -7")
  expect tester.app.game.objections.size == 1
}

test "nobody rings about a lost glimpse until it's due" {
  var tester = Tester.with_the_glimpse_lost()
  early = tester.press("1w")
  expect not early.contains("A LISTENER RINGS IN") and has_ball(early, :held(:orr, at("D2")))

  screen = tester.press("1w")
  expect screen.contains("impossible on 6'") and screen.contains("Points: -7")
  expect has_ball(screen, :held(:orr, at("G3")))
}

test "each objection is shown once, when it's raised" {
  var tester = Tester.new()
  expect tester.say("4", :lee, "G3").contains("impossible on 3'")
  _ = tester.press(" ")
  expect tester.say("2", :lee, "F2").contains("impossible on 6'")
  expect not tester.press(" 1w").contains("A LISTENER RINGS IN")
}

test "a listener on 90' is heard before the whistle, and Space then doesn't pause the replay" {
  var tester = Tester.in_match(0)
  expect tester.press("1w".repeat(29)).contains("Kay at B2 on 90'. That's this call!")

  screen = tester.say("3", :kay, "C2")
  expect screen.contains("impossible on 90'") and not screen.contains("FULL TIME")
  expect tester.press(each("", "\r\r")) == screen

  full_time = tester.press(" ")
  expect full_time.contains("FULL TIME") and full_time.contains("space pause")
  expect full_time.contains("-10 points, 0 of 6 glimpses spot on, 1 objection")
  expect full_time.contains("The crowd saw Kay at B2.") and not full_time.contains("holds")
}
