// Swapping a card.
import ../tester { Tester }
import ../viewer { hand_on, stands_at }

// In match 120, Hoof has been swapped at the kickoff.
fn Tester.with_hoof_swapped() -> Tester {
  var tester = Tester.in_match(120)
  expect hand_on(tester.press("")) == "1 Tackle 2 Long ball 3 Hoof 4 Finish 5 Dribble"
  _ = tester.press("3d")
  tester
}

test "a swap changes one card for 2 points, takes no time, and leaves no card picked" {
  var tester = Tester.with_hoof_swapped()
  screen = tester.press("")
  expect hand_on(screen) == "1 Tackle 2 Long ball 3 Screamer 4 Finish 5 Dribble"
  expect tester.app.screen is :choosing and screen.contains("Pick a card")
  expect screen.contains(" 0' of 90'") and stands_at(screen, "Rovers 0, Town 0", -2)
}

test "d does nothing with no card picked, on the rules, to a listener or after the whistle" {
  (keys, shown) = each(
    ("", "Pick a card"),
    ("3d", "Pick a card"),
    ("s", "Too soon!"),
    ("3?", "go on air"),
    ("2hhhhhhkkj\r", "A LISTENER RINGS IN"),
    ("1w".repeat(30), "FULL TIME"),
  )

  var tester = Tester.in_match(120)
  screen = tester.press(keys)
  before = copy tester.app
  expect screen.contains(shown) and tester.press("d") == screen and tester.app == before
}

test "a second swap changes nothing, even if I put the card back and read the rules" {
  var tester = Tester.with_hoof_swapped()
  before = copy tester.app.game
  for detour in [["1"], ["\x1b", "?", "\r", "1"]] {
    for key in detour { expect not tester.press(key).contains("One swap") }

    screen = tester.press("d")
    expect screen.contains("One swap a call!") and stands_at(screen, "Rovers 0, Town 0", -2)
    expect hand_on(screen).starts_with("1 Tackle ") and tester.app.game == before
    expect tester.app.screen is :aiming(aim) and aim.slot == 0
  }
}

test "the swap is offered with its key and cost, just while a card is picked and I can swap it" {
  var tester = Tester.in_match(120)
  for (keys, is_offered) in [("", false), ("3", true), ("d", false), ("1", false), ("w1", true)] {
    expect tester.press(keys).contains("d swap -2") == is_offered
  }
}

test "only the later refusal is shown, and a swap clears it" {
  var tester = Tester.in_match(120)
  expect not tester.press("3sd").contains("Too soon!")
  for key in ["1s", "d", "s"] {
    screen = tester.press(key)
    expect screen.contains("One swap a call!") == (key == "d")
    expect screen.contains("Too soon!") == (key != "d")
  }
}

test "I can swap again after a call, and flow carries on through it" {
  var tester = Tester.with_hoof_swapped()
  _ = tester.press("1d")
  dribbled = tester.say("5", :kay, "E2")
  expect dribbled.contains("head up. +4") and stands_at(dribbled, "Rovers 0, Town 0", 2)
  expect hand_on(dribbled).ends_with("5 Finish")

  swapped = tester.press("1d")
  expect hand_on(swapped).starts_with("1 Intercept ") and stands_at(swapped, "Rovers 0, Town 0", 0)
  expect tester.press("3").contains("+13 (thrill 8 + flow 1 + the lead 4)")

  scored = tester.press("\r")
  expect scored.contains(" 6' of 90'") and stands_at(scored, "Rovers 1, Town 0", 13)
  expect hand_on(scored) == "1 Intercept 2 Long ball 3 Nutmeg 4 Finish 5 Finish"
}

test "a swap on a glimpse's last call can bring the card that's spot on" {
  var tester = Tester.in_match(24)
  expect hand_on(tester.press("2w2w2w")) == "1 Long ball 2 Hoof 3 Hoof 4 Tackle 5 Tackle"

  screen = tester.press("2d")
  expect hand_on(screen) == "1 Long ball 2 Dribble 3 Hoof 4 Tackle 5 Tackle"
  expect screen.contains("Kay with the ball at F2 on 12'. That's this call!")

  said = tester.say("2", :kay, "F2")
  expect said.contains(" +4") and said.contains("SPOT ON! +12")
  expect stands_at(said, "Rovers 0, Town 0", 14)
}

test "a swap brings neither a glimpse nor a score check any nearer" {
  var tester = Tester.in_match(19)
  expect hand_on(tester.press("1w1w1w")).starts_with("1 Long ball ")

  swapped = tester.press("1d")
  expect hand_on(swapped).starts_with("1 Pass ") and swapped.contains("2 calls to get there.")
  expect tester.press("s").contains("Too soon! You can give the score from 15'.")

  later = tester.press("1w")
  expect hand_on(later).starts_with("1 Nutmeg ") and later.contains("for a score check: +3")
  expect stands_at(later, "Rovers 0, Town 0", -2)
}

test "an objection neither counts a swap's cost nor gives it back" {
  var tester = Tester.with_a_doomed_goal()
  swapped = tester.press("1d")
  expect hand_on(swapped).starts_with("1 Finish ") and stands_at(swapped, "Rovers 1, Town 0", 15)

  screen = tester.press("1w1w")
  expect screen.contains("impossible on 6'") and screen.contains("and lose 23 points")
  expect stands_at(screen, "Rovers 0, Town 1", -8) and tester.press("1d") == screen
  expect stands_at(tester.press(" 1d"), "Rovers 0, Town 1", -10)
}

test "the whistle comes after a swap before every call, and a new match starts afresh" {
  var tester = Tester.new()
  screen = tester.press("1d1w".repeat(30))
  expect screen.contains("-60 points,") and screen.contains("0.0 out of 10")
  expect stands_at(tester.press("n1d"), "Rovers 0, Town 0", -2)
}

test "a card that was swapped at the kickoff comes round again" {
  var tester = Tester.in_match(120)
  expect hand_on(tester.press("")).contains("4 Finish")

  screen = tester.press("4d4w".repeat(15) + "4d")
  expect hand_on(screen).contains("4 Finish") and screen.contains("45' of 90'    Points: -32")
}
