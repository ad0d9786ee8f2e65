// Picking a card, aiming it and saying it.
import ../helpers { at }
import ../tester { Tester, screen_after }
import ../viewer { stands_at }

test "a card is aimed, previewed and said" {
  expect screen_after("5").contains("Say: Kay carries it from D2 to E2")
  expect screen_after("5").contains("+4 (thrill 2 + danger 2)")
  expect screen_after("5h\x1b[A\r").contains("3' Kay carries it from D2 to D1, head up. +2")
}

test "the arrows and h, j, k and l move the aim a square" {
  (keys, target) = each(
    (["\x1b[D", "h"], "B2"),
    (["\x1b[C", "l"], "D2"),
    (["\x1b[A", "k"], "C1"),
    (["\x1b[B", "j"], "C3"),
  )

  var tester = Tester.new()
  _ = tester.aim("4", :lee, "C2")
  expect viewer.squares_with(tester.press(keys[each(0, 1)]), "[") == [at(target)]
}

test "Escape puts a card back, and takes no time" {
  var tester = Tester.new()
  _ = tester.press("5\x1b")
  expect tester.press("") == screen_after("")
}

test "a card that's played as Collect shows Collect's thrill" {
  var tester = Tester.with_lee_due_at_d1()
  screen = tester.say("1", :lee, "D1")
  expect screen.contains("as Collect") and screen.count(" thrill 1 ") == 5
}

test "the face of a Run says nothing about the ball" {
  expect screen_after("").contains("4 Run") and not screen_after("").contains("ball")
}

test "the transcript gives the points that each call earned" {
  expect screen_after("5\r").contains("Kay carries it from D2 to E2, head up. +4")
}

test "nothing is said with no card, or at a square that the card can't reach" {
  expect screen_after(each("\rw", "5llllll\r")).contains(" 0' of 90'")
  expect screen_after("5llllll").contains("can't go to G2")
}

test "a card that has no call says what it needs, and can only be discarded" {
  var tester = Tester.in_match(120)
  screen = tester.press("4")
  expect screen.contains("This card needs the ball 1-2 from net. Pick another, or waffle.")
  expect viewer.squares_with(screen, each("◆", "×")).is_empty()
  expect viewer.squares_with(screen, "[") == [at("D2")] and not screen.lines()[23].contains("tab")
  expect tester.app.screen is :aiming(aim) and aim.player is none
  expect tester.press("\t") == screen and tester.press("\r") == screen
  expect tester.press("w").contains(" 3' of 90'    Points: 0")
}

test "the preview lists danger before flow, and the call earns their sum" {
  var tester = Tester.in_match(2)
  _ = tester.say("5", :kay, "E2")
  expect tester.aim("1", :kay, "F2").contains("+5 (thrill 2 + danger 2 + flow 1)")
  expect stands_at(tester.press("\r"), "Rovers 0, Town 0", 9)
}

test "Tab names another player, and a call that's out of reach has a warning" {
  expect screen_after("4\t") != screen_after("4") and screen_after("4\t\t\t") == screen_after("4")
  expect screen_after("2ll").contains("Too far! Lee was at C1 on 0'")
}
