// Giving the score with s.
import ../tester { Tester }
import ../viewer { stands_at }

test "a score check that's too soon plays nothing, and says when it's allowed" {
  var tester = Tester.in_match(19)
  aiming = tester.press("1w1w1w1")
  before = copy tester.app.game
  expect tester.press("s").contains("Too soon! You can give the score from 15'.")
  expect tester.app.game == before and tester.app.screen is :aiming(_)
  expect tester.press("1") == aiming and not aiming.contains("score check")
}

test "a score check is offered with its points, and needs a card" {
  var tester = Tester.in_match(19)
  screen = tester.press("1w".repeat(4))
  expect screen.contains("for a score check: +3") and tester.press("s") == screen
  expect tester.press("1").contains("s score check +3")
}

test "a score check that misses a goal draws an objection, and can be made again at once" {
  var tester = Tester.in_match(19)
  screen = tester.press("1w".repeat(4) + "1s")
  expect screen.contains("impossible on 15'") and not screen.contains("chalked off")
  expect screen.contains("But the crowd saw a goal for Town on 15'!")
  expect screen.contains("15' If you've just joined us, it's Rovers 0, Town 0. taken back")
  expect stands_at(screen, "Rovers 0, Town 1", -10)

  again = tester.press(" 1s")
  expect again.contains("18' If you've just joined us, it's Rovers 0, Town 1. +3")
  expect stands_at(again, "Rovers 0, Town 1", -7)
}

test "a goal that I call starts the wait for a score check again, unlike one that I see" {
  var tester = Tester.in_match(19)
  expect stands_at(tester.press("1w".repeat(5)), "Rovers 0, Town 1", 0)
  expect stands_at(tester.press("1s"), "Rovers 0, Town 1", 3)
  expect stands_at(tester.say("3", :kay, "E2"), "Rovers 0, Town 1", 7)
  expect tester.press("2").contains("+18 (thrill 8 + flow 2 + equalizer 8)")

  screen = tester.press("\r")
  expect screen.contains("1-1! +18") and stands_at(screen, "Rovers 1, Town 1", 25)
  expect tester.press(each("s", "1s")).contains("Too soon! You can give the score from 39'.")
}

test "the last minute for a score check is 90'" {
  (waffles, answer) = each((24, "from 90'."), (25, "none is left."))
  var tester = Tester.in_match(35)
  screen = tester.press("1w".repeat(waffles) + "1s1s")
  expect screen.contains("Too soon!") and screen.contains(answer)
}

test "every key's help fits beside the score check's" {
  var tester = Tester.new()
  footer = tester.press("1w".repeat(4) + "4").lines()[23]
  expect footer
    == "enter say  tab who  w waffle  d swap -2  s score check +3  ? rules  shift+q quit"
}
