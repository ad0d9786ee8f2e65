// The story's score, and what a goal earns.
import random
import ../game { Game }
import ../helpers { goals_in }
import ../pitch { Team }
import ../reality
import ../tester { Tester }
import ../viewer { stands_at }
import ../words

test "a goal in the fog counts from its minute, and only once if I call it too" {
  var tester = Tester.in_match(19)
  expect stands_at(tester.press("1w".repeat(4)), "Rovers 0, Town 0", 0)
  (keys, points) = each(("2\r", 24), ("1w", 0))
  expect stands_at(tester.press(keys), "Rovers 0, Town 1", points)
}

test "a goal that's taken back leaves the score, and keeps its words" {
  var tester = Tester.with_a_doomed_goal()
  expect tester.press("").contains("1-0! +13")

  screen = tester.press("1w1w")
  expect screen.contains("impossible on 6'") and screen.contains("and lose 23 points")
  expect stands_at(screen, "Rovers 0, Town 1", -6)
  expect screen.contains("1-0! taken back") and screen.count("1-0!") == 2
}

test "a goal that an objection takes off the score is chalked off" {
  var tester = Tester.with_a_doomed_goal()
  expect tester.press("1w1w").contains("Kay's goal for Rovers is chalked off.")
}

test "a goal from before the call that's named isn't chalked off" {
  var tester = Tester.in_match(120)
  _ = tester.press("5\r5\r")
  _ = tester.say("3", :orr, "D2")
  screen = tester.say("3", :kay, "A2")
  expect screen.contains("impossible on 12'") and screen.contains("Rovers 1, Town 0")
  expect not screen.contains("chalked off")
}

// In match 120, Kay has scored twice, and Orr has just kicked off.
fn Tester.with_kay_on_two() -> Tester {
  var tester = Tester.in_match(120)
  _ = tester.say("5", :kay, "E2")
  expect tester.press("5").contains("+13 (thrill 8 + flow 1 + the lead 4)")
  expect tester.press("\r").contains("1-0! +13")
  _ = tester.say("3", :orr, "D2")
  _ = tester.say("3", :kay, "F2")
  expect tester.press("4").contains("+11 (thrill 8 + flow 3)")
  expect tester.press("\r").contains("2-0! +11")
  expect stands_at(tester.say("3", :orr, "D2"), "Rovers 2, Town 0", 43)
  tester
}

test "a player's third goal earns a hat trick" {
  var tester = Tester.with_kay_on_two()
  _ = tester.say("1", :kay, "E2")
  _ = tester.say("4", :kay, "F2")
  expect tester.press("5").contains("+26 (thrill 8 + flow 3 + hat trick 15)")
  expect stands_at(tester.press("\r"), "Rovers 3, Town 0", 85)
}

test "the preview has room for a hat trick that's also spot on" {
  var tester = Tester.in_match(1667)
  _ = tester.say("3", :lee, "C1")
  _ = tester.say("4", :lee, "B1")
  _ = tester.press("1w")
  _ = tester.say("5", :orr, "B2")
  _ = tester.press("1\r")
  _ = tester.say("1", :kay, "D2")
  _ = tester.say("5", :orr, "A2")
  screen = tester.press("4\r" + "1w".repeat(15) + "2")
  preview = screen.lines().first_where(line => line.contains("(thrill")) else panic("no preview")
  expect preview.trim() == "+23 (thrill 8 + hat trick 15) and +12 spot on"
  expect preview.size + " + flow 3 + equalizer 16".size < 80
}

test "a goal from two behind is one back" {
  var tester = Tester.with_kay_on_two()
  _ = tester.say("2", :poe, "B2")
  expect tester.press("5").contains("+13 (thrill 8 + flow 3 + one back 2)")

  screen = tester.press("\r")
  expect screen.contains("2-1! +13") and stands_at(screen, "Rovers 2, Town 1", 65)
}

test "an equalizer's drama doubles from 78' on" {
  (waffles, drama, points) = each((22, 8, 26), (23, 16, 34))
  var tester = Tester.in_match(44)
  _ = tester.press("1w".repeat(waffles))
  _ = tester.say("3", :kay, "E2")
  _ = tester.say("2", :kay, "F2")
  expect tester.press("5").contains("+{10 + drama} (thrill 8 + flow 2 + equalizer {drama})")
  expect stands_at(tester.press("\r"), "Rovers 1, Town 1", points)
}

// The plain version of the score: who scored on each beat up to `latest`, called or seen.
fn story_goals(game: Game, latest: Size) -> Map<Int, Team> {
  var goals = Map<Int, Team>()
  for glimpse in game.glimpses {
    if glimpse.beat <= latest and glimpse.fact is :ball(:goal(team)) { goals[glimpse.beat] = team }
  }

  for i, line in game.lines[..latest] {
    if line is :standing(:card(call), _) and call.ball_after() is some(:goal(team)) {
      goals[i + 1] = team
    }
  }

  goals
}

// The score at `beat`, in both of the ways that it's said.
fn story_score(game: Game, beat: Size) -> (Text, Text) {
  goals = story_goals(game, beat)
  (rovers, town) =
    (goals.count((_, team) => team is :rovers), goals.count((_, team) => team is :town))
  ("Rovers {rovers}, Town {town}", "{rovers}-{town}")
}

// Scores if it can. Otherwise it mostly attacks, whatever the fog shows, or tries a score check.
fn Tester.play_for_goals(edit self, edit rng: random.Rng) -> Text {
  beat = @app.game.beat()
  shot = [0, 1, 2, 3, 4].first_where(slot => @app.game.calls(slot).any(call => call.is_goal()))
  expect not @press("{1 + (shot else rng.below(5))}").contains("…")
  screen = @press(if shot is none and rng.chance(0.3) { "s" } else { "\r" })
  if @app.game.beat() == beat { @press("w") } else { screen }
}

test "there's one score: on screen, in my words, in the replay and at full time" (deal: u32) {
  set_time_limit(120s)
  var rng = random.new(deal), tester = Tester.in_match(deal), said = List<Text>()
  for beat in 1..=reality.last_beat {
    had = story_goals(tester.app.game, beat - 1)
    screen = tester.play_for_goals(edit rng)
    left = story_goals(tester.app.game, beat)
    expect screen.contains(story_score(tester.app.game, beat).0) and not screen.contains("…")
    expect screen.contains("chalked off") == had.any((scored_at, _) => not left.has(scored_at))
    said.push(words.for_line(tester.app.game.lines[beat - 1], beat))
    _ = tester.press(" ")
  }

  game = copy tester.app.game
  told = game.replay()
  for i, line in game.lines {
    (score, tally) = story_score(game, i + 1)
    expect goals_in(told[..=i + 1]) == score and words.for_line(line, i + 1) == said[i]
    if line is not :standing(_, _) { continue }
    if said[i].contains("GOAL") { expect said[i].ends_with(" {tally}!") }
    if said[i].contains("joined us") { expect said[i].ends_with(" it's {score}.") }
  }

  expect tester.press("")
    .contains("You called it {goals_in(told)}. It really ended {goals_in(game.real_match())}.")
}
