import random
import ./cards
import ./game {
  Game, danger_bonus, first_late_beat, hat_trick_bonus, max_flow_bonus, objection_cost,
  score_check_wait, spot_on_bonus, swap_cost,
}
import ./helpers { at }
import ./pitch { Ball, Player, Scene, Team }
import ./reader
import ./score { Drama }
import ./tester { Tester, screen_after }
import ./verdict
import ./viewer { stands_at }

// The words on the first three screens of rules, as Tab goes through them.
fn all_the_rules() -> Text {
  [0, 1, 2].map(turns => screen_after(keys_to_page(turns))).join(" ").words().list().join(" ")
}

test "the rules explain both marks, and that neither looks at the coming glimpse" {
  text = all_the_rules()
  expect text.contains("A ◆ means that the call fits")
    and text.contains("A × means that it doesn't")
  expect text.contains("Neither mark looks at the coming glimpse, even on its own minute.")
}

test "a small window asks for more room, and takes no cards" (columns: u8, rows: u8) {
  var tester = Tester { ..Tester.new(), session: ui.Session.new((Int(columns), Int(rows))) }
  _ = tester.press("5\r")
  expect (tester.app.game.beat() == 1) == (columns >= 80 and rows >= 24)
}

test "a card stays aimed while the window is too small" {
  var tester = Tester.in_match(2)
  aimed = tester.aim("5", :kay, "C2")
  tester.session.resize((79, 24))
  expect tester.press("").contains("Please make the window at least 80 by 24.")
  _ = tester.press("\r")

  tester.session.resize((80, 24))
  expect tester.press("") == aimed and aimed.contains(" 0' of 90'")
  expect viewer.squares_with(aimed, "[") == [at("C2")]
  expect tester.app.screen is :aiming(aim) and aim.slot == 4
}

// Says each card as it's first aimed, until the whistle.
fn Tester.play_to_the_end(edit self) {
  while not @app.game.is_over() {
    beat = @app.game.beat()
    @app.choose(beat % 5)
    @app.announce()
    if @app.game.beat() == beat { @app.waffle() }
    if @app.screen is :objection(_) { @app.carry_on() }
  }
}

test "the whistle brings a rating and a replay, and then a new match" {
  var tester = Tester.new()
  tester.play_to_the_end()
  expect tester.press("1w").contains("Listener rating")
  expect tester.press("").contains("fits your words    0'  Rovers 0, Town 0")
  for _ in 0..30 {
    tester.session.advance(50ms)
    _ = tester.press("")
  }

  expect tester.press("").contains("3' Kay carries it from D2 to E2")
  expect tester.press("\x1b[D\x1b[D").contains("fits your words    0'")
  expect tester.press("\x1b[C".repeat(40) + "\t").contains("WHAT REALLY HAPPENED   90'")
  expect tester.press(" ").contains("WHAT REALLY HAPPENED    0'")
  expect tester.press("n").contains("Match 3") and tester.app.game.beat() == 0
}

test "the match after the last is match 0, and it starts without the rules" {
  var tester = Tester.in_match(4294967295)
  expect tester.press("1w".repeat(30)).contains("FULL TIME")

  screen = tester.press("n")
  expect screen.contains("Match 0 ") and screen.contains(" 0' of 90'    Points: 0")
  expect screen.contains("Pick a card")
}

test "the stars and the review go with the rating" {
  var tester = Tester.in_match(each(2, 7, 12))
  tester.play_to_the_end()
  tenths = tester.app.game.points() / 3
  screen = tester.press("")
  expect tenths > 10 and screen.contains(" {(F64(tenths) / 10.0).to_fixed(1)} out of 10")
  expect F64(screen.count("★")) == (F64(tenths) / 10.0).round()
  expect screen.count("★") + screen.count("☆") == 10
  expect screen.contains(verdict.review(tenths))
}

// Lets some of the replay's ticks go by, and returns the text on the screen.
fn Tester.watch(edit self, ticks: Size) -> Text {
  for _ in 0..ticks {
    _ = @press("")
    @session.advance(50ms)
  }

  @press("")
}

fn goals_in(scenes: [Scene]) -> Text {
  rovers = scenes.count(scene => scene.ball is :goal(:rovers))
  town = scenes.count(scene => scene.ball is :goal(:town))
  "Rovers {rovers}, Town {town}"
}

test "the replay on screen fits my words, and Tab shows the real match" {
  set_time_limit(120s)
  var tester = Tester.in_match(each(2, 7, 12))
  tester.play_to_the_end()
  game = copy tester.app.game
  (told, real) = (game.replay(), game.real_match())
  var heard = copy game.glimpses
  for i, line in game.lines {
    if line is :standing(call, _) { heard.extend(reader.meaning_of(call, i + 1).keys()) }
  }

  // Otherwise the two matches could be swapped unnoticed.
  expect not pitch.fits(real, heard)

  for beat in 0..=reality.last_beat {
    minute = "{3 * beat}'".pad_start(3)
    mine = tester.watch(10)
    expect mine.contains("fits your words   {minute}  {goals_in(told[..=beat])}")
    drawn = viewer.play_on(mine)
    expect drawn == viewer.facts_of(told[beat])
    expect heard.all(clue => clue.beat != beat or drawn.has(clue.fact))

    seen = game.glimpses.filter(glimpse => glimpse.beat == beat)
    expect viewer.squares_with(mine, "seen") == seen.filter_map(clue => field.square_of(clue.fact))

    other = tester.press("\t")
    expect other.contains("WHAT REALLY HAPPENED   {minute}  {goals_in(real[..=beat])}")
    expect viewer.play_on(other) == viewer.facts_of(real[beat])

    // The next beat moves on from this one.
    expect viewer.play_on(tester.press("\t\x1b[C")) == drawn
  }
}

// The keys that open the rules, and turn this many pages.
fn keys_to_page(turns: Size) -> Text { "?" + "\t".repeat(turns) }

test "each page of rules fits on one screen, and the match waits for it" {
  (turns, text) = each((0, rules), (1, score_rules), (2, card_rules))
  screen = screen_after(keys_to_page(turns))
  expect text.lines().all(line => screen.contains(line))
  expect screen_after("5\r{keys_to_page(turns)}1ws\r") == screen_after("5\r")
}

test "Tab goes round the pages of rules, and the arrows stop at the first and the last" {
  from = each(0..3)
  (key, ends) = each(("\t", [1, 2, 0]), ("\x1b[C", [1, 2, 2]), ("\x1b[D", [0, 0, 1]))
  expect screen_after(keys_to_page(from) + key) == screen_after(keys_to_page(ends[from]))
}

test "the first page of rules gives the numbers that the game uses" {
  page = rules.words().list().join(" ")
  expect page.contains("and {reality.last_beat} calls take you to the final whistle")
  expect page.contains("A kick goes up to {pitch.kick_range} steps")
  expect page.contains("runs {reality.delay} calls behind the play")
  expect page.contains("you have {reality.delay} calls to get your story")
  expect page.contains("and {objection_cost} points more")
  expect page.contains("+{danger_bonus} if it leaves the ball held in shooting range")
  expect page.contains("up to +{max_flow_bonus} for calls in a row")
  expect page.contains("that you saw it, for +{spot_on_bonus}.")
  expect page.contains("press d to swap it for the next. That costs {swap_cost} points")
}

test "the second page of rules gives the numbers that the game uses" {
  page = score_rules.words().list().join(" ")
  expect page.contains("+{Drama.equalizer.points} as an equalizer")
  expect page.contains("+{Drama.lead.points} if it takes the lead")
  expect page.contains("+{Drama.one_back.points} as one back")
  expect page.contains("doubles from {words.minute(first_late_beat)} on")
  expect page.contains("+{hat_trick_bonus} for a hat trick")
  expect page.contains("a call of thrill {cards.Card.score_check.thrill},")
  expect page.contains("come {words.minute(score_check_wait)} or more after kickoff")
}

test "no run of keys breaks a screen" (choices: List<u8>) {
  var tester = Tester.new()
  _ = tester.press("")
  for choice in choices {
    events = tester.session.active_events()
    tester.session.send_event(events[choice % events.size])

    // Anything that doesn't fit is cut short with an ellipsis.
    expect not tester.press("").contains("…")
  }
}

test "the score is on screen while I choose, aim, hear a listener or read the rules" {
  var tester = Tester.in_match(120)
  expect stands_at(tester.press(""), "Rovers 0, Town 0", 0)
  _ = tester.say("5", :kay, "E2")
  for keys in ["5\r", "3", "?", "\r"] { expect tester.press(keys).contains("Rovers 1, Town 0") }

  var careless = Tester.new()
  expect stands_at(careless.say("4", :lee, "G3"), "Rovers 0, Town 0", -10)
}

test "the rules have the title above them until the first call, even if they're read again" {
  var tester = Tester.in_match(2)
  expect stands_at(tester.press("5?"), "COMMENTARY IN THICK FOG", 0)

  screen = tester.press("\x1b")
  expect screen.contains("Pick a card") and stands_at(screen, "Rovers 0, Town 0", 0)

  later = tester.press("1w?")
  expect later.contains("go on air") and stands_at(later, "Rovers 0, Town 0", 0)
}

test "a goal in the fog counts from its minute, and only once if I call it too" {
  var tester = Tester.in_match(19)
  expect stands_at(tester.press("1w".repeat(4)), "Rovers 0, Town 0", 0)
  (keys, points) = each(("2\r", 24), ("1w", 0))
  expect stands_at(tester.press(keys), "Rovers 0, Town 1", points)
}

test "a goal that's taken back leaves the score, and keeps its words" {
  var tester = Tester.with_a_doomed_goal()
  expect tester.press("").contains("1-0! +13")

  screen = tester.press("1w1w")
  expect screen.contains("impossible on 6'") and screen.contains("and lose 23 points")
  expect stands_at(screen, "Rovers 0, Town 1", -6)
  expect screen.contains("1-0! taken back") and screen.count("1-0!") == 2
}

test "a goal that an objection takes off the score is chalked off" {
  var tester = Tester.with_a_doomed_goal()
  expect tester.press("1w1w").contains("Kay's goal for Rovers is chalked off.")
}

test "a goal from before the call that's named isn't chalked off" {
  var tester = Tester.in_match(120)
  _ = tester.press("5\r5\r")
  _ = tester.say("3", :orr, "D2")
  screen = tester.say("3", :kay, "A2")
  expect screen.contains("impossible on 12'") and screen.contains("Rovers 1, Town 0")
  expect not screen.contains("chalked off")
}

// In match 120, Kay has scored twice, and Orr has just kicked off.
fn Tester.with_kay_on_two() -> Tester {
  var tester = Tester.in_match(120)
  _ = tester.say("5", :kay, "E2")
  expect tester.press("5").contains("+13 (thrill 8 + flow 1 + the lead 4)")
  expect tester.press("\r").contains("1-0! +13")
  _ = tester.say("3", :orr, "D2")
  _ = tester.say("3", :kay, "F2")
  expect tester.press("4").contains("+11 (thrill 8 + flow 3)")
  expect tester.press("\r").contains("2-0! +11")
  expect stands_at(tester.say("3", :orr, "D2"), "Rovers 2, Town 0", 43)
  tester
}

test "a player's third goal earns a hat trick" {
  var tester = Tester.with_kay_on_two()
  _ = tester.say("1", :kay, "E2")
  _ = tester.say("4", :kay, "F2")
  expect tester.press("5").contains("+26 (thrill 8 + flow 3 + hat trick 15)")
  expect stands_at(tester.press("\r"), "Rovers 3, Town 0", 85)
}

test "the preview has room for a hat trick that's also spot on" {
  var tester = Tester.in_match(1667)
  _ = tester.say("3", :lee, "C1")
  _ = tester.say("4", :lee, "B1")
  _ = tester.press("1w")
  _ = tester.say("5", :orr, "B2")
  _ = tester.press("1\r")
  _ = tester.say("1", :kay, "D2")
  _ = tester.say("5", :orr, "A2")
  screen = tester.press("4\r" + "1w".repeat(15) + "2")
  preview = screen.lines().first_where(line => line.contains("(thrill")) else panic("no preview")
  expect preview.trim() == "+23 (thrill 8 + hat trick 15) and +12 spot on"
  expect preview.size + " + flow 3 + equalizer 16".size < 80
}

test "a goal from two behind is one back" {
  var tester = Tester.with_kay_on_two()
  _ = tester.say("2", :poe, "B2")
  expect tester.press("5").contains("+13 (thrill 8 + flow 3 + one back 2)")

  screen = tester.press("\r")
  expect screen.contains("2-1! +13") and stands_at(screen, "Rovers 2, Town 1", 65)
}

test "an equalizer's drama doubles from 78' on" {
  (waffles, drama, points) = each((22, 8, 26), (23, 16, 34))
  var tester = Tester.in_match(44)
  _ = tester.press("1w".repeat(waffles))
  _ = tester.say("3", :kay, "E2")
  _ = tester.say("2", :kay, "F2")
  expect tester.press("5").contains("+{10 + drama} (thrill 8 + flow 2 + equalizer {drama})")
  expect stands_at(tester.press("\r"), "Rovers 1, Town 1", points)
}

test "full time gives the result that I called and the real one, for no points" {
  (number, called, real) = each(
    (u32(35), "Rovers 0, Town 1", "Rovers 3, Town 1"),
    (u32(19), "Rovers 1, Town 1", "Rovers 1, Town 1"),
  )

  var tester = Tester.in_match(number)
  screen = tester.press("1w".repeat(30))
  expect screen.contains("You called it {called}. It really ended {real}.")
  expect screen.contains(" 0 points,")
  expect tester.press("\x1b[C".repeat(30)).contains("fits your words   90'  {called}")
}

test "a goal that I made up changes only what it has to of the replay" {
  var tester = Tester.in_match(120)
  screen = tester.press("5\r5\r" + "1w".repeat(28))
  expect screen.contains("You called it Rovers 1, Town 0. It really ended Rovers 0, Town 1.")
  expect screen.contains(" 17 points,")

  (told, real) = (tester.app.game.replay(), tester.app.game.real_match())
  changes: List<(Int, Ball)> = [
    (1, :held(:kay, at("E2"))),
    (2, :goal(:rovers)),
    (3, :held(:poe, at("D2"))),
    (8, :loose(at("C2"))),
  ]

  var expected = copy real
  for (beat, ball) in changes {
    expect told[beat] != real[beat]
    expected[beat].ball = ball
  }

  expected[3].places[Int(Player.poe)] = at("D2")
  expect told == expected and real[3].place_of(:poe) == at("E2")
}

test "a score check that's too soon plays nothing, and says when it's allowed" {
  var tester = Tester.in_match(19)
  aiming = tester.press("1w1w1w1")
  before = copy tester.app.game
  expect tester.press("s").contains("Too soon! You can give the score from 15'.")
  expect tester.app.game == before and tester.app.screen is :aiming(_)
  expect tester.press("1") == aiming and not aiming.contains("score check")
}

test "a score check is offered with its points, and needs a card" {
  var tester = Tester.in_match(19)
  screen = tester.press("1w".repeat(4))
  expect screen.contains("for a score check: +3") and tester.press("s") == screen
  expect tester.press("1").contains("s score check +3")
}

test "a score check that misses a goal draws an objection, and can be made again at once" {
  var tester = Tester.in_match(19)
  screen = tester.press("1w".repeat(4) + "1s")
  expect screen.contains("impossible on 15'") and not screen.contains("chalked off")
  expect screen.contains("But the crowd saw a goal for Town on 15'!")
  expect screen.contains("15' If you've just joined us, it's Rovers 0, Town 0. taken back")
  expect stands_at(screen, "Rovers 0, Town 1", -10)

  again = tester.press(" 1s")
  expect again.contains("18' If you've just joined us, it's Rovers 0, Town 1. +3")
  expect stands_at(again, "Rovers 0, Town 1", -7)
}

test "a goal that I call starts the wait for a score check again, unlike one that I see" {
  var tester = Tester.in_match(19)
  expect stands_at(tester.press("1w".repeat(5)), "Rovers 0, Town 1", 0)
  expect stands_at(tester.press("1s"), "Rovers 0, Town 1", 3)
  expect stands_at(tester.say("3", :kay, "E2"), "Rovers 0, Town 1", 7)
  expect tester.press("2").contains("+18 (thrill 8 + flow 2 + equalizer 8)")

  screen = tester.press("\r")
  expect screen.contains("1-1! +18") and stands_at(screen, "Rovers 1, Town 1", 25)
  expect tester.press(each("s", "1s")).contains("Too soon! You can give the score from 39'.")
}

test "the last minute for a score check is 90'" {
  (waffles, answer) = each((24, "from 90'."), (25, "none is left."))
  var tester = Tester.in_match(35)
  screen = tester.press("1w".repeat(waffles) + "1s1s")
  expect screen.contains("Too soon!") and screen.contains(answer)
}

test "every key's help fits beside the score check's" {
  var tester = Tester.new()
  footer = tester.press("1w".repeat(4) + "4").lines()[23]
  expect footer
    == "enter say  tab who  w waffle  d swap -2  s score check +3  ? rules  shift+q quit"
}

// The plain version of the score: who scored on each beat up to `latest`, called or seen.
fn story_goals(game: Game, latest: Size) -> Map<Int, Team> {
  var goals = Map<Int, Team>()
  for glimpse in game.glimpses {
    if glimpse.beat <= latest and glimpse.fact is :ball(:goal(team)) { goals[glimpse.beat] = team }
  }

  for i, line in game.lines[..latest] {
    if line is :standing(call, _) and call.ball_after() is some(:goal(team)) { goals[i + 1] = team }
  }

  goals
}

// The score at `beat`, in both of the ways that it's said.
fn story_score(game: Game, beat: Size) -> (Text, Text) {
  goals = story_goals(game, beat)
  (rovers, town) =
    (goals.count((_, team) => team is :rovers), goals.count((_, team) => team is :town))
  ("Rovers {rovers}, Town {town}", "{rovers}-{town}")
}

// Scores if it can. Otherwise it mostly attacks, whatever the fog shows, or tries a score check.
fn Tester.play_for_goals(edit self, edit rng: random.Rng) -> Text {
  beat = @app.game.beat()
  shot = [0, 1, 2, 3, 4].first_where(slot => @app.game.calls(slot).any(call => call.is_goal()))
  expect not @press("{1 + (shot else rng.below(5))}").contains("…")
  screen = @press(if shot is none and rng.chance(0.3) { "s" } else { "\r" })
  if @app.game.beat() == beat { @press("w") } else { screen }
}

test "there's one score: on screen, in my words, in the replay and at full time" (deal: u32) {
  set_time_limit(120s)
  var rng = random.new(deal), tester = Tester.in_match(deal), said = List<Text>()
  for beat in 1..=reality.last_beat {
    had = story_goals(tester.app.game, beat - 1)
    screen = tester.play_for_goals(edit rng)
    left = story_goals(tester.app.game, beat)
    expect screen.contains(story_score(tester.app.game, beat).0) and not screen.contains("…")
    expect screen.contains("chalked off") == had.any((scored_at, _) => not left.has(scored_at))
    said.push(words.for_line(tester.app.game.lines[beat - 1], beat))
    _ = tester.press(" ")
  }

  game = copy tester.app.game
  told = game.replay()
  for i, line in game.lines {
    (score, tally) = story_score(game, i + 1)
    expect goals_in(told[..=i + 1]) == score and words.for_line(line, i + 1) == said[i]
    if line is not :standing(_, _) { continue }
    if said[i].contains("GOAL") { expect said[i].ends_with(" {tally}!") }
    if said[i].contains("joined us") { expect said[i].ends_with(" it's {score}.") }
  }

  expect tester.press("")
    .contains("You called it {goals_in(told)}. It really ended {goals_in(game.real_match())}.")
}

test "the rules say that spent cards come round again" {
  text = all_the_rules()
  expect text.contains("Each card that you play, discard or swap goes under the deck.")
  expect text.contains("with swaps, the earliest come round again")
  expect text.contains("a hand and {reality.last_beat} calls")
}
