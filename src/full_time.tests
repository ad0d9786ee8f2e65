import ./helpers { at, goals_in }
import ./pitch { Ball, Player }
import ./reader
import ./reality
import ./tester { Tester }
import ./viewer

// Says each card as it's first aimed, until the whistle.
fn Tester.play_to_the_end(edit self) {
  while not @app.game.is_over() {
    beat = @app.game.beat()
    @app.choose(beat % 5)
    @app.announce()
    if @app.game.beat() == beat { @app.waffle() }
    if @app.screen is :objection(_) { @app.carry_on() }
  }
}

test "the whistle brings a rating and a replay, and then a new match" {
  var tester = Tester.new()
  tester.play_to_the_end()
  expect tester.press("1w").contains("Listener rating")
  expect tester.press("").contains("fits your words    0'  Rovers 0, Town 0")
  for _ in 0..30 {
    tester.session.advance(50ms)
    _ = tester.press("")
  }

  expect tester.press("").contains("3' Kay carries it from D2 to E2")
  expect tester.press("\x1b[D\x1b[D").contains("fits your words    0'")
  expect tester.press("\x1b[C".repeat(40) + "\t").contains("WHAT REALLY HAPPENED   90'")
  expect tester.press(" ").contains("WHAT REALLY HAPPENED    0'")
  expect tester.press("n").contains("Match 3") and tester.app.game.beat() == 0
}

test "the match after the last is match 0, and it starts without the rules" {
  var tester = Tester.in_match(4294967295)
  expect tester.press("1w".repeat(30)).contains("FULL TIME")

  screen = tester.press("n")
  expect screen.contains("Match 0 ") and screen.contains(" 0' of 90'    Points: 0")
  expect screen.contains("Pick a card")
}

test "the stars and the review go with the rating" {
  var tester = Tester.in_match(each(2, 7, 12))
  tester.play_to_the_end()
  tenths = tester.app.game.points() / 3
  screen = tester.press("")
  expect tenths > 10 and screen.contains(" {(F64(tenths) / 10.0).to_fixed(1)} out of 10")
  expect F64(screen.count("★")) == (F64(tenths) / 10.0).round()
  expect screen.count("★") + screen.count("☆") == 10
  expect screen.contains(verdict.review(tenths))
}

test "full time gives the result that I called and the real one, for no points" {
  (number, called, real) = each(
    (u32(35), "Rovers 0, Town 1", "Rovers 3, Town 1"),
    (u32(19), "Rovers 1, Town 1", "Rovers 1, Town 1"),
  )

  var tester = Tester.in_match(number)
  screen = tester.press("1w".repeat(30))
  expect screen.contains("You called it {called}. It really ended {real}.")
  expect screen.contains(" 0 points,")
  expect tester.press("\x1b[C".repeat(30)).contains("fits your words   90'  {called}")
}

test "a goal that I made up changes only what it has to of the replay" {
  var tester = Tester.in_match(120)
  screen = tester.press("5\r5\r" + "1w".repeat(28))
  expect screen.contains("You called it Rovers 1, Town 0. It really ended Rovers 0, Town 1.")
  expect screen.contains(" 17 points,")

  (told, real) = (tester.app.game.replay(), tester.app.game.real_match())
  changes: List<(Int, Ball)> = [
    (1, :held(:kay, at("E2"))),
    (2, :goal(:rovers)),
    (3, :held(:poe, at("D2"))),
    (8, :loose(at("C2"))),
  ]

  var expected = copy real
  for (beat, ball) in changes {
    expect told[beat] != real[beat]
    expected[beat].ball = ball
  }

  expected[3].places[Int(Player.poe)] = at("D2")
  expect told == expected and real[3].place_of(:poe) == at("E2")
}

// Lets some of the replay's ticks go by, and returns the text on the screen.
fn Tester.watch(edit self, ticks: Size) -> Text {
  for _ in 0..ticks {
    _ = @press("")
    @session.advance(50ms)
  }

  @press("")
}

test "the replay on screen fits my words, and Tab shows the real match" {
  set_time_limit(120s)
  var tester = Tester.in_match(each(2, 7, 12))
  tester.play_to_the_end()
  game = copy tester.app.game
  (told, real) = (game.replay(), game.real_match())
  var heard = copy game.glimpses
  for i, line in game.lines {
    if line is :standing(:card(call), _) { heard.extend(reader.meaning_of(call, i + 1).keys()) }
  }

  // Otherwise the two matches could be swapped unnoticed.
  expect not pitch.fits(real, heard)

  for beat in 0..=reality.last_beat {
    minute = "{3 * beat}'".pad_start(3)
    mine = tester.watch(10)
    expect mine.contains("fits your words   {minute}  {goals_in(told[..=beat])}")
    drawn = viewer.play_on(mine)
    expect drawn == viewer.facts_of(told[beat])
    expect heard.all(clue => clue.beat != beat or drawn.has(clue.fact))

    seen = game.glimpses.filter(glimpse => glimpse.beat == beat)
    expect viewer.squares_with(mine, "seen") == seen.filter_map(clue => field.square_of(clue.fact))

    other = tester.press("\t")
    expect other.contains("WHAT REALLY HAPPENED   {minute}  {goals_in(real[..=beat])}")
    expect viewer.play_on(other) == viewer.facts_of(real[beat])

    // The next beat moves on from this one.
    expect viewer.play_on(tester.press("\t\x1b[C")) == drawn
  }
}
