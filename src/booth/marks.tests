// The ◆ and × marks, with the warnings, the dimming and the reminder that go with them.
import random
import ../cards { CardCall }
import ../game { Game, Slot }
import ../helpers { at }
import ../solver
import ../tester { Tester }
import ../viewer

test "the field marks a card's targets for the named player, and where it's aimed" {
  var tester = Tester.new()
  screen = tester.aim("4", :lee, "B2")
  expect viewer.squares_with(screen, "◆") == ["B1", "C1", "C2", "D1"].map(name => at(name))
  expect viewer.squares_with(screen, "×").size == 21 - 4
  expect viewer.squares_with(screen, each("[", "]")) == [at("B2")]
}

test "a call that isn't too far but can't stand has a × and a warning, and no points or bonus" {
  var tester = Tester.with_kay_needed_elsewhere()
  preview = tester.aim("5", :kay, "F3")
  expect preview.contains("Orr nutmegs Kay at G3 and is away to F3!")
  expect viewer.squares_with(preview, "×").has(at("F3"))
  expect preview.contains("Impossible!") and not preview.contains("Too far!")
  expect not preview.contains("(thrill") and not preview.contains("spot on")
  expect tester.press("\r").contains("impossible on 27'") and tester.app.game.spot_on_count() == 0
  expect tester.app.game.points() == 10
}

// The plain version of a ◆: a search from the kickoff, which leaves out the coming glimpse.
fn deserves_diamond(game: Game, call: CardCall) -> Bool {
  var clues = game.glimpses.filter(glimpse => glimpse.beat <= game.beat())
  for i, line in game.lines {
    if line is :standing(said, _) { clues.append(said.clues(i + 1)) }
  }

  solver.is_possible(clues + call.clues(game.beat() + 1), game.beat() + 1)
}

// For each card in the hand, whether it's drawn dim.
fn Tester.dimmed_cards(edit self) -> List<Bool> {
  runs = @frame().runs().flat_map(row => row)
  runs.flat_map(run => List.filled(run.text.count(" thrill "), run.style.dim))
}

fn Tester.check_marks(edit self, slot: Slot) {
  before = copy @app.game
  calls = before.calls(slot)
  fitting = calls.filter(call => deserves_diamond(before, call))
  expect @dimmed_cards()[slot] == fitting.is_empty()
  expect @press("{slot + 1}").contains("(thrill") == not fitting.is_empty()
  for call in calls {
    screen = @aim("{slot + 1}", call.player, "{call.target}")
    expect viewer.rows_of(screen, call.target)[1]
      .contains(if fitting.has(call) { "◆" } else { "×" })
    expect screen.contains("(thrill") == fitting.has(call)
    expect screen.contains("Too far!") == not before.player_has_time(call)
    expect screen.contains("Impossible!")
      == (before.player_has_time(call) and not fitting.has(call))
  }
}

test "a card's marks, previews, first aim and dimming go by what fits my story" (deal: u32) {
  set_time_limit(120s)
  var rng = random.new(deal), tester = Tester.in_match(deal)
  for _ in 0..rng.below(7) { _ = tester.press("{1 + rng.below(5)}\rw ") }
  tester.check_marks(rng.below(5))
}

test "every card's marks allow for a player whom the ball needed elsewhere" {
  var tester = Tester.with_kay_needed_elsewhere()
  tester.check_marks(each(0..5))
}

const reminder = "◆ fits your story so far. Reaching the glimpse is up to you."

test "a card that's picked while a glimpse is coming says what a ◆ leaves to me" {
  var tester = Tester.in_match(19)
  expect not tester.press("1").contains("Reaching the glimpse")
  expect not tester.press("w1w1w1w").contains("Reaching the glimpse")

  screen = tester.press("1")
  expect screen.contains(reminder) and screen.contains("+4 (thrill")
  expect viewer.squares_with(screen, "◆").has(at("A2"))

  astray = tester.press("hhhhhhkk")
  expect astray.contains(reminder) and astray.contains("can't go to A1")
}

test "the reminder about a ◆ leaves room for a refusal" {
  var tester = Tester.in_match(19)
  screen = tester.press("1w".repeat(4) + "2d1d")
  expect screen.contains(reminder) and screen.contains("One swap a call!")
  expect not screen.contains("…")
}

test "the reminder is there just while a card is picked and a glimpse is coming" (deal: u32) {
  set_time_limit(120s)
  var rng = random.new(deal), tester = Tester.in_match(deal)
  keys = "12345hjkl\t\r\r wwsd?\x1b".char_list()
  for _ in 0..50 {
    screen = tester.press("{keys[rng.below(keys.size)]}")
    is_picked = tester.app.screen is :aiming(_)
    is_due = is_picked and screen.contains("THE FOG PARTS: ")
    expect screen.contains(reminder) == is_due and screen.contains("Reaching the") == is_due
    expect not screen.contains("…")
  }
}
