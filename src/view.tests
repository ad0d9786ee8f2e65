// What every screen shares, and the pages of rules. The booth's tests are in src/booth/.
import ./calls { score_check_thrill }
import ./game {
  danger_bonus, first_late_beat, hat_trick_bonus, max_flow_bonus, objection_cost, score_check_wait,
  spot_on_bonus, swap_cost,
}
import ./helpers { at }
import ./pitch
import ./score { Drama }
import ./tester { Tester, screen_after }
import ./viewer { stands_at }

test "the score is on screen while I choose, aim, hear a listener or read the rules" {
  var tester = Tester.in_match(120)
  expect stands_at(tester.press(""), "Rovers 0, Town 0", 0)
  _ = tester.say("5", :kay, "E2")
  for keys in ["5\r", "3", "?", "\r"] { expect tester.press(keys).contains("Rovers 1, Town 0") }

  var careless = Tester.new()
  expect stands_at(careless.say("4", :lee, "G3"), "Rovers 0, Town 0", -10)
}

test "the rules have the title above them until the first call, even if they're read again" {
  var tester = Tester.in_match(2)
  expect stands_at(tester.press("5?"), "COMMENTARY IN THICK FOG", 0)

  screen = tester.press("\x1b")
  expect screen.contains("Pick a card") and stands_at(screen, "Rovers 0, Town 0", 0)

  later = tester.press("1w?")
  expect later.contains("go on air") and stands_at(later, "Rovers 0, Town 0", 0)
}

test "a small window asks for more room, and takes no cards" (columns: u8, rows: u8) {
  var tester = Tester { ..Tester.new(), session: ui.Session.new((Int(columns), Int(rows))) }
  _ = tester.press("5\r")
  expect (tester.app.game.beat() == 1) == (columns >= 80 and rows >= 24)
}

test "a card stays aimed while the window is too small" {
  var tester = Tester.in_match(2)
  aimed = tester.aim("5", :kay, "C2")
  tester.session.resize((79, 24))
  expect tester.press("").contains("Please make the window at least 80 by 24.")
  _ = tester.press("\r")

  tester.session.resize((80, 24))
  expect tester.press("") == aimed and aimed.contains(" 0' of 90'")
  expect viewer.squares_with(aimed, "[") == [at("C2")]
  expect tester.app.screen is :aiming(aim) and aim.slot == 4
}

test "no run of keys breaks a screen" (choices: List<u8>) {
  var tester = Tester.new()
  _ = tester.press("")
  for choice in choices {
    events = tester.session.active_events()
    tester.session.send_event(events[choice % events.size])

    // Anything that doesn't fit is cut short with an ellipsis.
    expect not tester.press("").contains("…")
  }
}

// The keys that open the rules, and turn this many pages.
fn keys_to_page(turns: Size) -> Text { "?" + "\t".repeat(turns) }

test "each page of rules fits on one screen, and the match waits for it" {
  (turns, text) = each((0, play_rules), (1, score_rules), (2, card_rules))
  screen = screen_after(keys_to_page(turns))
  expect text.lines().all(line => screen.contains(line))
  expect screen_after("5\r{keys_to_page(turns)}1ws\r") == screen_after("5\r")
}

test "Tab goes round the pages of rules, and the arrows stop at the first and the last" {
  from = each(0..3)
  (key, ends) = each(("\t", [1, 2, 0]), ("\x1b[C", [1, 2, 2]), ("\x1b[D", [0, 0, 1]))
  expect screen_after(keys_to_page(from) + key) == screen_after(keys_to_page(ends[from]))
}

test "the first page of rules gives the numbers that the game uses" {
  page = play_rules.words().list().join(" ")
  expect page.contains("and {reality.last_beat} calls take you to the final whistle")
  expect page.contains("A kick goes up to {pitch.kick_range} steps")
  expect page.contains("runs {reality.delay} calls behind the play")
  expect page.contains("you have {reality.delay} calls to get your story")
  expect page.contains("and {objection_cost} points more")
  expect page.contains("+{danger_bonus} if it leaves the ball held in shooting range")
  expect page.contains("up to +{max_flow_bonus} for calls in a row")
  expect page.contains("that you saw it, for +{spot_on_bonus}.")
  expect page.contains("press d to swap it for the next. That costs {swap_cost} points")
}

test "the second page of rules gives the numbers that the game uses" {
  page = score_rules.words().list().join(" ")
  expect page.contains("+{Drama.equalizer.points} as an equalizer")
  expect page.contains("+{Drama.lead.points} if it takes the lead")
  expect page.contains("+{Drama.one_back.points} as one back")
  expect page.contains("doubles from {words.minute(first_late_beat)} on")
  expect page.contains("+{hat_trick_bonus} for a hat trick")
  expect page.contains("a call of thrill {score_check_thrill},")
  expect page.contains("come {words.minute(score_check_wait)} or more after kickoff")
}

// The words on the first three screens of rules, as Tab goes through them.
fn all_the_rules() -> Text {
  [0, 1, 2].map(turns => screen_after(keys_to_page(turns))).join(" ").words().list().join(" ")
}

test "the rules explain both marks, and that neither looks at the coming glimpse" {
  text = all_the_rules()
  expect text.contains("A ◆ means that the call fits")
    and text.contains("A × means that it doesn't")
  expect text.contains("Neither mark looks at the coming glimpse, even on its own minute.")
}

test "the rules say that spent cards come round again" {
  text = all_the_rules()
  expect text.contains("Each card that you play, discard or swap goes under the deck.")
  expect text.contains("with swaps, the earliest come round again")
  expect text.contains("a hand and {reality.last_beat} calls")
}
