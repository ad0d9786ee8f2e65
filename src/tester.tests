// Plays the game by its keys, with no terminal. src/viewer.tests reads what's then on the screen.
import extra/term_ui as ui
import extra/tui
import ./app { App }
import ./helpers { at }
import ./pitch { Player }
import ./view
import ./viewer { stands_at }

pub data Tester { app: App, session: ui.Session }

pub fn Tester.in_match(number: u32) -> Tester {
  Tester { app: App.new(number), session: ui.Session.new((80, 24)) }
}

// Match 2 deals Dribble, Pass, Pass, Run and Dribble. Its first glimpse is of Lee with the ball at
// E1 on 12'.
pub fn Tester.new() -> Tester { Tester.in_match(2) }

pub fn Tester.frame(edit self) -> tui.Frame {
  @session.render((edit provider) => with ui.View = edit provider { view.show(edit @app) })
}

// Returns the text on the screen after these keys are typed.
pub fn Tester.press(edit self, keys: Str) -> Text {
  @session.send_keys(keys)
  @frame().text()
}

// Picks a card by its key, and aims it with Tab and the arrows. Returns the text on the screen.
pub fn Tester.aim(edit self, key: Str, player: Player, target: Str) -> Text {
  _ = @press(key)
  for _ in Player.all {
    if @app.screen is :aiming(aim) and aim.player != player { _ = @press("\t") }
  }

  to_a1 = "hhhhhhkk"
  @press(to_a1 + "l".repeat(at(target).column) + "j".repeat(at(target).row))
}

pub fn Tester.say(edit self, key: Str, player: Player, target: Str) -> Text {
  _ = @aim(key, player, target)
  @press("\r")
}

pub fn screen_after(keys: Str) -> Text {
  var tester = Tester.new()
  tester.press(keys)
}

// In match 12, Lee has the ball at E1, with one call left to get to D1.
pub fn Tester.with_lee_due_at_d1() -> Tester {
  var tester = Tester.in_match(12)
  _ = tester.say("5", :lee, "C1")
  _ = tester.say("2", :kay, "C2")
  screen = tester.say("2", :lee, "E1")
  expect screen.contains("Lee at D1 on 12'. That's this call!") and screen.contains("Points: 13")
  tester
}

// In match 946, Orr has the ball at G3, and the field has Kay near enough to be there too.
pub fn Tester.with_kay_needed_elsewhere() -> Tester {
  var tester = Tester.in_match(946)
  _ = tester.say("1", :poe, "E2")
  _ = tester.say("5", :poe, "D1")
  _ = tester.press(" ")

  // Only Kay can have fetched this ball in time for the first glimpse, which leaves G3 too far.
  _ = tester.say("2", :kay, "A1")
  _ = tester.press("4w2w")
  _ = tester.say("2", :lee, "D2")
  _ = tester.say("3", :lee, "E2")
  screen = tester.say("2", :orr, "G3")
  expect screen.contains("Orr at F3 on 27'. That's this call!") and screen.contains("Points: 20")
  tester
}

// In match 690, Kay has scored on 6', which leaves no time for the goal that Town get on 12'.
pub fn Tester.with_a_doomed_goal() -> Tester {
  var tester = Tester.in_match(690)
  expect tester.say("1", :kay, "E2").contains("a goal for Town on 12'")
  expect stands_at(tester.press("4\r"), "Rovers 1, Town 0", 17)
  tester
}
