// The screen during the match: the field, the commentary so far, and the hand.
import extra/term_ui as ui
import extra/tui { Run, Style }
import ./app { Aim, App }
import ./cards { CardCall }
import ./field { Field }
import ./game {
  Game, Objection, Slot, danger_bonus, hand_size, hat_trick_bonus, spot_on_bonus, swap_cost,
}
import ./pitch { Clue, Player }
import ./reality
import ./words

const muted = Style { dim: true }
const good = Style { color: :green, bold: true }
const bad = Style { color: :red, bold: true }
const caution = Style { color: :yellow }
const chosen = Style { color: :cyan, bold: true }

pub fn show(edit app: App) {
  _ = ui.every("fog", 250ms)
  ui.canvas(height: :fixed(field.height), (edit frame) => {
    frame.put_frame(0, 0, foggy_field(app, ui.elapsed()).frame)
  })

  fog_report(app.game)
  transcript(app.game, app.game.beat())
  if app.screen is :objection(objection) { return objection_panel(edit app, objection) }

  match app.refusal {
    some(:too_soon) => too_soon(app.game)
    some(:second_swap) => ui.label(" One swap a call!", style: bad)
    none => {}
  }

  if app.screen is :aiming(_) and app.game.coming_glimpse() is not none {
    ui.label(" ◆ fits your story so far. Reaching the glimpse is up to you.", style: caution)
  }

  ui.column(height: :fixed(2), padding: (1, 0), () => prompt(app))
  ui.row(() => {
    for slot in 0..hand_size { card(app, slot) }
  })

  for slot in 0..hand_size {
    if ui.is_pressed(:char(Char(u8(slot) + '1'))) { app.choose(slot) }
  }

  if app.screen is :aiming(aim) { aiming_keys(edit app, aim) }
  if ui.is_pressed(:char('s'), help: score_check_help(app)) { app.check_score() }
  if ui.is_pressed(:char('?'), help: "rules") { app.read_rules(:play) }
}

// Their help has to fit on one row of 80, with the score check's and the others.
fn aiming_keys(edit app: App, aim: Aim) {
  if ui.is_pressed(:left) or ui.is_pressed(:char('h')) { app.move_aim(-1, 0) }
  if ui.is_pressed(:right) or ui.is_pressed(:char('l')) { app.move_aim(1, 0) }
  if ui.is_pressed(:up) or ui.is_pressed(:char('k')) { app.move_aim(0, -1) }
  if ui.is_pressed(:down) or ui.is_pressed(:char('j')) { app.move_aim(0, 1) }
  if ui.is_pressed(:enter, help: "say") { app.announce() }
  if app.players_for(aim.slot).size > 1 and ui.is_pressed(:tab, help: "who") { app.next_player() }

  if ui.is_pressed(:char('w'), help: "waffle") { app.waffle() }

  swap_help = if app.game.can_swap() { "swap -{swap_cost}" } else { "" }
  if ui.is_pressed(:char('d'), help: swap_help) { app.swap() }
  if ui.is_pressed(:escape) { app.carry_on() }
}

// With no card picked, the prompt offers it instead.
fn score_check_help(app: App) -> Text {
  if app.screen is not :aiming(_) or not app.game.can_check_score() { return "" }
  "score check +{app.game.points_for(app.game.score_check())}"
}

fn foggy_field(app: App, drift: Duration) -> Field {
  glimpse = app.game.coming_glimpse()
  gap = if glimpse is some(clue) { field.square_of(clue.fact) } else { none }
  var picture = Field.new(:fog(drift, gap))
  for player in Player.all {
    seen = app.game.last_seen(player)
    picture.add_player(player, seen.square, app.game.beat() - seen.beat)
  }

  picture.add_ball(app.game.ball)
  if glimpse is some(clue) { picture.add_glimpse(clue.fact) }
  if app.screen is :aiming(aim) {
    for call in app.game.calls(aim.slot) {
      if call.player == aim.player { picture.add_target(call.target, app.game.fits_story(call)) }
    }

    picture.add_cursor(aim.target)
  }

  picture
}

fn fog_report(game: Game) {
  if game.coming_glimpse() is some(glimpse) {
    calls = glimpse.beat - game.beat()
    time_left = if calls == 1 { "That's this call!" } else { "{calls} calls to get there." }
    sight = "{words.for_fact(glimpse.fact)} on {words.minute(glimpse.beat)}"
    ui.label(" THE FOG PARTS: {sight}. {time_left} ", style: field.glimpse_style, align: :center)
  } else if game.due_glimpse() is some(glimpse) {
    crowd_report(game, glimpse)
  } else {
    ui.label("You can't see a thing. The field shows your story.", style: muted, align: :center)
  }
}

// How the story did against the glimpse that it has just reached.
pub fn crowd_report(game: Game, glimpse: Clue) {
  sight = "The crowd saw {words.for_fact(glimpse.fact)}"
  if game.is_spot_on(glimpse) {
    ui.label("{sight}, just as you said. SPOT ON! +{spot_on_bonus}", style: good, align: :center)
  } else if game.new_objection() is not none {
    ui.label("{sight}.", style: bad, align: :center)
  } else {
    ui.label("{sight}. Your story holds.", style: good, align: :center)
  }
}

// The last lines up to `latest`, as many as there's room for.
pub fn transcript(game: Game, latest: Size) {
  ui.with_size((_, rows) => {
    for beat in max(latest - rows, 0) + 1..=latest { transcript_line(game, beat) }
  })
}

fn transcript_line(game: Game, beat: Size) {
  line = game.lines[beat - 1]
  (style, note) = match line {
    :waffle => (Style { dim: true, italic: true }, Run { text: "" })
    :standing(_, points) => (Style {}, Run { text: " +{points}", style: good })
    :withdrawn(_) => (Style { dim: true, strike: true }, Run { text: " taken back", style: bad })
  }

  time = Run { text: "{words.minute(beat).pad_start(4)} ", style: muted }
  ui.styled_text([time, Run { text: words.for_line(line, beat), style }, note], wraps: false)
}

fn prompt(app: App) {
  :aiming(aim) = app.screen else return invitation(app.game)
  if app.call_for(aim) is some(call) {
    ui.label("Say: {words.for_card_call(call, app.game.beat() + 1)}", style: chosen)
    if app.game.fits_story(call) { points_preview(app.game, call) } else { warning(app.game, call) }
  } else if app.game.calls(aim.slot).is_empty() {
    ui.label("This card needs the ball {app.game.hand[aim.slot].hint}. Pick another, or waffle.")
  } else {
    ui.label("This card can't go to {aim.target}. Aim at a ◆ with the arrows.")
  }
}

fn invitation(game: Game) {
  ui.label("Pick a card with 1 to {hand_size}, and aim it with the arrows.", style: chosen)
  if game.can_check_score() {
    points = game.points_for(game.score_check())
    ui.label("Or pick any card and press s, for a score check: +{points}", style: good)
  }
}

fn too_soon(game: Game) {
  first = game.first_check_beat()
  if first > reality.last_beat {
    ui.label(" Too soon! The score needs a later minute, and none is left.", style: bad)
  } else {
    ui.label(" Too soon! You can give the score from {words.minute(first)}.", style: bad)
  }
}

fn points_preview(game: Game, call: CardCall) {
  sum = game.earnings_for(:card(call)).map(part => "{part.title} {part.points}").join(" + ")
  var runs: List<Run> = [
    Run { text: "     +{game.points_for(:card(call))} ", style: good },
    Run { text: "({sum})", style: muted },
  ]
  if game.would_be_spot_on(call) {
    // A hat trick leaves little room in the row.
    reason = if game.is_hat_trick(call) { "spot on" } else { "for being spot on" }
    runs.push(Run { text: " and +{spot_on_bonus} {reason}", style: good })
  }

  ui.styled_text(runs, wraps: false)
}

fn warning(game: Game, call: CardCall) {
  if game.player_has_time(call) {
    ui.label(
      "     Impossible! That doesn't fit what you've said and the crowd has seen.",
      style: bad,
    )
  } else {
    seen = words.for_sighting(game.last_seen(call.player))
    ui.label(
      "     Too far! {call.player.title} was at {seen}, and takes one step a call.",
      style: bad,
    )
  }
}

fn card(app: App, slot: Slot) {
  face = app.game.hand[slot]
  played = face.played_on(app.game.ball)
  is_chosen = app.screen is :aiming(aim) and aim.slot == slot
  is_playable = app.game.calls(slot).any(call => app.game.fits_story(call))
  style = if is_chosen { chosen } else { Style { dim: not is_playable } }
  ui.panel("{slot + 1} {face.title}", width: :fill, border_style: style, () => {
    ui.label(
      if played == face { face.hint } else { "as {played.title}" },
      style: style,
      align: :center,
    )
    ui.label(
      " thrill {played.thrill} ",
      style: Style { ..style, reverse: is_chosen },
      align: :center,
    )
  })
}

fn objection_panel(edit app: App, objection: Objection) {
  ui.panel("A LISTENER RINGS IN", padding: (1, 0), border_style: bad, () => {
    ui.label(
      "Your story became impossible on {words.minute(objection.culprit_beat)}, when you said:"
    )
    ui.label("  {words.for_call(objection.culprit, objection.culprit_beat)}", style: Style {
      bold: true,
    })

    ui.label("\"{words.for_objection(objection)}\"", style: bad)
    ui.label(
      "You take back that and all that you've claimed since, and lose {objection.cost} points."
    )
    for goal in objection.chalked_off {
      ui.label(
        "{goal.player.title}'s goal for {goal.player.team.title} is chalked off.",
        style: bad,
      )
    }
  })

  // No other key in the match is Space, so one that's pressed twice can't dismiss the listener.
  if ui.is_pressed(:char(' '), help: "apologize") { app.carry_on() }
}
