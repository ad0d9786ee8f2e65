// The screen after the final whistle: the rating, with the replay running above it.
import extra/term_ui as ui
import extra/tui { Style }
import ./booth
import ./field { Field }
import ./game { Game }
import ./replay { Replay }
import ./score { Score }
import ./verdict
import ./words

pub fn show(game: Game, edit replay: Replay) {
  if ui.every("replay", 50ms) { replay.tick() }
  if ui.is_pressed(:char(' '), help: if replay.is_playing { "pause" } else { "play" }) {
    replay.play_or_pause()
  }

  if ui.is_pressed(:left, help: "back") { replay.step_back() }
  if ui.is_pressed(:right, help: "on") { replay.step_forward() }
  if ui.is_pressed(:tab, help: if replay.shows_real { "your match" } else { "real match" }) {
    replay.switch_match()
  }

  ui.canvas(height: :fixed(field.height), (edit frame) => {
    frame.put_frame(0, 0, clear_field(game, replay).frame)
  })

  caption(replay)
  booth.transcript(game, replay.beat)
  rating_panel(game)
}

fn clear_field(game: Game, replay: Replay) -> Field {
  var picture = Field.new(:clear)
  for glimpse in game.glimpses {
    if glimpse.beat == replay.beat { picture.tag_as_seen(glimpse.fact) }
  }

  scenes = replay.scenes()
  picture.add_play(scenes[max(replay.beat - 1, 0)], scenes[replay.beat], replay.percent())
  picture
}

fn caption(replay: Replay) {
  title = if replay.shows_real {
    "WHAT REALLY HAPPENED"
  } else {
    "REPLAY: a match that fits your words"
  }

  score = Score.after(replay.scenes()[..=replay.beat])
  ui.label(
    "{title}   {words.minute(replay.beat).pad_start(3)}  {score}",
    style: Style { bold: true },
    align: :center,
  )
}

fn rating_panel(game: Game) {
  rating = verdict.rating(game.points())
  full_stars = (rating + 5) / 10
  stars = "★ ".repeat(full_stars) + "☆ ".repeat(10 - full_stars)
  gold = Style { color: :yellow, bold: true }
  objections = game.objections.size.with_noun("objection", "objections")
  spot_on = "{game.spot_on_count()} of {game.glimpses.size} glimpses spot on"
  real_score = Score.after(game.real_match())
  ui.panel("FULL TIME", border_style: gold, () => {
    if game.due_glimpse() is some(glimpse) { booth.crowd_report(game, glimpse) }
    ui.label("You called it {game.score()}. It really ended {real_score}.", align: :center)
    ui.label(
      "Listener rating  {stars} {rating / 10}.{rating % 10} out of 10",
      style: gold,
      align: :center,
    )
    ui.label("\"{verdict.review(rating)}\"", style: Style { italic: true }, align: :center)
    ui.label(
      "{game.points().with_noun("point", "points")}, {spot_on}, {objections}",
      align: :center,
    )
  })
}
