// What every screen shares, and which one to show.
import extra/term_ui as ui
import extra/tui { Style }
import ./app { App }
import ./booth
import ./field
import ./full_time
import ./reality
import ./words

const min_rows = 24
const rules: Str = embed "rules.txt"
const score_rules: Str = embed "score_rules.txt"

pub fn show(edit app: App) {
  ui.with_size((columns, rows) => {
    if columns < field.width or rows < min_rows {
      ui.text("Please make the window at least {field.width} by {min_rows}.")
      return footer()
    }

    ui.column(height: :fill, padding: ((columns - field.width) / 2, 0), () => {
      header(app)
      match app.screen {
        :rules | :score_rules => rules_page(edit app)
        :choosing | :aiming(_) | :objection(_) => booth.show(edit app)
        :whistle(_) => after_the_whistle(edit app)
      }

      footer()
    })
  })
}

fn rules_page(edit app: App) {
  is_first = app.screen is :rules
  page = if is_first { rules } else { score_rules }
  ui.column(height: :fill, padding: (1, 0), () => ui.text(page))
  if ui.is_pressed(:enter, help: "go on air") or ui.is_pressed(:escape) { app.carry_on() }

  help = if is_first { "page 2: the score" } else { "page 1" }
  if ui.is_pressed(:tab, help: help) or ui.is_pressed(if is_first { :right } else { :left }) {
    app.screen = if is_first { :score_rules } else { :rules }
  }
}

fn after_the_whistle(edit app: App) {
  if edit app.screen is :whistle(replay) { full_time.show(app.game, edit replay) }
  if ui.is_pressed(:char('n'), help: "new match") { app = App.new(app.seed +% 1) }
}

fn header(app: App) {
  // There isn't room for both.
  headline = if app.is_on_air() { "{app.game.score()}" } else { "COMMENTARY IN THICK FOG" }
  ui.row(padding: (1, 0), style: Style { reverse: true, bold: true }, () => {
    ui.label("{headline}    Match {app.seed}")
    ui.spacer()
    ui.label(
      "{words.minute(app.game.beat())} of {words.minute(reality.last_beat)}    Points: {app.game.points()}"
    )
  })
}

fn footer() {
  if ui.is_pressed(:char('Q'), help: "quit") { ui.quit() }
  ui.key_help()
}
