// What every screen shares, and which one to show.
import extra/term_ui as ui
import extra/tui { Style }
import ./app { App, Page }
import ./booth
import ./field
import ./full_time
import ./reality
import ./words

const min_rows = 24
const play_rules: Str = embed "play_rules.txt"
const score_rules: Str = embed "score_rules.txt"
const card_rules: Str = embed "card_rules.txt"

pub fn show(edit app: App) {
  ui.with_size((columns, rows) => {
    if columns < field.width or rows < min_rows {
      ui.text("Please make the window at least {field.width} by {min_rows}.")
      return footer()
    }

    ui.column(height: :fill, padding: ((columns - field.width) / 2, 0), () => {
      header(app)
      match app.screen {
        :rules(page) => rules_page(edit app, page)
        :choosing | :aiming(_) | :objection(_) => booth.show(edit app)
        :whistle(_) => after_the_whistle(edit app)
      }

      footer()
    })
  })
}

// Tab goes round the pages, and the arrows stop at the first and the last.
fn rules_page(edit app: App, page: Page) {
  (text, tab_help) = match page {
    :play => (play_rules, "page 2: the score")
    :score => (score_rules, "page 3: the cards")
    :cards => (card_rules, "page 1")
  }

  ui.column(height: :fill, padding: (1, 0), () => ui.text(text))
  if ui.is_pressed(:enter, help: "go on air") or ui.is_pressed(:escape) { app.carry_on() }

  (previous, next) = (Page.all.get(Int(page) - 1), Page.all.get(Int(page) + 1))
  if ui.is_pressed(:tab, help: tab_help) { app.read_rules(next else :play) }
  if ui.is_pressed(:right) { app.read_rules(next else page) }
  if ui.is_pressed(:left) { app.read_rules(previous else page) }
}

fn after_the_whistle(edit app: App) {
  if edit app.replay() is some(replay) { full_time.show(app.game, edit replay) }
  if ui.is_pressed(:char('n'), help: "new match") { app = App.new(app.seed +% 1) }
}

fn header(app: App) {
  // There isn't room for both.
  headline = if app.is_on_air() { "{app.game.score()}" } else { "COMMENTARY IN THICK FOG" }
  ui.row(padding: (1, 0), style: Style { reverse: true, bold: true }, () => {
    ui.label("{headline}    Match {app.seed}")
    ui.spacer()
    ui.label(
      "{words.minute(app.game.beat())} of {words.minute(reality.last_beat)}    Points: {app.game.points()}"
    )
  })
}

fn footer() {
  if ui.is_pressed(:char('Q'), help: "quit") { ui.quit() }
  ui.key_help()
}
