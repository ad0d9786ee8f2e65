// Draws the field: the grass, the fog over it, and whatever stands on it.
import extra/tui { Color, Frame, Style }
import ./pitch { Ball, Fact, Player, Scene, Square, Team, column_count, row_count }

// Each square has Rovers on its top row, Town on its bottom row and any marks between them.
const square_width = 10
const square_height = 3
const player_width = 5

const left = 5
const top = 1
const right = left + column_count * square_width
const bottom = top + row_count * square_height

pub const width = right + left
pub const height = bottom + 1

pub const glimpse_style = Style { color: :numbered(16), background: :numbered(220), bold: true }
const line_style = Style { dim: true }
const white = Color.numbered(231)

data Cell { x: Int, y: Int }

fn Cell.toward(self, other: Cell, percent: Int) -> Cell {
  Cell { x: @x + (other.x - @x) * percent / 100, y: @y + (other.y - @y) * percent / 100 }
}

fn cell_in(square: Square, x: Int, y: Int) -> Cell {
  Cell { x: left + square.column * square_width + x, y: top + square.row * square_height + y }
}

fn player_cell(player: Player, square: Square) -> Cell {
  cell_in(square, Int(player) % 2 * player_width, Int(player.team) * 2)
}

fn ball_cell(ball: Ball) -> Cell {
  match ball {
    :held(player, square) => {
      name = player_cell(player, square)
      Cell { ..name, x: name.x + player.title.size }
    }
    :loose(square) => cell_in(square, 7, 1)
    :goal(team) => Cell { x: if team is :rovers { right + 1 } else { left - 2 }, y: height / 2 }
  }
}

// Fog has been drifting for some time, and may have a gap over one square.
pub type Weather = clear | fog(Duration, Square?)

fn Weather.color_at(self, cell: Cell) -> Color {
  if not (left <= cell.x < right and top <= cell.y < bottom) { return :usual }
  square = Square { column: (cell.x - left) / square_width, row: (cell.y - top) / square_height }
  is_light = (square.column + square.row) % 2 == 0
  :fog(drift, gap) = self else return :numbered(if is_light { 28 } else { 22 })
  if gap == square { return :numbered(28) }

  (x, y, time) = (F64(cell.x), F64(cell.y), drift.float_seconds())
  swirl = (x * 0.11 + y * 0.5 - time * 0.5).sin() + (x * 0.05 - y * 0.8 + time * 0.3).sin()
  darkest_gray = if is_light { 238 } else { 236 }
  :numbered(u8(darkest_gray + (swirl * 0.75 + 1.5).to_int_clamped(0, 2)))
}

pub type Field { pub readonly frame: Frame, weather: Weather }

pub fn Field.new(weather: Weather) -> Field {
  var field = Field { frame: Frame.new((width, height)), weather }
  for y in top..bottom {
    field.write(Cell { x: left, y }, " ".repeat(right - left), white)
  }

  for square in pitch.squares { field.write(cell_in(square, 5, 1), "·", :numbered(247)) }
  field.write(cell_in(pitch.center_spot, 3, 1), "( · )", :numbered(247))
  field.draw_lines()
  field
}

fn Field.draw_lines(edit self) {
  touchline = "─".repeat(right - left)
  @frame.put(left - 1, top - 1, "┌{touchline}┐", line_style)
  @frame.put(left - 1, bottom, "└{touchline}┘", line_style)
  for y in top..bottom {
    @frame.put(left - 1, y, "│", line_style)
    @frame.put(right, y, "│", line_style)
  }

  for y, (near, far) in [("┌─┤", "├─┐"), ("│ ┊", "┊ │"), ("└─┤", "├─┘")] {
    @frame.put(left - 3, top + square_height + y, near, Style {})
    @frame.put(right, top + square_height + y, far, Style {})
  }

  for square in pitch.squares {
    middle = cell_in(square, 4, 1)
    @frame.put(middle.x, top - 1, " {pitch.column_letter(square.column)} ", Style {})
    @frame.put(0, middle.y, "{square.row + 1}", Style {})
  }

  @frame.put(left + 1, bottom, " ← Town: Orr, Poe ", shirt(:town))
  @frame.put(right - 21, bottom, " Rovers: Kay, Lee → ", shirt(:rovers))
}

// Writes over the grass or the fog, which still shows behind the text.
fn Field.write(edit self, start: Cell, text: Str, color: Color) {
  for i, char in text.char_list() {
    cell = Cell { ..start, x: start.x + i }
    style = Style { color, background: @weather.color_at(cell), bold: true }
    @frame.put(cell.x, cell.y, "{char}", style)
  }
}

fn shirt(team: Team) -> Style {
  Style { color: white, background: :numbered(if team is :rovers { 124 } else { 26 }), bold: true }
}

// `slack` is how many steps the player could have taken since being there.
pub fn Field.add_player(edit self, player: Player, square: Square, slack: Int = 0) {
  cell = player_cell(player, square)
  @put_player(player, cell)

  // Eight steps reach every square, so one digit is enough.
  if slack > 0 {
    @write(ball_cell(:held(player, square)), "+{min(slack, 9)}", white)
  }
}

fn Field.put_player(edit self, player: Player, cell: Cell) {
  @frame.put(cell.x, cell.y, player.title, shirt(player.team))
}

pub fn Field.add_ball(edit self, ball: Ball) {
  @write(ball_cell(ball), "●", white)
  @cheer_if_goal(ball)
}

// Shows everything `percent` of the way from one scene to the next.
pub fn Field.add_play(edit self, from: Scene, to: Scene, percent: Int) {
  for player in Player.all {
    start = player_cell(player, from.place_of(player))
    @put_player(player, start.toward(player_cell(player, to.place_of(player)), percent))
  }

  @write(ball_cell(from.ball).toward(ball_cell(to.ball), percent), "●", white)
  if percent == 100 { @cheer_if_goal(to.ball) }
}

// The square on which a fact can be seen. A goal is off the field.
pub fn square_of(fact: Fact) -> Square? {
  match fact {
    :player(_, square) | :ball(:held(_, square)) | :ball(:loose(square)) => square
    :ball(:goal(_)) | :no_goal => none
  }
}

pub fn Field.add_glimpse(edit self, fact: Fact) {
  (cell, label) = match fact {
    :player(player, square) => (cell_in(square, 1, 1), "{player.title}")
    :ball(:held(player, square)) => (cell_in(square, 1, 1), "{player.title}●")
    :ball(:loose(square)) => (cell_in(square, 1, 1), "ball")
    :ball(ball) => (ball_cell(ball), "●")
    :no_goal => return
  }

  @frame.put(cell.x, cell.y, label, glimpse_style)
}

// In a replay the thing itself is in view, so its square only needs a tag.
pub fn Field.tag_as_seen(edit self, fact: Fact) {
  cell = cell_in(square_of(fact) else return, 1, 1)
  @frame.put(cell.x, cell.y, "seen", glimpse_style)
}

// The shout covers the lower touchline, where it hides nothing that's in play.
fn Field.cheer_if_goal(edit self, ball: Ball) {
  :goal(team) = ball else return
  shout = " G O O O O A L ! ! ! "
  @frame.put((width - shout.size) / 2, bottom, shout, shirt(team))
}

pub fn Field.add_target(edit self, square: Square, fits_story: Bool) {
  (mark, color) = if fits_story { ("◆", Color.numbered(51)) } else { ("×", Color.numbered(210)) }
  @write(cell_in(square, 5, 1), mark, color)
}

pub fn Field.add_cursor(edit self, square: Square) {
  style = Style { color: :numbered(51), reverse: true, bold: true }
  for (x, bracket) in [(0, "["), (square_width - 1, "]")] {
    cell = cell_in(square, x, 1)
    @frame.put(cell.x, cell.y, bracket, style)
  }
}
