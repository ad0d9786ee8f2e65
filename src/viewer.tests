// Reads a screen as a player would, and the field by the letters and numbers along its edges.
import ./pitch { Ball, Fact, Player, Scene, Square, squares }

// The three rows of text in a square.
pub fn rows_of(screen: Str, square: Square) -> List<Text> {
  name = "{square}".char_list()
  lines = screen.lines()
  top = lines.find_where(line => line.contains("─ A ─")) else panic("no field in {screen}")
  x = lines[top].char_list().find(name[0]) else panic("no column for {square}")
  y = lines.find_where(line => line.starts_with("{name[1]} ")) else panic("no row for {square}")
  lines[y - 1..=y + 1].map(line => line.char_list()[x - 5..x + 5].map(char => "{char}").join(""))
}

pub fn squares_with(screen: Str, mark: Str) -> List<Square> {
  squares.filter(square => rows_of(screen, square).any(row => row.contains(mark)))
}

// Where the players and the ball are drawn, leaving out a glimpse on the field.
pub fn play_on(screen: Str) -> Set<Fact> {
  var facts = Set<Fact>()
  if screen.contains("┊●│") { facts.add(:ball(:goal(:rovers))) }
  if screen.contains("│●┊") { facts.add(:ball(:goal(:town))) }
  for square in squares {
    rows = rows_of(screen, square)
    names = "{rows[0]} {rows[2]}"
    if rows[1].char_list()[5..].has('●') { facts.add(:ball(:loose(square))) }
    for player in Player.all {
      if names.contains(player.title) { facts.add(:player(player, square)) }
      if names.contains("{player.title}●") { facts.add(:ball(:held(player, square))) }
    }
  }

  facts
}

pub fn has_ball(screen: Str, ball: Ball) -> Bool { play_on(screen).has(:ball(ball)) }

// What's drawn through a gap in the fog. A goal isn't on a square, so `play_on` finds that.
pub fn glimpses_on(screen: Str) -> List<Fact> {
  var facts = List<Fact>()
  for square in squares {
    middle = rows_of(screen, square)[1]
    if middle.contains("ball") { facts.push(:ball(:loose(square))) }
    for player in Player.all {
      if middle.contains("{player.title}●") {
        facts.push(:ball(:held(player, square)))
      } else if middle.contains(player.title) {
        facts.push(:player(player, square))
      }
    }
  }

  facts
}

// All that there is to see in a scene.
pub fn facts_of(scene: Scene) -> Set<Fact> {
  places = Player.all.map(player => Fact.player(player, scene.place_of(player)))
  Set.of(places + [Fact.ball(scene.ball)])
}

// Returns whether the top row has this score, or the title, and these points.
pub fn stands_at(screen: Str, headline: Str, points: Int) -> Bool {
  top = screen.lines()[0].trim()
  top.starts_with("{headline} ") and top.ends_with("Points: {points}")
}

// The titles of the cards on screen.
pub fn hand_on(screen: Str) -> Text {
  tops = screen.lines().first_where(line => line.starts_with("╭ 1 ")) else panic("no hand")
  tops.replace("─", "").replace("╭", "").replace("╮", "").words().list().join(" ")
}
