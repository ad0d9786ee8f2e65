// The field, the players and the ball, and the laws of how they may move from one beat to the next.

pub const column_count = 7
pub const row_count = 3
pub const player_count = 4

// How many steps a kick can send the ball in one beat.
pub const kick_range = 3

pub type Column = Int where 0 <= it < column_count
pub type Row = Int where 0 <= it < row_count
pub data Square { column: Column, row: Row }

pub const center_spot = Square { column: 3, row: 1 }

pub const squares: List<Square> = List.filled_by(column_count * row_count, i => {
  Square { column: i / row_count, row: i % row_count }
})

// A step goes across or along the field, and never diagonally.
pub fn Square.steps_to(self, other: Square) -> Int {
  (@column - other.column).abs() + (@row - other.row).abs()
}

// One step nearer to `target`, along the field before across it, or `target` itself once there.
pub fn Square.step_toward(self, target: Square) -> Square {
  claim @steps_to(result) <= 1
  claim result.steps_to(target) == max(@steps_to(target) - 1, 0)

  if @column != target.column {
    Square { ..self, column: @column + (target.column - @column).sign() }
  } else {
    Square { ..self, row: @row + (target.row - @row).sign() }
  }
}

// Squares are named as on a map, from A1 at the top left to G3.
pub Square is Shown {
  fn text(self) -> Text { "{column_letter(@column)}{@row + 1}" }
}

pub fn column_letter(column: Column) -> Char { Char(u8(column) + 'A') }

// `net_column` is where the net that a team attacks stands, just off the end of the middle row.
pub table Team | title: Str | net_column: Int {
  rovers       | "Rovers"   | column_count
  town         | "Town"     | -1
}

pub fn Team.steps_to_net(self, from: Square) -> Int {
  (@net_column - from.column).abs() + (center_spot.row - from.row).abs()
}

pub table Player | title: Str | team: Team {
  kay            | "Kay"      | :rovers
  lee            | "Lee"      | :rovers
  orr            | "Orr"      | :town
  poe            | "Poe"      | :town
}

pub fn Player.teammate(self) -> Player {
  match self {
    :kay => :lee
    :lee => :kay
    :orr => :poe
    :poe => :orr
  }
}

// A goal holds the team that scored it.
pub type Ball = held(Player, Square) | loose(Square) | goal(Team)

pub fn Ball.holder(self) -> Player? {
  if self is :held(player, _) { player } else { none }
}

// The square from which play goes on, which after a goal is the center spot.
pub fn Ball.square(self) -> Square {
  match self {
    :held(_, square) | :loose(square) => square
    :goal(_) => center_spot
  }
}

pub fn Ball.can_become(self, next: Ball) -> Bool {
  match (self, next) {
    (:held(player, from), :goal(team)) =>
      player.team == team and team.steps_to_net(from) <= kick_range
    (_, :goal(_)) => false
    (:held(_, from), _) => from.steps_to(next.square()) <= kick_range
    (:loose(from), _) => from.steps_to(next.square()) <= 1
    (:goal(scorers), :held(player, to)) => player.team != scorers and to == center_spot
    (:goal(_), :loose(to)) => to == center_spot
  }
}

// Where everything is at one beat. A match is a list of scenes, with the kickoff at beat 0.
pub data Scene { places: [Square; player_count], ball: Ball }

pub const kickoff = Scene {
  places: [
    center_spot,
    Square { column: 2, row: 0 },
    Square { column: 4, row: 2 },
    Square { column: 5, row: 1 },
  ],
  ball: :held(:kay, center_spot),
}

pub fn Scene.place_of(self, player: Player) -> Square { @places[Int(player)] }

pub fn Scene.has_holder_at_ball(self) -> Bool {
  if @ball is :held(player, square) { @place_of(player) == square } else { true }
}

pub fn Scene.can_become(self, next: Scene) -> Bool {
  next.has_holder_at_ball()
    and @ball.can_become(next.ball)
    and every i in 0..player_count { @places[i].steps_to(next.places[i]) <= 1 }
}

pub fn is_legal(scenes: [Scene]) -> Bool {
  scenes.size > 0
    and scenes[0] == kickoff
    and every beat in 1..scenes.size { scenes[beat - 1].can_become(scenes[beat]) }
}

pub type Fact = player(Player, Square) | ball(Ball) | no_goal

pub fn Scene.shows(self, fact: Fact) -> Bool {
  match fact {
    :player(player, square) => @place_of(player) == square
    :ball(ball) => @ball == ball
    :no_goal => @ball is not :goal(_)
  }
}

// Something that was claimed or glimpsed about one beat of the match.
pub data Clue { beat: Size, fact: Fact }

pub fn fits(scenes: [Scene], clues: [Clue]) -> Bool {
  clues.all(clue => clue.beat < scenes.size and scenes[clue.beat].shows(clue.fact))
}

pub spec fn fits_beat(scene: Scene, clues: [Clue], beat: Int) -> Bool {
  scene.has_holder_at_ball() and every clue in clues {
    if clue.beat == beat { scene.shows(clue.fact) }
  }
}

// The clues about `beat` don't contradict each other.
pub spec fn has_scene(clues: [Clue], beat: Int) -> Bool {
  any scene: Scene { fits_beat(scene, clues, beat) }
}

// There's no way to picture the clues about the beat of `seen` that doesn't show it.
pub spec fn leave_no_doubt(clues: [Clue], seen: Clue) -> Bool {
  every scene: Scene {
    if fits_beat(scene, clues, seen.beat) { scene.shows(seen.fact) }
  }
}

// Returns whether the clues say what was seen. Giving a player the ball also says where they are.
pub fn say(clues: [Clue], seen: Clue) -> Bool {
  claim if has_scene(clues, seen.beat) { result == leave_no_doubt(clues, seen) }

  is_said = clues.any(clue => clue.beat == seen.beat and clue.fact.implies(seen.fact))
  prove every scene: Scene {
    if not is_said and fits_beat(scene, clues, seen.beat) and scene.shows(seen.fact) {
      fits_beat(scene.without(seen.fact), clues, seen.beat)
        and not scene.without(seen.fact).shows(seen.fact)
    }
  }

  is_said
}

fn Fact.implies(self, other: Fact) -> Bool {
  self == other
    or (self is :ball(:held(player, square)) and other == :player(player, square))
    or (self is :ball(:held(_, _) | :loose(_)) and other is :no_goal)
}

// This scene, changed as little as it takes not to show `fact`.
spec fn Scene.without(self, fact: Fact) -> Scene {
  if fact is :no_goal { return Scene { ..self, ball: :goal(:rovers) } }
  dropped = Ball.loose(@ball.square().another())
  :player(player, square) = fact else return Scene { ..self, ball: dropped }
  var places = @places
  places[Int(player)] = square.another()
  Scene { places, ball: if @ball.holder() == player { dropped } else { @ball } }
}

spec fn Square.another(self) -> Square { Square { ..self, row: (@row + 1) % row_count } }

// A legal match that ends at `last_beat` and fits the clues.
pub spec fn is_match_for(scenes: [Scene], clues: [Clue], last_beat: Int) -> Bool {
  0 <= last_beat
    and scenes.size == last_beat + 1
    and scenes[0] == kickoff
    and every beat in 1..scenes.size { scenes[beat - 1].can_become(scenes[beat]) }
    and every clue in clues {
      clue.beat <= last_beat and scenes[clue.beat].shows(clue.fact)
    }
}

pub spec fn has_match(clues: [Clue], last_beat: Int) -> Bool {
  any scenes: List<Scene> { is_match_for(scenes, clues, last_beat) }
}
