// The real match, which is played out from a seed before the commentary starts, and the moments at
// which the fog will part.
import random { Rng }
import ./pitch { Ball, Clue, Fact, Player, Scene, Square, Team, squares }
import ./solver

pub const last_beat = 30

// The broadcast runs this many beats behind the play, which is all the warning that a glimpse
// gives.
pub const delay = 3

// The fog parts once in each spell of this many beats, on its last beat or the one before.
const spell = 5

type Subject = ball | player(Player)

// The fog parts at `beat`, to show one of the subjects. The earlier ones are preferred.
type Opening { beat: Size, subjects: List<Subject> }

pub type Reality { pub readonly scenes: List<Scene>, openings: List<Opening> }
  claim pitch.is_match_for(@scenes, [], last_beat)
  claim every opening in @openings { opening.beat <= last_beat }
  // The story reaches each glimpse before the next is shown.
  claim every one in @openings {
    every other in @openings {
      if one.beat < other.beat { one.beat + delay < other.beat }
    }
  }

pub spec fn Reality.parts_at(self, beat: Int) -> Bool {
  any opening in @openings { opening.beat == beat }
}

pub fn Reality.new(edit rng: Rng) -> Reality {
  var scenes: List<Scene> = [pitch.kickoff]
  for beat in 0..last_beat { scenes.push(next_scene(scenes[beat], edit rng)) }

  var openings = List<Opening>()
  for end in spell..=last_beat by spell {
    invariant every opening in openings { opening.beat <= end - spell }

    var subjects = Player.all.map(player => Subject.player(player))
    rng.shuffle(edit subjects)
    subjects.insert(rng.below(2), :ball)
    openings.push(Opening { beat: end - rng.below(2), subjects })
  }

  Reality { scenes, openings }
}

// What the commentator sees, if anything, on having told the story as far as `beat`. It's never
// something that the story so far has already ruled out.
pub fn Reality.glimpse(self, story: [Clue], beat: Size) -> Clue? {
  claim if result is some(seen) {
    seen.beat == beat + delay
      and @parts_at(seen.beat)
      and seen.fact is not :no_goal
      and pitch.is_match_for(@scenes, [seen], last_beat)
      and pitch.has_match(story + [seen], seen.beat)
  }

  opening = try @openings.first_where(opening => opening.beat == beat + delay)
  scene = @scenes[opening.beat]
  for subject in opening.subjects {
    fact: Fact = match subject {
      :ball => :ball(scene.ball)
      :player(player) => :player(player, scene.place_of(player))
    }

    clue = Clue { beat: opening.beat, fact }
    if solver.is_possible(story + [clue], clue.beat) { return clue }
  }

  none
}

fn next_scene(scene: Scene, edit rng: Rng) -> Scene {
  claim scene.can_become(result)

  var places = scene.places
  for i, player in Player.all {
    aim = if rng.chance(0.3) { squares[rng.below(squares.size)] } else { aim_of(player, scene) }
    places[i] = scene.places[i].step_toward(aim)
  }

  balls = Player.all.map(player => Ball.held(player, places[Int(player)]))
    + squares.map(square => Ball.loose(square))
    + Team.all.map(team => Ball.goal(team))
  options = balls.map(ball => Scene { places, ball }).filter(next => scene.can_become(next))
  choice = rng.weighted(options.map(next => likelihood(scene.ball, next)))
    else panic("the ball can always stay as it is, or go back to the center spot")
  options[choice]
}

// Where a player runs when not lost in the fog.
fn aim_of(player: Player, scene: Scene) -> Square {
  ball = scene.ball.square()
  holder = scene.ball.holder()
  if holder == player { return ahead_of(ball, player.team, 1, row: 1) }
  if holder == player.teammate() { return ahead_of(ball, player.team, 2, row: wing_of(player)) }

  is_nearest =
    scene.place_of(player).steps_to(ball) <= scene.place_of(player.teammate()).steps_to(ball)
  if is_nearest { ball } else { ahead_of(ball, player.team, -2, row: wing_of(player)) }
}

fn wing_of(player: Player) -> pitch.Row {
  if player is :lee | :poe { 0 } else { 2 }
}

// The square that's `columns` nearer than `square` to the net that `team` attacks, or the last one.
fn ahead_of(square: Square, team: Team, columns: Int, row: pitch.Row) -> Square {
  column = square.column + columns * team.net_column.sign()
  Square { column: column.clamp(0, pitch.column_count - 1), row }
}

fn likelihood(ball: Ball, next: Scene) -> F64 {
  match (ball, next.ball) {
    (_, :loose(_)) => 0.05
    (_, :goal(_)) => 1.5
    (:held(from, _), :held(to, square)) if from.team != to.team => if next.place_of(from)
        == square {
      4.0
    } else {
      0.7
    }
    else => 4.0
  }
}
