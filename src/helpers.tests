import ./pitch { Ball, Clue, Player, Scene, Square, Team, squares }
import ./score { Score }

pub const goalless = Score { rovers: 0, town: 0 }

// Returns the square that has a name such as "D2".
pub fn at(name: Str) -> Square { Square { column: name[0] - 'A', row: name[1] - '1' } }

pub fn player_at(beat: Size, player: Player, name: Str) -> Clue {
  Clue { beat, fact: :player(player, at(name)) }
}

pub fn ball_at(beat: Size, ball: Ball) -> Clue { Clue { beat, fact: :ball(ball) } }

// Every state that the ball can be in.
pub const balls: List<Ball> = Team.all.map(team => Ball.goal(team))
  + squares.map(square => Ball.loose(square))
  + squares.flat_map(square => Player.all.map(player => Ball.held(player, square)))

// The plain version of a match's score, in the words of the screen.
pub fn goals_in(scenes: [Scene]) -> Text {
  rovers = scenes.count(scene => scene.ball is :goal(:rovers))
  town = scenes.count(scene => scene.ball is :goal(:town))
  "Rovers {rovers}, Town {town}"
}
