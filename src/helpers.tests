import ./pitch { Ball, Clue, Player, Square }

// Returns the square that has a name such as "D2".
pub fn at(name: Str) -> Square { Square { column: name[0] - 'A', row: name[1] - '1' } }

pub fn player_at(beat: Size, player: Player, name: Str) -> Clue {
  Clue { beat, fact: :player(player, at(name)) }
}

pub fn ball_at(beat: Size, ball: Ball) -> Clue { Clue { beat, fact: :ball(ball) } }
