// The score, which is the teams' goals. What the commentator earns is points.
import ./pitch { Scene, Team }

pub data Score { rovers: Size, town: Size }

pub fn Score.after(scenes: [Scene]) -> Score {
  Score {
    rovers: scenes.count(scene => scene.ball is :goal(:rovers)),
    town: scenes.count(scene => scene.ball is :goal(:town)),
  }
}

pub fn Score.goals_for(self, team: Team) -> Size {
  match team {
    :rovers => @rovers
    :town => @town
  }
}

pub Score is Shown {
  fn text(self) -> Text {
    Team.all.map(team => "{team.title} {@goals_for(team)}").join(", ")
  }
}

// What a goal means to the match.
pub table Drama | title: Str  | points: Size {
  equalizer     | "equalizer" | 8
  lead          | "the lead"  | 4
  one_back      | "one back"  | 2
}

// There's no drama in a goal by a team that's already ahead.
pub fn Score.drama_of_goal(self, scorers: Team) -> Drama? {
  behind = if scorers is :rovers { @town - @rovers } else { @rovers - @town }
  if behind < 0 { return none }
  match behind {
    0 => :lead
    1 => :equalizer
    else => :one_back
  }
}

expect "{Score { rovers: 2, town: 1 }}" == "Rovers 2, Town 1"
