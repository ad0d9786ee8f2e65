// The score, which is the teams' goals. What the commentator earns is points.
import ./pitch { Scene, Team }

pub data Score { rovers: Size, town: Size }

pub const goalless = Score { rovers: 0, town: 0 }

pub fn Score.after(scenes: [Scene]) -> Score {
  Score {
    rovers: scenes.count(scene => scene.ball is :goal(:rovers)),
    town: scenes.count(scene => scene.ball is :goal(:town)),
  }
}

pub fn Score.goals_for(self, team: Team) -> Size {
  match team {
    :rovers => @rovers
    :town => @town
  }
}

pub Score is Shown {
  fn text(self) -> Text {
    Team.all.map(team => "{team.title} {@goals_for(team)}").join(", ")
  }
}

expect "{Score { rovers: 2, town: 1 }}" == "Rovers 2, Town 1"
