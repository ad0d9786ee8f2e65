// The story's goals, the score that they make, and when a score check may give it.
part of game

// How many beats a score check has to come after the kickoff, a goal call or another check.
pub const score_check_wait = 5

// The story's score, from the goals that stand and those that it has seen.
pub fn Game.score(self) -> Score {
  claim every team: Team {
    result.goals_for(team) == fairness.story_goals(team, @lines.size, @glimpses, @lines)
  }

  Score { rovers: @goals_for(:rovers), town: @goals_for(:town) }
}

fn Game.goals_for(self, team: Team) -> Size {
  claim result == fairness.story_goals(team, @lines.size, @glimpses, @lines)

  var goals = 0
  for i in 0..@beat() {
    if @has_goal(team, i + 1) { goals += 1 }
  }

  goals
}

fn Game.has_goal(self, team: Team, beat: Size) -> Bool {
  proved require 1 <= beat <= @lines.size
  claim result == fairness.has_goal(team, beat, @glimpses, @lines)

  (@lines[beat - 1] is :standing(:card(call), _) and call.is_goal_for(team))
    or @glimpses.has(Clue { beat, fact: :ball(:goal(team)) })
}

fn goals_called_in(lines: [Line]) -> List<CardCall> {
  claim result.is_empty() == calls_no_goal(lines, 0)

  lines.filter_map(line => if line is :standing(:card(call), _) and call.is_goal() {
    some(call)
  } else {
    none
  })
}

pub fn Game.score_check(self) -> Call { :score_check(@ball, @score()) }

// The first beat that a score check may be on, which may have passed or be after the whistle.
pub fn Game.first_check_beat(self) -> Int {
  claim every beat: Int {
    fairness.is_time_for_a_check(beat, @lines) == (beat >= result)
  }

  latest = @lines.find_last_where(line => line is :standing(call, _) and call.speaks_score())
  score_check_wait + if latest is some(position) { position + 1 } else { 0 }
}

pub fn Game.can_check_score(self) -> Bool {
  claim result == fairness.is_time_for_a_check(@lines.size + 1, @lines)

  @beat() + 1 >= @first_check_beat()
}
