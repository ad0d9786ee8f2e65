// The listeners' answer to each line, and what has to be taken back if they object.
part of game

pub const objection_cost = 10

// At `beat`, the listeners objected to the call that was made at `culprit_beat`.
pub data Objection {
  beat: Size,
  culprit_beat: Size,
  culprit: Call,
  reason: Reason,
  cost: Int,
  // The goals that it takes off the score.
  chalked_off: List<CardCall> = [],
}

// The objection that the latest line drew.
pub fn Game.new_objection(self) -> read Objection? {
  objection = try @objections.last()
  if objection.beat == @beat() { objection } else { none }
}

// Adds a line to the story, takes back whatever the listeners object to, and places the ball.
fn Game.face_listeners(edit self, line: Line) {
  proved require not @is_over()
  proved require if line is :standing(call, _) { call.from() == @ball and call.score() == @score() }
  claim fairness.is_judged_fairly(old self, line, self)
  claim fairness.costs_what_is_said(old self, self)
  claim fairness.chalks_off_what_is_lost(old self, self)
  claim fairness.moves_the_ball_least(old self, self)

  objection = @objection_to(line) else {
    @story.add_beat(@clues_added_by(line))
    @lines.push(line)
    @ball = next_ball(@ball, @story, @glimpses, @lines)
    return
  }

  first = objection.culprit_beat - 1
  @lines.push(line)
  @objections.push(objection)
  take_back(edit @lines, first)
  proof only_standing_calls_bind(@glimpses, (old self).lines + [line], first, @lines)
  proof story_can_stop(@glimpses, @lines, @lines.size)
  proof beginning_keeps_the_score(@glimpses, (old self).lines + [line], first, @lines)
  proof spoken_scores_can_be_met(@glimpses, @lines, last_beat)
  @story = story_of(@glimpses, @lines)
  @ball = fresh_ball(objection.culprit.from(), @story, @glimpses, @lines)
  proof only_withdrawn_points_are_lost((old self).lines, @lines, first)
  proof no_bonus_is_lost(old self, self, first)
  proof only_called_goals_are_lost(@glimpses, (old self).lines, first, @lines)
}

// What the listeners would have against this line, if it came next.
fn Game.objection_to(self, line: Line) -> Objection? {
  proved require not @is_over(), is_scored_right(@glimpses, @lines + [line])
  claim (result is none)
    == fairness.is_possible_as_spoken(@glimpses, @lines + [line], @lines.size + 1)
  claim if result is some(objection) {
    fairness.names_first_impossible(objection, @glimpses, @lines + [line])
      and fairness.was_avoidable(objection, @glimpses)
      and objection.cost == objection_cost + points_in(@lines[objection.culprit_beat - 1..])
      and objection.chalked_off.is_empty() == calls_no_goal(@lines, objection.culprit_beat - 1)
  }

  if @would_stand(line) { return none }

  // A glimpse that's still ahead never makes them ring, but it counts once they have.
  said = @lines + [line]
  beat = said.size
  horizon = @coming_glimpse()?.beat else beat
  claims = claims_in(said)
  proof listeners_know_every_glimpse(claims, @glimpses, said, beat, horizon)
  proof story_can_stop(@glimpses, said, beat)
  prove listeners.fits_claims(@real.scenes[..=horizon], @glimpses, claims, 0, horizon)
  first = listeners.first_impossible(@glimpses, claims, horizon)
    else panic("another glimpse can't make a story possible")
  proof listeners_know_every_glimpse(claims, @glimpses, said, first, horizon)
  proof listeners_know_every_glimpse(claims, @glimpses, said, first + 1, horizon)
  proof beginning_keeps_the_score(@glimpses, said, first, said[..first])
  proof spoken_scores_can_be_met(@glimpses, said[..first], last_beat)
  proof only_a_coming_glimpse_reaches_back(self, first)
  :standing(culprit, _) = said[first] else panic("only a call that stands claims anything")
  Objection {
    beat,
    culprit_beat: first + 1,
    culprit,
    reason: listeners.reason_against(
      listeners.gather(@glimpses, claims, first) + lineup,
      claims[first],
    ),
    // The new line hasn't been paid, or counted in the score.
    cost: objection_cost + points_in(@lines[first..]),
    chalked_off: goals_called_in(@lines[first..]),
  }
}

fn take_back(edit lines: List<Line>, first: Size) {
  claim fairness.is_taken_back(old lines, first, lines)

  for edit line in lines[first..] {
    if line is :standing(call, _) { line = :withdrawn(call) }
  }
}
