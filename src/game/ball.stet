// The field's ball, which is where the next call picks the play up.
part of game

fn Game.ball_on_show(self) -> Clue { Clue { beat: @beat(), fact: :ball(@ball) } }

// The ball after a line that has drawn no objection. A Run can leave none that follows on.
fn next_ball(had: Ball, story: Checkpoint, glimpses: [Clue], lines: [Line]) -> Ball {
  proved require is_under_way(glimpses, lines), is_story_of(story, glimpses, lines), lines.size > 0
  claim fairness.follows_on_if_it_can(result, had, glimpses, lines)
  claim if result is :goal(_) { fairness.is_given(result, glimpses, lines) }

  nearest = nearest_ball(had, balls_to_pick_from(had, story, glimpses, lines))
    else return fresh_ball(had, story, glimpses, lines)

  proof only_a_given_goal_is_needed(nearest, had, glimpses, lines)
  nearest
}

// The ball that's most like the one that the field `had`, though it needn't follow on from that.
fn fresh_ball(had: Ball, story: Checkpoint, glimpses: [Clue], lines: [Line]) -> Ball {
  proved require is_under_way(glimpses, lines), is_story_of(story, glimpses, lines)
  claim fairness.is_nearest_that_will_do(result, had, glimpses, lines)
  claim if result is :goal(_) { fairness.is_given(result, glimpses, lines) }

  proof some_ball_will_do(glimpses, lines)
  nearest = nearest_ball(had, balls_to_pick_from(none, story, glimpses, lines))
    else panic("the story that stands is possible")

  proof only_a_given_goal_is_needed(nearest, none, glimpses, lines)
  nearest
}

// The balls that fit the story's latest beat, and lead on to the coming glimpse unless the story
// has lost that. If there's a `previous` ball, the same match has to have it on the beat before.
fn balls_to_pick_from(
  previous: Ball?,
  story: Checkpoint,
  glimpses: [Clue],
  lines: [Line],
) -> List<Ball> {
  proved require is_under_way(glimpses, lines), is_story_of(story, glimpses, lines)
  proved require previous is none or lines.size > 0
  claim every ball: Ball {
    result.has(ball) == may_pick(ball, previous, glimpses, lines)
  }

  now = story.beat
  held = if previous is some(ball) {
    Checkpoint.new(story.clues + [Clue { beat: now - 1, fact: :ball(ball) }], now)
  } else {
    story
  }

  if glimpse_after(now, glimpses) is some(coming) {
    proof story_leads_to(coming, previous, held, story, glimpses, lines)
    if story.is_possible([coming], coming.beat) {
      return held.possible_balls([coming], coming.beat)
    }
  }

  held.possible_balls([], now)
}

fn nearest_ball(had: Ball, balls: [Ball]) -> Ball? {
  claim if result is some(nearest) {
    balls.has(nearest) and every other in balls { fairness.is_as_near(nearest, other, had) }
  } else {
    balls.is_empty()
  }

  start = if had is :goal(_) { Ball.loose(pitch.center_spot) } else { had }
  balls.min_by(ball => {
    (ball is :goal(_), ball.holder() != start.holder(), start.square().steps_to(ball.square()))
  })
}

// It drops a step from the center spot, which any shot can reach and any restart can follow.
fn miss_by(team: Team) -> Ball {
  :loose(pitch.Square {
    ..pitch.center_spot,
    column: pitch.center_spot.column + team.net_column.sign(),
  })
}
