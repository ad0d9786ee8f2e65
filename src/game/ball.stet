// The field's ball, which is where the next call picks the play up.
part of game

fn Game.ball_on_show(self) -> Clue { Clue { beat: @beat(), fact: :ball(@ball) } }

// The ball that's most like the one that the field `had`, of those that will do. If a call or a
// glimpse gives the ball, no other will.
fn find_ball(had: Ball, story: Checkpoint, glimpses: [Clue], lines: [Line]) -> Ball {
  proved require is_under_way(glimpses, lines), is_story_of(story, glimpses, lines)
  claim fairness.is_nearest_that_will_do(result, had, glimpses, lines)
  claim if result is :goal(_) { fairness.is_given(result, glimpses, lines) }

  nearest = nearest_ball(had, balls_that_will_do(story, glimpses, lines))
    else panic("the story that stands is possible")

  proof only_a_given_goal_is_needed(nearest, glimpses, lines)
  nearest
}

fn nearest_ball(had: Ball, balls: [Ball]) -> Ball? {
  claim if result is some(nearest) {
    balls.has(nearest) and every other in balls { fairness.is_as_near(nearest, other, had) }
  } else {
    balls.is_empty()
  }

  start = if had is :goal(_) { Ball.loose(pitch.center_spot) } else { had }
  balls.min_by(ball => {
    (ball is :goal(_), ball.holder() != start.holder(), start.square().steps_to(ball.square()))
  })
}

// The balls that would do after this line, in a match that also has the one that's on the field.
fn Game.balls_that_follow_on(self, line: Line) -> List<Ball> {
  proved require not @is_over()
  claim every ball: Ball {
    result.has(ball) == fairness.follows_on(ball, @ball, @glimpses, @lines + [line])
  }

  next = @beat() + 1
  more = @clues_added_by(line)
  onward = @story.next(more + [@ball_on_show()])
  spec said = @lines + [line]
  proof ball_joins_the_story(onward, @story.clues + more, @ball, @glimpses, said)
  if @coming_glimpse() is some(coming) and coming.beat > next {
    proof ball_leads_to(coming, onward, @story.clues + more, @ball, @glimpses, said)
    if @story.is_possible(more + [coming], coming.beat) {
      return onward.possible_balls([coming], coming.beat)
    }
  }

  onward.possible_balls([], next)
}

fn balls_that_will_do(story: Checkpoint, glimpses: [Clue], lines: [Line]) -> List<Ball> {
  proved require is_under_way(glimpses, lines), is_story_of(story, glimpses, lines)
  claim every ball: Ball { result.has(ball) == fairness.will_do(ball, glimpses, lines) }
  claim not result.is_empty()

  if glimpses.first_where(glimpse => glimpse.beat > lines.size) is some(coming) {
    proof story_leads_to(coming, story, glimpses, lines)
    on_the_way = story.possible_balls([coming], coming.beat)
    if not on_the_way.is_empty() { return on_the_way }
  }

  proof story_has_a_ball(story, glimpses, lines)
  story.possible_balls([], lines.size)
}

// It drops a step from the center spot, which any shot can reach and any restart can follow.
fn miss_by(team: Team) -> Ball {
  :loose(pitch.Square {
    ..pitch.center_spot,
    column: pitch.center_spot.column + team.net_column.sign(),
  })
}
