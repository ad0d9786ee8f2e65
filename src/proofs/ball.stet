// The lemmas behind the claims about the field's ball.
part of game

// `clues` mean just what's been said, and the glimpses that the story has reached.
spec fn are_story_of(clues: [Clue], glimpses: [Clue], lines: [Line]) -> Bool {
  every clue in clues { clue.beat <= lines.size } and every scenes: List<Scene> {
    pitch.is_match_for(scenes, clues, lines.size)
      == fairness.fits(scenes, glimpses, lines, lines.size)
  }
}

// `onward` has the story's clues, and the ball that the field `had` a beat ago.
spec fn is_held_to(had: Ball, onward: Checkpoint, clues: [Clue]) -> Bool {
  onward.beat > 0 and onward.clues == clues + [Clue { beat: onward.beat - 1, fact: :ball(had) }]
}

// With no glimpse to reach, the balls that `onward` can have are those that could follow `had`.
proof fn ball_joins_the_story(
  onward: Checkpoint,
  clues: [Clue],
  had: Ball,
  glimpses: [Clue],
  lines: [Line],
) {
  require are_story_of(clues, glimpses, lines), is_held_to(had, onward, clues)
  require onward.beat == lines.size

  spec now = lines.size
  claim every ball: Ball {
    onward.can_have(ball, [], now) == fairness.could_move(had, ball, glimpses, lines, now)
  }
}

// While the story can reach a glimpse, the balls that lead `onward` to it are those that follow on.
proof fn ball_leads_to(
  coming: Clue,
  onward: Checkpoint,
  clues: [Clue],
  had: Ball,
  glimpses: [Clue],
  lines: [Line],
) {
  require are_story_of(clues, glimpses, lines), is_held_to(had, onward, clues)
  require onward.beat == lines.size, glimpses.has(coming), coming.beat > lines.size
  require every glimpse in glimpses { glimpse.beat <= lines.size or glimpse == coming }
  claim fairness.is_possible(glimpses, lines, coming.beat)
    == pitch.has_match(clues + [coming], coming.beat)
  claim every ball: Ball {
    if fairness.is_possible(glimpses, lines, coming.beat) {
      onward.can_have(ball, [coming], coming.beat)
        == fairness.follows_on(ball, had, glimpses, lines)
    }
  }

  spec now = lines.size
  prove every scenes: List<Scene> {
    pitch.is_match_for(scenes, clues + [coming], coming.beat)
      == fairness.fits(scenes, glimpses, lines, coming.beat)
  } by {
    prove pitch.is_match_for(scenes, clues, coming.beat)
      == (pitch.is_match_for(scenes, [], coming.beat)
        and fairness.fits(scenes[..=now], glimpses, lines, now))
  }

  prove every scenes: List<Scene> {
    pitch.is_match_for(scenes, onward.clues + [coming], coming.beat)
      == (fairness.fits(scenes, glimpses, lines, coming.beat) and scenes[now - 1].ball == had)
  }

  prove every scenes: List<Scene> {
    if fairness.fits(scenes, glimpses, lines, coming.beat) {
      fairness.fits(scenes[..=now], glimpses, lines, now)
    }
  }
}

// Where a goal that nobody called or saw follows on, so does a miss.
proof fn only_a_given_goal_follows_on(ball: Ball, had: Ball, glimpses: [Clue], lines: [Line]) {
  claim if fairness.follows_on(ball, had, glimpses, lines)
      and ball is :goal(team)
      and not fairness.is_given(ball, glimpses, lines) {
    fairness.follows_on(miss_by(team), had, glimpses, lines)
  }

  :goal(team) = ball else return
  if lines.size == 0 or fairness.is_given(ball, glimpses, lines) { return }
  prove every scenes: List<Scene> {
    if fairness.fits(scenes, glimpses, lines, scenes.size - 1)
        and scenes[lines.size - 1].ball == had
        and scenes[lines.size].ball == ball {
      fairness.could_move(had, miss_by(team), glimpses, lines, scenes.size - 1)
    }
  } by {
    last_shot_could_have_missed(team, scenes, glimpses, lines)
  }
}

spec fn places_nothing(line: Line) -> Bool {
  line is :waffle or (line is :standing(call, _) and call.card is :score_check)
}

// The field's ball leads on to the coming glimpse, and a waffle or a score check can't spoil that.
proof fn some_ball_follows_on(game: Game, line: Line) {
  require not game.is_over(), places_nothing(line)

  spec now = game.lines.size
  spec said = game.lines + [line]
  claim if fairness.is_possible(game.glimpses, said, now + 1) {
    any ball: Ball { fairness.follows_on(ball, game.ball, game.glimpses, said) }
  }

  if not fairness.is_possible(game.glimpses, said, now + 1) { return }

  if game.coming_glimpse() is some(coming)
      and fairness.is_possible(game.glimpses, game.lines, coming.beat) {
    prove every scenes: List<Scene> {
      if fairness.fits(scenes, game.glimpses, game.lines, coming.beat)
          and scenes[now].ball == game.ball {
        any ball: Ball { fairness.follows_on(ball, game.ball, game.glimpses, said) }
      }
    } by {
      match_has_a_next_ball(scenes, game.glimpses, game.lines, line)
    }
  } else {
    prove every glimpse in game.glimpses {
      if glimpse.beat > now { not fairness.is_possible(game.glimpses, said, glimpse.beat) }
    }

    prove every scenes: List<Scene> {
      if fairness.fits(scenes, game.glimpses, game.lines, now) and scenes[now].ball == game.ball {
        any ball: Ball { fairness.follows_on(ball, game.ball, game.glimpses, said) }
      }
    } by {
      spec still = Scene { ..scenes[now], ball: :loose(game.ball.square()) }
      prove fairness.fits(scenes + [still], game.glimpses, said, now + 1)
      prove fairness.follows_on(still.ball, game.ball, game.glimpses, said)
    }
  }
}

// A match that reaches the coming glimpse fits the line too, once any unseen goal on it is a miss.
proof fn match_has_a_next_ball(scenes: [Scene], glimpses: [Clue], lines: [Line], line: Line) {
  spec now = lines.size
  spec last = scenes.size - 1
  spec said = lines + [line]

  require places_nothing(line), fairness.is_possible(glimpses, said, now + 1)
  require now < last, fairness.fits(scenes, glimpses, lines, last)
  require every glimpse in glimpses { glimpse.beat <= now or glimpse.beat == last }

  claim any ball: Ball { fairness.follows_on(ball, scenes[now].ball, glimpses, said) }

  spec waffled = lines + [Line.waffle]
  prove fairness.fits(scenes, glimpses, waffled, last)
  if line is not :waffle and scenes[now + 1].ball is :goal(team) {
    last_shot_could_have_missed(team, scenes, glimpses, waffled)
    spec missed = Scene { ..scenes[now + 1], ball: miss_by(team) }
    spec other = scenes[..now + 1] + [missed] + scenes[now + 2..]
    prove fairness.fits(other[..=now + 1], glimpses, said, now + 1)
    prove fairness.follows_on(miss_by(team), scenes[now].ball, glimpses, said)
  } else {
    prove fairness.fits(scenes[..=now + 1], glimpses, said, now + 1)
  }
}

// The story is possible, and has at most one glimpse ahead of it before the whistle.
spec fn is_under_way(glimpses: [Clue], lines: [Line]) -> Bool {
  fairness.is_possible(glimpses, lines, lines.size)
    and lines.size <= last_beat
    and every one in glimpses {
      one.beat <= last_beat and every other in glimpses {
        if one.beat > lines.size and other.beat > lines.size { one == other }
      }
    }
}

proof fn story_has_a_ball(story: Checkpoint, glimpses: [Clue], lines: [Line]) {
  require is_under_way(glimpses, lines), is_story_of(story, glimpses, lines)
  claim every ball: Ball {
    story.can_have(ball, [], lines.size) == fairness.could_be_the_ball(ball, glimpses, lines)
  }

  claim any ball: Ball { story.can_have(ball, [], lines.size) }

  prove every scenes: List<Scene> {
    if fairness.fits(scenes, glimpses, lines, lines.size) {
      story.can_have(scenes[lines.size].ball, [], lines.size)
    }
  }
}

// The story's clues mean the same for a match that goes on to the coming glimpse.
proof fn story_leads_to(coming: Clue, story: Checkpoint, glimpses: [Clue], lines: [Line]) {
  require is_under_way(glimpses, lines), is_story_of(story, glimpses, lines)
  require glimpses.has(coming), coming.beat > lines.size
  claim fairness.is_possible(glimpses, lines, coming.beat)
    == any ball: Ball { story.can_have(ball, [coming], coming.beat) }
  claim every ball: Ball {
    if fairness.is_possible(glimpses, lines, coming.beat) {
      story.can_have(ball, [coming], coming.beat) == fairness.will_do(ball, glimpses, lines)
    }
  }

  spec now = lines.size
  prove every scenes: List<Scene> {
    pitch.is_match_for(scenes, story.clues + [coming], coming.beat)
      == fairness.fits(scenes, glimpses, lines, coming.beat)
  } by {
    story_is_a_beginning(story, glimpses, lines, coming.beat)
  }

  prove every scenes: List<Scene> {
    if fairness.fits(scenes, glimpses, lines, coming.beat) {
      fairness.fits(scenes[..=now], glimpses, lines, now)
        and story.can_have(scenes[now].ball, [coming], coming.beat)
    }
  }
}

// A shot that nobody called or saw could as well have dropped a step from the center spot.
proof fn only_a_given_goal_is_needed(ball: Ball, glimpses: [Clue], lines: [Line]) {
  require fairness.will_do(ball, glimpses, lines)
  claim if ball is :goal(team) and not fairness.is_given(ball, glimpses, lines) {
    fairness.will_do(miss_by(team), glimpses, lines)
  }

  :goal(team) = ball else return
  if fairness.is_given(ball, glimpses, lines) { return }
  prove every scenes: List<Scene> {
    if fairness.fits(scenes, glimpses, lines, scenes.size - 1) and scenes[lines.size].ball == ball {
      any other: List<Scene> {
        fairness.fits(other, glimpses, lines, scenes.size - 1)
          and other[lines.size].ball == miss_by(team)
      }
    }
  } by {
    last_shot_could_have_missed(team, scenes, glimpses, lines)
  }
}

proof fn last_shot_could_have_missed(team: Team, scenes: [Scene], glimpses: [Clue], lines: [Line]) {
  require fairness.fits(scenes, glimpses, lines, scenes.size - 1)
  require scenes[lines.size].ball == :goal(team),
    not fairness.is_given(:goal(team), glimpses, lines)

  spec now = lines.size
  spec missed = Scene { ..scenes[now], ball: miss_by(team) }
  spec other = scenes[..now] + [missed] + scenes[now + 1..]
  claim fairness.fits(other, glimpses, lines, scenes.size - 1)
  claim other[now].ball == miss_by(team) and other[now - 1] == scenes[now - 1]

  prove now > 0 and scenes[now - 1].can_become(missed)
  prove if now + 1 < scenes.size { missed.can_become(scenes[now + 1]) }
  prove if lines[now - 1] is :standing(call, _) { call.is_true_of(scenes[now - 1], missed) }
  prove pitch.is_match_for(other, [], scenes.size - 1)
}
