// The lemmas behind the claims about the field's ball.
part of game

// The story is possible, and has at most one glimpse ahead of it before the whistle.
spec fn is_under_way(glimpses: [Clue], lines: [Line]) -> Bool {
  fairness.is_possible(glimpses, lines, lines.size)
    and lines.size <= last_beat
    and every one in glimpses {
      one.beat <= last_beat and every other in glimpses {
        if one.beat > lines.size and other.beat > lines.size { one == other }
      }
    }
}

// The ball follows on from the `previous` one, or if there's none to follow, it will do.
spec fn may_pick(ball: Ball, previous: Ball?, glimpses: [Clue], lines: [Line]) -> Bool {
  if previous is some(had) {
    fairness.follows_on(ball, had, glimpses, lines)
  } else {
    fairness.will_do(ball, glimpses, lines)
  }
}

// The match has any `previous` ball on the beat before `now`.
spec fn comes_from(previous: Ball?, scenes: [Scene], now: Int) -> Bool {
  if previous is some(had) { 0 < now < scenes.size and scenes[now - 1].ball == had }
}

// A match that fits the story up to `beat` goes from any `previous` ball to this one.
spec fn could_have(
  ball: Ball,
  previous: Ball?,
  glimpses: [Clue],
  lines: [Line],
  beat: Int,
) -> Bool {
  any scenes: List<Scene> {
    fairness.fits(scenes, glimpses, lines, beat)
      and comes_from(previous, scenes, lines.size)
      and scenes[lines.size].ball == ball
  }
}

// `held` has the story's clues, and any `previous` ball on the beat before its own.
spec fn is_held_to(previous: Ball?, held: Checkpoint, story: Checkpoint) -> Bool {
  held.beat == story.beat
    and if previous is some(had) {
      story.beat > 0
        and held.clues == story.clues + [Clue { beat: story.beat - 1, fact: :ball(had) }]
    } else {
      held.clues == story.clues
    }
}

// While the story can reach a glimpse, the field may pick just the balls that lead `held` to it.
proof fn story_leads_to(
  coming: Clue,
  previous: Ball?,
  held: Checkpoint,
  story: Checkpoint,
  glimpses: [Clue],
  lines: [Line],
) {
  require is_under_way(glimpses, lines), is_story_of(story, glimpses, lines)
  require is_held_to(previous, held, story), glimpses.has(coming), coming.beat > lines.size
  claim fairness.is_possible(glimpses, lines, coming.beat)
    == pitch.has_match(story.clues + [coming], coming.beat)
  claim every ball: Ball {
    if fairness.is_possible(glimpses, lines, coming.beat) {
      held.can_have(ball, [coming], coming.beat) == may_pick(ball, previous, glimpses, lines)
    }
  }

  spec now = lines.size
  prove every scenes: List<Scene> {
    pitch.is_match_for(scenes, story.clues + [coming], coming.beat)
      == fairness.fits(scenes, glimpses, lines, coming.beat)
  } by {
    story_is_a_beginning(story, glimpses, lines, coming.beat)
  }

  prove every scenes: List<Scene> {
    pitch.is_match_for(scenes, held.clues + [coming], coming.beat)
      == (fairness.fits(scenes, glimpses, lines, coming.beat) and comes_from(previous, scenes, now))
  }

  prove every scenes: List<Scene> {
    if fairness.fits(scenes, glimpses, lines, coming.beat) {
      fairness.fits(scenes[..=now], glimpses, lines, now)
    }
  }
}

// Take the ball of a match that reaches the coming glimpse, or else of any that fits the story.
proof fn some_ball_will_do(glimpses: [Clue], lines: [Line]) {
  require is_under_way(glimpses, lines)
  claim any ball: Ball { fairness.will_do(ball, glimpses, lines) }

  spec now = lines.size
  spec coming = glimpses.first_where(glimpse => glimpse.beat > now)?.beat else now
  spec last = if fairness.is_possible(glimpses, lines, coming) { coming } else { now }
  prove every scenes: List<Scene> {
    if fairness.fits(scenes, glimpses, lines, last) {
      fairness.fits(scenes[..=now], glimpses, lines, now)
        and fairness.will_do(scenes[now].ball, glimpses, lines)
    }
  }
}

// A shot that nobody called or saw could as well have dropped a step from the center spot.
proof fn only_a_given_goal_is_needed(ball: Ball, previous: Ball?, glimpses: [Clue], lines: [Line]) {
  require may_pick(ball, previous, glimpses, lines)
  claim if ball is :goal(team) and not fairness.is_given(ball, glimpses, lines) {
    may_pick(miss_by(team), previous, glimpses, lines)
  }

  :goal(team) = ball else return
  if fairness.is_given(ball, glimpses, lines) { return }
  prove every scenes: List<Scene> {
    if fairness.fits(scenes, glimpses, lines, scenes.size - 1)
        and comes_from(previous, scenes, lines.size)
        and scenes[lines.size].ball == ball {
      could_have(miss_by(team), previous, glimpses, lines, scenes.size - 1)
    }
  } by {
    last_shot_could_have_missed(team, scenes, glimpses, lines)
  }
}

proof fn last_shot_could_have_missed(team: Team, scenes: [Scene], glimpses: [Clue], lines: [Line]) {
  require fairness.fits(scenes, glimpses, lines, scenes.size - 1)
  require scenes[lines.size].ball == :goal(team),
    not fairness.is_given(:goal(team), glimpses, lines)

  spec now = lines.size
  spec missed = Scene { ..scenes[now], ball: miss_by(team) }
  spec other = scenes[..now] + [missed] + scenes[now + 1..]
  claim fairness.fits(other, glimpses, lines, scenes.size - 1)
  claim other[now].ball == miss_by(team) and other[now - 1] == scenes[now - 1]

  prove now > 0 and scenes[now - 1].can_become(missed)
  prove if now + 1 < scenes.size { missed.can_become(scenes[now + 1]) }
  prove if lines[now - 1] is :standing(call, _) { call.is_true_of(scenes[now - 1], missed) }
  prove pitch.is_match_for(other, [], scenes.size - 1)
}

spec fn places_nothing(line: Line) -> Bool { line is :waffle | :standing(:score_check(_, _), _) }

// The field's ball leads on to the coming glimpse, and a waffle or a score check can't spoil that.
proof fn some_ball_follows_on(game: Game, line: Line) {
  require not game.is_over(), places_nothing(line)

  spec now = game.lines.size
  spec said = game.lines + [line]
  claim if fairness.is_possible(game.glimpses, said, now + 1) {
    any ball: Ball { fairness.follows_on(ball, game.ball, game.glimpses, said) }
  }

  if not fairness.is_possible(game.glimpses, said, now + 1) { return }

  if game.coming_glimpse() is some(coming)
      and fairness.is_possible(game.glimpses, game.lines, coming.beat) {
    prove every scenes: List<Scene> {
      if fairness.fits(scenes, game.glimpses, game.lines, coming.beat)
          and scenes[now].ball == game.ball {
        any ball: Ball { fairness.follows_on(ball, game.ball, game.glimpses, said) }
      }
    } by {
      match_has_a_next_ball(scenes, game.glimpses, game.lines, line)
    }
  } else {
    prove every glimpse in game.glimpses {
      if glimpse.beat > now { not fairness.is_possible(game.glimpses, said, glimpse.beat) }
    }

    prove every scenes: List<Scene> {
      if fairness.fits(scenes, game.glimpses, game.lines, now) and scenes[now].ball == game.ball {
        any ball: Ball { fairness.follows_on(ball, game.ball, game.glimpses, said) }
      }
    } by {
      spec still = Scene { ..scenes[now], ball: :loose(game.ball.square()) }
      prove fairness.fits(scenes + [still], game.glimpses, said, now + 1)
    }
  }
}

// A match that reaches the coming glimpse fits the line too, once any unseen goal on it is a miss.
proof fn match_has_a_next_ball(scenes: [Scene], glimpses: [Clue], lines: [Line], line: Line) {
  spec now = lines.size
  spec last = scenes.size - 1
  spec said = lines + [line]

  require places_nothing(line), fairness.is_possible(glimpses, said, now + 1)
  require now < last, fairness.fits(scenes, glimpses, lines, last)
  require every glimpse in glimpses { glimpse.beat <= now or glimpse.beat == last }

  claim any ball: Ball { fairness.follows_on(ball, scenes[now].ball, glimpses, said) }

  spec waffled = lines + [Line.waffle]
  if line is not :waffle and scenes[now + 1].ball is :goal(team) {
    last_shot_could_have_missed(team, scenes, glimpses, waffled)
    spec missed = Scene { ..scenes[now + 1], ball: miss_by(team) }
    spec other = scenes[..now + 1] + [missed] + scenes[now + 2..]
    prove fairness.fits(other[..=now + 1], glimpses, said, now + 1)
    prove fairness.follows_on(miss_by(team), scenes[now].ball, glimpses, said)
  } else {
    prove fairness.fits(scenes[..=now + 1], glimpses, said, now + 1)
  }
}
