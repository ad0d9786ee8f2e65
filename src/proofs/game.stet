// The lemmas behind the game's claims.
part of game

// `claims` has the clues of each line, in order.
spec fn are_claims_of(claims: [List<Clue>], lines: [Line]) -> Bool {
  claims.size == lines.size and every i, line in lines { are_clues_of(claims[i], line, i + 1) }
}

spec fn are_clues_of(clues: [Clue], line: Line, beat: Int) -> Bool {
  opaque

  if line is :standing(call, _) {
    0 < beat and every clue in clues { clue.beat <= beat } and every scenes: List<Scene> {
      if beat < scenes.size {
        call.is_true_of(scenes[beat - 1], scenes[beat])
          == every clue in clues { scenes[clue.beat].shows(clue.fact) }
      }
    }
  } else {
    clues.is_empty()
  }
}

// What the listeners are given means just what was seen by `beat`, and said up to any line.
proof fn listeners_hear_the_story(
  heard: [Clue],
  claims: [List<Clue>],
  glimpses: [Clue],
  lines: [Line],
  count: Int,
  beat: Int,
) {
  require 0 <= count <= lines.size <= beat, are_claims_of(claims, lines)
  require every clue: Clue {
    heard.has(clue) == (glimpses.has(clue) and clue.beat <= beat)
  }

  claim every scenes: List<Scene> {
    listeners.fits_story(scenes, heard, claims, count, beat)
      == fairness.fits(scenes, glimpses, lines[..count], beat)
  }

  claim listeners.could_be_true(heard, claims, count, beat)
    == fairness.is_possible(glimpses, lines[..count], beat)
}

// A search that stops at the last glimpse gives the same answer as one of the whole match.
proof fn listeners_know_every_glimpse(
  claims: [List<Clue>],
  glimpses: [Clue],
  lines: [Line],
  count: Int,
  horizon: Int,
) {
  require 0 <= count <= lines.size <= horizon <= last_beat, are_claims_of(claims, lines)
  require every glimpse in glimpses { glimpse.beat <= horizon }

  claim listeners.could_be_true(glimpses, claims, count, horizon)
    == fairness.is_possible(glimpses, lines[..count], last_beat)

  // They agree up to the horizon, and a match can be cut short there or carried on from it.
  listeners_hear_the_story(glimpses, claims, glimpses, lines, count, horizon)
  story_can_stop(glimpses, lines[..count], horizon)
  story_can_go_on(glimpses, lines[..count], horizon, last_beat)
}

proof fn story_can_stop(glimpses: [Clue], lines: [Line], beat: Int) {
  require lines.size <= beat <= last_beat
  claim if fairness.is_possible(glimpses, lines, last_beat) {
    fairness.is_possible(glimpses, lines, beat)
  }

  prove every scenes: List<Scene> {
    if fairness.fits(scenes, glimpses, lines, last_beat) {
      fairness.fits(scenes[..=beat], glimpses, lines, beat)
    }
  }
}

// Past its last glimpse, any match can go on with the ball loose and everyone standing still.
proof fn story_can_go_on(glimpses: [Clue], lines: [Line], from: Int, to: Int) {
  require from <= to <= last_beat, every glimpse in glimpses { glimpse.beat <= from }
  claim if fairness.is_possible(glimpses, lines, from) { fairness.is_possible(glimpses, lines, to) }
  decreases to - from

  if from == to { return }
  story_can_go_on(glimpses, lines, from, to - 1)
  prove every scenes: List<Scene> {
    if fairness.fits(scenes, glimpses, lines, to - 1) { fairness.is_possible(glimpses, lines, to) }
  } by {
    spec last = scenes[to - 1]
    spec still = Scene { ..last, ball: :loose(last.ball.square()) }
    prove fairness.fits(scenes + [still], glimpses, lines, to)
  }
}

// The story up to the line at `position` fits every glimpse, unless that line was said in view of
// the one that's coming.
proof fn only_a_coming_glimpse_reaches_back(game: Game, position: Int) {
  require position >= 0

  spec coming = game.coming_glimpse()
  spec settled = if coming is some(glimpse) { glimpse.beat - delay } else { game.lines.size }
  claim if position < settled {
    fairness.is_possible(game.glimpses, game.lines[..position + 1], last_beat)
  }

  if position >= settled { return }
  story_can_go_on(
    game.glimpses,
    game.lines[..position + 1],
    coming?.beat else game.lines.size,
    last_beat,
  )
}

// Nothing from position `first` on still stands, and the lines before it are as they were.
spec fn stands_up_to(before: [Line], first: Int, after: [Line]) -> Bool {
  0 <= first <= before.size <= after.size
    and every i in 0..first { after[i] == before[i] }
    and every i in first..after.size { after[i] is not :standing(_, _) }
}

proof fn only_standing_calls_bind(glimpses: [Clue], before: [Line], first: Int, after: [Line]) {
  require stands_up_to(before, first, after), after.size <= last_beat
  require fairness.is_possible(glimpses, before[..first], last_beat)
  claim fairness.is_possible(glimpses, after, last_beat)
}

proof fn only_withdrawn_points_are_lost(before: [Line], after: [Line], first: Int) {
  require stands_up_to(before, first, after)
  claim points_in(after) == points_in(before) - points_in(before[first..])

  prove after == before[..first] + after[first..]
}

// Taking calls back loses no bonus, as long as none of them was on a glimpse's minute.
proof fn no_bonus_is_lost(before: Game, after: Game, first: Int) {
  require stands_up_to(before.lines, first, after.lines), before.glimpses == after.glimpses
  require every glimpse in before.glimpses {
    glimpse.beat <= first or glimpse.beat > before.lines.size
  }

  claim after.spot_on_count() == before.spot_on_count()
}

// The story is possible, and has at most one glimpse ahead of it before the whistle.
spec fn is_under_way(glimpses: [Clue], lines: [Line]) -> Bool {
  fairness.is_possible(glimpses, lines, lines.size)
    and lines.size <= last_beat
    and every one in glimpses {
      one.beat <= last_beat and every other in glimpses {
        if one.beat > lines.size and other.beat > lines.size { one == other }
      }
    }
}

// `story` has the clues of all that's been said, and of the glimpses that it has reached.
spec fn is_story_of(story: Checkpoint, glimpses: [Clue], lines: [Line]) -> Bool {
  story.beat == lines.size and every scenes: List<Scene> {
    pitch.is_match_for(scenes, story.clues, lines.size)
      == fairness.fits(scenes, glimpses, lines, lines.size)
  }
}

// A longer match fits the story's clues just when it begins with one that fits the story.
proof fn story_is_a_beginning(story: Checkpoint, glimpses: [Clue], lines: [Line], beat: Int) {
  require is_story_of(story, glimpses, lines), lines.size <= beat
  claim every scenes: List<Scene> {
    pitch.is_match_for(scenes, story.clues, beat)
      == (pitch.is_match_for(scenes, [], beat)
        and fairness.fits(scenes[..=lines.size], glimpses, lines, lines.size))
  }
}

proof fn story_has_a_ball(story: Checkpoint, glimpses: [Clue], lines: [Line]) {
  require is_under_way(glimpses, lines), is_story_of(story, glimpses, lines)
  claim every ball: Ball {
    story.can_have(ball, [], lines.size) == fairness.could_be_the_ball(ball, glimpses, lines)
  }

  claim any ball: Ball { story.can_have(ball, [], lines.size) }

  prove every scenes: List<Scene> {
    if fairness.fits(scenes, glimpses, lines, lines.size) {
      story.can_have(scenes[lines.size].ball, [], lines.size)
    }
  }
}

// The story's clues mean the same for a match that goes on to the coming glimpse.
proof fn story_leads_to(coming: Clue, story: Checkpoint, glimpses: [Clue], lines: [Line]) {
  require is_under_way(glimpses, lines), is_story_of(story, glimpses, lines)
  require glimpses.has(coming), coming.beat > lines.size
  claim fairness.is_possible(glimpses, lines, coming.beat)
    == any ball: Ball { story.can_have(ball, [coming], coming.beat) }
  claim every ball: Ball {
    if fairness.is_possible(glimpses, lines, coming.beat) {
      story.can_have(ball, [coming], coming.beat) == fairness.will_do(ball, glimpses, lines)
    }
  }

  spec now = lines.size
  prove every scenes: List<Scene> {
    pitch.is_match_for(scenes, story.clues + [coming], coming.beat)
      == fairness.fits(scenes, glimpses, lines, coming.beat)
  } by {
    story_is_a_beginning(story, glimpses, lines, coming.beat)
  }

  prove every scenes: List<Scene> {
    if fairness.fits(scenes, glimpses, lines, coming.beat) {
      fairness.fits(scenes[..=now], glimpses, lines, now)
        and story.can_have(scenes[now].ball, [coming], coming.beat)
    }
  }
}

// A shot that nobody called or saw could as well have dropped a step from the center spot.
proof fn only_a_given_goal_is_needed(ball: Ball, glimpses: [Clue], lines: [Line]) {
  require fairness.will_do(ball, glimpses, lines)
  claim if ball is :goal(team) and not fairness.is_given(ball, glimpses, lines) {
    fairness.will_do(miss_by(team), glimpses, lines)
  }

  :goal(team) = ball else return
  if fairness.is_given(ball, glimpses, lines) { return }
  prove every scenes: List<Scene> {
    if fairness.fits(scenes, glimpses, lines, scenes.size - 1) and scenes[lines.size].ball == ball {
      any other: List<Scene> {
        fairness.fits(other, glimpses, lines, scenes.size - 1)
          and other[lines.size].ball == miss_by(team)
      }
    }
  } by {
    last_shot_could_have_missed(team, scenes, glimpses, lines)
  }
}

proof fn last_shot_could_have_missed(team: Team, scenes: [Scene], glimpses: [Clue], lines: [Line]) {
  require fairness.fits(scenes, glimpses, lines, scenes.size - 1)
  require scenes[lines.size].ball == :goal(team),
    not fairness.is_given(:goal(team), glimpses, lines)

  spec now = lines.size
  spec missed = Scene { ..scenes[now], ball: miss_by(team) }
  spec other = scenes[..now] + [missed] + scenes[now + 1..]
  claim fairness.fits(other, glimpses, lines, scenes.size - 1)
  claim other[now].ball == miss_by(team) and other[now - 1] == scenes[now - 1]

  prove now > 0 and scenes[now - 1].can_become(missed)
  prove if now + 1 < scenes.size { missed.can_become(scenes[now + 1]) }
  prove if lines[now - 1] is :standing(call, _) { call.is_true_of(scenes[now - 1], missed) }
  prove pitch.is_match_for(other, [], scenes.size - 1)
}
