// The lemmas behind the game's claims about goals and the score.
part of game

// Any other goal in a match could as well have been a miss.
proof fn story_needs_only_its_goals(glimpses: [Clue], lines: [Line], beat: Int) {
  require fairness.restarts_only_after_its_goals(glimpses, lines)
  claim every scenes: List<Scene> {
    if fairness.fits(scenes, glimpses, lines, beat) {
      fairness.fits(with_misses(scenes, glimpses, lines), glimpses, lines, beat)
        and fairness.has_just_the_goals(with_misses(scenes, glimpses, lines), glimpses, lines)
    }
  } by {
    misses_still_fit(scenes, with_misses(scenes, glimpses, lines), glimpses, lines, beat)
  }
}

spec fn with_misses(scenes: [Scene], glimpses: [Clue], lines: [Line]) -> List<Scene> {
  claim result.size == scenes.size
  claim every beat in 0..scenes.size {
    result[beat] == with_miss(scenes[beat], beat, glimpses, lines)
  }

  range_list(0, scenes.size).map(beat => with_miss(scenes[beat], beat, glimpses, lines))
}

spec fn with_miss(scene: Scene, beat: Int, glimpses: [Clue], lines: [Line]) -> Scene {
  if scene.ball is :goal(team) and not fairness.has_goal(team, beat, glimpses, lines) {
    Scene { ..scene, ball: miss_by(team) }
  } else {
    scene
  }
}

proof fn misses_still_fit(
  scenes: [Scene],
  other: [Scene],
  glimpses: [Clue],
  lines: [Line],
  beat: Int,
) {
  require fairness.restarts_only_after_its_goals(glimpses, lines)
  require fairness.fits(scenes, glimpses, lines, beat), other.size == scenes.size
  require every i in 0..scenes.size { other[i] == with_miss(scenes[i], i, glimpses, lines) }
  claim fairness.fits(other, glimpses, lines, beat)
  claim fairness.has_just_the_goals(other, glimpses, lines)

  prove every i in 1..other.size { other[i - 1].can_become(other[i]) } by {
    prove scenes[i - 1].can_become(scenes[i])
  }
}

spec fn is_scored_right(glimpses: [Clue], lines: [Line]) -> Bool {
  fairness.keeps_one_score(glimpses, lines)
    and fairness.restarts_only_after_its_goals(glimpses, lines)
}

// A story's score doesn't depend on what comes after `last`.
proof fn score_is_settled(glimpses: [Clue], lines: [Line], seen: [Clue], said: [Line], last: Int) {
  require every beat in 0..=last {
    every team: Team {
      fairness.has_goal(team, beat, glimpses, lines) == fairness.has_goal(team, beat, seen, said)
    }
  }

  claim every beat in 0..=last {
    every team: Team {
      fairness.story_goals(team, beat, glimpses, lines)
        == fairness.story_goals(team, beat, seen, said)
    }
  }

  if last > 0 { score_is_settled(glimpses, lines, seen, said, last - 1) }
}

proof fn next_line_keeps_the_score(glimpses: [Clue], lines: [Line], line: Line) {
  require is_scored_right(glimpses, lines)
  require every team: Team {
    if line is :standing(call, _) {
      call.score().goals_for(team) == fairness.story_goals(team, lines.size, glimpses, lines)
        and if call.from() == :goal(team) { fairness.has_goal(team, lines.size, glimpses, lines) }
    }
  }

  claim is_scored_right(glimpses, lines + [line])
}

proof fn later_glimpse_keeps_the_score(glimpses: [Clue], glimpse: Clue, lines: [Line]) {
  require is_scored_right(glimpses, lines), glimpse.beat > lines.size
  claim is_scored_right(glimpses + [glimpse], lines)
}

// `left` has the first `count` lines, and no call that stands after them.
proof fn beginning_keeps_the_score(glimpses: [Clue], lines: [Line], count: Int, left: [Line]) {
  require is_scored_right(glimpses, lines), 0 <= count <= min(lines.size, left.size)
  require every i, line in left {
    if i < count { line == lines[i] } else { line is not :standing(_, _) }
  }

  claim is_scored_right(glimpses, left)

  // The calls that are left only counted goals that came before them.
  score_is_settled(glimpses, lines, glimpses, left, count)
}

proof fn same_goals_count_alike(
  team: Team,
  beat: Int,
  scenes: [Scene],
  glimpses: [Clue],
  lines: [Line],
) {
  require fairness.has_just_the_goals(scenes, glimpses, lines), beat < scenes.size
  claim fairness.match_goals(team, beat, scenes)
    == fairness.story_goals(team, beat, glimpses, lines)

  if beat > 0 {
    same_goals_count_alike(team, beat - 1, scenes, glimpses, lines)
  }
}

proof fn its_goals_give_its_scores(scenes: [Scene], glimpses: [Clue], lines: [Line], last: Int) {
  require fairness.keeps_one_score(glimpses, lines), fairness.fits(scenes, glimpses, lines, last)
  require fairness.has_just_the_goals(scenes, glimpses, lines)
  claim fairness.has_the_spoken_scores(scenes, lines)

  prove every i, line in lines {
    every team: Team {
      if line is :standing(call, _) and call.speaks_score() {
        call.goals_after(team) == fairness.match_goals(team, i + 1, scenes)
      }
    }
  } by {
    same_goals_count_alike(team, i, scenes, glimpses, lines)
  }
}

proof fn spoken_scores_can_be_met(glimpses: [Clue], lines: [Line], beat: Int) {
  require is_scored_right(glimpses, lines)
  claim fairness.is_possible_as_spoken(glimpses, lines, beat)
    == fairness.is_possible(glimpses, lines, beat)

  prove every scenes: List<Scene> {
    if fairness.fits(scenes, glimpses, lines, beat) {
      fairness.is_possible_as_spoken(glimpses, lines, beat)
    }
  } by {
    story_needs_only_its_goals(glimpses, lines, beat)
    its_goals_give_its_scores(with_misses(scenes, glimpses, lines), glimpses, lines, beat)
  }
}

// The claims about the marks, the fog and the field's ball needn't mention spoken scores. Whatever
// fits the story fits those too, once the goals that nobody called or saw are made misses.
pub proof fn spoken_scores_rule_out_nothing_else(
  game: Game,
  call: Call,
  scenes: List<Scene>,
  beat: Int,
) {
  spec tidied = with_misses(scenes, game.glimpses, game.lines)
  claim if fairness.fits(scenes, game.glimpses, game.lines, beat) {
    fairness.fits(tidied, game.glimpses, game.lines, beat)
      and fairness.has_the_spoken_scores(tidied, game.lines)
  } by {
    story_needs_only_its_goals(game.glimpses, game.lines, beat)
    its_goals_give_its_scores(tidied, game.glimpses, game.lines, beat)
  }

  spec heard = heard_by(game.lines.size, game.glimpses)
  spec said = game.lines + [Line.standing(call, 0)]
  claim if call.from() == game.ball and call.score() == game.score() {
    fairness.fits_what_is_known(call, game.glimpses, game.lines)
      == fairness.is_possible_as_spoken(heard, said, said.size)
  } by {
    score_is_settled(game.glimpses, game.lines, heard, game.lines, game.lines.size)
    next_line_keeps_the_score(heard, game.lines, :standing(call, 0))
    spoken_scores_can_be_met(heard, said, said.size)
    call_joins_what_is_heard(call, heard, game.glimpses, game.lines)
  }
}

proof fn call_joins_what_is_heard(call: Call, heard: [Clue], glimpses: [Clue], lines: [Line]) {
  require every clue: Clue {
    heard.has(clue) == (glimpses.has(clue) and clue.beat <= lines.size)
  }

  spec now = lines.size
  spec said = lines + [Line.standing(call, 0)]
  claim fairness.fits_what_is_known(call, glimpses, lines)
    == fairness.is_possible(heard, said, now + 1)

  prove every scenes: List<Scene> {
    fairness.fits(scenes, heard, said, now + 1)
      == (pitch.is_match_for(scenes, [], now + 1)
        and fairness.fits(scenes[..=now], glimpses, lines, now)
        and call.is_true_of(scenes[now], scenes[now + 1]))
  }
}

// A score check is held to there being no goal on its beat, and that follows from the score it
// gives.
pub proof fn score_check_claims_only_the_score(game: Game, scenes: List<Scene>) {
  spec now = game.lines.size

  require fairness.fits(scenes, game.glimpses, game.lines, now + 1)
  require every team: Team {
    fairness.match_goals(team, now + 1, scenes) == game.score().goals_for(team)
  }

  claim game.score_check().is_true_of(scenes[now], scenes[now + 1])

  :goal(team) = scenes[now + 1].ball else return
  match_has_no_fewer_goals(team, now, scenes, game.glimpses, game.lines)
}

proof fn match_has_no_fewer_goals(
  team: Team,
  beat: Int,
  scenes: [Scene],
  glimpses: [Clue],
  lines: [Line],
) {
  require fairness.fits(scenes, glimpses, lines, scenes.size - 1), beat < scenes.size
  claim fairness.match_goals(team, beat, scenes)
    >= fairness.story_goals(team, beat, glimpses, lines)

  if beat > 0 {
    match_has_no_fewer_goals(team, beat - 1, scenes, glimpses, lines)
  }
}
