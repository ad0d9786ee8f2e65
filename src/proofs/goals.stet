// The lemmas behind the game's claims about goals and the score.
part of game

// Any other goal in a match could as well have been a miss.
proof fn story_needs_only_its_goals(glimpses: [Clue], lines: [Line], beat: Int) {
  require fairness.restarts_only_after_its_goals(glimpses, lines)
  claim every scenes: List<Scene> {
    if fairness.fits(scenes, glimpses, lines, beat) {
      fairness.fits(with_misses(scenes, glimpses, lines), glimpses, lines, beat)
        and fairness.has_just_the_goals(with_misses(scenes, glimpses, lines), glimpses, lines)
    }
  } by {
    misses_still_fit(scenes, with_misses(scenes, glimpses, lines), glimpses, lines, beat)
  }
}

spec fn with_misses(scenes: [Scene], glimpses: [Clue], lines: [Line]) -> List<Scene> {
  claim result.size == scenes.size
  claim every beat in 0..scenes.size {
    result[beat] == with_miss(scenes[beat], beat, glimpses, lines)
  }

  range_list(0, scenes.size).map(beat => with_miss(scenes[beat], beat, glimpses, lines))
}

spec fn with_miss(scene: Scene, beat: Int, glimpses: [Clue], lines: [Line]) -> Scene {
  if scene.ball is :goal(team) and not fairness.has_goal(team, beat, glimpses, lines) {
    Scene { ..scene, ball: miss_by(team) }
  } else {
    scene
  }
}

proof fn misses_still_fit(
  scenes: [Scene],
  other: [Scene],
  glimpses: [Clue],
  lines: [Line],
  beat: Int,
) {
  require fairness.restarts_only_after_its_goals(glimpses, lines)
  require fairness.fits(scenes, glimpses, lines, beat), other.size == scenes.size
  require every i in 0..scenes.size { other[i] == with_miss(scenes[i], i, glimpses, lines) }
  claim fairness.fits(other, glimpses, lines, beat)
  claim fairness.has_just_the_goals(other, glimpses, lines)

  prove every i in 1..other.size { other[i - 1].can_become(other[i]) } by {
    prove scenes[i - 1].can_become(scenes[i])
  }

  prove every i, line in lines {
    if line is :standing(call, _) { call.is_true_of(other[i], other[i + 1]) }
  }
}

// There's a clue for each beat on which the story has no goal, and it says so.
spec fn rule_out_other_goals(clues: [Clue], glimpses: [Clue], lines: [Line]) -> Bool {
  every clue: Clue {
    clues.has(clue)
      == (clue.fact is :no_goal
        and 1 <= clue.beat <= lines.size
        and not fairness.has_goal(:rovers, clue.beat, glimpses, lines)
        and not fairness.has_goal(:town, clue.beat, glimpses, lines))
  }
}

proof fn only_its_goals_are_left(clues: [Clue], glimpses: [Clue], lines: [Line]) {
  require rule_out_other_goals(clues, glimpses, lines), lines.size == last_beat
  claim every scenes: List<Scene> {
    if fairness.fits(scenes, glimpses, lines, last_beat) {
      pitch.is_match_for(scenes, clues, last_beat)
        == fairness.has_just_the_goals(scenes, glimpses, lines)
    }
  } by {
    match_has_the_goals(scenes, glimpses, lines, last_beat)
    prove every beat in 1..=last_beat {
      clues.has(Clue { beat, fact: :no_goal })
        or fairness.has_goal(:rovers, beat, glimpses, lines)
        or fairness.has_goal(:town, beat, glimpses, lines)
    }
  }
}

proof fn match_has_the_goals(scenes: [Scene], glimpses: [Clue], lines: [Line], last: Int) {
  require fairness.fits(scenes, glimpses, lines, last)
  claim every beat in 0..=last {
    every team: Team {
      if fairness.has_goal(team, beat, glimpses, lines) { scenes[beat].ball == :goal(team) }
    }
  }
}
