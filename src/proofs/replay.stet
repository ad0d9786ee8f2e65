// The lemmas behind the claims about the replay.
part of game

// There's a clue for each beat on which the story has no goal, and it says so.
spec fn rule_out_other_goals(clues: [Clue], glimpses: [Clue], lines: [Line]) -> Bool {
  every clue: Clue {
    clues.has(clue)
      == (clue.fact is :no_goal
        and 1 <= clue.beat <= lines.size
        and not fairness.has_goal(:rovers, clue.beat, glimpses, lines)
        and not fairness.has_goal(:town, clue.beat, glimpses, lines))
  }
}

proof fn only_its_goals_are_left(clues: [Clue], glimpses: [Clue], lines: [Line]) {
  require rule_out_other_goals(clues, glimpses, lines), lines.size == last_beat
  claim every scenes: List<Scene> {
    if fairness.fits(scenes, glimpses, lines, last_beat) {
      pitch.is_match_for(scenes, clues, last_beat)
        == fairness.has_just_the_goals(scenes, glimpses, lines)
    }
  } by {
    prove every beat in 1..=last_beat {
      clues.has(Clue { beat, fact: :no_goal })
        or fairness.has_goal(:rovers, beat, glimpses, lines)
        or fairness.has_goal(:town, beat, glimpses, lines)
    }
  }
}

// The real match, where each unseen goal has become the story's ball for its beat, or else a miss.
spec fn is_guide(guide: [Scene], game: Game) -> Bool {
  real = game.real.scenes
  fairness.changes_only_unseen_goals(guide, real, game.glimpses, game.lines)
    and every beat, scene in real {
      if scene.ball is :goal(team)
          and not fairness.has_goal(team, beat, game.glimpses, game.lines) {
        guide[beat].ball == (ball_given_by(game.story.clues, beat) else miss_by(team))
      }
    }
}

proof fn guide_fits_if_any_does(game: Game, guide: [Scene]) {
  require game.is_over(), is_guide(guide, game)

  spec real = game.real.scenes
  claim every scenes: List<Scene> {
    if fairness.fits(scenes, game.glimpses, game.lines, last_beat)
        and fairness.changes_only_unseen_goals(scenes, real, game.glimpses, game.lines) {
      fairness.fits(guide, game.glimpses, game.lines, last_beat)
        and fairness.has_just_the_goals(guide, game.glimpses, game.lines)
    }
  } by {
    story_needs_only_its_goals(game.glimpses, game.lines, last_beat)
    guide_fits_as_well(game, guide, with_misses(scenes, game.glimpses, game.lines))
  }

  claim every scenes: List<Scene> {
    if fairness.fits(scenes, game.glimpses, game.lines, last_beat)
        and fairness.is_real_but_for_misses(scenes, real, game.glimpses, game.lines) {
      fairness.is_real_but_for_misses(guide, real, game.glimpses, game.lines)
    }
  }
}

proof fn guide_fits_as_well(game: Game, guide: [Scene], scenes: [Scene]) {
  require game.is_over(), is_guide(guide, game)
  require fairness.fits(scenes, game.glimpses, game.lines, last_beat)
  require fairness.has_just_the_goals(scenes, game.glimpses, game.lines)
  require fairness.changes_only_unseen_goals(scenes, game.real.scenes, game.glimpses, game.lines)
  claim fairness.fits(guide, game.glimpses, game.lines, last_beat)
  claim fairness.has_just_the_goals(guide, game.glimpses, game.lines)

  spec real = game.real.scenes
  prove pitch.is_match_for(scenes, game.story.clues, last_beat)
  prove every beat in 0..=last_beat {
    guide[beat] == scenes[beat]
      or (real[beat].ball is :goal(team)
        and guide[beat] == Scene { ..real[beat], ball: miss_by(team) }
        and not fairness.has_goal(team, beat, game.glimpses, game.lines)
        and ball_given_by(game.story.clues, beat) is none)
  }

  prove every beat in 1..=last_beat { guide[beat - 1].can_become(guide[beat]) } by {
    prove scenes[beat - 1].can_become(scenes[beat])
    prove real[beat - 1].can_become(real[beat])
  }

  prove pitch.is_match_for(guide, game.story.clues, last_beat)
}
