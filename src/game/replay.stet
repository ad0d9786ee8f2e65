// The two matches that can be seen after the whistle. src/replay.stet plays them back.
part of game

// A match that fits the commentary, and has just its goals. Where that leaves things open, it leans
// on the real one.
pub fn Game.replay(self) -> List<Scene> {
  require @is_over()

  claim fairness.fits(result, @glimpses, @lines, last_beat)
  claim fairness.has_just_the_goals(result, @glimpses, @lines)
  claim fairness.has_the_spoken_scores(result, @lines) by {
    its_goals_give_its_scores(result, @glimpses, @lines, last_beat)
  }

  claim every team: Team {
    fairness.match_goals(team, last_beat, result) == @score().goals_for(team)
  } by {
    same_goals_count_alike(team, last_beat, result, @glimpses, @lines)
  }

  // So if the real match fits, and has just the story's goals, it's the replay.
  claim every scenes: List<Scene> {
    if fairness.fits(scenes, @glimpses, @lines, last_beat)
        and fairness.changes_only_unseen_goals(scenes, @real.scenes, @glimpses, @lines) {
      fairness.changes_only_unseen_goals(result, @real.scenes, @glimpses, @lines)
    }
  }

  claim every scenes: List<Scene> {
    if fairness.fits(scenes, @glimpses, @lines, last_beat)
        and fairness.is_real_but_for_misses(scenes, @real.scenes, @glimpses, @lines) {
      fairness.is_real_but_for_misses(result, @real.scenes, @glimpses, @lines)
    }
  }

  claim never panics
  claim terminates

  no_others = @no_other_goals()
  proof only_its_goals_are_left(no_others, @glimpses, @lines)
  proof story_needs_only_its_goals(@glimpses, @lines, last_beat)
  clues = @story.clues + no_others
  prove every scenes: List<Scene> {
    if fairness.fits(scenes, @glimpses, @lines, last_beat) {
      pitch.is_match_for(with_misses(scenes, @glimpses, @lines), clues, last_beat)
    }
  }

  prove pitch.has_match(clues, last_beat)
  guide = @real_match_with_misses()
  proof guide_fits_if_any_does(self, guide)
  prove if fairness.fits(guide, @glimpses, @lines, last_beat)
      and fairness.has_just_the_goals(guide, @glimpses, @lines) {
    pitch.is_match_for(guide, clues, last_beat)
  }

  solver.find_match(clues, guide)
    else panic("the story that stands is possible, and needs no goals but its own")
}

// The real match, with a miss for each goal that the story lacks. If the story says where the ball
// was on that beat, that's where the shot went.
fn Game.real_match_with_misses(self) -> List<Scene> {
  proved require @is_over()
  claim is_guide(result, self)

  List.filled_by(last_beat + 1, beat => {
    scene = @real.scenes[beat]
    if scene.ball is :goal(team) and not @has_goal(team, beat) {
      Scene { ..scene, ball: ball_given_by(@story.clues, beat) else miss_by(team) }
    } else {
      scene
    }
  })
}

fn ball_given_by(clues: [Clue], beat: Size) -> Ball? {
  claim if result is some(ball) {
    clues.has(Clue { beat, fact: :ball(ball) })
  } else {
    every clue in clues { clue.beat != beat or clue.fact is not :ball(_) }
  }

  for clue in clues {
    if clue.beat == beat and clue.fact is :ball(ball) { return ball }
  }

  none
}

fn Game.no_other_goals(self) -> List<Clue> {
  claim rule_out_other_goals(result, @glimpses, @lines)

  List
    .filled_by(@beat(), i => Clue { beat: i + 1, fact: :no_goal })
    .filter(clue => not @has_goal(:rovers, clue.beat) and not @has_goal(:town, clue.beat))
}

pub fn Game.real_match(self) -> [Scene] {
  require @is_over()

  claim result == @real.scenes

  @real.scenes
}
