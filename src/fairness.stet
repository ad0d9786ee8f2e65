// What a fair broadcast is, in the terms that the game's claims use. None of this is built. It goes
// straight from the lines and glimpses to the laws, and mustn't share the game's way of gathering
// clues, since that's what it checks.
import ./calls { Call }
import ./game { Game, Line, Objection }
import ./pitch { Ball, Clue, Scene, Team }
import ./reality { last_beat }

// A legal match that ends at `beat`, and fits the glimpses up to then and every call that stands.
pub spec fn fits(scenes: [Scene], glimpses: [Clue], lines: [Line], beat: Int) -> Bool {
  lines.size <= beat
    and pitch.is_match_for(scenes, [], beat)
    and every glimpse in glimpses {
      if glimpse.beat <= beat { scenes[glimpse.beat].shows(glimpse.fact) }
    }
    and every i, line in lines {
      if line is :standing(call, _) { call.is_true_of(scenes[i], scenes[i + 1]) }
    }
}

pub spec fn is_possible(glimpses: [Clue], lines: [Line], beat: Int) -> Bool {
  any scenes: List<Scene> { fits(scenes, glimpses, lines, beat) }
}

// A match that `fits` may have goals that nobody called or saw. This also holds it to the scores
// that were spoken.
pub spec fn is_possible_as_spoken(glimpses: [Clue], lines: [Line], beat: Int) -> Bool {
  any scenes: List<Scene> {
    fits(scenes, glimpses, lines, beat) and has_the_spoken_scores(scenes, lines)
  }
}

// What holds whenever a line is said, whether it's a card's call, a score check or a waffle.
pub spec fn is_fair_turn(before: Game, line: Line, after: Game) -> Bool {
  is_judged_fairly(before, line, after)
    and costs_what_is_said(before, after)
    and chalks_off_what_is_lost(before, after)
    and moves_the_ball_least(before, after)
    and allows_a_new_swap(before, after)
}

// The listeners let `line` pass if the story is still possible, and otherwise object once, in a way
// that leaves every glimpse in reach.
pub spec fn is_judged_fairly(before: Game, line: Line, after: Game) -> Bool {
  said = before.lines + [line]
  if is_possible_as_spoken(before.glimpses, said, said.size) {
    after.lines == said and after.objections == before.objections
  } else {
    after.objections.last() is some(objection)
      and after.objections == before.objections + [objection]
      and names_first_impossible(objection, before.glimpses, said)
      and is_taken_back(said, objection.culprit_beat - 1, after.lines)
      and is_possible_as_spoken(after.glimpses, after.lines, last_beat)
  }
}

// This goes by whole matches, so every glimpse counts, even one that's still ahead.
pub spec fn names_first_impossible(objection: Objection, glimpses: [Clue], said: [Line]) -> Bool {
  first = objection.culprit_beat - 1
  objection.beat == said.size
    and said.get(first) is some(:standing(call, _))
    and call == objection.culprit
    and is_possible_as_spoken(glimpses, said[..first], last_beat)
    and not is_possible_as_spoken(glimpses, said[..first + 1], last_beat)
}

// A legal match fits the story, with the glimpses that it has reached, and then has this call.
pub spec fn fits_what_is_known(call: Call, glimpses: [Clue], lines: [Line]) -> Bool {
  now = lines.size
  any scenes: List<Scene> {
    pitch.is_match_for(scenes, [], now + 1)
      and fits(scenes[..=now], glimpses, lines, now)
      and call.is_true_of(scenes[now], scenes[now + 1])
  }
}

// There's no new objection, unless a glimpse has just fallen due.
pub spec fn only_a_due_glimpse_objects(before: Game, after: Game) -> Bool {
  after.objections == before.objections
    or any glimpse in before.glimpses { glimpse.beat == after.lines.size }
}

// If there's a new objection, the points have dropped by just what it's said to cost.
pub spec fn costs_what_is_said(before: Game, after: Game) -> Bool {
  if after.objections.get(before.objections.size) is some(objection) {
    after.points() == before.points() - objection.cost
  }
}

// A new objection chalks a goal off just when the score loses one that it had.
pub spec fn chalks_off_what_is_lost(before: Game, after: Game) -> Bool {
  if after.objections.get(before.objections.size) is some(objection) {
    objection.chalked_off.is_empty() == keeps_every_goal(before.glimpses, before.lines, after.lines)
  }
}

pub spec fn keeps_every_goal(glimpses: [Clue], said: [Line], left: [Line]) -> Bool {
  opaque

  every beat in 1..=said.size {
    every team: Team {
      if has_goal(team, beat, glimpses, said) { has_goal(team, beat, glimpses, left) }
    }
  }
}

// The calls from position `first` on are withdrawn, and nothing else has changed.
pub spec fn is_taken_back(said: [Line], first: Int, left: [Line]) -> Bool {
  left.size == said.size and every i, line in said {
    if i >= first and line is :standing(call, _) {
      left[i] == :withdrawn(call)
    } else {
      left[i] == line
    }
  }
}

// The story could still get to a glimpse from where it was three calls before it.
pub spec fn was_in_reach(glimpse: Clue, glimpses: [Clue], lines: [Line]) -> Bool {
  shown_at = glimpse.beat - 3
  0 <= shown_at <= lines.size and is_possible(glimpses, lines[..shown_at], glimpse.beat)
}

// The story could get to a glimpse even if it's held to this ball, as any call about the ball is.
pub spec fn is_in_reach_from(ball: Ball, glimpse: Clue, glimpses: [Clue], lines: [Line]) -> Bool {
  any scenes: List<Scene> {
    fits(scenes, glimpses, lines, glimpse.beat) and scenes[lines.size].ball == ball
  }
}

// A glimpse that's new at `beat` is three calls ahead, and the story is past all the others.
pub spec fn gives_full_warning(before: [Clue], after: [Clue], beat: Int) -> Bool {
  after == before
    or (after.last() is some(glimpse)
      and after == before + [glimpse]
      and glimpse.beat == beat + 3
      and every earlier in before { earlier.beat < beat })
}

// It names the call that was just made, or one made in view of a glimpse that's due or still ahead.
pub spec fn was_avoidable(objection: Objection, glimpses: [Clue]) -> Bool {
  objection.culprit_beat == objection.beat or any glimpse in glimpses {
    glimpse.beat - 3 < objection.culprit_beat < objection.beat <= glimpse.beat
  }
}

// Some match that fits the story ends with this ball, so a call isn't impossible for starting
// there.
pub spec fn could_be_the_ball(ball: Ball, glimpses: [Clue], lines: [Line]) -> Bool {
  any scenes: List<Scene> {
    fits(scenes, glimpses, lines, lines.size) and scenes[lines.size].ball == ball
  }
}

// One match fits this ball, the story and the coming glimpse, unless the story has lost that.
pub spec fn will_do(ball: Ball, glimpses: [Clue], lines: [Line]) -> Bool {
  could_be_the_ball(ball, glimpses, lines) and every glimpse in glimpses {
    if glimpse.beat > lines.size and is_possible(glimpses, lines, glimpse.beat) {
      is_in_reach_from(ball, glimpse, glimpses, lines)
    }
  }
}

// A glimpse or a standing call gives this ball for the story's latest beat.
pub spec fn is_given(ball: Ball, glimpses: [Clue], lines: [Line]) -> Bool {
  (lines.last() is some(:standing(:card(call), _)) and call.ball_after() == ball)
    or any glimpse in glimpses { glimpse.beat == lines.size and glimpse.fact == :ball(ball) }
}

// A match that fits the story up to `beat` has this ball on the story's latest beat, and the one
// that the field `had` on the beat before.
pub spec fn could_move(had: Ball, ball: Ball, glimpses: [Clue], lines: [Line], beat: Int) -> Bool {
  lines.size > 0 and any scenes: List<Scene> {
    fits(scenes, glimpses, lines, beat)
      and scenes[lines.size - 1].ball == had
      and scenes[lines.size].ball == ball
  }
}

// Unless there's a new objection, the field shows a move that the laws and the story allow.
pub spec fn shows_a_legal_move(before: Game, after: Game) -> Bool {
  is_carried = after.ball.holder() is some(player) and before.ball.holder() == player
  if after.objections == before.objections {
    before.ball.can_become(after.ball)
      and (not is_carried or before.ball.square().steps_to(after.ball.square()) <= 1)
      and could_move(before.ball, after.ball, before.glimpses, after.lines, after.lines.size)
  }
}

// The ball will do in a match that also has the one that the field `had` a beat ago.
pub spec fn follows_on(ball: Ball, had: Ball, glimpses: [Clue], lines: [Line]) -> Bool {
  could_move(had, ball, glimpses, lines, lines.size) and every glimpse in glimpses {
    if glimpse.beat > lines.size and is_possible(glimpses, lines, glimpse.beat) {
      could_move(had, ball, glimpses, lines, glimpse.beat)
    }
  }
}

// The ball starts from where the field had it before this line, or before the call that a new
// objection names. A glimpse that's only now shown has no say.
pub spec fn moves_the_ball_least(before: Game, after: Game) -> Bool {
  if after.objections.get(before.objections.size) is some(objection) {
    is_nearest_that_will_do(after.ball, objection.culprit.from(), before.glimpses, after.lines)
  } else {
    follows_on_if_it_can(after.ball, before.ball, before.glimpses, after.lines)
  }
}

// If any ball follows on, this is the nearest of those. Otherwise it's the nearest that will do.
pub spec fn follows_on_if_it_can(ball: Ball, had: Ball, glimpses: [Clue], lines: [Line]) -> Bool {
  if any other: Ball { follows_on(other, had, glimpses, lines) } {
    follows_on(ball, had, glimpses, lines) and every other: Ball {
      if follows_on(other, had, glimpses, lines) { is_as_near(ball, other, had) }
    }
  } else {
    is_nearest_that_will_do(ball, had, glimpses, lines)
  }
}

pub spec fn is_nearest_that_will_do(
  ball: Ball,
  had: Ball,
  glimpses: [Clue],
  lines: [Line],
) -> Bool {
  will_do(ball, glimpses, lines) and every other: Ball {
    if will_do(other, glimpses, lines) { is_as_near(ball, other, had) }
  }
}

// A goal comes last. The ball stays with its player, or stays loose, if it can. Then steps decide.
pub spec fn is_as_near(ball: Ball, other: Ball, had: Ball) -> Bool {
  start = if had is :goal(_) { Ball.loose(pitch.center_spot) } else { had }
  is_kept = ball.holder() == start.holder()
  other is :goal(_)
    or (ball is not :goal(_)
      and if is_kept == (other.holder() == start.holder()) {
        start.square().steps_to(ball.square()) <= start.square().steps_to(other.square())
      } else {
        is_kept
      })
}

// A standing call or a glimpse has a goal for `team` on this beat.
pub spec fn has_goal(team: Team, beat: Int, glimpses: [Clue], lines: [Line]) -> Bool {
  (lines.get(beat - 1) is some(:standing(:card(call), _))
      and call.card is :finish | :screamer
      and call.player.team == team)
    or any glimpse in glimpses { glimpse.beat == beat and glimpse.fact == :ball(:goal(team)) }
}

// The match has the story's goals, on their beats, and no others.
pub spec fn has_just_the_goals(scenes: [Scene], glimpses: [Clue], lines: [Line]) -> Bool {
  every beat in 0..scenes.size {
    every team: Team {
      (scenes[beat].ball == :goal(team)) == has_goal(team, beat, glimpses, lines)
    }
  }
}

// The match is the real one, apart from the ball on each beat whose real goal the story lacks.
pub spec fn changes_only_unseen_goals(
  scenes: [Scene],
  real: [Scene],
  glimpses: [Clue],
  lines: [Line],
) -> Bool {
  scenes.size == real.size and every beat, scene in real {
    scenes[beat].places == scene.places
      and (scenes[beat].ball == scene.ball or is_unseen_goal(scene.ball, beat, glimpses, lines))
  }
}

// The match is the real one, once each goal that the story lacks has become a miss.
pub spec fn is_real_but_for_misses(
  scenes: [Scene],
  real: [Scene],
  glimpses: [Clue],
  lines: [Line],
) -> Bool {
  changes_only_unseen_goals(scenes, real, glimpses, lines) and every beat, scene in real {
    if is_unseen_goal(scene.ball, beat, glimpses, lines) { scenes[beat].ball is :loose(_) }
  }
}

pub spec fn is_unseen_goal(ball: Ball, beat: Int, glimpses: [Clue], lines: [Line]) -> Bool {
  ball is :goal(team) and not has_goal(team, beat, glimpses, lines)
}

// No call slips a goal into the story by kicking off after it.
pub spec fn restarts_only_after_its_goals(glimpses: [Clue], lines: [Line]) -> Bool {
  every i, line in lines {
    if line is :standing(call, _) and call.from() is :goal(team) {
      has_goal(team, i, glimpses, lines)
    }
  }
}

// A team's goals in the story, up to and including `beat`.
pub spec fn story_goals(team: Team, beat: Int, glimpses: [Clue], lines: [Line]) -> Int {
  if beat <= 0 { return 0 }
  story_goals(team, beat - 1, glimpses, lines)
    + if has_goal(team, beat, glimpses, lines) { 1 } else { 0 }
}

// A team's goals in a match, up to and including `beat`.
pub spec fn match_goals(team: Team, beat: Int, scenes: [Scene]) -> Int {
  if beat <= 0 { return 0 }
  match_goals(team, beat - 1, scenes)
    + if beat < scenes.size and scenes[beat].ball == :goal(team) { 1 } else { 0 }
}

// Every standing call starts from the score that the story had on the beat before.
pub spec fn keeps_one_score(glimpses: [Clue], lines: [Line]) -> Bool {
  every i, line in lines {
    every team: Team {
      if line is :standing(call, _) {
        call.score().goals_for(team) == story_goals(team, i, glimpses, lines)
      }
    }
  }
}

// The calls whose words give the score.
pub spec fn is_goal_or_check(call: Call) -> Bool {
  if call is :card(played) { played.card is :finish | :screamer } else { true }
}

// Each score that a standing call spoke is the match's, on that call's beat.
pub spec fn has_the_spoken_scores(scenes: [Scene], lines: [Line]) -> Bool {
  every i, line in lines {
    every team: Team {
      if line is :standing(call, _) and is_goal_or_check(call) {
        call.goals_after(team) == match_goals(team, i + 1, scenes)
      }
    }
  }
}

// This beat is 15' or more after the kickoff, and after every standing goal or score check.
pub spec fn is_time_for_a_check(beat: Int, lines: [Line]) -> Bool {
  3 * beat >= 15 and every i, line in lines {
    if line is :standing(call, _) and is_goal_or_check(call) { 3 * beat - 3 * (i + 1) >= 15 }
  }
}

// A line leaves the swaps that were paid for as they were, and allows another unless it's the last.
pub spec fn allows_a_new_swap(before: Game, after: Game) -> Bool {
  after.swaps == before.swaps and after.can_swap() == (after.lines.size < last_beat)
}
