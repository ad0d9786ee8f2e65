// What a fair broadcast is, in the terms that the game's claims use. None of this is built. It goes
// straight from the lines and glimpses to the laws, and mustn't share the game's way of gathering
// clues, since that's what it checks.
import ./game { Game, Line, Objection }
import ./pitch { Ball, Clue, Scene }

// A legal match that ends at `beat`, and fits the glimpses up to then and every call that stands.
pub spec fn fits(scenes: [Scene], glimpses: [Clue], lines: [Line], beat: Int) -> Bool {
  lines.size <= beat
    and pitch.is_match_for(scenes, [], beat)
    and every glimpse in glimpses {
      if glimpse.beat <= beat { scenes[glimpse.beat].shows(glimpse.fact) }
    }
    and every i, line in lines {
      if line is :standing(call, _) { call.is_true_of(scenes[i], scenes[i + 1]) }
    }
}

pub spec fn is_possible(glimpses: [Clue], lines: [Line], beat: Int) -> Bool {
  any scenes: List<Scene> { fits(scenes, glimpses, lines, beat) }
}

// The listeners let `line` pass if the story is still possible, and otherwise object once.
pub spec fn is_judged_fairly(before: Game, line: Line, after: Game) -> Bool {
  said = before.lines + [line]
  if is_possible(before.glimpses, said, said.size) {
    after.lines == said and after.objections == before.objections
  } else {
    after.objections.last() is some(objection)
      and after.objections == before.objections + [objection]
      and names_first_impossible(objection, before.glimpses, said)
      and is_taken_back(said, objection.culprit_beat - 1, after.lines)
  }
}

pub spec fn names_first_impossible(objection: Objection, glimpses: [Clue], said: [Line]) -> Bool {
  first = objection.culprit_beat - 1
  objection.beat == said.size
    and said.get(first) is some(:standing(call, _))
    and call == objection.culprit
    and is_possible(glimpses, said[..first], said.size)
    and not is_possible(glimpses, said[..first + 1], said.size)
}

// If there's a new objection, the score has dropped by just what it's said to cost.
pub spec fn costs_what_is_said(before: Game, after: Game) -> Bool {
  if after.objections.get(before.objections.size) is some(objection) {
    after.score() == before.score() - objection.cost
  }
}

// The calls from position `first` on are withdrawn, and nothing else has changed.
pub spec fn is_taken_back(said: [Line], first: Int, left: [Line]) -> Bool {
  left.size == said.size and every i, line in said {
    if i >= first and line is :standing(call, _) {
      left[i] == :withdrawn(call)
    } else {
      left[i] == line
    }
  }
}

// The story could still get to a glimpse from where it was three calls before it.
pub spec fn was_in_reach(glimpse: Clue, glimpses: [Clue], lines: [Line]) -> Bool {
  shown_at = glimpse.beat - 3
  0 <= shown_at <= lines.size and is_possible(glimpses, lines[..shown_at], glimpse.beat)
}

// The story could get to a glimpse even if it's held to this ball, as any call about the ball is.
pub spec fn is_in_reach_from(ball: Ball, glimpse: Clue, glimpses: [Clue], lines: [Line]) -> Bool {
  any scenes: List<Scene> {
    fits(scenes, glimpses, lines, glimpse.beat) and scenes[lines.size].ball == ball
  }
}

// A glimpse that's new at `beat` is three calls ahead, and the story is past all the others.
pub spec fn gives_full_warning(before: [Clue], after: [Clue], beat: Int) -> Bool {
  after == before
    or (after.last() is some(glimpse)
      and after == before + [glimpse]
      and glimpse.beat == beat + 3
      and every earlier in before { earlier.beat < beat })
}

// It names the call that was just made, or one made while the glimpse that's now due was in view.
pub spec fn was_avoidable(objection: Objection, glimpses: [Clue]) -> Bool {
  is_glimpse_due = any glimpse in glimpses { glimpse.beat == objection.beat }
  calls_since = objection.beat - objection.culprit_beat
  calls_since == 0 or (is_glimpse_due and 0 < calls_since < 3)
}

// Some match that fits the story ends with this ball, so a call isn't impossible for starting
// there.
pub spec fn could_be_the_ball(ball: Ball, glimpses: [Clue], lines: [Line]) -> Bool {
  any scenes: List<Scene> {
    fits(scenes, glimpses, lines, lines.size) and scenes[lines.size].ball == ball
  }
}
