// The lemmas that tie the solver's clues to the story.
part of game

// `claims` has the clues of each line, in order.
spec fn are_claims_of(claims: [List<Clue>], lines: [Line]) -> Bool {
  claims.size == lines.size and every i, line in lines { are_clues_of(claims[i], line, i + 1) }
}

spec fn are_clues_of(clues: [Clue], line: Line, beat: Int) -> Bool {
  opaque

  if line is :standing(call, _) {
    0 < beat and every clue in clues { clue.beat <= beat } and every scenes: List<Scene> {
      if beat < scenes.size {
        call.is_true_of(scenes[beat - 1], scenes[beat])
          == every clue in clues { scenes[clue.beat].shows(clue.fact) }
      }
    }
  } else {
    clues.is_empty()
  }
}

// What the listeners are given means just what was seen by `beat`, and said up to any line.
proof fn listeners_hear_the_story(
  heard: [Clue],
  claims: [List<Clue>],
  glimpses: [Clue],
  lines: [Line],
  count: Int,
  beat: Int,
) {
  require 0 <= count <= lines.size <= beat, are_claims_of(claims, lines)
  require every clue: Clue {
    heard.has(clue) == (glimpses.has(clue) and clue.beat <= beat)
  }

  claim every scenes: List<Scene> {
    listeners.fits_claims(scenes, heard, claims, count, beat)
      == fairness.fits(scenes, glimpses, lines[..count], beat)
  }

  claim listeners.could_be_true(heard, claims, count, beat)
    == fairness.is_possible(glimpses, lines[..count], beat)
}

proof fn story_can_stop(glimpses: [Clue], lines: [Line], beat: Int) {
  require lines.size <= beat <= last_beat
  claim if fairness.is_possible(glimpses, lines, last_beat) {
    fairness.is_possible(glimpses, lines, beat)
  }

  prove every scenes: List<Scene> {
    if fairness.fits(scenes, glimpses, lines, last_beat) {
      fairness.fits(scenes[..=beat], glimpses, lines, beat)
    }
  }
}

// Past its last glimpse, any match can go on with the ball loose and everyone standing still.
proof fn story_can_go_on(glimpses: [Clue], lines: [Line], from: Int, to: Int) {
  require from <= to <= last_beat, every glimpse in glimpses { glimpse.beat <= from }
  claim if fairness.is_possible(glimpses, lines, from) { fairness.is_possible(glimpses, lines, to) }
  decreases to - from

  if from == to { return }
  story_can_go_on(glimpses, lines, from, to - 1)
  prove every scenes: List<Scene> {
    if fairness.fits(scenes, glimpses, lines, to - 1) { fairness.is_possible(glimpses, lines, to) }
  } by {
    spec last = scenes[to - 1]
    spec still = Scene { ..last, ball: :loose(last.ball.square()) }
    prove fairness.fits(scenes + [still], glimpses, lines, to)
  }
}

// `story` has the clues of all that's been said, and of the glimpses that it has reached.
spec fn is_story_of(story: Checkpoint, glimpses: [Clue], lines: [Line]) -> Bool {
  story.beat == lines.size and every scenes: List<Scene> {
    pitch.is_match_for(scenes, story.clues, lines.size)
      == fairness.fits(scenes, glimpses, lines, lines.size)
  }
}

// A longer match fits the story's clues just when it begins with one that fits the story.
proof fn story_is_a_beginning(story: Checkpoint, glimpses: [Clue], lines: [Line], beat: Int) {
  require is_story_of(story, glimpses, lines), lines.size <= beat
  claim every scenes: List<Scene> {
    pitch.is_match_for(scenes, story.clues, beat)
      == (pitch.is_match_for(scenes, [], beat)
        and fairness.fits(scenes[..=lines.size], glimpses, lines, lines.size))
  }
}
