// The lemmas behind the game's claims.
part of game

// `claims` has the clues of each line, in order.
spec fn are_claims_of(claims: [List<Clue>], lines: [Line]) -> Bool {
  claims.size == lines.size and every i, line in lines { are_clues_of(claims[i], line, i + 1) }
}

spec fn are_clues_of(clues: [Clue], line: Line, beat: Int) -> Bool {
  opaque

  if line is :standing(call, _) {
    0 < beat and every clue in clues { clue.beat <= beat } and every scenes: List<Scene> {
      if beat < scenes.size {
        call.is_true_of(scenes[beat - 1], scenes[beat])
          == every clue in clues { scenes[clue.beat].shows(clue.fact) }
      }
    }
  } else {
    clues.is_empty()
  }
}

// What the listeners are given means just what was seen and said, up to any line.
proof fn listeners_hear_the_story(
  heard: [Clue],
  claims: [List<Clue>],
  glimpses: [Clue],
  lines: [Line],
  count: Int,
) {
  require 0 <= count <= lines.size, are_claims_of(claims, lines)
  require every clue: Clue {
    heard.has(clue) == (glimpses.has(clue) and clue.beat <= lines.size)
  }

  claim every scenes: List<Scene> {
    listeners.fits_story(scenes, heard, claims, count, lines.size)
      == fairness.fits(scenes, glimpses, lines[..count], lines.size)
  }

  claim listeners.could_be_true(heard, claims, count, lines.size)
    == fairness.is_possible(glimpses, lines[..count], lines.size)
}
