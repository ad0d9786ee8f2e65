// The lemmas behind the game's claims.
part of game

// `claims` has the clues of each line, in order.
spec fn are_claims_of(claims: [List<Clue>], lines: [Line]) -> Bool {
  claims.size == lines.size and every i, line in lines { are_clues_of(claims[i], line, i + 1) }
}

spec fn are_clues_of(clues: [Clue], line: Line, beat: Int) -> Bool {
  opaque

  if line is :standing(call, _) {
    0 < beat and every clue in clues { clue.beat <= beat } and every scenes: List<Scene> {
      if beat < scenes.size {
        call.is_true_of(scenes[beat - 1], scenes[beat])
          == every clue in clues { scenes[clue.beat].shows(clue.fact) }
      }
    }
  } else {
    clues.is_empty()
  }
}

// What the listeners are given means just what was seen and said, up to any line.
proof fn listeners_hear_the_story(
  heard: [Clue],
  claims: [List<Clue>],
  glimpses: [Clue],
  lines: [Line],
  count: Int,
) {
  require 0 <= count <= lines.size, are_claims_of(claims, lines)
  require every clue: Clue {
    heard.has(clue) == (glimpses.has(clue) and clue.beat <= lines.size)
  }

  claim every scenes: List<Scene> {
    listeners.fits_story(scenes, heard, claims, count, lines.size)
      == fairness.fits(scenes, glimpses, lines[..count], lines.size)
  }

  claim listeners.could_be_true(heard, claims, count, lines.size)
    == fairness.is_possible(glimpses, lines[..count], lines.size)
}

// The story up to the line at `position` is still possible a beat later, unless a glimpse then
// falls due that was in view when that line was said.
proof fn only_a_new_glimpse_reaches_back(game: Game, position: Int) {
  require position >= 0

  spec next = game.lines.size + 1
  spec is_glimpse_due = any glimpse in game.glimpses { glimpse.beat == next }
  claim if position < next - if is_glimpse_due { delay } else { 1 } {
    fairness.is_possible(game.glimpses, game.lines[..position + 1], next)
  }

  prove every scenes: List<Scene> {
    if position < next - 1
        and not is_glimpse_due
        and fairness.fits(scenes, game.glimpses, game.lines, next - 1) {
      fairness.is_possible(game.glimpses, game.lines[..position + 1], next)
    }
  } by {
    // Any match can go on for another beat, with the ball loose and everyone standing still.
    spec last = scenes[next - 1]
    spec still = Scene { ..last, ball: :loose(last.ball.square()) }
    prove fairness.fits(scenes + [still], game.glimpses, game.lines[..position + 1], next)
  }
}

// Nothing from position `first` on still stands, and the lines before it are as they were.
spec fn stands_up_to(before: [Line], first: Int, after: [Line]) -> Bool {
  0 <= first <= before.size <= after.size
    and every i in 0..first { after[i] == before[i] }
    and every i in first..after.size { after[i] is not :standing(_, _) }
}

proof fn only_withdrawn_points_are_lost(before: [Line], after: [Line], first: Int) {
  require stands_up_to(before, first, after)
  claim points_in(after) == points_in(before) - points_in(before[first..])

  prove after == before[..first] + after[first..]
}

// Taking calls back loses no bonus, as long as none of them was on a glimpse's minute.
proof fn no_bonus_is_lost(before: Game, after: Game, first: Int) {
  require stands_up_to(before.lines, first, after.lines), before.glimpses == after.glimpses
  require every glimpse in before.glimpses {
    glimpse.beat <= first or glimpse.beat > before.lines.size
  }

  claim after.spot_on_count() == before.spot_on_count()
}
