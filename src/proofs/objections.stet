// The lemmas behind the claims about objections.
part of game

// A search that stops at the last glimpse gives the same answer as one of the whole match.
proof fn listeners_know_every_glimpse(
  claims: [List<Clue>],
  glimpses: [Clue],
  lines: [Line],
  count: Int,
  horizon: Int,
) {
  require 0 <= count <= lines.size <= horizon <= last_beat, are_claims_of(claims, lines)
  require every glimpse in glimpses { glimpse.beat <= horizon }

  claim listeners.could_be_true(glimpses, claims, count, horizon)
    == fairness.is_possible(glimpses, lines[..count], last_beat)

  // They agree up to the horizon, and a match can be cut short there or carried on from it.
  listeners_hear_the_story(glimpses, claims, glimpses, lines, count, horizon)
  story_can_stop(glimpses, lines[..count], horizon)
  story_can_go_on(glimpses, lines[..count], horizon, last_beat)
}

// The story up to the line at `position` fits every glimpse, unless that line was said in view of
// the one that's coming.
proof fn only_a_coming_glimpse_reaches_back(game: Game, position: Int) {
  require position >= 0

  spec coming = game.coming_glimpse()
  spec settled = if coming is some(glimpse) { glimpse.beat - delay } else { game.lines.size }
  claim if position < settled {
    fairness.is_possible(game.glimpses, game.lines[..position + 1], last_beat)
  }

  if position >= settled { return }
  story_can_go_on(
    game.glimpses,
    game.lines[..position + 1],
    coming?.beat else game.lines.size,
    last_beat,
  )
}

// Nothing from position `first` on still stands, and the lines before it are as they were.
spec fn stands_up_to(before: [Line], first: Int, after: [Line]) -> Bool {
  0 <= first <= before.size <= after.size
    and every i in 0..first { after[i] == before[i] }
    and every i in first..after.size { after[i] is not :standing(_, _) }
}

proof fn only_standing_calls_bind(glimpses: [Clue], before: [Line], first: Int, after: [Line]) {
  require stands_up_to(before, first, after), after.size <= last_beat
  require fairness.is_possible(glimpses, before[..first], last_beat)
  claim fairness.is_possible(glimpses, after, last_beat)
}

proof fn only_withdrawn_points_are_lost(before: [Line], after: [Line], first: Int) {
  require stands_up_to(before, first, after)
  claim points_in(after) == points_in(before) - points_in(before[first..])

  prove after == before[..first] + after[first..]
}

// Taking calls back loses no bonus, as long as none of them was on a glimpse's minute.
proof fn no_bonus_is_lost(before: Game, after: Game, first: Int) {
  require stands_up_to(before.lines, first, after.lines), before.glimpses == after.glimpses
  require every glimpse in before.glimpses {
    glimpse.beat <= first or glimpse.beat > before.lines.size
  }

  claim after.spot_on_count() == before.spot_on_count()
}

// No goal stands from position `first` on.
spec fn calls_no_goal(lines: [Line], first: Int) -> Bool {
  every i, line in lines {
    if i >= first and line is :standing(:card(call), _) { not call.is_goal() }
  }
}

// A goal that's taken back leaves the score, as long as it wasn't on a glimpse's minute.
proof fn only_called_goals_are_lost(glimpses: [Clue], before: [Line], first: Int, after: [Line]) {
  require stands_up_to(before, first, after)
  require every glimpse in glimpses { glimpse.beat <= first or glimpse.beat > before.size }
  claim calls_no_goal(before, first) == fairness.keeps_every_goal(glimpses, before, after)
}
