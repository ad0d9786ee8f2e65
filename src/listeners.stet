// The listeners, who believe anything that could have happened. They never see the real match.
import ./pitch { Clue, Player, Scene, Square, Team }
import ./solver

// Some legal match fits the glimpses and the first `count` claims.
pub spec fn could_be_true(
  glimpses: [Clue],
  claims: [List<Clue>],
  count: Int,
  last_beat: Int,
) -> Bool {
  any scenes: List<Scene> { fits_claims(scenes, glimpses, claims, count, last_beat) }
}

// This is such a match.
pub spec fn fits_claims(
  scenes: [Scene],
  glimpses: [Clue],
  claims: [List<Clue>],
  count: Int,
  last_beat: Int,
) -> Bool {
  pitch.is_match_for(scenes, glimpses, last_beat) and every i, clues in claims {
    if i < count { pitch.is_match_for(scenes, clues, last_beat) }
  }
}

// Returns the position of the first claim that made the story impossible, if it is.
pub fn first_impossible(glimpses: [Clue], claims: [List<Clue>], last_beat: Size) -> Size? {
  proved require could_be_true(glimpses, claims, 0, last_beat)
  claim (result is none) == could_be_true(glimpses, claims, claims.size, last_beat)
  claim if result is some(culprit) {
    culprit < claims.size
      and could_be_true(glimpses, claims, culprit, last_beat)
      and not could_be_true(glimpses, claims, culprit + 1, last_beat)
  }

  if is_believable(glimpses, claims, claims.size, last_beat) { return none }
  for count in reverse 0..claims.size {
    if is_believable(glimpses, claims, count, last_beat) { return count }
  }

  panic("the glimpses come from a legal match")
}

fn is_believable(glimpses: [Clue], claims: [List<Clue>], count: Size, last_beat: Size) -> Bool {
  require count <= claims.size

  claim result == could_be_true(glimpses, claims, count, last_beat)

  solver.is_possible(gather(glimpses, claims, count), last_beat)
}

// Puts the glimpses and the first `count` claims in one list.
pub fn gather(glimpses: [Clue], claims: [List<Clue>], count: Size) -> List<Clue> {
  require count <= claims.size

  claim every clue: Clue {
    result.has(clue) == (glimpses.has(clue) or any i in 0..count { claims[i].has(clue) })
  }

  glimpses + claims[..count].flat_map(clues => clues)
}

pub data Sighting { beat: Size, square: Square }

// A player who would have had to outrun the laws to get from one place to the other.
pub data Dash { player: Player, from: Sighting, to: Sighting }

// Why a claim can't be true. If nothing simpler explains it, the ball is to blame.
pub type Reason = dash(Dash) | missed_goal(Team) | ball

// The simplest reason why `culprit` can't join the `accepted` clues.
pub fn reason_against(accepted: [Clue], culprit: [Clue]) -> Reason {
  for clue in accepted {
    if clue.fact is :ball(:goal(team)) and culprit.has(Clue { ..clue, fact: :no_goal }) {
      return :missed_goal(team)
    }
  }

  if impossible_dash(accepted, culprit) is some(dash) { :dash(dash) } else { :ball }
}

// Looks for a player whom `culprit` puts too far from where the `accepted` clues do.
fn impossible_dash(accepted: [Clue], culprit: [Clue]) -> Dash? {
  claim if result is some(dash) {
    0 <= dash.to.beat - dash.from.beat < dash.from.square.steps_to(dash.to.square)
      and ((puts(accepted, dash.player, dash.from) and puts(culprit, dash.player, dash.to))
        or (puts(culprit, dash.player, dash.from) and puts(accepted, dash.player, dash.to)))
  }

  claim if result is none {
    every player: Player { has_time(player, accepted, culprit) }
  }

  for at, player in Player.all {
    invariant every earlier in Player.all[..at] { has_time(earlier, accepted, culprit) }

    (claimed, known) = (sightings(culprit, player), sightings(accepted, player))
    for i, here in claimed {
      invariant every one in claimed[..i] {
        every other in known { is_in_time(one, other) }
      }

      for there in known {
        (from, to) = if here.beat < there.beat { (here, there) } else { (there, here) }
        if from.square.steps_to(to.square) > to.beat - from.beat {
          return Dash { player, from, to }
        }
      }
    }
  }

  none
}

// The player could get between any place that `these` give and any that `those` do.
spec fn has_time(player: Player, these: [Clue], those: [Clue]) -> Bool {
  every here: Sighting {
    every there: Sighting {
      if puts(these, player, here) and puts(those, player, there) { is_in_time(there, here) }
    }
  }
}

spec fn is_in_time(one: Sighting, other: Sighting) -> Bool {
  one.square.steps_to(other.square) <= (one.beat - other.beat).abs()
}

// One of the clues has the player there and then, with or without the ball.
pub spec fn puts(clues: [Clue], player: Player, sighting: Sighting) -> Bool {
  Sighting { beat, square } = sighting
  clues.has(Clue { beat, fact: :player(player, square) })
    or clues.has(Clue { beat, fact: :ball(:held(player, square)) })
}

// Every time and place that the clues give for `player`.
pub fn sightings(clues: [Clue], player: Player) -> List<Sighting> {
  claim every sighting: Sighting { result.has(sighting) == puts(clues, player, sighting) }

  clues.filter_map(clue => match clue.fact {
    :player(who, square) | :ball(:held(who, square)) if who == player =>
      some(Sighting { beat: clue.beat, square })
    else => none
  })
}
