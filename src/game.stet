// One broadcast: the hand, the story so far, the glimpses and the points. Each line takes a beat.
part game/ball, game/goals, game/hand, game/points, game/replay
part proofs/ball, proofs/game, proofs/goals

import random
import ./cards { Call, Card }
import ./fairness
import ./listeners { Reason, Sighting }
import ./pitch { Ball, Clue, Player, Scene, Team }
import ./reality { Reality, delay, last_beat }
import ./score { Drama, Score }
import ./solver { Checkpoint }

pub const objection_cost = 10

// What was said on one beat. A call that stands holds the points that it earned.
pub type Line = waffle | standing(Call, Points) | withdrawn(Call)

// At `beat`, the listeners objected to the call that was made at `culprit_beat`.
pub data Objection {
  beat: Size,
  culprit_beat: Size,
  culprit: Call,
  reason: Reason,
  cost: Int,
  // The goals that it takes off the score.
  chalked_off: List<Call> = [],
}

pub type Game {
  real: Reality,
  // The next card is the last one.
  deck: List<Card>,
  pub readonly hand: List<Card>,
  // The line at position 0 is about beat 1.
  pub readonly lines: List<Line> = [],
  pub readonly glimpses: List<Clue> = [],
  pub readonly objections: List<Objection> = [],
  // For each swap, the beat that the story had reached.
  pub readonly swaps: List<Size> = [],
  // All that the listeners take to be true. It's kept solved, since every frame asks about it.
  story: Checkpoint,
  // Where the next call picks the ball up.
  pub readonly ball: Ball = pitch.kickoff.ball,
}
  // The real match never changes, and every glimpse is true of it.
  claim every method { @real == old @real }
  claim pitch.is_match_for(@real.scenes, @glimpses, last_beat)
  claim every glimpse in @glimpses { glimpse.fact is not :no_goal }
  // The story that stands is always possible, even after an objection.
  claim fairness.is_possible(@glimpses, @lines, @lines.size)
  claim is_story_of(@story, @glimpses, @lines)
  // The hand is always full, and the deck never runs out.
  claim @hand.size == hand_size and @deck.size == last_beat and @lines.size <= last_beat
  // The story could reach each glimpse when it was shown, and none is ever taken away.
  claim every glimpse in @glimpses {
    @real.parts_at(glimpse.beat) and fairness.was_in_reach(glimpse, @glimpses, @lines)
  }
  // While the story can reach a glimpse, it can do so from the ball that's on the field.
  claim fairness.will_do(@ball, @glimpses, @lines)
  // The field never makes up a goal.
  claim if @ball is :goal(_) { fairness.is_given(@ball, @glimpses, @lines) }
  claim fairness.restarts_only_after_its_goals(@glimpses, @lines)
  claim fairness.keeps_one_score(@glimpses, @lines)
  claim every method {
    fairness.gives_full_warning(old @glimpses, @glimpses, @lines.size)
  }
  // They're shown one at a time, and none is listed twice.
  claim every i, glimpse in @glimpses {
    every j in 0..i { @glimpses[j].beat + delay < glimpse.beat }
  }
  // There's at most one swap before each line, and none is booked ahead.
  claim every i, beat in @swaps {
    beat <= @lines.size and every j in 0..i { @swaps[j] < beat }
  }
  // Nobody is caught out by something that they couldn't have known.
  claim every objection in @objections { fairness.was_avoidable(objection, @glimpses) }

pub fn Game.new(seed: u32) -> Game {
  claim result.can_swap()

  var rng = random.new(seed), deck = cards.full_deck()
  real = Reality.new(edit rng)
  rng.shuffle(edit deck)
  hand = deck.split_off(deck.size - hand_size)
  Game { real, deck, hand, story: story_of([], []) }
}

// The latest beat that the story has covered.
pub fn Game.beat(self) -> Size { @lines.size }

pub fn Game.is_over(self) -> Bool { @beat() >= last_beat }

pub fn Game.announce(edit self, slot: Slot, call: Call) {
  require not @is_over(), @calls(slot).has(call)

  claim fairness.is_fair_turn(old self, :standing(call, (old self).points_for(call)), self)
  claim if (old self).fits_story(call) { fairness.only_a_due_glimpse_objects(old self, self) }
  claim never panics
  claim terminates

  line = Line.standing(call, @points_for(call))
  proof next_line_keeps_the_score(@glimpses, @lines, line)
  proof spoken_scores_can_be_met(@glimpses, @lines + [line], @lines.size + 1)
  @play(slot, line)
}

// Throws a card away, and gives the score.
pub fn Game.check_score(edit self, slot: Slot) {
  require not @is_over(), @can_check_score()

  spec check = (old self).score_check()
  claim fairness.is_fair_turn(old self, :standing(check, (old self).points_for(check)), self)
  claim fairness.shows_a_legal_move(old self, self)
  claim never panics
  claim terminates

  call = @score_check()
  line = Line.standing(call, @points_for(call))
  @play(slot, line)
  proof some_ball_follows_on(old self, line)
}

// Throws a card away, and fills the beat without claiming anything.
pub fn Game.waffle(edit self, slot: Slot) {
  require not @is_over()

  claim fairness.is_fair_turn(old self, :waffle, self)
  claim fairness.shows_a_legal_move(old self, self)
  claim never panics
  claim terminates

  @play(slot, :waffle)
  proof some_ball_follows_on(old self, :waffle)
}

fn Game.play(edit self, slot: Slot, line: Line) {
  proved require not @is_over()
  proved require if line is :standing(call, _) { call.from == @ball and call.score == @score() }
  claim fairness.is_fair_turn(old self, line, self)

  @face_listeners(line)
  @replace_card(slot)
  @watch_the_fog()
}

fn Game.watch_the_fog(edit self) {
  proved require every glimpse in @glimpses { glimpse.beat < @beat() + delay }
  claim @glimpses == old @glimpses or fairness.is_possible_as_spoken(@glimpses, @lines, last_beat)

  // The story may have left the ball open, but a call about it has to start from the one on show.
  story = @story.clues + [@ball_on_show()]
  glimpse = @real.glimpse(story, @beat()) else return
  prove every scenes: List<Scene> {
    if pitch.is_match_for(scenes, story + [glimpse], glimpse.beat) {
      fairness.fits(scenes, @glimpses + [glimpse], @lines, glimpse.beat)
        and scenes[@beat()].ball == @ball
    }
  } by {
    // The match begins with one that fits the story so far. Without this, the search is slow.
    prove fairness.fits(scenes[..=@beat()], @glimpses, @lines, @beat())
  }

  @glimpses.push(glimpse)
  proof later_glimpse_keeps_the_score((old self).glimpses, glimpse, @lines)
  proof story_can_go_on(@glimpses, @lines, glimpse.beat, last_beat)
  proof spoken_scores_can_be_met(@glimpses, @lines, last_beat)
}

// Adds a line to the story, takes back whatever the listeners object to, and places the ball.
fn Game.face_listeners(edit self, line: Line) {
  proved require not @is_over()
  proved require if line is :standing(call, _) { call.from == @ball and call.score == @score() }
  claim fairness.is_judged_fairly(old self, line, self)
  claim fairness.costs_what_is_said(old self, self)
  claim fairness.chalks_off_what_is_lost(old self, self)
  claim fairness.moves_the_ball_least(old self, self)

  raised = @objection_to(line)
  following = @balls_that_follow_on(line)
  @lines.push(line)
  objection = raised else {
    @story = story_of(@glimpses, @lines)
    @ball = nearest_ball(@ball, following) else find_ball(@ball, @story, @glimpses, @lines)
    proof only_a_given_goal_follows_on(@ball, (old self).ball, @glimpses, @lines)
    return
  }

  first = objection.culprit_beat - 1
  @objections.push(objection)
  take_back(edit @lines, first)
  proof only_standing_calls_bind(@glimpses, (old self).lines + [line], first, @lines)
  proof story_can_stop(@glimpses, @lines, @lines.size)
  proof beginning_keeps_the_score(@glimpses, (old self).lines + [line], first, @lines)
  proof spoken_scores_can_be_met(@glimpses, @lines, last_beat)
  @story = story_of(@glimpses, @lines)
  @ball = find_ball(objection.culprit.from, @story, @glimpses, @lines)
  proof only_withdrawn_points_are_lost((old self).lines, @lines, first)
  proof no_bonus_is_lost(old self, self, first)
  proof only_called_goals_are_lost(@glimpses, (old self).lines, first, @lines)
}

// What the listeners would have against this line, if it came next.
fn Game.objection_to(self, line: Line) -> Objection? {
  proved require not @is_over(), is_scored_right(@glimpses, @lines + [line])
  claim (result is none)
    == fairness.is_possible_as_spoken(@glimpses, @lines + [line], @lines.size + 1)
  claim if result is some(objection) {
    fairness.names_first_impossible(objection, @glimpses, @lines + [line])
      and fairness.was_avoidable(objection, @glimpses)
      and objection.cost == objection_cost + points_in(@lines[objection.culprit_beat - 1..])
      and objection.chalked_off.is_empty() == calls_no_goal(@lines, objection.culprit_beat - 1)
  }

  if @would_stand(line) { return none }

  // A glimpse that's still ahead never makes them ring, but it counts once they have.
  said = @lines + [line]
  beat = said.size
  horizon = @coming_glimpse()?.beat else beat
  claims = claims_in(said)
  proof listeners_know_every_glimpse(claims, @glimpses, said, beat, horizon)
  proof story_can_stop(@glimpses, said, beat)
  prove listeners.fits_story(@real.scenes[..=horizon], @glimpses, claims, 0, horizon)
  first = listeners.first_impossible(@glimpses, claims, horizon)
    else panic("another glimpse can't make a story possible")
  proof listeners_know_every_glimpse(claims, @glimpses, said, first, horizon)
  proof listeners_know_every_glimpse(claims, @glimpses, said, first + 1, horizon)
  proof beginning_keeps_the_score(@glimpses, said, first, said[..first])
  proof spoken_scores_can_be_met(@glimpses, said[..first], last_beat)
  proof only_a_coming_glimpse_reaches_back(self, first)
  :standing(culprit, _) = said[first] else panic("only a call that stands claims anything")
  Objection {
    beat,
    culprit_beat: first + 1,
    culprit,
    reason: listeners.reason_against(
      listeners.gather(@glimpses, claims, first) + lineup,
      claims[first],
    ),
    // The new line hasn't been paid, or counted in the score.
    cost: objection_cost + points_in(@lines[first..]),
    chalked_off: goals_called_in(@lines[first..]),
  }
}

fn take_back(edit lines: List<Line>, first: Size) {
  claim fairness.is_taken_back(old lines, first, lines)

  for edit line in lines[first..] {
    if line is :standing(call, _) { line = :withdrawn(call) }
  }
}

fn Line.clues(self, beat: Size) -> List<Clue> {
  claim are_clues_of(result, self, beat)

  if self is :standing(call, _) { call.clues(beat) } else { [] }
}

fn claims_in(lines: [Line]) -> List<List<Clue>> {
  claim are_claims_of(result, lines)

  List.filled_by(lines.size, i => lines[i].clues(i + 1))
}

// The glimpses that the story has caught up with, which the listeners know about.
fn heard_by(beat: Size, glimpses: [Clue]) -> List<Clue> {
  glimpses.filter(glimpse => glimpse.beat <= beat)
}

// The glimpse that the story has yet to reach.
pub fn Game.coming_glimpse(self) -> Clue? {
  claim every glimpse: Clue {
    (result == glimpse) == (@glimpses.has(glimpse) and glimpse.beat > @lines.size)
  }

  @glimpses.first_where(glimpse => glimpse.beat > @beat())
}

// The glimpse that the story has just reached.
pub fn Game.due_glimpse(self) -> Clue? { @glimpses.first_where(glimpse => glimpse.beat == @beat()) }

const lineup: List<Clue> = Player.all.map(player => {
  Clue { beat: 0, fact: :player(player, pitch.kickoff.place_of(player)) }
})

fn story_of(glimpses: [Clue], lines: [Line]) -> Checkpoint {
  claim is_story_of(result, glimpses, lines)

  heard = heard_by(lines.size, glimpses)
  claims = claims_in(lines)
  proof listeners_hear_the_story(heard, claims, glimpses, lines, lines.size, lines.size)
  Checkpoint.new(listeners.gather(heard, claims, lines.size), lines.size)
}

// Where and when the story last placed a player.
pub fn Game.last_seen(self, player: Player) -> Sighting {
  clues = @story.clues + lineup + [@ball_on_show()]
  listeners.sightings(clues, player).max_by(sighting => sighting.beat)
    else panic("every player is in the lineup")
}

// Returns whether the call gets a ◆. The coming glimpse is for the commentator to work out.
pub fn Game.fits_story(self, call: Call) -> Bool {
  claim result == fairness.fits_what_is_known(call, @glimpses, @lines)

  next = @beat() + 1
  proof story_is_a_beginning(@story, @glimpses, @lines, next)
  @story.is_possible(call.clues(next), next)
}

// Returns whether the call's player has had time to get there since the story last placed them.
pub fn Game.is_in_reach(self, call: Call) -> Bool {
  place = call.player_place() else return true
  seen = @last_seen(call.player)
  seen.square.steps_to(place) <= @beat() + 1 - seen.beat
}

fn Game.would_stand(self, line: Line) -> Bool {
  claim result == fairness.is_possible(@glimpses, @lines + [line], @beat() + 1)

  @story.is_possible(@clues_added_by(line), @beat() + 1)
}

// What the story would gain on its next beat, from this line and from any glimpse that falls due.
fn Game.clues_added_by(self, line: Line) -> List<Clue> {
  claim every clue in result { @beat() <= clue.beat <= @beat() + 1 }
  claim every scenes: List<Scene> {
    pitch.is_match_for(scenes, @story.clues + result, @beat() + 1)
      == fairness.fits(scenes, @glimpses, @lines + [line], @beat() + 1)
  }

  next = @beat() + 1
  proof story_is_a_beginning(@story, @glimpses, @lines, next)
  line.clues(next) + @glimpses.filter(glimpse => glimpse.beat == next)
}
