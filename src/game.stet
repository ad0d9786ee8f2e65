// One broadcast: its state, and the three kinds of line that each take a beat. The parts in game/
// have a subject each, and those in proofs/ have their lemmas.
part game/ball, game/fog, game/goals, game/hand, game/objections, game/points, game/replay
part game/story
part proofs/ball, proofs/goals, proofs/objections, proofs/replay, proofs/story

import random
import ./calls { Call }
import ./cards { Card, CardCall }
import ./fairness
import ./listeners { Reason, Sighting }
import ./pitch { Ball, Clue, Player, Scene, Team }
import ./reality { Reality, delay, last_beat }
import ./score { Drama, Score }
import ./solver { Checkpoint }

pub type Game {
  real: Reality,
  // The next card is the last one.
  deck: List<Card>,
  pub readonly hand: List<Card>,
  // The line at position 0 is about beat 1.
  pub readonly lines: List<Line> = [],
  pub readonly glimpses: List<Clue> = [],
  pub readonly objections: List<Objection> = [],
  // For each swap, the beat that the story had reached.
  pub readonly swaps: List<Size> = [],
  // All that the listeners take to be true. It's kept solved, since every frame asks about it.
  story: Checkpoint,
  // Where the next call picks the ball up.
  pub readonly ball: Ball = pitch.kickoff.ball,
}
  // The real match never changes, and every glimpse is true of it.
  claim every method { @real == old @real }
  claim pitch.is_match_for(@real.scenes, @glimpses, last_beat)
  claim every glimpse in @glimpses { glimpse.fact is not :no_goal }
  // The story that stands is always possible, even after an objection.
  claim fairness.is_possible(@glimpses, @lines, @lines.size)
  claim is_story_of(@story, @glimpses, @lines)
  // The hand is always full, and the deck never runs out.
  claim @hand.size == hand_size and @deck.size == last_beat and @lines.size <= last_beat
  // The story could reach each glimpse when it was shown, and none is ever taken away.
  claim every glimpse in @glimpses {
    @real.parts_at(glimpse.beat) and fairness.was_in_reach(glimpse, @glimpses, @lines)
  }
  // While the story can reach a glimpse, it can do so from the ball that's on the field.
  claim fairness.will_do(@ball, @glimpses, @lines)
  // The field never makes up a goal.
  claim if @ball is :goal(_) { fairness.is_given(@ball, @glimpses, @lines) }
  claim fairness.restarts_only_after_its_goals(@glimpses, @lines)
  claim fairness.keeps_one_score(@glimpses, @lines)
  claim every method {
    fairness.gives_full_warning(old @glimpses, @glimpses, @lines.size)
  }
  // They're shown one at a time, and none is listed twice.
  claim every i, glimpse in @glimpses {
    every j in 0..i { @glimpses[j].beat + delay < glimpse.beat }
  }
  // There's at most one swap before each line, and none is booked ahead.
  claim every i, beat in @swaps {
    beat <= @lines.size and every j in 0..i { @swaps[j] < beat }
  }
  // Nobody is caught out by something that they couldn't have known.
  claim every objection in @objections { fairness.was_avoidable(objection, @glimpses) }

pub fn Game.new(seed: u32) -> Game {
  claim result.can_swap()

  var rng = random.new(seed), deck = cards.full_deck()
  real = Reality.new(edit rng)
  rng.shuffle(edit deck)
  hand = deck.split_off(deck.size - hand_size)
  Game { real, deck, hand, story: story_of([], []) }
}

// The latest beat that the story has covered.
pub fn Game.beat(self) -> Size { @lines.size }

pub fn Game.is_over(self) -> Bool { @beat() >= last_beat }

// Plays a card, to make one of its calls.
pub fn Game.announce(edit self, slot: Slot, call: CardCall) {
  require not @is_over(), @calls(slot).has(call)

  spec said = Call.card(call)
  claim fairness.is_fair_turn(old self, :standing(said, (old self).points_for(said)), self)
  claim if (old self).fits_story(call) { fairness.only_a_due_glimpse_objects(old self, self) }
  claim never panics
  claim terminates

  line = Line.standing(:card(call), @points_for(:card(call)))
  proof next_line_keeps_the_score(@glimpses, @lines, line)
  proof spoken_scores_can_be_met(@glimpses, @lines + [line], @lines.size + 1)
  @play(slot, line)
}

// Throws a card away, and gives the score.
pub fn Game.check_score(edit self, slot: Slot) {
  require not @is_over(), @can_check_score()

  spec check = (old self).score_check()
  claim fairness.is_fair_turn(old self, :standing(check, (old self).points_for(check)), self)
  claim fairness.shows_a_legal_move(old self, self)
  claim never panics
  claim terminates

  call = @score_check()
  line = Line.standing(call, @points_for(call))
  @play(slot, line)
  proof some_ball_follows_on(old self, line)
}

// Throws a card away, and fills the beat without claiming anything.
pub fn Game.waffle(edit self, slot: Slot) {
  require not @is_over()

  claim fairness.is_fair_turn(old self, :waffle, self)
  claim fairness.shows_a_legal_move(old self, self)
  claim never panics
  claim terminates

  @play(slot, :waffle)
  proof some_ball_follows_on(old self, :waffle)
}

fn Game.play(edit self, slot: Slot, line: Line) {
  proved require not @is_over()
  proved require if line is :standing(call, _) { call.from() == @ball and call.score() == @score() }
  claim fairness.is_fair_turn(old self, line, self)

  @face_listeners(line)
  @replace_card(slot)
  @watch_the_fog()
}
