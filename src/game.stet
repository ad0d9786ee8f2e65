// One broadcast: the hand, the story so far, the glimpses and the points. Each line takes a beat.
part game/ball, game/replay
part proofs/ball, proofs/game, proofs/goals

import random
import ./cards { Call, Card }
import ./fairness
import ./listeners { Reason, Sighting }
import ./pitch { Ball, Clue, Player, Scene, Team }
import ./reality { Reality, delay, last_beat }
import ./score { Drama, Score }
import ./solver { Checkpoint }

pub const hand_size = 5
pub const danger_bonus = 2
pub const max_flow_bonus = 3
pub const spot_on_bonus = 12
pub const hat_trick_bonus = 15
pub const objection_cost = 10
pub const swap_cost = 2

// Drama doubles from this beat on.
pub const first_late_beat = 26

// How many beats a score check has to come after the kickoff, a goal call or another check.
pub const score_check_wait = 5

pub type Slot = Int where 0 <= it < hand_size

const max_thrill: Size = Card.all.map(card => card.thrill).max() else panic("there are cards")
const max_drama: Size = 2 * Drama.equalizer.points

// What one call can earn, apart from being spot on.
pub type Points = Int
  where 0 <= it <= max_thrill + danger_bonus + max_flow_bonus + max_drama + hat_trick_bonus

// What was said on one beat. A call that stands holds the points that it earned.
pub type Line = waffle | standing(Call, Points) | withdrawn(Call)

// At `beat`, the listeners objected to the call that was made at `culprit_beat`.
pub data Objection {
  beat: Size,
  culprit_beat: Size,
  culprit: Call,
  reason: Reason,
  cost: Int,
  // The goals that it takes off the score.
  chalked_off: List<Call> = [],
}

pub type Game {
  real: Reality,
  // The next card is the last one.
  deck: List<Card>,
  pub readonly hand: List<Card>,
  // The line at position 0 is about beat 1.
  pub readonly lines: List<Line> = [],
  pub readonly glimpses: List<Clue> = [],
  pub readonly objections: List<Objection> = [],
  // For each swap, the beat that the story had reached.
  pub readonly swaps: List<Size> = [],
  // All that the listeners take to be true. It's kept solved, since every frame asks about it.
  story: Checkpoint,
  // Where the next call picks the ball up.
  pub readonly ball: Ball = pitch.kickoff.ball,
}
  // The real match never changes, and every glimpse is true of it.
  claim every method { @real == old @real }
  claim pitch.is_match_for(@real.scenes, @glimpses, last_beat)
  claim every glimpse in @glimpses { glimpse.fact is not :no_goal }
  // The story that stands is always possible, even after an objection.
  claim fairness.is_possible(@glimpses, @lines, @lines.size)
  claim is_story_of(@story, @glimpses, @lines)
  // The hand is always full, and the deck never runs out.
  claim @hand.size == hand_size and @deck.size == last_beat and @lines.size <= last_beat
  // The story could reach each glimpse when it was shown, and none is ever taken away.
  claim every glimpse in @glimpses {
    @real.parts_at(glimpse.beat) and fairness.was_in_reach(glimpse, @glimpses, @lines)
  }
  // While the story can reach a glimpse, it can do so from the ball that's on the field.
  claim fairness.will_do(@ball, @glimpses, @lines)
  // The field never makes up a goal.
  claim if @ball is :goal(_) { fairness.is_given(@ball, @glimpses, @lines) }
  claim fairness.restarts_only_after_its_goals(@glimpses, @lines)
  claim fairness.keeps_one_score(@glimpses, @lines)
  claim every method {
    fairness.gives_full_warning(old @glimpses, @glimpses, @lines.size)
  }
  // They're shown one at a time, and none is listed twice.
  claim every i, glimpse in @glimpses {
    every j in 0..i { @glimpses[j].beat + delay < glimpse.beat }
  }
  // There's at most one swap before each line, and none is booked ahead.
  claim every i, beat in @swaps {
    beat <= @lines.size and every j in 0..i { @swaps[j] < beat }
  }
  // Nobody is caught out by something that they couldn't have known.
  claim every objection in @objections { fairness.was_avoidable(objection, @glimpses) }

pub fn Game.new(seed: u32) -> Game {
  claim result.can_swap()

  var rng = random.new(seed), deck = cards.full_deck()
  real = Reality.new(edit rng)
  rng.shuffle(edit deck)
  hand = deck.split_off(deck.size - hand_size)
  Game { real, deck, hand, story: story_of([], []) }
}

// The latest beat that the story has covered.
pub fn Game.beat(self) -> Size { @lines.size }

pub fn Game.is_over(self) -> Bool { @beat() >= last_beat }

// The story's score, from the goals that stand and those that it has seen.
pub fn Game.score(self) -> Score {
  claim every team: Team {
    result.goals_for(team) == fairness.story_goals(team, @lines.size, @glimpses, @lines)
  }

  Score { rovers: @goals_for(:rovers), town: @goals_for(:town) }
}

fn Game.goals_for(self, team: Team) -> Size {
  claim result == fairness.story_goals(team, @lines.size, @glimpses, @lines)

  var goals = 0
  for i in 0..@beat() {
    if @has_goal(team, i + 1) { goals += 1 }
  }

  goals
}

fn Game.has_goal(self, team: Team, beat: Size) -> Bool {
  proved require 1 <= beat <= @lines.size
  claim result == fairness.has_goal(team, beat, @glimpses, @lines)

  (@lines[beat - 1] is :standing(call, _) and call.is_goal_for(team))
    or @glimpses.has(Clue { beat, fact: :ball(:goal(team)) })
}

pub fn Game.calls(self, slot: Slot) -> List<Call> {
  claim every call in result {
    call.from == @ball and call.score == @score() and call.card == @hand[slot].played_on(@ball)
  }

  @hand[slot].calls(@ball, @score())
}

pub fn Game.announce(edit self, slot: Slot, call: Call) {
  require not @is_over(), @calls(slot).has(call)

  claim fairness.is_fair_turn(old self, :standing(call, (old self).points_for(call)), self)
  claim if (old self).fits_story(call) { fairness.only_a_due_glimpse_objects(old self, self) }
  claim never panics
  claim terminates

  line = Line.standing(call, @points_for(call))
  proof next_line_keeps_the_score(@glimpses, @lines, line)
  proof spoken_scores_can_be_met(@glimpses, @lines + [line], @lines.size + 1)
  @play(slot, line)
}

pub fn Game.score_check(self) -> Call { Call.score_check(@ball, @score()) }

// The first beat that a score check may be on, which may have passed or be after the whistle.
pub fn Game.first_check_beat(self) -> Int {
  claim every beat: Int {
    fairness.is_time_for_a_check(beat, @lines) == (beat >= result)
  }

  latest = @lines.find_last_where(line => line is :standing(call, _) and call.speaks_score())
  score_check_wait + if latest is some(position) { position + 1 } else { 0 }
}

pub fn Game.can_check_score(self) -> Bool {
  claim result == fairness.is_time_for_a_check(@lines.size + 1, @lines)

  @beat() + 1 >= @first_check_beat()
}

// Throws a card away, and gives the score.
pub fn Game.check_score(edit self, slot: Slot) {
  require not @is_over(), @can_check_score()

  spec check = (old self).score_check()
  claim fairness.is_fair_turn(old self, :standing(check, (old self).points_for(check)), self)
  claim fairness.shows_a_legal_move(old self, self)
  claim never panics
  claim terminates

  call = @score_check()
  line = Line.standing(call, @points_for(call))
  @play(slot, line)
  proof some_ball_follows_on(old self, line)
}

// Throws a card away, and fills the beat without claiming anything.
pub fn Game.waffle(edit self, slot: Slot) {
  require not @is_over()

  claim fairness.is_fair_turn(old self, :waffle, self)
  claim fairness.shows_a_legal_move(old self, self)
  claim never panics
  claim terminates

  @play(slot, :waffle)
  proof some_ball_follows_on(old self, :waffle)
}

pub fn Game.can_swap(self) -> Bool { not @is_over() and not @swaps.has(@beat()) }

// Pays to change a card, which takes no time.
pub fn Game.swap(edit self, slot: Slot) {
  require @can_swap()

  spec before = old self
  claim identical(self, Game { ..before, hand: @hand, deck: @deck, swaps: @swaps })
  claim every other: Slot {
    @hand[other]
      == if other == slot { before.deck[before.deck.size - 1] } else { before.hand[other] }
  }

  claim @points() == before.points() - 2
  claim not @can_swap()
  claim never panics
  claim terminates

  @replace_card(slot)
  @swaps.push(@beat())
}

fn Game.play(edit self, slot: Slot, line: Line) {
  proved require not @is_over()
  proved require if line is :standing(call, _) { call.from == @ball and call.score == @score() }
  claim fairness.is_fair_turn(old self, line, self)

  @face_listeners(line)
  @replace_card(slot)
  @watch_the_fog()
}

// The spent card goes under the deck, so it only comes round again once the rest have been dealt.
fn Game.replace_card(edit self, slot: Slot) {
  next = @deck.pop() else panic("the deck never runs out")
  @deck.insert(0, replace(edit @hand[slot], next))
}

fn Game.watch_the_fog(edit self) {
  proved require every glimpse in @glimpses { glimpse.beat < @beat() + delay }
  claim @glimpses == old @glimpses or fairness.is_possible_as_spoken(@glimpses, @lines, last_beat)

  // The story may have left the ball open, but a call about it has to start from the one on show.
  story = @story.clues + [@ball_on_show()]
  glimpse = @real.glimpse(story, @beat()) else return
  prove every scenes: List<Scene> {
    if pitch.is_match_for(scenes, story + [glimpse], glimpse.beat) {
      fairness.fits(scenes, @glimpses + [glimpse], @lines, glimpse.beat)
        and scenes[@beat()].ball == @ball
    }
  } by {
    // The match begins with one that fits the story so far. Without this, the search is slow.
    prove fairness.fits(scenes[..=@beat()], @glimpses, @lines, @beat())
  }

  @glimpses.push(glimpse)
  proof later_glimpse_keeps_the_score((old self).glimpses, glimpse, @lines)
  proof story_can_go_on(@glimpses, @lines, glimpse.beat, last_beat)
  proof spoken_scores_can_be_met(@glimpses, @lines, last_beat)
}

// Adds a line to the story, takes back whatever the listeners object to, and places the ball.
fn Game.face_listeners(edit self, line: Line) {
  proved require not @is_over()
  proved require if line is :standing(call, _) { call.from == @ball and call.score == @score() }
  claim fairness.is_judged_fairly(old self, line, self)
  claim fairness.costs_what_is_said(old self, self)
  claim fairness.chalks_off_what_is_lost(old self, self)
  claim fairness.moves_the_ball_least(old self, self)

  raised = @objection_to(line)
  following = @balls_that_follow_on(line)
  @lines.push(line)
  objection = raised else {
    @story = story_of(@glimpses, @lines)
    @ball = nearest_ball(@ball, following) else find_ball(@ball, @story, @glimpses, @lines)
    proof only_a_given_goal_follows_on(@ball, (old self).ball, @glimpses, @lines)
    return
  }

  first = objection.culprit_beat - 1
  @objections.push(objection)
  take_back(edit @lines, first)
  proof only_standing_calls_bind(@glimpses, (old self).lines + [line], first, @lines)
  proof story_can_stop(@glimpses, @lines, @lines.size)
  proof beginning_keeps_the_score(@glimpses, (old self).lines + [line], first, @lines)
  proof spoken_scores_can_be_met(@glimpses, @lines, last_beat)
  @story = story_of(@glimpses, @lines)
  @ball = find_ball(objection.culprit.from, @story, @glimpses, @lines)
  proof only_withdrawn_points_are_lost((old self).lines, @lines, first)
  proof no_bonus_is_lost(old self, self, first)
  proof only_called_goals_are_lost(@glimpses, (old self).lines, first, @lines)
}

// What the listeners would have against this line, if it came next.
fn Game.objection_to(self, line: Line) -> Objection? {
  proved require not @is_over(), is_scored_right(@glimpses, @lines + [line])
  claim (result is none)
    == fairness.is_possible_as_spoken(@glimpses, @lines + [line], @lines.size + 1)
  claim if result is some(objection) {
    fairness.names_first_impossible(objection, @glimpses, @lines + [line])
      and fairness.was_avoidable(objection, @glimpses)
      and objection.cost == objection_cost + points_in(@lines[objection.culprit_beat - 1..])
      and objection.chalked_off.is_empty() == calls_no_goal(@lines, objection.culprit_beat - 1)
  }

  if @would_stand(line) { return none }

  // A glimpse that's still ahead never makes them ring, but it counts once they have.
  said = @lines + [line]
  beat = said.size
  horizon = @coming_glimpse()?.beat else beat
  claims = claims_in(said)
  proof listeners_know_every_glimpse(claims, @glimpses, said, beat, horizon)
  proof story_can_stop(@glimpses, said, beat)
  prove listeners.fits_story(@real.scenes[..=horizon], @glimpses, claims, 0, horizon)
  first = listeners.first_impossible(@glimpses, claims, horizon)
    else panic("another glimpse can't make a story possible")
  proof listeners_know_every_glimpse(claims, @glimpses, said, first, horizon)
  proof listeners_know_every_glimpse(claims, @glimpses, said, first + 1, horizon)
  proof beginning_keeps_the_score(@glimpses, said, first, said[..first])
  proof spoken_scores_can_be_met(@glimpses, said[..first], last_beat)
  proof only_a_coming_glimpse_reaches_back(self, first)
  :standing(culprit, _) = said[first] else panic("only a call that stands claims anything")
  Objection {
    beat,
    culprit_beat: first + 1,
    culprit,
    reason: listeners.reason_against(
      listeners.gather(@glimpses, claims, first) + lineup,
      claims[first],
    ),
    // The new line hasn't been paid, or counted in the score.
    cost: objection_cost + points_in(@lines[first..]),
    chalked_off: goals_called_in(@lines[first..]),
  }
}

fn take_back(edit lines: List<Line>, first: Size) {
  claim fairness.is_taken_back(old lines, first, lines)

  for edit line in lines[first..] {
    if line is :standing(call, _) { line = :withdrawn(call) }
  }
}

fn Line.points(self) -> Int {
  if self is :standing(_, points) { points } else { 0 }
}

fn points_in(lines: [Line]) -> Int { lines.sum(line => line.points()) }

fn goals_called_in(lines: [Line]) -> List<Call> {
  claim result.is_empty() == calls_no_goal(lines, 0)

  lines.filter_map(line => if line is :standing(call, _) and call.is_goal() {
    some(call)
  } else {
    none
  })
}

fn Line.clues(self, beat: Size) -> List<Clue> {
  claim are_clues_of(result, self, beat)

  if self is :standing(call, _) { call.clues(beat) } else { [] }
}

fn claims_in(lines: [Line]) -> List<List<Clue>> {
  claim are_claims_of(result, lines)

  List.filled_by(lines.size, i => lines[i].clues(i + 1))
}

// The glimpses that the story has caught up with, which the listeners know about.
fn heard_by(beat: Size, glimpses: [Clue]) -> List<Clue> {
  glimpses.filter(glimpse => glimpse.beat <= beat)
}

// The glimpse that the story has yet to reach.
pub fn Game.coming_glimpse(self) -> Clue? {
  claim every glimpse: Clue {
    (result == glimpse) == (@glimpses.has(glimpse) and glimpse.beat > @lines.size)
  }

  @glimpses.first_where(glimpse => glimpse.beat > @beat())
}

// The glimpse that the story has just reached.
pub fn Game.due_glimpse(self) -> Clue? { @glimpses.first_where(glimpse => glimpse.beat == @beat()) }

const lineup: List<Clue> = Player.all.map(player => {
  Clue { beat: 0, fact: :player(player, pitch.kickoff.place_of(player)) }
})

fn story_of(glimpses: [Clue], lines: [Line]) -> Checkpoint {
  claim is_story_of(result, glimpses, lines)

  heard = heard_by(lines.size, glimpses)
  claims = claims_in(lines)
  proof listeners_hear_the_story(heard, claims, glimpses, lines, lines.size, lines.size)
  Checkpoint.new(listeners.gather(heard, claims, lines.size), lines.size)
}

// Where and when the story last placed a player.
pub fn Game.last_seen(self, player: Player) -> Sighting {
  clues = @story.clues + lineup + [@ball_on_show()]
  listeners.sightings(clues, player).max_by(sighting => sighting.beat)
    else panic("every player is in the lineup")
}

// Returns whether the call gets a ◆. The coming glimpse is for the commentator to work out.
pub fn Game.fits_story(self, call: Call) -> Bool {
  claim result == fairness.fits_what_is_known(call, @glimpses, @lines)

  next = @beat() + 1
  proof story_is_a_beginning(@story, @glimpses, @lines, next)
  @story.is_possible(call.clues(next), next)
}

// Returns whether the call's player has had time to get there since the story last placed them.
pub fn Game.is_in_reach(self, call: Call) -> Bool {
  place = call.player_place() else return true
  seen = @last_seen(call.player)
  seen.square.steps_to(place) <= @beat() + 1 - seen.beat
}

// The bonus for the calls in a row that have stood, with no waffle between them.
pub fn Game.flow(self) -> Size {
  // The numbers in the claims about points are the rules page's, so don't use the constants there.
  claim result <= min(@lines.size, 3)
  claim every i in @lines.size - result..@lines.size { @lines[i] is :standing(_, _) }
  claim if result < min(@lines.size, 3) { @lines[@lines.size - 1 - result] is not :standing(_, _) }

  gap = @lines.find_last_where(line => line is not :standing(_, _)) else -1
  min(@lines.size - 1 - gap, max_flow_bonus)
}

// What a goal adds for the difference that it makes.
pub fn Game.drama_for(self, call: Call) -> Size {
  spec ours = call.score.goals_for(call.player.team)
  spec theirs = call.score.rovers + call.score.town - ours
  spec times = if 3 * (@lines.size + 1) >= 78 { 2 } else { 1 }
  claim if not call.is_goal() or ours > theirs { result == 0 }
  claim if call.is_goal() and ours == theirs { result == 4 * times }
  claim if call.is_goal() and ours + 1 == theirs { result == 8 * times }
  claim if call.is_goal() and ours + 1 < theirs { result == 2 * times }

  drama = call.drama() else return 0
  if @beat() + 1 >= first_late_beat { 2 * drama.points } else { drama.points }
}

// Returns whether the call would be its player's third standing goal.
pub fn Game.is_hat_trick(self, call: Call) -> Bool {
  claim result
    == (call.is_goal()
      and @lines.count(line => {
        line is :standing(earlier, _) and earlier.is_goal() and earlier.player == call.player
      }) == 2)

  call.is_goal() and goals_called_in(@lines).count(goal => goal.player == call.player) == 2
}

pub fn Game.points_for(self, call: Call) -> Points {
  claim result - call.card.thrill - @flow() - @drama_for(call)
    == if call.is_dangerous() { 2 } else if @is_hat_trick(call) { 15 } else { 0 }

  danger = if call.is_dangerous() { danger_bonus } else { 0 }
  hat_trick = if @is_hat_trick(call) { hat_trick_bonus } else { 0 }
  call.card.thrill + @flow() + danger + @drama_for(call) + hat_trick
}

// Returns whether the call on a glimpse's own beat stands, and said what was seen.
pub fn Game.is_spot_on(self, glimpse: Clue) -> Bool {
  claim if @lines.get(glimpse.beat - 1) is some(:standing(call, _)) {
    pitch.has_scene(call.clues(glimpse.beat), glimpse.beat)
      and result == pitch.leave_no_doubt(call.clues(glimpse.beat), glimpse)
  } else {
    not result
  }

  claim if @glimpses.has(glimpse)
      and @lines.get(glimpse.beat - 1) is some(:standing(call, _))
      and call.card is :score_check {
    not result
  }

  // Any match that fits the story has such a scene. Without this, the search is slow.
  prove every scenes: List<Scene> {
    if @lines.get(glimpse.beat - 1) is some(:standing(call, _))
        and fairness.fits(scenes, @glimpses, @lines, @lines.size) {
      pitch.fits_beat(scenes[glimpse.beat], call.clues(glimpse.beat), glimpse.beat)
    }
  }

  @lines.get(glimpse.beat - 1) is some(line) and pitch.say(line.clues(glimpse.beat), glimpse)
}

// Returns whether making this call now would earn the bonus. A call that's in reach can still be
// impossible, so this asks the solver.
pub fn Game.would_be_spot_on(self, call: Call) -> Bool {
  claim result
    == (@would_stand(:standing(call, 0)) and any glimpse in @glimpses {
      glimpse.beat == @beat() + 1 and pitch.say(call.clues(@beat() + 1), glimpse)
    })

  @coming_glimpse() is some(glimpse)
    and pitch.say(call.clues(@beat() + 1), glimpse)
    and @would_stand(:standing(call, 0))
}

fn Game.would_stand(self, line: Line) -> Bool {
  claim result == fairness.is_possible(@glimpses, @lines + [line], @beat() + 1)

  @story.is_possible(@clues_added_by(line), @beat() + 1)
}

// What the story would gain on its next beat, from this line and from any glimpse that falls due.
fn Game.clues_added_by(self, line: Line) -> List<Clue> {
  claim every clue in result { @beat() <= clue.beat <= @beat() + 1 }
  claim every scenes: List<Scene> {
    pitch.is_match_for(scenes, @story.clues + result, @beat() + 1)
      == fairness.fits(scenes, @glimpses, @lines + [line], @beat() + 1)
  }

  next = @beat() + 1
  proof story_is_a_beginning(@story, @glimpses, @lines, next)
  line.clues(next) + @glimpses.filter(glimpse => glimpse.beat == next)
}

pub fn Game.spot_on_count(self) -> Size { @glimpses.count(glimpse => @is_spot_on(glimpse)) }

pub fn Game.points(self) -> Int {
  costs = objection_cost * @objections.size + swap_cost * @swaps.size
  points_in(@lines) + spot_on_bonus * @spot_on_count() - costs
}
