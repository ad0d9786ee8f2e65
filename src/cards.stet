// The cards, the calls that can be made with each, and what a call claims about the match.
import ./pitch { Ball, Clue, Fact, Player, Scene, Square, Team, kick_range }
import ./score { Drama, Score }

// Collect isn't in the deck. Other cards are played as it while nobody has the ball.
pub table Card | title: Str  | hint: Str       | thrill: Size | copies: Size {
  pass         | "Pass"      | "1-2 steps"     | 2            | 5
  long_ball    | "Long ball" | "2-3 steps"     | 4            | 4
  dribble      | "Dribble"   | "carry it 1"    | 2            | 4
  nutmeg       | "Nutmeg"    | "past a rival"  | 5            | 2
  run          | "Run"       | "move a player" | 1            | 4
  tackle       | "Tackle"    | "win it, 0-1"   | 4            | 4
  intercept    | "Intercept" | "win it, 1-3"   | 3            | 3
  hoof         | "Hoof"      | "loose, 1-3"    | 1            | 3
  woodwork     | "Woodwork"  | "1-3 from net"  | 8            | 2
  finish       | "Finish"    | "1-2 from net"  | 8            | 2
  screamer     | "Screamer"  | "3 from net"    | 8            | 2
  collect      | "Collect"   | "loose, 0-1"    | 1            | 0
}

pub fn full_deck() -> List<Card> { Card.all.flat_map(card => List.filled(card.copies, card)) }

pub fn Card.played_on(self, ball: Ball) -> Card {
  if self is :run or ball is :held(_, _) { self } else { :collect }
}

// A call that's made with a card. `from` and `score` are the ball and the score on the beat before.
// `player` is whom the commentator picks out, which is the holder if the card involves nobody else.
// A goal's `target` is where it's shot from.
pub data CardCall { card: Card, from: Ball, score: Score, player: Player, target: Square }
  where card is not :nutmeg or from is :held(_, _)

// All the calls that a card can make. They move the ball legally, but whether the players could be
// where they're needed is for the commentator to work out.
pub fn Card.calls(self, from: Ball, score: Score) -> List<CardCall> {
  claim every call in result {
    call.from == from and call.score == score and call.card == @played_on(from)
  }

  claim every call in result {
    if call.ball_after() is some(ball) { from.can_become(ball) }
  }

  claim every call in result {
    if call.card is :dribble | :hoof | :woodwork | :finish | :screamer {
      from.holder() == call.player
    }
  }

  card = @played_on(from)
  Player.all
    .flat_map(player => pitch.squares.map(target => CardCall { card, from, score, player, target }))
    .filter(call => call.suits_card())
}

fn CardCall.suits_card(self) -> Bool {
  :held(holder, square) =
    @from else return @card is :run or @from.can_become(:held(@player, @target))

  steps = square.steps_to(@target)
  range = holder.team.steps_to_net(square)
  is_holder = @player == holder
  is_teammate = @player == holder.teammate()
  is_rival = @player.team != holder.team
  match @card {
    :pass => is_teammate and 1 <= steps <= 2
    :long_ball => is_teammate and 2 <= steps <= kick_range
    :dribble => is_holder and steps == 1
    :nutmeg => is_rival and steps == 1
    :run => not is_holder
    :tackle => is_rival and steps <= 1
    :intercept => is_rival and 1 <= steps <= kick_range
    :hoof => is_holder and 1 <= steps <= kick_range
    :woodwork =>
      is_holder and max(range, steps) <= kick_range and holder.team.steps_to_net(@target) <= 2
    :finish => is_holder and steps == 0 and range < kick_range
    :screamer => is_holder and steps == 0 and range == kick_range
    :collect => false
  }
}

// Where the call leaves the ball. A run says nothing about it.
pub fn CardCall.ball_after(self) -> Ball? {
  match @card {
    :run => none
    :pass | :long_ball | :dribble | :tackle | :intercept | :collect => :held(@player, @target)
    :nutmeg => :held(@from.holder() else panic("a nutmeg starts with the ball held"), @target)
    :hoof | :woodwork => :loose(@target)
    :finish | :screamer => :goal(@player.team)
  }
}

pub fn CardCall.is_goal(self) -> Bool { @card is :finish | :screamer }

pub fn CardCall.is_goal_for(self, team: Team) -> Bool { @is_goal() and @player.team == team }

// How many goals a team has once the call is made. A goal's words say it of both.
pub fn CardCall.goals_after(self, team: Team) -> Int {
  @score.goals_for(team) + if @is_goal_for(team) { 1 } else { 0 }
}

pub fn CardCall.drama(self) -> Drama? {
  if @is_goal() { @score.drama_of_goal(@player.team) } else { none }
}

// Where the call needs its `player` to be. Someone who kicks the ball away is free to go.
pub fn CardCall.player_place(self) -> Square? {
  match @card {
    :run | :pass | :long_ball | :dribble | :tackle | :intercept | :collect => @target
    :nutmeg => @from.square()
    :hoof | :woodwork | :finish | :screamer => none
  }
}

// A card's part of `Call.is_true_of`, so this too mustn't share code with `clues`.
pub spec fn CardCall.is_true_of(self, before: Scene, after: Scene) -> Bool {
  opaque

  holder = @from.holder() else @player
  is_at_target = after.place_of(@player) == @target
  gets_ball = is_at_target and after.ball == :held(@player, @target)
  (@card is :run or before.ball == @from) and match @card {
    :run => is_at_target
    :pass | :long_ball | :dribble | :intercept | :collect => gets_ball
    :tackle => gets_ball and after.place_of(holder) == @target
    :nutmeg => after.ball == :held(holder, @target) and after.place_of(@player) == @from.square()
    :hoof | :woodwork => after.ball == :loose(@target)
    :finish | :screamer => after.ball == :goal(@player.team)
  }
}

// All that the commentator is held to by making this call at `beat`.
pub fn CardCall.clues(self, beat: Size) -> List<Clue> {
  require beat > 0

  claim every clue in result { beat - 1 <= clue.beat <= beat }
  claim every scenes: List<Scene> {
    if beat < scenes.size {
      @is_true_of(scenes[beat - 1], scenes[beat])
        == every clue in result { scenes[clue.beat].shows(clue.fact) }
    }
  }

  var clues = List<Clue>()
  if @ball_after() is some(ball) {
    clues.push(Clue { beat: beat - 1, fact: :ball(@from) })
    clues.push(Clue { beat, fact: :ball(ball) })
  }

  if @player_place() is some(place) { clues.push(Clue { beat, fact: :player(@player, place) }) }
  if @card is :tackle and @from.holder() is some(victim) {
    clues.push(Clue { beat, fact: :player(victim, @target) })
  }

  clues
}

// Returns whether the call leaves someone on the ball and near enough to shoot.
pub fn CardCall.is_dangerous(self) -> Bool {
  @ball_after() is some(:held(player, square)) and player.team.steps_to_net(square) <= kick_range
}
