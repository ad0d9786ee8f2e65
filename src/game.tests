// What the tests of the game's parts share. Each part's own are beside it, in src/game/.
import ./helpers { at }

// With this seed, the first glimpse is of Orr at G3 on beat 4.
const orr_in_the_corner = 0

// With this one, it's of Lee with the ball at E1 on beat 4.
const lee_on_the_ball = 2

fn call_of(game: Game, card: Card, player: Player, target: Str) -> CardCall {
  CardCall { card, from: game.ball, score: game.score(), player, target: at(target) }
}

// Makes a call with a card from up the sleeve.
fn Game.say(edit self, card: Card, player: Player, target: Str) {
  @hand[0] = card
  @announce(0, call_of(self, card, player, target))
}

// One of a card's calls at random. Only a careless commentator ever picks one that's too far.
fn Game.draw_call(self, card: Card, edit rng: random.Rng, is_careless: Bool = false) -> CardCall? {
  calls = card.calls(@ball, @score())
  rng.choice(calls.filter(call => (is_careless and rng.chance(0.1)) or @player_has_time(call)))
}

// A card to spend, and the call to make with it. With no call, it goes on a waffle.
type Turn { slot: Slot, call: CardCall? }

fn Game.draw_turn(self, edit rng: random.Rng, is_careless: Bool = false) -> Turn {
  slot = rng.below(hand_size)
  Turn { slot, call: @draw_call(@hand[slot], edit rng, is_careless) }
}

fn Game.take_turn(edit self, turn: Turn) {
  if turn.call is some(call) { @announce(turn.slot, call) } else { @waffle(turn.slot) }
}
