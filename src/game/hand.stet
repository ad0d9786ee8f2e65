// The cards in the hand, and the deck that replaces them.
part of game

pub const hand_size = 5
pub const swap_cost = 2

pub type Slot = Int where 0 <= it < hand_size

pub fn Game.calls(self, slot: Slot) -> List<CardCall> {
  claim every call in result {
    call.from == @ball and call.score == @score() and call.card == @hand[slot].played_on(@ball)
  }

  @hand[slot].calls(@ball, @score())
}

pub fn Game.can_swap(self) -> Bool { not @is_over() and not @swaps.has(@beat()) }

// Pays to change a card, which takes no time.
pub fn Game.swap(edit self, slot: Slot) {
  require @can_swap()

  spec before = old self
  claim identical(self, Game { ..before, hand: @hand, deck: @deck, swaps: @swaps })
  claim every other: Slot {
    @hand[other]
      == if other == slot { before.deck[before.deck.size - 1] } else { before.hand[other] }
  }

  claim @points() == before.points() - 2
  claim not @can_swap()
  claim never panics
  claim terminates

  @replace_card(slot)
  @swaps.push(@beat())
}

// The spent card goes under the deck, so it only comes round again once the rest have been dealt.
fn Game.replace_card(edit self, slot: Slot) {
  next = @deck.pop() else panic("the deck never runs out")
  @deck.insert(0, replace(edit @hand[slot], next))
}
