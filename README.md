# Commentary in Thick Fog

A card game for the terminal. You're live on the radio at a soccer match that you can't see, so you
make it up. Exciting calls earn more, but now and then the fog parts, and you have three cards to get
your story to what you saw. If no legal match fits your words, a listener rings in and names the
first call that made them impossible. The whistle brings a rating and a replay of a match that fits
what you said, which you can compare with the real one.

    stet build
    tmp/main             # a new match
    tmp/main --seed 7    # the same match and deal each time

It needs a window of 80 by 24, and opens with a page of rules.

| Key | During the match | After the whistle |
|-|-|-|
| 1 to 5 | pick a card | |
| Arrows | aim it (or h, j, k, l): ◆ is in reach, and × is too far | step through the replay |
| Tab | name another player | switch between your match and the real one |
| Enter | say it | |
| w | discard it and waffle | |
| ? | read the rules | |
| Space | | play or pause |
| n | | start a new match |
| Shift-Q | quit | quit |

## What's proved
"Legal" means by the laws in src/pitch.stet.

- Given a list of claims and glimpses, the listeners object exactly when no legal match fits them.
  The story was possible before the claim that they name, and impossible with it.
- The match that's found for a replay is legal, and fits all the claims and glimpses that it's given.
- The real match is legal, no play changes it, and every glimpse is true of it.
- The fog only shows something that the story it's given can still reach.
- A glimpse counts as spot on exactly when the call on its minute stands, and what that call claims of
  the minute leaves no doubt of what was seen. This assumes that the call doesn't contradict itself.

## What's only tested
- The laws themselves, what each card claims, and that its words say that and no more. Every call is
  read back by a hand-written list of what each wording means, in src/reader.tests.
- That the game hands the right story to the listeners, the fog and the replay.
- That the preview and the points give the spot-on bonus just when a call's words have earned it.
- Scoring, the screens and the keys, and that a match always reaches the whistle. The proofs are
  about calls that return, and don't rule out a panic.
