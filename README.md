# Commentary in Thick Fog

A card game for the terminal. You're live on the radio at a soccer match that you can't see, so you
make it up. Exciting calls earn more, but now and then the fog parts, and you have three calls to get
your story to what you saw. If no legal match fits your words, a listener rings in and names the
first call that made them impossible. The whistle brings a rating and a replay of a match that fits
what you said, which you can compare with the real one.

Your story has a score, from the goals that you call and those that you see. A goal earns more for
drama, such as a late equalizer or a hat trick, and now and then you can earn points just by giving
the score. Below, *score* means goals, and *points* are yours.

Once before each call, waffle or score check, you can pay 2 points to swap a card, which takes no
time. Spent cards go under the deck, so in a match with swaps the earliest come round again.

    stet build
    tmp/main             # a new match
    tmp/main --seed 7    # the same match and deal each time

It needs a window of 80 by 24, and opens with three pages of rules, which Tab turns.

| Key | During the match | After the whistle |
|-|-|-|
| 1 to 5 | pick a card | |
| Arrows | aim it (or h, j, k, l): ◆ fits your story so far, and × doesn't | step through the replay |
| Tab | name another player | switch between your match and the real one |
| Enter | say it | |
| w | discard it and waffle | |
| s | discard it and give the score | |
| d | swap it for the next card, for 2 points | |
| Esc | put it back | |
| ? | read the rules | |
| Space | apologize to a listener | play or pause |
| n | | start a new match |
| Shift-Q | quit | quit |

## What's proved
Your *story* is the glimpses that you've reached and the calls that *stand*, which are those that you
haven't had to take back. It's *possible* if a legal match fits it, including every score that those
calls gave. The laws of a legal match are in src/pitch.stet, what makes a call true is
`Call.is_true_of` in src/calls.stet, and src/fairness.stet has the exact terms.

The proofs are about the game's state. The keys, and all that's said or drawn on screen, are only
tested.

- **Objections.** After each call or waffle, the listeners object exactly when your story is
  impossible. They name the first call that made it so, counting every glimpse that you've been shown,
  even one that's ahead. That call and those after it are taken back, no others are, and the story
  that's left can reach every glimpse.
- **An objection's cost.** Your points drop by just the cost that it gives. It chalks a goal off
  exactly when your score loses one. That it names the right goal is only tested.
- **Fair warning.** Listeners name either the call that you've just made, or one that you made in view
  of a glimpse that's now due or still ahead. Every card moves the ball legally.
- **The marks.** A call qualifies for a ◆ exactly when it fits your story, whatever glimpse is coming.
  Such a call draws an objection only on a glimpse's own minute.
- **The score** has a goal for each minute on which a standing call, or a glimpse that you've reached,
  has one. Every standing call goes by the score as it was just before that call.
- **The score check** is allowed exactly when its minute is at least 15' after kickoff, and at least
  15' after every standing goal call or score check. It claims nothing but the score, and is never
  spot on.
- **A swap** replaces the picked card with the deck's next one, and costs exactly 2 points. The other
  four cards, the clock, your story, the field's ball and the glimpses stay as they were. Until the
  whistle, one is allowed at kickoff and after each call, waffle or score check, and never two in a
  row. However many you make, you have five cards and the deck doesn't run out.
- **The real match** is legal, no play changes it, and every glimpse is true of it.
- **The fog** shows one glimpse at a time, three calls ahead, and your story can then still reach it.
  Whether your cards can is left to luck.
- **The ball** that your next call starts from always fits your story. While your story can reach the
  coming glimpse, it can do so from that ball. Unless there's an objection, it follows on legally from
  the ball before whenever those limits allow, and after a waffle or a score check they always do: the
  ball and whoever has it have made a legal move. Within all that, it stays with the same player, or
  stays loose, if it can, and moves as few steps as it can. After an objection, it starts from where it
  was before the call that's named. It's only in the net if you've just called or seen a goal.
- **The replay** is a legal match that fits every glimpse and every standing call. It has just your
  story's goals, on their minutes, so it agrees with every score that a standing call gave and with
  your final score. If the real match fits your words and has just those goals, it's the replay. If it
  would fit once each goal that your story lacks became a miss, the replay has the ball loose on those
  minutes, and all else as it really was. The match that you can switch to is the real one.
- **The whistle.** Until it blows, you can make any call that a card offers, or spend any card on a
  waffle or on a score check that's allowed. Each moves the clock on once. None of those can crash or
  hang, and nor can a swap or the search for the replay.
- **Spot on.** You're spot on exactly when the call on a glimpse's minute stands, and what it claims of
  that minute leaves no doubt of what was seen. The preview goes by the same rule, and knows whether
  the call will stand.
- **Points.** A call earns its thrill, 2 more if it's dangerous, and 1 for each standing call in a row
  before it, up to 3. A goal adds 8 as an equalizer, 4 for the lead or 2 from two or more behind,
  doubled from 78' on. A player's third standing goal adds 15.
- **The rating** is a tenth for every three points, from 0 to 10.

## What's only tested
- The laws themselves, which calls each card offers, its thrill, and which calls are dangerous.
- That a call's words say what it claims and no more. Every call is read back by a hand-written list
  of what each wording means, in src/reader.tests.
- That the fog parts at all, and how often.
- Which of two equally near balls the field picks.
- That the deck is dealt in order, and that spent cards come round only after the rest, so that a match
  without swaps never draws one.
- That a listener gives the right reason: a player who'd have had to run too far, a goal that a score
  check missed, or else the ball. Only the search for such a player is proved.
- That the marks on screen, the warnings, a card's first aim and its dimming follow the rule for a ◆.
- How near the replay stays to a real match that doesn't fit, even with those misses.
- Your total points, that being spot on pays 12, that an objection costs 10 on top of the lost calls,
  and that the pages of rules have the game's numbers.
- That the score in the top row, in a call's words, in the replay's caption and at full time is the
  proved one. Whole matches are played by their keys, and compared with a plain count of the goals.
- That the preview, the crowd's line, the points and the final count agree on the spot-on bonus.
- The keys and all that's on screen. The tests read the field back by its letters and numbers
  (src/viewer.tests), for every glimpse and for whole replays.
- That dealing a new match, the keys and the screens never crash or hang. That's proved only of what's
  listed under "The whistle".
