# Commentary in Thick Fog

This is a card game for one player, in the terminal. You're live on the radio at a soccer match that
you can't see, so you make it up. Exciting commentary earns more points, but now and then the fog parts,
and you have three turns to get your story to what you saw. If you say something that can't be true, a
listener rings in. The whistle brings a rating and a replay of a match that fits what you said, which
you can compare with the real one.

## Build and play
You need the Stet toolchain, and a terminal window of at least 80 by 24.

    stet build
    tmp/main             # a new match
    tmp/main --seed 2    # the same match and deal each time

The game opens with three pages of rules, which Tab turns, and Enter puts you on air.

| Key | During the match | After the whistle |
|-|-|-|
| 1 to 5 | pick a card | |
| Arrows | aim it at a square (or h, j, k, l) | step through the replay |
| Tab | name another player | switch between your match and the real one |
| Enter | say it | |
| w | discard it and waffle | |
| s | discard it and give the score | |
| d | swap it for the next card, for 2 points | |
| Esc | put it back | |
| ? | read the rules | |
| Space | apologize to a listener | play or pause |
| n | | start a new match |
| Shift-Q | quit | quit |

### An example
Run `tmp/main --seed 2`.

1. Press Enter to leave the rules. Kay has the ball on the center spot, which is D2.
2. Press `5` to pick a Dribble, which is already aimed at E2, and Enter to say it. That earns 4 points,
   and the screen says "THE FOG PARTS: Lee with the ball at E1 on 12'. 3 calls to get there."
3. Press `1`, `w`, `1` and `w`. That throws two cards away, and fills the time until 9'.
4. Press `2` to pick a Pass, and then Left and Up to aim it at E1. The preview says
   "+2 (thrill 2) and +12 for being spot on".
5. Press Enter. The top row now ends with "Points: 18", and below the field it says:

```text
     The crowd saw Lee with the ball at E1, just as you said. SPOT ON! +12
  3' Kay carries it from D2 to E2, head up. +4
  6' I'm told that there's a lovely view from here.
  9' That's either the referee or a corner flag.
 12' Kay, from E2, slips it to Lee at E1. +2
```

## How it works
**The match.** Kay and Lee play for Rovers, and Orr and Poe for Town, on a field of 7 by 3 squares. You
have 30 turns, and each moves the clock on by 3'. In one turn a player takes a step at most, a kick goes
up to three steps and a loose ball rolls one. A match that keeps to such laws is *legal*. The *real
match* is a legal one that's settled before kickoff. The *score* always means goals, and *points* are
what you earn.

**Your turn.** Each turn spends one of your five cards. You can play it to make a *call*, such as a pass
to a square. You can discard it to make a *score check*, which is a call that just gives the score. Or
you can discard it to *waffle*, which claims nothing and earns nothing. Once before each turn, you can
pay 2 points to *swap* a card, which takes no time. Cards that are played, discarded or swapped go under
the deck, so in a match with swaps the earliest come round again.

**Your story.** When the fog parts, you get a *glimpse* of a player or the ball in the real match, three
turns ahead. It's *coming* until the clock reaches its minute. Your *story* is the glimpses that you've
reached and the calls that *stand*, which are those that you haven't had to take back. It's *possible*
if a legal match fits it, including every score that those calls gave. If it isn't, a listener rings in
with an *objection*, and you take calls back. A goal that you lose in that way is *chalked off*. While
you aim a card, a square is marked ◆ if the call fits your story so far, and × if it doesn't.

**The field's ball.** Your next call starts from the ball that's drawn on the field. If no call or
glimpse says where that is, the field picks one that fits your story. A ball *follows on* if one legal
match fits your story, has the ball that the field showed a turn ago, and then has this one. That match
has to fit the coming glimpse too, unless your story can no longer reach it.

**Your points.** A call's *thrill* is what it earns by itself, and is printed on its card. A call is
*dangerous* if it leaves a player holding the ball within three steps of the net that they attack.
*Flow* is a bonus for calls in a row. *Drama* is a bonus for a goal that matters, such as an equalizer,
and a *hat trick* is a player's third standing goal. You're *spot on* if you call just what a glimpse
showed, on its own minute.

## What's proved
`stet prove` checks these for every match and every way of playing it. The laws of a legal match are in
src/pitch.stet, what makes a call true is `Call.is_true_of` in src/calls.stet, and src/fairness.stet has
the exact terms. The proofs are about the game's state. The keys, and all that's said or drawn on
screen, are only tested.

- **Objections.** After each turn, the listeners object exactly when your story is impossible. They name
  the first call that made it so, counting every glimpse that you've been shown, even one that's coming.
  That call and those after it are taken back, no others are, and the story that's left can reach every
  glimpse.
- **An objection's cost.** Your points drop by just the cost that it gives. It chalks a goal off exactly
  when your score loses one. That it names the right goal is only tested.
- **Fair warning.** Listeners name either the call that you've just made, or one that you made in view
  of a glimpse that's now due or still coming. Every card moves the ball legally.
- **The marks.** A call qualifies for a ◆ exactly when it fits your story, whatever glimpse is coming.
  Such a call draws an objection only on a glimpse's own minute.
- **The score** has a goal for each minute on which a standing call, or a glimpse that you've reached,
  has one. Every standing call goes by the score as it was just before that call.
- **The score check** is allowed exactly when its minute is at least 15' after kickoff, and at least 15'
  after every standing goal call or score check. It claims nothing but the score, and is never spot on.
- **A swap** replaces the picked card with the deck's next one, and costs exactly 2 points. The other
  four cards, the clock, your story, the field's ball and the glimpses stay as they were. Until the
  whistle, one is allowed at kickoff and after each turn, and never two in a row. However many you make,
  you have five cards and the deck doesn't run out.
- **The real match** is legal, no play changes it, and every glimpse is true of it.
- **The fog** shows one glimpse at a time, three turns ahead, and your story can then still reach it.
  Whether your cards can is left to luck.
- **The field's ball** always fits your story. While your story can reach the coming glimpse, it can do
  so from that ball. Unless there's an objection, it follows on whenever some ball does. After a waffle
  or a score check one always does, so the ball and whoever has it have made a legal move. Within all
  that, it stays with the same player, or stays loose, if it can, and moves as few steps as it can.
  After an objection, that's judged from where it was before the call that's named. It's only in the net
  if you've just called or seen a goal.
- **The replay** is a legal match that fits every glimpse and every standing call. It has just your
  story's goals, on their minutes, so it agrees with every score that a standing call gave and with your
  final score. If the real match fits your words and has just those goals, it's the replay. If it would
  fit once each goal that your story lacks became a miss, the replay has the ball loose on those
  minutes, and all else as it really was. The match that you can switch to is the real one.
- **The whistle.** Until it blows, you can make any call that a card offers, or spend any card on a
  waffle or on a score check that's allowed. Each moves the clock on once. None of those can crash or
  hang, and nor can a swap or the search for the replay.
- **Spot on.** You're spot on exactly when the call on a glimpse's minute stands, and what it claims of
  that minute leaves no doubt of what was seen. The preview goes by the same rule, and knows whether the
  call will stand.
- **Points.** A call earns its thrill, and 2 more if it's dangerous. Its flow is 1 for each standing
  call in a row before it, up to 3. A goal's drama is 8 as an equalizer, 4 for the lead or 2 from two or
  more behind, doubled from 78' on. A hat trick adds 15.
- **The rating** is a tenth for every three points, from 0 to 10.

## What's only tested
`stet test --thorough --scripts` tries these on chosen matches and on random ones.

- The laws are the ones that the rules describe, each card offers the right calls and has the right
  thrill, and the right calls count as dangerous.
- A call's words say what it claims and no more. Every card's calls are read back by a hand-written list
  of what each wording means, in src/reader.tests.
- The fog does part, and as often as it should.
- The field picks the right one of two equally near balls.
- The deck is dealt in order. Spent cards come round only after the rest, so a match without swaps never
  draws one.
- A listener gives the right reason, which is a player who'd have had to run too far, a goal that a
  score check missed, or else the ball. Only the search for such a player is proved.
- The marks on screen, the warnings, a card's first aim and its dimming follow the rule for a ◆.
- If the real match doesn't fit even with those misses, the replay stays near it wherever your
  commentary left things open.
- Your points add up, being spot on pays 12, and an objection costs 10 on top of the lost calls. The
  pages of rules have the game's numbers.
- The score in the top row, in a call's words, in the replay's caption and at full time is the proved
  one. Whole matches are played by their keys, and compared with a plain count of the goals.
- The preview, the crowd's line, the points and the final count agree on the spot-on bonus.
- The keys work and the screen shows what it should, including in the example above. The tests read the
  field back by its letters and numbers (src/viewer.tests), for every glimpse and for whole replays.
- Dealing a new match, the keys and the screens never crash or hang. That's proved only of what's listed
  under "The whistle".
