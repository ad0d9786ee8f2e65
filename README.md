# Commentary in Thick Fog

A card game for the terminal. You're live on the radio at a soccer match that you can't see, so you
make it up. Exciting calls earn more, but now and then the fog parts, and you have three calls to get
your story to what you saw. If no legal match fits your words, a listener rings in and names the
first call that made them impossible. The whistle brings a rating and a replay of a match that fits
what you said, which you can compare with the real one.

Your story has a score, from the goals that you call and those that you see. A goal earns more for
drama, such as a late equalizer or a hat trick, and now and then you can earn points just by giving
the score. Below, *score* means goals, and *points* are yours.

Once before each call, waffle or score check, you can pay 2 points to swap a card, which takes no
time. Spent cards go under the deck, so in a match with swaps the earliest come round again.

    stet build
    tmp/main             # a new match
    tmp/main --seed 7    # the same match and deal each time

It needs a window of 80 by 24, and opens with two pages of rules, which Tab turns.

| Key | During the match | After the whistle |
|-|-|-|
| 1 to 5 | pick a card | |
| Arrows | aim it (or h, j, k, l): ◆ fits your story so far, and × doesn't | step through the replay |
| Tab | name another player | switch between your match and the real one |
| Enter | say it | |
| w | discard it and waffle | |
| s | discard it and give the score | |
| d | swap it for the next card, for 2 points | |
| Esc | put it back | |
| ? | read the rules | |
| Space | | play or pause |
| n | | start a new match |
| Shift-Q | quit | quit |

## What's proved
"Legal" means by the laws in src/pitch.stet, and what makes a call true is `Call.is_true_of` in
src/cards.stet. Your story is the calls that stand and the glimpses that you've reached, and it's
possible if a legal match fits it, with every score that those calls spoke.
src/fairness.stet has the exact terms.

- **Objections.** After each call or waffle, the listeners object exactly when your story is
  impossible. They then count every glimpse that you've been shown, even one that's ahead: a match
  fits those and your calls before the one that they name, and none fits that call too. That call and
  those after it are taken back, no others are, and the story that's left can reach every glimpse.
  Your points drop by just what the objection is said to cost, and it lists a goal as chalked off
  exactly when the score loses one.
- **The score** counts each minute on which a standing call, or a glimpse that you've reached, has a
  goal. Every standing call holds the score as it was before its minute. Putting that into words is
  only tested.
- **The score check** is allowed exactly when its minute is 15' or more after kickoff, and after every
  standing goal call or score check. It's held to nothing but the score, and is never spot on.
- **A swap** puts the deck's next card in that card's place, and costs exactly 2 points. The other four
  cards, the clock, your story, the field's ball and the glimpses stay as they were. One is allowed at
  kickoff and after each call, waffle or score check until the whistle, and never two in a row. However
  many you make, you have five cards and the deck doesn't run out. A swap can't panic or loop forever.
- **Fair warning.** They name the call that you've just made, or one that you made in view of a glimpse
  that's now due or still ahead. Every card moves the ball legally.
- **The marks.** The check behind a ◆ passes exactly when the call fits your story, whatever glimpse
  is coming. Such a call draws an objection only when a glimpse falls due with it.
- **The real match** is legal, no play changes it, and every glimpse is true of it.
- **The fog** shows one glimpse at a time, three calls ahead, and your story can then still reach it.
  Whether your cards can is left to luck.
- **The ball** that your next call starts from always fits your story. While your story can reach the
  coming glimpse, it can do so from that ball. Within those limits it stays with the same player, or
  stays loose, if it can, and then moves as few steps as it can. After an objection, that counts from
  where it was before the call that's named. It's only a goal if you've just called or seen one.
- **The replay** holds a legal match that fits every glimpse and every call that stands, and starts
  on that one. It has just your story's goals, on their minutes, and agrees with every score that a
  standing call spoke and with your final score. The other that it holds is the real match. If that
  fits your words and has just those goals, the two are the same.
- **The whistle.** Until it blows, any card can be waffled away or spent on a score check that's
  allowed, and any call that it offers can be made. Each takes one beat, and can't panic or loop
  forever. Nor can the search for the replay.
- **Spot on.** A glimpse counts exactly when the call on its minute stands, and what that call claims
  of the minute leaves no doubt of what was seen. The check behind the preview's bonus goes by the
  same test, and is right about whether the call will stand.
- **Points.** A call earns its thrill, 2 if it's dangerous, and 1 for each standing call in a row
  before it, up to 3. A goal adds 8 from one behind, 4 from level and 2 from further behind, doubled
  from 78' on, and 15 if its player has just two that stand. The rating is a tenth for every three
  points, from 0 to 10.

## What's only tested
- The laws themselves, which calls each card offers, its thrill, and which calls are dangerous.
- That a call's words say what it claims and no more. Every call is read back by a hand-written list
  of what each wording means, in src/reader.tests.
- That the fog parts at all, and how often.
- That the deck is dealt in order, and that spent cards come round only after the rest, so that a match
  without swaps never draws one.
- That a listener's reason comes from your story, and only blames the ball when it's to blame. It's
  proved that the two places in a reason are in the clues that were searched, and too far apart for
  the time, and that the search misses no such pair. That it cites the goal that a score check missed
  is only tested.
- That the marks on screen, the warnings, a card's first aim and its dimming go by the check behind a ◆.
- How near the replay stays to a real match that doesn't fit.
- Your total points, that an objection costs 10 on top of the lost calls, and that the pages of rules
  have the game's numbers.
- That the score in the top row, in a call's words, in the replay's caption and at full time is the
  proved one. Whole matches are played by their keys, and compared with a plain count of the goals.
- That the preview, the crowd's line, the points and the final count agree on the spot-on bonus.
- The keys and all that's on screen, since the proofs stop at the game's state. The tests read the
  field back by its letters and numbers (src/viewer.tests), for every glimpse and for whole replays.
- That dealing a new match, the keys and the screens never panic. Apart from "The whistle", the
  proofs are about calls that return.
