# Reviews
The owner has decided all five points below, in the ticket "Stop the ball jumping, and four smaller
faults". NOTES.md has the rules as they now stand.

## 2027-01-08, after the swap was added (bc7823f)
**No bug found.**

### What I tried
- About 730 whole matches by their keys at 80 by 24, judged from the screen alone by a separate
  brute-force solver and a separate count of goals and points. They mixed swaps, waffles, score checks
  and impossible calls, with about 11,000 swaps, 2,900 objections and 65 hat tricks. The marks,
  previews, objections, chalked-off goals, hands, ratings and both replays all agreed, no line was cut
  short, and no key took over a quarter of a second.
- A second swap, also after reading the rules; a swap before every call; and `d`, `w` and `s` while a
  listener is on the line.
- The built program in a terminal: shrinking the window to 1 by 1 and growing it with a card picked,
  keys while it's too small, pasted keys, Ctrl and Alt with `d` and `w`, a new match after seed
  4294967295, bad arguments, and no terminal.

### For the owner to decide
1. **A swapped card can come back,** though the ticket says "It's gone". This is the open question in
   NOTES.md. In match 120, swap card 4 and then waffle it, over and over (`4d4w`). The Finish that was
   swapped at kickoff is dealt again on 45', and the Screamer that was waffled away comes next. The
   deck has four goal cards, but some matches with swaps had five or six called goals. The rules in
   the game don't say that cards come round.
2. **A ◆ can be a certain objection, and the game never says so.** NOTES.md has ◆ ignore the coming
   glimpse even on its own minute. In match 19, waffle card 1 four times and pick card 1. The fog shows
   a goal for Town on this call, yet the pass has a ◆ and a preview of +4, and `s` is offered at +3.
   Either loses 10. The rules warn of this for the score check, but neither page mentions ◆ or ×, and
   the prompt only says "Aim at a ◆".
3. **A second Enter dismisses a listener unread.** Enter both says a call and apologizes. Press it
   twice on that pass, and the 10 points are gone with no way to see the listener's reason again.

## 2027-01-08, a second look, where the first didn't go (0219aac)
**No bug found.** The three points above are still open.

### What I tried
- "A match without a swap plays just as before": 100 whole matches with random keys, typed into this
  build and the one from before the swap (a9be68f). Their text agreed but for the list of keys.
- 300,000 deals, and about 5,900 matches without the screen, played silently, greedily, at random or
  mostly with runs and waffles. None crashed, and the fog parted six times in each. There were about
  13,900 objections. Wherever one said that a player had too far to go, its steps and times added up.
- The built program, while aiming and in the replay: SIGTERM, SIGHUP, SIGINT, SIGQUIT, Ctrl-C and a
  closed terminal. It ended at once, and restored any terminal that was left. Ctrl-Z and `fg` kept the
  picked card and the used swap.
- `NO_COLOR`, other values of `TERM`, the C locale, windows up to 1000 by 500, the mouse, function keys,
  bytes that aren't UTF-8, Esc just before another key, and 900 keys at once (under half a second).
- A replay played through in real time, stepped and switched, and 60 matches in one sitting (4 MB).

### For the owner to decide
1. **The field can show a move that the rules forbid.** In match 29, waffle card 1 thirteen times, and
   Orr has the ball at F2. After one more waffle Orr has it at C2, three steps away, though the rules
   say "A player takes one step" and "anything legal might happen". On 54', a loose ball rolls two
   steps. That follows NOTES.md, where the field's ball claims nothing, but the screen says "The field
   shows your story" and draws it like a ball that was called. It happened in 75 of 281 silent matches,
   and in 9 of 1,500 with random calls.
2. **The replay can stray from the real match for no reason that a player could see.** In match 170,
   waffle card 1 to the whistle, and compare the two with Tab. Two unseen goals have to go, which needs
   only the ball changed on those minutes: loose at D3 on 33', and at D1 on 84'. The replay differs on
   13 minutes, including every one from 3' to 33', and the ball has another holder on 6' and 27'. It's
   legal and fits, and NOTES.md only says "near". Five of the 281 silent matches had five or more
   minutes changed besides their goals'.
