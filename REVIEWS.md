# Reviews

## 2027-01-08, after the swap was added (bc7823f)
**No bug found.**

### What I tried
- About 730 whole matches by their keys at 80 by 24, judged from the screen alone by a separate
  brute-force solver and a separate count of goals and points. They mixed swaps, waffles, score checks
  and impossible calls, with about 11,000 swaps, 2,900 objections and 65 hat tricks. The marks,
  previews, objections, chalked-off goals, hands, ratings and both replays all agreed, no line was cut
  short, and no key took over a quarter of a second.
- A second swap, also after reading the rules; a swap before every call; and `d`, `w` and `s` while a
  listener is on the line.
- The built program in a terminal: shrinking the window to 1 by 1 and growing it with a card picked,
  keys while it's too small, pasted keys, Ctrl and Alt with `d` and `w`, a new match after seed
  4294967295, bad arguments, and no terminal.

### For the owner to decide
1. **A swapped card can come back,** though the ticket says "It's gone". This is the open question in
   NOTES.md. In match 120, swap card 4 and then waffle it, over and over (`4d4w`). The Finish that was
   swapped at kickoff is dealt again on 45', and the Screamer that was waffled away comes next. The
   deck has four goal cards, but some matches with swaps had five or six called goals. The rules in
   the game don't say that cards come round.
2. **A ◆ can be a certain objection, and the game never says so.** NOTES.md has ◆ ignore the coming
   glimpse even on its own minute. In match 19, waffle card 1 four times and pick card 1. The fog shows
   a goal for Town on this call, yet the pass has a ◆ and a preview of +4, and `s` is offered at +3.
   Either loses 10. The rules warn of this for the score check, but neither page mentions ◆ or ×, and
   the prompt only says "Aim at a ◆".
3. **A second Enter dismisses a listener unread.** Enter both says a call and apologizes. Press it
   twice on that pass, and the 10 points are gone with no way to see the listener's reason again.
