# Notes

## Open questions
None.

## Rules that must always hold
1. Listeners never object while some legal match fits my claims, spoken scores included, and the
   glimpses that I've reached.
2. When none fits they do object, and they name the first claim that made my story impossible, given
   every glimpse that I've been shown, even one that's ahead. That leaves them all in reach.
3. The real match is settled before kickoff, and nothing I say changes it.
4. Every glimpse is true of the real match, and my story can still reach it when it's shown. While my
   story can reach it, it can do so from the ball on the field.
5. The replay is a legal match that fits every glimpse and every claim that I didn't take back.
6. I always have something to say, so the final whistle always comes.
7. The replay never contradicts the words of a call that stands. They say nothing about where a player
   or the ball is, or who has it, beyond what the call claims.
8. I get the spot-on bonus exactly when a standing call, on the glimpse's minute, says what was seen,
   whichever card I used. The preview, the crowd's line, the points and the count at full time agree.
9. A ◆ call draws an objection only when a glimpse falls due with it.
10. There's one score. On every minute, the replay's score is that of my standing goals and the goals
    that were seen. Every score that a standing call spoke, and the result that I'm said to have
    called, agree with it.
11. A call that's taken back counts for nothing afterwards: not for the score, drama, a hat trick or
    the wait for a score check.
12. A swap changes only that card and my points. The clock, my story, the field and any glimpse stay as
    they were.
13. After a waffle or a score check that draws no objection, the field's ball and whoever has it have
    made a legal move.
14. Where only unseen goals set the real match apart from my story, the replay changes only the ball on
    their minutes.

## Other rules
*Score* means goals, and *points* are mine.

- A glimpse shows the real match three calls ahead of the story, and can't make a listener ring until
  the story reaches that minute.
- If my story or the field's ball couldn't reach a glimpse, the fog shows another part of the same real
  moment, or stays down.
- After an objection the match goes on, without the call that it names or any later one.
- A listener stays on the line until I apologize with Space, even on 90'. Enter does nothing then.
- A call that contradicts what the listeners already know draws an objection at once. Its reason may
  cite the coming glimpse. However many calls it takes back, there's one penalty of 10.
- The points that a listener says I lose are what my points drop by. The call that I've just made was
  never paid, so it isn't counted.
- A square gets ◆ exactly when the call fits my standing calls and the glimpses that my story has
  reached, and otherwise ×. The coming glimpse plays no part, even on its own minute.
- Just while a card is picked and a glimpse is coming, wherever I aim, the screen says "◆ fits your
  story so far. Reaching the glimpse is up to you."
- A × may still be said. It shows a warning in place of points: "Too far!" if the named player can't
  get there from where the field has them, and otherwise "Impossible!"
- A card is first aimed at its most forward ◆, and is dimmed if it has none.
- A call about the ball also claims that it was where the field had it a beat earlier. Until then, the
  field's ball claims nothing and earns nothing.
- If no standing call or glimpse gives the ball for this minute, the field picks one that *will do*: a
  legal match fits it, my story and any glimpse that was already in view, unless my story has lost
  that glimpse. A new glimpse is chosen afterwards.
- A ball *follows on* if it will do in a legal match that also has the ball that the field showed just
  before this call or waffle. If any does, the field picks among just those. If none does, which a Run
  can bring about, or after an objection, it picks among all that will do.
- The field starts from the ball that it had before this call or waffle, or before the call that an
  objection names. A goal counts as loose on the center spot. The ball stays with its player, or stays
  loose, on the nearest square that it may pick. Only if there's none does it change hands, come loose
  or get picked up, again on the nearest square. It's never a goal.
- Between balls that are equally near, the order is Kay's, Lee's, Orr's, Poe's and loose, and then
  the square whose name sorts first.
- A ball that hits the post is only color. The replay takes it straight from the shot to where it drops.
- A tackle puts its victim on the square where the ball is won.
- A run says nothing about the ball, and a glimpse of a player doesn't say whether they have it.
- Each glimpse pays once at most. One of the ball needs the ball named as it was seen. The square that a
  move starts from is about the beat before, so it's never spot on.
- Any number of players may share a square. A goal is shot from within three steps of the net, and
  there are no own goals. The next beat has the ball on the center spot, loose or with the team that
  let it in. The players don't line up again.
- While nobody has the ball, every card but Run is played as Collect.
- The fog parts at most six times, on the fourth or fifth beat of each five.
- Where the commentary left things open, the replay stays near the real match, but it has just my
  story's goals. If the real match would fit my story once each goal that my story lacks became a miss,
  that's the replay. On just those minutes the ball is loose, on a square that's legal.
- Full time gives the result that I called and the real one. That earns nothing.
- The last call leads straight to full time, unless it draws an objection. A glimpse on 90' gets its
  line from the crowd there, spot on or not.
- The rating is a tenth for every three points, from 0 to 10. Points may go below zero.

### The score
- My story has a goal on each minute where a standing call, or a glimpse that I've reached, has one. If
  both do, it counts once. Its score takes the title's place in the top row while I'm on air.
- A goal's words end with the new score, Rovers first, and claim it. Words never change once said.
- An objection says that a goal is "chalked off" when it takes back one that was in the score on
  screen, even if a goal that the crowd has just seen leaves the numbers the same. The call that I've
  just made was never in it.
- Finish and Screamer have thrill 8, and add drama by how the scorer's team stood before that minute:
  8 for an equalizer, 4 for the lead, 2 for one back from two or more behind, and 0 if it was ahead.
  Drama doubles from 78' on.
- A player's third standing goal, and only the third, adds 15, which never doubles. A goal that I saw
  but didn't call earns nothing and is no player's.
- The preview names each part that earns something. They're all lost with the call.

### The score check
- With any card picked, `s` discards it and gives the score that's on screen. It's a call of thrill 3
  that takes a beat, earns flow and keeps it going, and can be taken back.
- It claims that this is the score on its own minute, and nothing else. The field's ball moves as after
  a waffle, and it's never spot on. If a goal seen on that minute makes it the first impossible call,
  the listener's reason says so.
- Its minute must be 15' or more after kickoff, and after any standing score check or goal call.
  Otherwise `s` plays nothing and shows "Too soon!", with the first minute that's allowed or that none
  is left. It does so even with no card picked, and a picked card stays picked. If it's allowed and no
  card is picked, `s` does nothing.
- While it's allowed, the screen says so with its points. Like a ◆, that ignores the coming glimpse.

### The swap
- With a card picked, `d` replaces it with the next card of the deal, and I'm back to picking a card.
  With none picked, `d` does nothing.
- It costs 2 points at once, even below zero. The cost belongs to no call, so an objection neither
  counts it nor gives it back.
- It isn't a call. It takes no time, adds no line, and neither earns flow nor breaks it.
- I may swap once before each call, waffle or score check, from kickoff on, even if the one before was
  taken back. A second try shows "One swap a call!" and changes nothing, and the card stays picked.
- That message and "Too soon!" share a row, which shows the later one.
- While a card is picked and I can swap it, the list of keys says so, with the cost.
- A spent card goes under the deck, whether it was played, discarded or swapped. Only a match with swaps
  gets far enough to draw one again, and the earliest comes first. The game's rules say so.
