# Notes
README.md explains the terms. *Score* means goals, and *points* are mine.

## Open questions
None.

## Rules that must always hold
1. Listeners object exactly when no legal match fits my standing calls, spoken scores included, and the
   glimpses that I've reached. They name the first call that made my story impossible, given every
   glimpse that I've been shown, even one that's ahead. That leaves them all in reach.
2. A ◆ call draws an objection only when a glimpse falls due with it.
3. The real match is settled before kickoff, and nothing I say changes it. Every glimpse is true of it,
   and my story can still reach a glimpse when it's shown.
4. While my story can reach a glimpse, it can do so from the field's ball. After a waffle or a score
   check that draws no objection, that ball and whoever has it have made a legal move.
5. The replay is a legal match that fits every glimpse and the words of every standing call. Those say
   nothing about where a player or the ball is, or who has it, beyond what the call claims. Where only
   unseen goals set the real match apart from my story, the replay changes only the ball on their
   minutes.
6. I always have something to say, so the final whistle always comes.
7. I get the spot-on bonus exactly when a standing call, on the glimpse's minute, says what was seen,
   whichever card I used. The preview, the crowd's line, the points and the count at full time agree.
8. There's one score. On every minute, the replay's score is that of my standing goals and the goals
   that were seen. Every score that a standing call spoke, and the result that I'm said to have called,
   agree with it.
9. A call that's taken back counts for nothing afterwards: not for points, the score, drama, a hat trick
   or the wait for a score check.
10. A swap changes only that card and my points. The clock, my story, my flow, the field and any glimpse
    stay as they were.

## Other rules

### The match and the fog
- Any number of players may share a square.
- A goal is shot from within three steps of the net, and there are no own goals. The next minute has the
  ball on the center spot, loose or with the team that let it in. The players don't line up again.
- The fog parts at most six times, on the fourth or fifth call of each five. If my story or the field's
  ball couldn't reach a glimpse, it shows another part of the same real moment, or stays down.
- A glimpse of a player doesn't say whether they have the ball.

### Calls
- A call about the ball also claims that it was where the field had it a call earlier. Until then, the
  field's ball claims nothing and earns nothing. A run says nothing about the ball.
- A tackle puts its victim on the square where the ball is won.
- A ball that hits the post is only color. The replay takes it straight from the shot to where it drops.
- While nobody has the ball, every card but Run is played as Collect.
- A goal's words end with the new score, Rovers first, and claim it. Words never change once said.

### Aiming
- A card is first aimed at its most forward ◆, and is dimmed if it has none.
- The preview names each part of a call's points that earns something.
- A × may still be said. It shows a warning in place of points: "Too far!" if the named player can't
  get there from where the field has them, and otherwise "Impossible!"
- Just while a card is picked and a glimpse is coming, wherever I aim, the screen says "◆ fits your
  story so far. Reaching the glimpse is up to you."

### Objections
- However many calls an objection takes back, there's one penalty. The cost that the listener gives
  leaves out the call that I've just made, which was never paid.
- A listener's reason may cite the coming glimpse.
- A goal is "chalked off" if it was in the score on screen, even if a goal that the crowd has just seen
  leaves the numbers the same. The call that I've just made was never in it.
- A listener stays on the line until I apologize, even on 90'. Enter does nothing then.

### The field's ball
- If no standing call or glimpse gives the ball for this minute, the field picks one, which is never a
  goal. It goes by any glimpse that was already in view, and a new one is chosen afterwards.
- A Run can leave no ball that follows on. The field then picks as it does after an objection, but from
  the ball that it had before the Run.
- In judging which ball is nearest, a goal counts as loose on the center spot. Between balls that are
  equally near, the order is Kay's, Lee's, Orr's, Poe's and loose, and then the square whose name sorts
  first.

### Points and the score
- Points may go below zero.
- Each glimpse pays once at most. One of the ball needs the ball named as it was seen. The square that a
  move starts from is about the call before, so it's never spot on.
- Finish and Screamer have thrill 8. Their drama goes by how the scorer's team stood before that minute,
  and is 0 if it was ahead. A hat trick never doubles.
- A goal that I saw but didn't call earns nothing and is no player's. One that I both saw and called
  counts once.
- The score takes the title's place in the top row while I'm on air.

### The score check
- It gives the score that's on screen, and claims it of its own minute. It's a call of thrill 3, which
  earns flow and keeps it going, and can be taken back. The field's ball moves as after a waffle.
- If it's too soon, `s` plays nothing and shows "Too soon!", with the first minute that's allowed or
  that none is left. It does so even with no card picked, and a picked card stays picked.
- While it's allowed, the screen says so with its points, whatever glimpse is coming. With no card
  picked, `s` then does nothing.

### The swap
- After a swap I'm back to picking a card. With none picked, `d` does nothing.
- Its cost is paid at once and belongs to no call, so an objection neither counts it nor gives it back.
- A call that's taken back still allows a new swap. A second try before the same call shows "One swap a
  call!" and changes nothing, and the card stays picked. That message and "Too soon!" share a row, which
  shows the later one.
- While a card is picked and I can swap it, the list of keys says so, with the cost.

### Full time
- The last call leads straight to full time, unless it draws an objection. A glimpse on 90' gets its
  line from the crowd there, spot on or not.
- Full time gives the result that I called and the real one. That earns nothing.
