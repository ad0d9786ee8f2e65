THE MARKS
  Pick a card, and each square that it can go to gets a mark.
  A ◆ means that the call fits your story so far, which is the calls that
  stand and the glimpses that you've reached. A × means that it doesn't.
  You may still say it, but a listener will ring in.

  Neither mark looks at the coming glimpse, even on its own minute. So a call
  with a ◆ can still draw an objection, and then it earns nothing, whatever
  its preview said. Getting your story to what you saw is your job.

THE DECK
  Each card that you play, discard or swap goes under the deck. There are just
  enough cards for a hand and 30 calls. So in a match with swaps, the earliest
  come round again, even one that you swapped away.
