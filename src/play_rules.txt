You're live on the radio, and you can't see the match. So make it up! Each
card you play is one call, and 30 calls take you to the final whistle.

WHAT'S POSSIBLE IN ONE CALL
  A player takes one step, never diagonally. A kick goes up to 3 steps, and a
  loose ball rolls 1. "Lee+2" was placed 2 calls ago, so may be 2 steps away.

WHEN THE FOG PARTS
  The broadcast runs 3 calls behind the play, so you have 3 calls to get your
  story to what you saw. If no legal match fits by then, a listener rings in
  and names your first impossible call. You lose it, all the calls since, and
  10 points more. Stuck? Discard a card and waffle: it earns nothing, but
  anything legal might happen while you talk about pies. If you don't call
  the ball, it moves toward a glimpse when it must.

POINTS AND SWAPS
  A call earns its card's thrill, +2 if it leaves the ball held in shooting
  range, and up to +3 for calls in a row. Be spot on, by naming just what you
  saw on the very minute that you saw it, for +12. If you saw a player, any
  call that puts them there will do, with or without the ball.
  Once before each call or waffle, you may pick a card and press d to swap it
  for the next. That costs 2 points, takes no time, and keeps calls in a row.
