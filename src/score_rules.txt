
THE SCORE
  Your story has the goals that you call, and any that you see once you reach
  their minute. The replay has just those. A goal's words claim the new
  score. If a listener makes you take one back, it's chalked off.

DRAMA
  A goal that you call adds +8 as an equalizer, +4 if it takes the lead, and
  +2 as one back from two or more behind. A team that's ahead gets none.
  Drama doubles from 78' on. A player's third standing goal, and only the
  third, adds +15 for a hat trick, which never doubles. A goal that you saw
  but didn't call earns nothing, and is no player's.

THE SCORE CHECK
  Pick any card and press s to discard it and give the score. It's a call of
  thrill 3, and counts toward calls in a row. It claims the score on its own
  minute and nothing else, so beware of a goal in the fog. It must come 15'
  or more after kickoff, and after any standing score check or goal call.

At full time you'll see the result that you called, and the real one.
Getting it right earns nothing.
