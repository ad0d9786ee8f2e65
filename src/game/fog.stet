// The glimpses of the real match that the fog allows.
part of game

// The glimpse that the story has yet to reach.
pub fn Game.coming_glimpse(self) -> Clue? {
  claim every glimpse: Clue {
    (result == glimpse) == (@glimpses.has(glimpse) and glimpse.beat > @lines.size)
  }

  glimpse_after(@beat(), @glimpses)
}

fn glimpse_after(beat: Size, glimpses: [Clue]) -> Clue? {
  glimpses.first_where(glimpse => glimpse.beat > beat)
}

// The glimpse that the story has just reached.
pub fn Game.due_glimpse(self) -> Clue? { @glimpses.first_where(glimpse => glimpse.beat == @beat()) }

fn Game.watch_the_fog(edit self) {
  proved require every glimpse in @glimpses { glimpse.beat < @beat() + delay }
  claim @glimpses == old @glimpses or fairness.is_possible_as_spoken(@glimpses, @lines, last_beat)

  // The story may have left the ball open, but a call about it has to start from the one on show.
  story = @story.clues + [@ball_on_show()]
  glimpse = @real.glimpse(story, @beat()) else return
  prove every scenes: List<Scene> {
    if pitch.is_match_for(scenes, story + [glimpse], glimpse.beat) {
      fairness.fits(scenes, @glimpses + [glimpse], @lines, glimpse.beat)
        and scenes[@beat()].ball == @ball
    }
  } by {
    // The match begins with one that fits the story so far. Without this, the search is slow.
    prove fairness.fits(scenes[..=@beat()], @glimpses, @lines, @beat())
  }

  @glimpses.push(glimpse)
  proof later_glimpse_keeps_the_score((old self).glimpses, glimpse, @lines)
  proof story_can_go_on(@glimpses, @lines, glimpse.beat, last_beat)
  proof spoken_scores_can_be_met(@glimpses, @lines, last_beat)
}
