// The lines that have been said, the clues that they give the solver, and what could come next.
part of game

// What was said on one beat. A call that stands holds the points that it earned.
pub type Line = waffle | standing(Call, Points) | withdrawn(Call)

fn Line.clues(self, beat: Size) -> List<Clue> {
  claim are_clues_of(result, self, beat)

  if self is :standing(call, _) { call.clues(beat) } else { [] }
}

fn claims_in(lines: [Line]) -> List<List<Clue>> {
  claim are_claims_of(result, lines)

  List.filled_by(lines.size, i => lines[i].clues(i + 1))
}

// The glimpses that the story has caught up with, which the listeners know about.
fn heard_by(beat: Size, glimpses: [Clue]) -> List<Clue> {
  glimpses.filter(glimpse => glimpse.beat <= beat)
}

fn story_of(glimpses: [Clue], lines: [Line]) -> Checkpoint {
  claim is_story_of(result, glimpses, lines)

  heard = heard_by(lines.size, glimpses)
  claims = claims_in(lines)
  proof listeners_hear_the_story(heard, claims, glimpses, lines, lines.size, lines.size)
  Checkpoint.new(listeners.gather(heard, claims, lines.size), lines.size)
}

// What the story would gain on its next beat, from this line and from any glimpse that falls due.
fn Game.clues_added_by(self, line: Line) -> List<Clue> {
  claim every clue in result { @beat() <= clue.beat <= @beat() + 1 }
  claim every scenes: List<Scene> {
    pitch.is_match_for(scenes, @story.clues + result, @beat() + 1)
      == fairness.fits(scenes, @glimpses, @lines + [line], @beat() + 1)
  }

  next = @beat() + 1
  proof story_is_a_beginning(@story, @glimpses, @lines, next)
  line.clues(next) + @glimpses.filter(glimpse => glimpse.beat == next)
}

fn Game.would_stand(self, line: Line) -> Bool {
  claim result == fairness.is_possible(@glimpses, @lines + [line], @beat() + 1)

  @story.is_possible(@clues_added_by(line), @beat() + 1)
}

// Returns whether the call gets a ◆. The coming glimpse is for the commentator to work out.
pub fn Game.fits_story(self, call: CardCall) -> Bool {
  claim result == fairness.fits_what_is_known(:card(call), @glimpses, @lines)

  next = @beat() + 1
  proof story_is_a_beginning(@story, @glimpses, @lines, next)
  @story.is_possible(call.clues(next), next)
}

const lineup: List<Clue> = Player.all.map(player => {
  Clue { beat: 0, fact: :player(player, pitch.kickoff.place_of(player)) }
})

// Where and when the story last placed a player.
pub fn Game.last_seen(self, player: Player) -> Sighting {
  clues = @story.clues + lineup + [@ball_on_show()]
  listeners.sightings(clues, player).max_by(sighting => sighting.beat)
    else panic("every player is in the lineup")
}

// Returns whether the call's player has had time to get there since the story last placed them.
pub fn Game.player_has_time(self, call: CardCall) -> Bool {
  place = call.player_place() else return true
  seen = @last_seen(call.player)
  seen.square.steps_to(place) <= @beat() + 1 - seen.beat
}
