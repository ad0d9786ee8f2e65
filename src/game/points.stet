// What the commentator earns, and what it all comes to.
part of game

pub const danger_bonus = 2
pub const max_flow_bonus = 3
pub const spot_on_bonus = 12
pub const hat_trick_bonus = 15

// Drama doubles from this beat on.
pub const first_late_beat = 26

const max_thrill: Size = Card.all.map(card => card.thrill).max() else panic("there are cards")
const max_drama: Size = 2 * Drama.equalizer.points

// What one call can earn, apart from being spot on.
pub type Points = Int
  where 0 <= it <= max_thrill + danger_bonus + max_flow_bonus + max_drama + hat_trick_bonus

pub fn Game.points(self) -> Int {
  costs = objection_cost * @objections.size + swap_cost * @swaps.size
  points_in(@lines) + spot_on_bonus * @spot_on_count() - costs
}

fn Line.points(self) -> Int {
  if self is :standing(_, points) { points } else { 0 }
}

fn points_in(lines: [Line]) -> Int { lines.sum(line => line.points()) }

pub fn Game.points_for(self, call: Call) -> Points {
  claim result - call.thrill() - @flow()
    == if call is :card(played) {
      @drama_for(played)
        + if played.is_dangerous() { 2 } else if @is_hat_trick(played) { 15 } else { 0 }
    } else {
      0
    }

  claim never panics
  claim terminates

  @earnings_for(call).sum(earning => earning.points)
}

// One part of what a call earns.
pub data Earning { title: Str, points: Size }

// The parts that earn something, in the order that the preview lists them.
pub fn Game.earnings_for(self, call: Call) -> List<Earning> {
  var earnings: List<Earning> = [Earning { title: "thrill", points: call.thrill() }]
  if call is :card(played) and played.is_dangerous() {
    earnings.push(Earning { title: "danger", points: danger_bonus })
  }

  if @flow() > 0 { earnings.push(Earning { title: "flow", points: @flow() }) }

  :card(played) = call else return earnings
  if played.drama() is some(drama) {
    earnings.push(Earning { title: drama.title, points: @drama_for(played) })
  }

  if @is_hat_trick(played) {
    earnings.push(Earning { title: "hat trick", points: hat_trick_bonus })
  }

  earnings
}

// The bonus for the calls in a row that have stood, with no waffle between them.
pub fn Game.flow(self) -> Size {
  // The numbers in the claims about points are the rules page's, so don't use the constants there.
  claim result <= min(@lines.size, 3)
  claim every i in @lines.size - result..@lines.size { @lines[i] is :standing(_, _) }
  claim if result < min(@lines.size, 3) { @lines[@lines.size - 1 - result] is not :standing(_, _) }

  gap = @lines.find_last_where(line => line is not :standing(_, _)) else -1
  min(@lines.size - 1 - gap, max_flow_bonus)
}

// What a goal adds for the difference that it makes.
pub fn Game.drama_for(self, call: CardCall) -> Size {
  spec ours = call.score.goals_for(call.player.team)
  spec theirs = call.score.rovers + call.score.town - ours
  spec times = if 3 * (@lines.size + 1) >= 78 { 2 } else { 1 }
  claim if not call.is_goal() or ours > theirs { result == 0 }
  claim if call.is_goal() and ours == theirs { result == 4 * times }
  claim if call.is_goal() and ours + 1 == theirs { result == 8 * times }
  claim if call.is_goal() and ours + 1 < theirs { result == 2 * times }

  drama = call.drama() else return 0
  if @beat() + 1 >= first_late_beat { 2 * drama.points } else { drama.points }
}

// Returns whether the call would be its player's third standing goal.
pub fn Game.is_hat_trick(self, call: CardCall) -> Bool {
  claim result
    == (call.is_goal()
      and @lines.count(line => {
        line is :standing(:card(earlier), _) and earlier.is_goal() and earlier.player == call.player
      }) == 2)

  call.is_goal() and goals_called_in(@lines).count(goal => goal.player == call.player) == 2
}

// Returns whether the call on a glimpse's own beat stands, and said what was seen.
pub fn Game.is_spot_on(self, glimpse: Clue) -> Bool {
  claim if @lines.get(glimpse.beat - 1) is some(:standing(call, _)) {
    pitch.has_scene(call.clues(glimpse.beat), glimpse.beat)
      and result == pitch.leave_no_doubt(call.clues(glimpse.beat), glimpse)
  } else {
    not result
  }

  claim if @glimpses.has(glimpse)
      and @lines.get(glimpse.beat - 1) is some(:standing(:score_check(_, _), _)) {
    not result
  }

  // Any match that fits the story has such a scene. Without this, the search is slow.
  prove every scenes: List<Scene> {
    if @lines.get(glimpse.beat - 1) is some(:standing(call, _))
        and fairness.fits(scenes, @glimpses, @lines, @lines.size) {
      pitch.fits_beat(scenes[glimpse.beat], call.clues(glimpse.beat), glimpse.beat)
    }
  }

  @lines.get(glimpse.beat - 1) is some(line) and pitch.say(line.clues(glimpse.beat), glimpse)
}

// Returns whether making this call now would earn the bonus. Even a call with a ◆ can be
// impossible on a glimpse's minute, so this asks the solver.
pub fn Game.would_be_spot_on(self, call: CardCall) -> Bool {
  claim result
    == (@would_stand(:standing(:card(call), 0)) and any glimpse in @glimpses {
      glimpse.beat == @beat() + 1 and pitch.say(call.clues(@beat() + 1), glimpse)
    })

  @coming_glimpse() is some(glimpse)
    and pitch.say(call.clues(@beat() + 1), glimpse)
    and @would_stand(:standing(:card(call), 0))
}

pub fn Game.spot_on_count(self) -> Size { @glimpses.count(glimpse => @is_spot_on(glimpse)) }
