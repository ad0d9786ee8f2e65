// What the commentator can be held to: a card's call, or a score check.
import ./cards { CardCall }
import ./pitch { Ball, Clue, Scene, Team }
import ./score { Score }

pub const score_check_thrill = 3

// A score check names no player or square. Like a card's call, it keeps the ball and the score that
// the story had on the beat before.
pub type Call = card(CardCall) | score_check(from: Ball, score: Score)

pub fn Call.from(self) -> Ball {
  match self {
    :card(call) => call.from
    :score_check(from, _) => from
  }
}

pub fn Call.score(self) -> Score {
  match self {
    :card(call) => call.score
    :score_check(_, score) => score
  }
}

pub fn Call.thrill(self) -> Size {
  match self {
    :card(call) => call.card.thrill
    :score_check(_, _) => score_check_thrill
  }
}

pub fn Call.speaks_score(self) -> Bool {
  match self {
    :card(call) => call.is_goal()
    :score_check(_, _) => true
  }
}

// How many goals a team has once the call is made.
pub fn Call.goals_after(self, team: Team) -> Int {
  match self {
    :card(call) => call.goals_after(team)
    :score_check(_, score) => score.goals_for(team)
  }
}

// What it means for a call to be true, if play went from `before` to `after` on its beat. The
// claims about the story rest on this, so it mustn't share code with `clues`.
pub spec fn Call.is_true_of(self, before: Scene, after: Scene) -> Bool {
  opaque

  match self {
    :card(call) => call.is_true_of(before, after)
    :score_check(_, _) => after.ball is not :goal(_)
  }
}

// All that the commentator is held to by making this call at `beat`. A spoken score also rules out
// earlier goals that nobody called or saw, but no story needs one, so that takes no clue.
pub fn Call.clues(self, beat: Size) -> List<Clue> {
  require beat > 0

  claim every clue in result { beat - 1 <= clue.beat <= beat }
  claim every scenes: List<Scene> {
    if beat < scenes.size {
      @is_true_of(scenes[beat - 1], scenes[beat])
        == every clue in result { scenes[clue.beat].shows(clue.fact) }
    }
  }

  match self {
    :card(call) => call.clues(beat)
    :score_check(_, _) => [Clue { beat, fact: :no_goal }]
  }
}
