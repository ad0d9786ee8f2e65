// Answers many questions about how some clues could go on, without starting each from the kickoff.
part of solver

// The scenes that a legal match can have at `beat`, if it fits the clues.
pub type Checkpoint {
  pub readonly clues: List<Clue>,
  pub readonly beat: Size,
  theories: List<Theory>,
}
  claim every clue in @clues { clue.beat <= @beat }
  claim is_layer(@theories, @clues, @beat)

pub fn Checkpoint.new(take clues: List<Clue>, beat: Size) -> Checkpoint {
  proved require every clue in clues { clue.beat <= beat }
  claim result.clues == clues and result.beat == beat

  layers = theories_by_beat(clues, beat)
  proof layering_has_layers(layers, clues, beat)
  Checkpoint { clues, beat, theories: layers[beat] }
}

// Moves on a beat, and fits `more` clues as well.
pub fn Checkpoint.add_beat(edit self, more: [Clue]) {
  proved require @beat + 1 < Size.max_items()
  proved require every clue in more { @beat <= clue.beat <= @beat + 1 }
  claim @clues == old @clues + more and @beat == old @beat + 1

  theories = narrow(@theories, facts_at(more, @beat))
  proof later_clues_only_narrow(@clues, more, @beat)
  @clues.extend(more)
  proof next_layer_follows(theories, @clues, @beat)
  @beat += 1
  @theories = advance(theories, facts_at(more, @beat))
}

// Returns whether some legal match that ends at `last_beat` fits `more` clues as well.
pub fn Checkpoint.is_possible(self, more: [Clue], last_beat: Size) -> Bool {
  proved require @beat <= last_beat < Size.max_items()
  proved require every clue in more { @beat <= clue.beat <= last_beat }
  claim result == pitch.has_match(@clues + more, last_beat)

  clues = @clues + more
  var theories = narrow(@theories, facts_at(more, @beat))
  proof later_clues_only_narrow(@clues, more, @beat)
  if last_beat == @beat {
    proof last_beat_decides(clues, last_beat)
    prove if last_scene(theories, kickoff) is some(scene) { can_reach(scene, clues, last_beat) }
    return not theories.is_empty()
  }

  for beat in @beat..last_beat - 1 {
    invariant is_layer(theories, clues, beat)

    proof next_layer_follows(theories, clues, beat)
    theories = advance(theories, facts_at(more, beat + 1))
  }

  proof next_layer_follows(theories, clues, last_beat - 1)
  proof last_beat_decides(clues, last_beat)
  can_advance(theories, facts_at(more, last_beat))
}

// The balls that such a match can have at the checkpoint's own beat.
pub fn Checkpoint.possible_balls(self, more: [Clue], last_beat: Size) -> List<Ball> {
  proved require @beat <= last_beat < Size.max_items()
  proved require every clue in more { @beat <= clue.beat <= last_beat }
  claim every ball: Ball { result.has(ball) == @can_have(ball, more, last_beat) }

  var found = List<Ball>()
  for at, ball in balls {
    invariant every other: Ball {
      found.has(other) == (balls[..at].has(other) and @can_have(other, more, last_beat))
    }

    clue = Clue { beat: @beat, fact: :ball(ball) }
    is_found = @is_possible(more + [clue], last_beat)
    prove is_found == @can_have(ball, more, last_beat)
    if is_found { found.push(ball) }
  }

  proof every_ball_is_listed()
  found
}

pub spec fn Checkpoint.can_have(self, ball: Ball, more: [Clue], last_beat: Int) -> Bool {
  any scenes: List<Scene> {
    pitch.is_match_for(scenes, @clues + more, last_beat) and scenes.get(@beat)?.ball == ball
  }
}

// Leaves only the scenes that show all of `facts`.
fn narrow(theories: [Theory], facts: [Fact]) -> List<Theory> {
  claim every scene: Scene {
    allows(result, scene) == (allows(theories, scene) and every fact in facts { scene.shows(fact) })
  }

  theories.filter_map(theory => theory.showing(facts))
}

// Returns whether `advance` would find anything, in a small part of the time.
fn can_advance(theories: [Theory], facts: [Fact]) -> Bool {
  claim result == any scene: Scene { follows(theories, scene) and shows_all(scene, facts) }

  theories.any(theory => theory.can_advance(facts))
}

// Unless the facts give the ball, it's enough to try it loose, where it needs no player.
fn Theory.can_advance(self, facts: [Fact]) -> Bool {
  claim result == any scene: Scene { @leads_to(scene) and shows_all(scene, facts) }

  ball = match facts.first_where(fact => fact is :ball(_)) {
    some(:ball(given)) => given
    else => Ball.loose(@ball.square())
  }

  next = @followed_by(ball, facts)
  prove every scene: Scene {
    if @leads_to(scene) and shows_all(scene, facts) {
      next is some(sequel) and sequel.has(Scene { ..scene, ball })
    }
  }

  prove if next is some(sequel) {
    last_scene([sequel], kickoff) is some(scene) and sequel.has(scene)
  }

  next is not none
}
