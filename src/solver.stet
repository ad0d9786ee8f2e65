// Decides whether any legal match fits some clues, and finds one that does.
//
// A beat has millions of possible scenes, but players only affect each other through the ball. So
// once the ball's path is chosen, each player can be anywhere within some steps of where they were
// last needed. The solver follows those regions forward a beat at a time, and drops any theory that
// another one includes.
part checkpoint, proofs/solver

import ./pitch {
  Ball, Clue, Fact, Player, Scene, Square, Team, fits_beat, kickoff, player_count, squares,
}
import ./region { Region }

// All the scenes that have this ball, and each player anywhere in their own region.
type Theory { ball: Ball, regions: [Region; player_count] }

fn Theory.of(scene: Scene) -> Theory {
  [kay, lee, orr, poe] = scene.places
  Theory {
    ball: scene.ball,
    regions: [Region.of(kay), Region.of(lee), Region.of(orr), Region.of(poe)],
  }
}

spec fn Theory.has(self, scene: Scene) -> Bool {
  @ball == scene.ball and every i in 0..player_count { @regions[i].has(scene.places[i]) }
}

spec fn allows(theories: [Theory], scene: Scene) -> Bool {
  any theory in theories { theory.has(scene) }
}

spec fn follows(theories: [Theory], scene: Scene) -> Bool {
  any theory in theories { theory.leads_to(scene) }
}

spec fn shows_all(scene: Scene, facts: [Fact]) -> Bool {
  scene.has_holder_at_ball() and every fact in facts { scene.shows(fact) }
}

fn Theory.includes(self, other: Theory) -> Bool {
  claim every scene: Scene {
    if result and other.has(scene) { @has(scene) }
  }

  @ball == other.ball and every i in 0..player_count { @regions[i].includes(other.regions[i]) }
}

// Leaves only the scenes that show `fact`, or returns none if there aren't any.
fn Theory.narrowed(self, fact: Fact) -> Theory? {
  claim every scene: Scene {
    (result is some(rest) and rest.has(scene)) == (@has(scene) and scene.shows(fact))
  }

  match fact {
    :ball(ball) => if @ball == ball { self } else { none }
    :no_goal => if @ball is :goal(_) { none } else { self }
    :player(player, square) => {
      if not @regions[Int(player)].has(square) { return none }
      var theory = self
      theory.regions[Int(player)] = Region.of(square)
      theory
    }
  }
}

// Leaves only the scenes that show all of `facts`, or returns none if there aren't any.
fn Theory.showing(self, facts: [Fact]) -> Theory? {
  claim every scene: Scene {
    (result is some(rest) and rest.has(scene))
      == (@has(scene) and every fact in facts { scene.shows(fact) })
  }

  var left = self
  for at, fact in facts {
    invariant every scene: Scene {
      left.has(scene) == (@has(scene) and every shown in facts[..at] { scene.shows(shown) })
    }

    left = try left.narrowed(fact)
  }

  left
}

// The scenes that can come a beat later, have `ball` and show all of `facts`, if there are any.
fn Theory.followed_by(self, ball: Ball, facts: [Fact]) -> Theory? {
  claim every scene: Scene {
    (result is some(sequel) and sequel.has(scene))
      == (scene.ball == ball and @leads_to(scene) and shows_all(scene, facts))
  }

  if not @ball.can_become(ball) { return none }
  [kay, lee, orr, poe] = @regions
  var next = Theory { ball, regions: [kay.widened(), lee.widened(), orr.widened(), poe.widened()] }
  if ball is :held(player, square) { next = try next.narrowed(:player(player, square)) }
  next.showing(facts)
}

const balls: List<Ball> = Player.all.flat_map(player => squares.map(at => Ball.held(player, at)))
  + squares.map(at => Ball.loose(at))
  + Team.all.map(team => Ball.goal(team))

proof fn every_ball_is_listed() {
  claim every ball: Ball { balls.has(ball) } by { prove balls.get(position_of(ball)) == ball }
}

spec fn position_of(ball: Ball) -> Int {
  match ball {
    :held(player, at) => (Int(player) * pitch.column_count + at.column) * pitch.row_count + at.row
    :loose(at) => (player_count * pitch.column_count + at.column) * pitch.row_count + at.row
    :goal(team) => (player_count + 1) * pitch.column_count * pitch.row_count + Int(team)
  }
}

fn add_theory(edit theories: List<Theory>, theory: Theory) {
  claim every scene: Scene {
    allows(theories, scene) == (allows(old theories, scene) or theory.has(scene))
  }

  if theories.any(kept => kept.includes(theory)) { return }
  theories.retain(kept => not theory.includes(kept))
  theories.push(theory)
}

// The scenes that can come a beat after one of `theories`, and show all of `facts`.
fn advance(theories: [Theory], facts: [Fact]) -> List<Theory> {
  claim every scene: Scene {
    allows(result, scene) == (follows(theories, scene) and shows_all(scene, facts))
  }

  var next = List<Theory>()
  for at, ball in balls {
    invariant every scene: Scene {
      allows(next, scene)
        == (balls[..at].has(scene.ball) and follows(theories, scene) and shows_all(scene, facts))
    }

    next.append(advance_to(theories, ball, facts))
  }

  proof every_ball_is_listed()
  next
}

// Only theories with the same ball can include each other, so each ball gets its own short list.
fn advance_to(theories: [Theory], ball: Ball, facts: [Fact]) -> List<Theory> {
  claim every scene: Scene {
    allows(result, scene)
      == (scene.ball == ball and follows(theories, scene) and shows_all(scene, facts))
  }

  var next = List<Theory>()
  for theory in theories {
    if theory.followed_by(ball, facts) is some(sequel) { add_theory(edit next, sequel) }
  }

  next
}

fn facts_at(clues: [Clue], beat: Size) -> List<Fact> {
  claim every scene: Scene { shows_all(scene, result) == fits_beat(scene, clues, beat) }

  clues.filter(clue => clue.beat == beat).map(clue => clue.fact)
}

spec fn is_layering(layers: [List<Theory>], clues: [Clue]) -> Bool {
  layers.size > 0
    and every scene: Scene {
      allows(layers[0], scene) == (scene == kickoff and fits_beat(scene, clues, 0))
    }
    and every beat in 1..layers.size {
      every scene: Scene {
        allows(layers[beat], scene)
          == (follows(layers[beat - 1], scene) and fits_beat(scene, clues, beat))
      }
    }
}

proof fn match_is_allowed(layers: [List<Theory>], clues: [Clue], scenes: [Scene], beat: Size) {
  require is_layering(layers, clues), pitch.is_match_for(scenes, clues, layers.size - 1)
  require beat < layers.size
  claim allows(layers[beat], scenes[beat])

  if beat > 0 {
    match_is_allowed(layers, clues, scenes, beat - 1)
    prove scenes[beat - 1].can_become(scenes[beat])
    prove follows(layers[beat - 1], scenes[beat])
  }
}

// For each beat, the scenes that a legal match can reach while fitting the clues up to that beat.
fn theories_by_beat(clues: [Clue], last_beat: Size) -> List<List<Theory>> {
  claim result.size == last_beat + 1 and is_layering(result, clues)

  fits_kickoff = facts_at(clues, 0).all(fact => kickoff.shows(fact))
  var layers: List<List<Theory>> = [if fits_kickoff { [Theory.of(kickoff)] } else { [] }]
  for beat in 0..last_beat {
    invariant layers.size == beat + 1 and is_layering(layers, clues)

    layers.push(advance(layers[beat], facts_at(clues, beat + 1)))
  }

  layers
}

// Returns whether some legal match that ends at `last_beat` fits all of the clues.
pub fn is_possible(clues: [Clue], last_beat: Size) -> Bool {
  claim result == pitch.has_match(clues, last_beat)

  find_match(clues, List.filled(last_beat + 1, kickoff)) is not none
}

// Returns a legal match as long as `guide` that fits the clues. Wherever they leave a choice, it
// stays near the guide.
pub fn find_match(clues: [Clue], guide: [Scene]) -> List<Scene>? {
  require guide.size > 0

  claim if result is some(found) {
    pitch.is_match_for(found, clues, guide.size - 1)
  } else {
    not pitch.has_match(clues, guide.size - 1)
  }

  claim if pitch.is_match_for(guide, clues, guide.size - 1) {
    result is some(found) and found == guide
  }

  claim never panics

  last_beat = guide.size - 1
  if clues.any(clue => clue.beat > last_beat) { return none }
  layers = theories_by_beat(clues, last_beat)
  prove every other: List<Scene> {
    if pitch.is_match_for(other, clues, last_beat) { allows(layers[last_beat], other[last_beat]) }
  } by {
    match_is_allowed(layers, clues, other, last_beat)
  }

  // A guide that fits is in every layer, so each scene that's chosen below is the guide's own.
  prove every beat in 0..=last_beat {
    if pitch.is_match_for(guide, clues, last_beat) { allows(layers[beat], guide[beat]) }
  } by {
    // It's a match like any other.
    match_is_allowed(layers, clues, guide, beat)
  }

  // Every scene in a layer has a past, but it may have no future. So the match is built backward.
  var scenes = copy guide
  scenes[last_beat] = try last_scene(layers[last_beat], guide[last_beat])
  for beat in reverse 0..last_beat {
    invariant every later in beat..=last_beat { allows(layers[later], scenes[later]) }
    invariant every later in beat + 1..=last_beat { scenes[later - 1].can_become(scenes[later]) }

    scenes[beat] = scene_before(layers[beat], scenes[beat + 1], guide[beat])
  }

  scenes
}

fn last_scene(theories: [Theory], guide: Scene) -> Scene? {
  claim if result is some(scene) { allows(theories, scene) } else { theories.is_empty() }
  claim if allows(theories, guide) { result == guide }

  theory = try nearest_theory(theories, guide)
  var places = guide.places
  for i in 0..player_count { places[i] = theory.regions[i].nearest_to(guide.places[i]) }
  Scene { places, ball: theory.ball }
}

fn scene_before(theories: [Theory], next: Scene, guide: Scene) -> Scene {
  proved require follows(theories, next) and next.has_holder_at_ball()
  claim allows(theories, result) and result.can_become(next)
  claim if allows(theories, guide) and guide.can_become(next) { result == guide }
  claim never panics

  options = theories.filter(theory => theory.leads_to(next))
  prove every theory in theories {
    if theory.has(guide) and guide.can_become(next) { theory.leads_to(next) }
  }

  theory = nearest_theory(options, guide)
    else panic("every scene in a layer follows one in the layer before")
  theory.scene_before(next, guide)
}

fn Theory.scene_before(self, next: Scene, guide: Scene) -> Scene {
  proved require @leads_to(next) and next.has_holder_at_ball()
  claim @has(result) and result.can_become(next)
  claim if @has(guide) and guide.can_become(next) { result == guide }
  claim never panics

  var places = guide.places
  for i in 0..player_count {
    places[i] = @regions[i].square_before(next.places[i], guide.places[i])
  }

  Scene { places, ball: @ball }
}

// The ball matters most. Several theories may have the same one, and then the players decide.
fn nearest_theory(theories: [Theory], guide: Scene) -> Theory? {
  claim if result is some(theory) { theories.has(theory) } else { theories.is_empty() }
  claim if allows(theories, guide) { result is some(theory) and theory.has(guide) }

  best = try theories.min_by(theory => difference(theory.ball, guide.ball))
  theories.filter(theory => theory.ball == best.ball).min_by(theory => theory.steps_from(guide))
}

// How far the players have to be from their places in `scene`, in all.
fn Theory.steps_from(self, scene: Scene) -> Int {
  claim result >= 0
  claim (result == 0) == every i in 0..player_count { @regions[i].has(scene.places[i]) }

  var steps = 0
  for i, place in scene.places { steps += @regions[i].nearest_to(place).steps_to(place) }
  steps
}

fn Theory.leads_to(self, next: Scene) -> Bool {
  @ball.can_become(next.ball)
    and every i in 0..player_count { @regions[i].widened().has(next.places[i]) }
}

// This is 0 only for the same ball. A goal is unlike anything else, so that none is made up
// lightly.
fn difference(ball: Ball, other: Ball) -> Int {
  if ball == other { return 0 }
  if ball is :goal(_) { return squares.size }
  ball.square().steps_to(other.square()) + if ball.holder() == other.holder() { 1 } else { 2 }
}
