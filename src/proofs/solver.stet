// The lemmas behind a checkpoint's claims.
part of solver

// A legal match that ends at `beat`, and fits the clues up to then.
spec fn fits_so_far(scenes: [Scene], clues: [Clue], beat: Int) -> Bool {
  pitch.is_match_for(scenes, [], beat) and every clue in clues {
    if clue.beat <= beat { scenes[clue.beat].shows(clue.fact) }
  }
}

spec fn can_reach(scene: Scene, clues: [Clue], beat: Int) -> Bool {
  any scenes: List<Scene> { fits_so_far(scenes, clues, beat) and scenes[beat] == scene }
}

spec fn is_layer(theories: [Theory], clues: [Clue], beat: Int) -> Bool {
  every scene: Scene { allows(theories, scene) == can_reach(scene, clues, beat) }
}

proof fn next_layer_follows(theories: [Theory], clues: [Clue], beat: Int) {
  require 0 <= beat < Size.max_items() - 1, is_layer(theories, clues, beat)
  claim every scene: Scene {
    can_reach(scene, clues, beat + 1)
      == (follows(theories, scene) and fits_beat(scene, clues, beat + 1))
  }

  prove every scenes: List<Scene> {
    if fits_so_far(scenes, clues, beat + 1) { follows(theories, scenes[beat + 1]) }
  } by {
    prove fits_so_far(scenes[..=beat], clues, beat)
    prove allows(theories, scenes[beat])
    prove scenes[beat].can_become(scenes[beat + 1])
  }

  prove every scene: Scene {
    if follows(theories, scene) and fits_beat(scene, clues, beat + 1) {
      can_reach(scene, clues, beat + 1)
    }
  } by {
    spec before = scene_before(theories, scene, kickoff)
    prove can_reach(before, clues, beat)
    prove every scenes: List<Scene> {
      if fits_so_far(scenes, clues, beat) and scenes[beat] == before {
        fits_so_far(scenes + [scene], clues, beat + 1)
      }
    }
  }
}

proof fn layering_has_layers(layers: [List<Theory>], clues: [Clue], beat: Size) {
  require is_layering(layers, clues), beat < layers.size <= Size.max_items()
  claim is_layer(layers[beat], clues, beat)

  if beat == 0 {
    prove fits_so_far([kickoff], clues, 0) == fits_beat(kickoff, clues, 0)
  } else {
    layering_has_layers(layers, clues, beat - 1)
    next_layer_follows(layers[beat - 1], clues, beat - 1)
  }
}

proof fn later_clues_only_narrow(clues: [Clue], more: [Clue], beat: Int) {
  require every clue in more { beat <= clue.beat }
  claim every scene: Scene {
    can_reach(scene, clues + more, beat)
      == (can_reach(scene, clues, beat) and fits_beat(scene, more, beat))
  }

  claim every scene: Scene {
    if can_reach(scene, clues, beat) { scene.has_holder_at_ball() }
  }
}

proof fn last_beat_decides(clues: [Clue], beat: Int) {
  require every clue in clues { clue.beat <= beat }
  claim pitch.has_match(clues, beat) == any scene: Scene { can_reach(scene, clues, beat) }

  prove every scenes: List<Scene> {
    if pitch.is_match_for(scenes, clues, beat) { can_reach(scenes[beat], clues, beat) }
  }
}
