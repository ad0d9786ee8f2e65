import random
import ./helpers { at, ball_at, player_at }

test "silence is always possible" { expect is_possible([], each(0, 1, 30)) }

test "the kickoff can't be changed" {
  expect is_possible([player_at(0, :lee, "C1")], 3)
  expect not is_possible([player_at(0, :lee, "C2")], 3)
}

test "a player needs a beat for each step" {
  expect is_possible([player_at(6, :lee, "G3")], 6)
  expect not is_possible([player_at(5, :lee, "G3")], 6)
}

test "a clue from after the last beat doesn't fit" {
  expect not is_possible([player_at(7, :lee, "C1")], 6)
}

test "passes that nobody mentioned can explain a glimpse, if someone was free to make them" {
  across: List<Clue> = [ball_at(10, :held(:kay, at("A2"))), ball_at(12, :loose(at("G2")))]
  two_away = across + [player_at(11, :lee, "A1"), player_at(11, :orr, "A3")]
  expect is_possible(two_away, 12)
  expect is_possible(two_away + [player_at(12, :poe, "D1")], 12)
  expect not is_possible(two_away + [player_at(12, :poe, "C1")], 12)
}

test "a goal that nobody mentioned can explain a return to the center spot" {
  alone: List<Clue> = [
    player_at(11, :lee, "A1"),
    player_at(11, :orr, "A2"),
    player_at(11, :poe, "A3"),
  ]
  ends = [ball_at(10, :held(:kay, at("G1"))), ball_at(12, :loose(at("D2")))]
  expect is_possible(alone + ends + [ball_at(11, :goal(:rovers))], 12)
  expect not is_possible(alone + ends + [ball_at(11, :goal(:town))], 12)
}

// The plain version: it lists every scene that can follow one, with no regions.
fn scenes_after(scene: Scene) -> List<Scene> {
  near = scene.places.map(place => squares.filter(square => place.steps_to(square) <= 1))
  var found = List<Scene>()
  for kay in near[0] {
    for lee in near[1] {
      for orr in near[2] {
        for poe in near[3] {
          places = [kay, lee, orr, poe]
          for player in Player.all {
            found.push(Scene { places, ball: :held(player, places[Int(player)]) })
          }

          for square in squares { found.push(Scene { places, ball: :loose(square) }) }
          for team in Team.all { found.push(Scene { places, ball: :goal(team) }) }
        }
      }
    }
  }

  found.filter(next => scene.can_become(next))
}

test "it agrees with a search of every scene" (seed: u32) {
  // The first beat's clues come from one scene, which keeps the search small.
  var rng = random.new(seed)
  openings = scenes_after(kickoff)
  opening = openings[rng.below(openings.size)]
  clues = rng.sample(Player.all, 3).map(player => {
    Clue { beat: 1, fact: :player(player, opening.place_of(player)) }
  })

  firsts = openings.filter(first => pitch.fits([kickoff, first], clues))

  runner = Player.all[rng.below(player_count)]
  near = squares.filter(square => opening.place_of(runner).steps_to(square) <= 2)
  facts = [Fact.ball(balls[rng.below(balls.size)]), Fact.player(runner, near[rng.below(near.size)])]
  is_found = firsts.any(first => {
    scenes_after(first).any(second => facts.all(fact => second.shows(fact)))
  })

  expect is_possible(clues + facts.map(fact => Clue { beat: 2, fact }), 2) == is_found
}

test "a long silence doesn't make the theories pile up" {
  expect theories_by_beat([], 30).all(layer => layer.size < 200)
}

fn random_match(edit rng: random.Rng, last_beat: Size) -> List<Scene> {
  var scenes: List<Scene> = [kickoff]
  for beat in 0..last_beat {
    options = scenes_after(scenes[beat])
    scenes.push(options[rng.below(options.size)])
  }

  scenes
}

test "clues from any legal match are possible, and a match is found for them" (seed: u32) {
  var rng = random.new(seed), clues = List<Clue>()
  for beat, scene in random_match(edit rng, 12) {
    if rng.chance(0.5) { clues.push(ball_at(beat, scene.ball)) }
    for player in Player.all {
      if rng.chance(0.3) {
        clues.push(Clue { beat, fact: :player(player, scene.place_of(player)) })
      }
    }
  }

  expect is_possible(clues, 12)
  expect find_match(clues, random_match(edit rng, 12)) is some(found)
    and found.size == 13
    and pitch.is_legal(found)
    and pitch.fits(found, clues)
}

test "with no clues, the match that's found is the guide" (seed: u32) {
  var rng = random.new(seed)
  guide = random_match(edit rng, 8)
  expect find_match([], guide) == guide
}

test "no match is found for impossible clues" {
  expect find_match([player_at(each(1, 9), :lee, "G3")], [kickoff, kickoff]) is none
}

test "no goal is made up while something else will do" {
  // The ball can't be loose on the center spot, and a goal is no nearer for restarting there.
  clues = [ball_at(4, :held(:kay, at("G1")))]
  guide = List.filled(6, Scene { ..kickoff, ball: :loose(at("D2")) })
  expect find_match(clues, guide) is some(found) and found[5].ball is :loose(_)
}

test "a checkpoint answers as a search from the kickoff does" (seed: u32) {
  var rng = random.new(seed)
  scenes = random_match(edit rng, 4)
  clues: List<Clue> = [ball_at(2, scenes[2].ball), ball_at(3, scenes[3].ball)]
  checkpoint = Checkpoint.new(clues, 4)
  for last_beat in 4..=6 {
    runner = Fact.player(Player.all[rng.below(player_count)], squares[rng.below(squares.size)])
    for fact in [runner, Fact.ball(balls[rng.below(balls.size)])] {
      more: List<Clue> = [ball_at(4, scenes[4].ball), Clue { beat: last_beat, fact }]
      expect checkpoint.is_possible(more, last_beat) == is_possible(clues + more, last_beat)
    }
  }
}

test "a checkpoint lists the balls that can lead to a later clue" {
  checkpoint = Checkpoint.new([], 1)
  expect checkpoint.possible_balls([ball_at(2, :goal(:rovers))], 2) == [:held(:kay, at("E2"))]
  expect checkpoint.possible_balls([ball_at(2, :goal(:town))], 2).is_empty()
}
