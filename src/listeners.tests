import ./helpers { at, ball_at, player_at }

// Lee runs away to A3, one claim for each beat.
fn retreat() -> List<List<Clue>> {
  List.filled_by(4, i => [player_at(i + 1, :lee, ["B1", "A1", "A2", "A3"][i])])
}

test "nobody objects to a story that could be true" {
  expect first_impossible([player_at(5, :lee, "B3")], retreat(), 5) is none
  expect first_impossible([], [], 0) is none
}

test "the objection names the first claim that went too far, and not the latest" {
  expect first_impossible([player_at(5, :lee, "G1")], retreat(), 5) == 0
  expect first_impossible([player_at(5, :lee, "F1")], retreat(), 5) == 1
  expect first_impossible([player_at(5, :lee, "D1")], retreat(), 5) == 2
  expect first_impossible([player_at(5, :lee, "A1")], retreat(), 5) == 3
}

test "a claim can contradict an earlier one, and silence is never blamed" {
  claims = retreat() + [[], [player_at(6, :lee, "D3")], []]
  expect first_impossible([], claims, 7) == 5
}

test "a dash is impossible only if it has more steps than beats" {
  accepted = [player_at(5, :lee, "F1")]
  expect impossible_dash(accepted, [ball_at(3, :held(:lee, at("D1")))]) is none
  expect impossible_dash(accepted, [ball_at(3, :held(:lee, at("C1")))]) == Dash {
    player: :lee,
    from: Sighting { beat: 3, square: at("C1") },
    to: Sighting { beat: 5, square: at("F1") },
  }
}
