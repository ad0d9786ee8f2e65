import ./helpers { at }

expect "{center_spot}" == "D2"
expect at("A1").steps_to(at("G3")) == 8

test "a kick goes three steps, to anyone or to nobody" {
  ball = Ball.held(:kay, at("B1"))
  expect ball.can_become(:held(each(Player.lee, Player.orr), at("D2")))
  expect ball.can_become(:loose(at("E1")))
  expect not ball.can_become(:held(:lee, at("E2")))
  expect not ball.can_become(:loose(at("F1")))
}

test "a loose ball rolls one step, and never into the net" {
  ball = Ball.loose(at("G2"))
  expect ball.can_become(:loose(at("G1"))) and ball.can_become(:held(:poe, at("F2")))
  expect not ball.can_become(:loose(at("F1"))) and not ball.can_become(:goal(:rovers))
}

test "a goal is scored from a kick's range, at the other team's end" {
  expect Ball.held(:kay, at("E2")).can_become(:goal(:rovers))
  expect Ball.held(:orr, at("B1")).can_become(:goal(:town))
  expect not Ball.held(:kay, at("E1")).can_become(:goal(:rovers))
  expect not Ball.held(:kay, at("A2")).can_become(:goal(each(Team.all)))
}

test "the team that let a goal in restarts from the center spot" {
  ball = Ball.goal(:rovers)
  expect ball.can_become(:held(:orr, center_spot)) and ball.can_become(:loose(center_spot))
  expect not ball.can_become(:held(:kay, center_spot))
  expect not ball.can_become(:held(:orr, at("E2"))) and not ball.can_become(:loose(at("E2")))
}

test "a player takes one step, and has to be with the ball to hold it" {
  var next = kickoff
  next.places[Int(Player.lee)] = at("D1")
  expect is_legal([kickoff, next])
  expect not is_legal([kickoff, Scene { ..next, ball: :held(:lee, at("C1")) }])

  next.places[Int(Player.lee)] = at("D2")
  expect not is_legal([kickoff, next])
}

test "a match begins with the kickoff" {
  expect is_legal([kickoff]) and not is_legal([])
  expect not is_legal([Scene { ..kickoff, ball: :loose(center_spot) }])
}

test "a match fits a clue only if it shows it at that beat" {
  expect fits([kickoff], [Clue { beat: 0, fact: :player(:lee, at("C1")) }])
  expect not fits([kickoff], [Clue { beat: 1, fact: :player(:lee, at("C1")) }])
  expect not fits([kickoff], [Clue { beat: 0, fact: :ball(:loose(center_spot)) }])
}
