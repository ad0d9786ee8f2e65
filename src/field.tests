import ./helpers { at, balls }
import ./viewer

fn Field.rows_of(self, square: Square) -> List<Text> { viewer.rows_of(@frame.text(), square) }

test "everything fits in one square without hiding anything else" {
  square = at(each("A1", "G3"))
  var field = Field.new(:fog(5s, square))
  for slack, player in Player.all { field.add_player(player, square, slack * 4) }
  field.add_ball(:loose(square))
  field.add_glimpse(:ball(:held(:poe, square)))
  field.add_target(square, true)
  field.add_cursor(square)
  expect field.rows_of(square) == ["Kay  Lee+4", "[Poe●◆ ● ]", "Orr+8Poe+9"]
}

test "a long ball is drawn on its way" {
  var field = Field.new(:clear)
  field.add_play(pitch.kickoff, Scene { ..pitch.kickoff, ball: :loose(at("G2")) }, 40)
  expect field.rows_of(at("E2"))[0] == "      ●   "
}

test "a goal is cheered once the ball is in the net" {
  percent = each(90, 100)
  var field = Field.new(:clear)
  field.add_play(pitch.kickoff, Scene { ..pitch.kickoff, ball: :goal(:rovers) }, percent)
  expect field.frame.text().contains(each("┊●│", "O A L !")) == (percent == 100)
}

test "a glimpse of the ball doesn't put a second ball in the replay" {
  var field = Field.new(:clear)
  field.tag_as_seen(:ball(pitch.kickoff.ball))
  field.add_play(pitch.kickoff, pitch.kickoff, 100)
  expect field.frame.text().contains("seen") and field.frame.text().count("●") == 1
}

test "a glimpse is drawn on its own square, as what it is" {
  square = each(pitch.squares)
  facts = Player.all.map(player => Fact.player(player, square))
    + Player.all.map(player => Fact.ball(:held(player, square)))
    + [Fact.ball(:loose(square))]
  for fact in facts {
    var field = Field.new(:clear)
    field.add_glimpse(fact)
    expect viewer.glimpses_on(field.frame.text()) == [fact]
    expect viewer.play_on(field.frame.text()).is_empty()

    field.tag_as_seen(fact)
    expect viewer.squares_with(field.frame.text(), "seen") == [square]
  }
}

test "a glimpse of a goal is drawn in the net that the scorers attack, and on no square" {
  goal = Fact.ball(:goal(each(Team.all)))
  var field = Field.new(:clear)
  field.add_glimpse(goal)
  field.tag_as_seen(goal)
  expect viewer.play_on(field.frame.text()).keys() == [goal]
  expect not field.frame.text().contains("seen")
}

test "the players and the ball are drawn where they are, in the fog and in the replay" {
  ball = each(balls)
  var scene = Scene { ..pitch.kickoff, ball }
  if ball is :held(holder, square) { scene.places[Int(holder)] = square }

  var foggy = Field.new(:fog(0s, none))
  for player in Player.all { foggy.add_player(player, scene.place_of(player)) }
  foggy.add_ball(ball)
  expect viewer.play_on(foggy.frame.text()) == viewer.facts_of(scene)

  for (percent, shown) in [(0, pitch.kickoff), (100, scene)] {
    var clear = Field.new(:clear)
    clear.add_play(pitch.kickoff, scene, percent)
    expect viewer.play_on(clear.frame.text()) == viewer.facts_of(shown)
  }
}

test "the grass shows only where the fog has parted" {
  gap = each(pitch.squares)
  weather = Weather.fog(5s, gap)
  grassy = pitch.squares.filter(square => weather.color_at(cell_in(square, 0, 0)) == :numbered(28))
  expect grassy == [gap]
}
