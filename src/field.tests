import ./helpers { at }

fn Field.rows_of(self, square: Square) -> List<Text> {
  corner = cell_in(square, 0, 0)
  @frame.text().lines()[corner.y..corner.y + square_height].map(line => {
    line.char_list()[corner.x..corner.x + square_width].map(char => "{char}").join("")
  })
}

test "everything fits in one square without hiding anything else" {
  square = at(each("A1", "G3"))
  var field = Field.new(:fog(5s, square))
  for slack, player in Player.all { field.add_player(player, square, slack * 4) }
  field.add_ball(:loose(square))
  field.add_glimpse(:ball(:held(:poe, square)))
  field.add_target(square, true)
  field.add_cursor(square)
  expect field.rows_of(square) == ["Kay  Lee+4", "[Poe●◆ ● ]", "Orr+8Poe+9"]
}

test "a long ball is drawn on its way" {
  var field = Field.new(:clear)
  field.add_play(pitch.kickoff, Scene { ..pitch.kickoff, ball: :loose(at("G2")) }, 40)
  expect field.rows_of(at("E2"))[0] == "      ●   "
}

test "a goal is cheered once the ball is in the net" {
  percent = each(90, 100)
  var field = Field.new(:clear)
  field.add_play(pitch.kickoff, Scene { ..pitch.kickoff, ball: :goal(:rovers) }, percent)
  expect field.frame.text().contains(each("┊●│", "O A L !")) == (percent == 100)
}

test "a glimpse of the ball doesn't put a second ball in the replay" {
  var field = Field.new(:clear)
  field.tag_as_seen(:ball(pitch.kickoff.ball))
  field.add_play(pitch.kickoff, pitch.kickoff, 100)
  expect field.frame.text().contains("seen") and field.frame.text().count("●") == 1
}
