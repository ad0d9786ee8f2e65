// The listeners' rating at the final whistle.

// A rating out of ten, in tenths.
pub type Rating = Int where 0 <= it <= 100

// Random calls earn about 50 points in a match, and careful play about 250.
const points_per_tenth = 3

pub fn rating(points: Int) -> Rating {
  claim if points < 0 { result == 0 }
  claim if 0 <= points < 300 { 3 * result <= points < 3 * (result + 1) }
  claim if points >= 300 { result == 100 }

  (points / points_per_tenth).clamp(0, 100)
}

pub table review(rating: Rating) -> Str {
  90..=100 => "I was at the ground and saw nothing. Best match I've ever been to."
  75..=89  => "I had to pull the car over. What a game!"
  55..=74  => "Stirring stuff, and I believed nearly all of it."
  35..=54  => "Pleasant enough to do the ironing to."
  15..=34  => "Was your commentator facing the right way?"
  else     => "I turned over to the shipping forecast."
}

expect rating(-30) == 0 and rating(251) == 83 and rating(400) == 100

test "each review starts at its own rating" {
  starts = List.filled_by(100, i => i + 1).filter(tenths => review(tenths) != review(tenths - 1))
  expect starts == [15, 35, 55, 75, 90]
  expect review(0).contains("shipping forecast") and review(100).contains("Best match")
}
