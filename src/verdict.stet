// The listeners' rating at the final whistle.

// A rating out of ten, in tenths.
pub type Rating = Int where 0 <= it <= 100

// Random calls earn about 70 points, and the best that can be seen two cards ahead about 280.
const points_per_tenth = 3

pub fn rating(score: Int) -> Rating { (score / points_per_tenth).clamp(0, 100) }

pub table review(rating: Rating) -> Str {
  90..=100 => "I was at the ground and saw nothing. Best match I've ever been to."
  75..=89  => "I had to pull the car over. What a game!"
  55..=74  => "Stirring stuff, and I believed nearly all of it."
  35..=54  => "Pleasant enough to do the ironing to."
  15..=34  => "Was your commentator facing the right way?"
  else     => "I turned over to the shipping forecast."
}

expect rating(-30) == 0 and rating(251) == 83 and rating(400) == 100
