// A set of squares, with a bit for each, since the solver compares millions of them.
import ./pitch { Square, row_count, squares }

pub type Region { bits: u32 } where bits <= whole_field
  claim @bits != 0

const top_row: u32 = 0b001_001_001_001_001_001_001
const bottom_row: u32 = 0b100_100_100_100_100_100_100
const whole_field: u32 = 0b111_111_111_111_111_111_111

fn bit_of(square: Square) -> u32 { u32(1) << (square.column * row_count + square.row) }

pub fn Region.of(square: Square) -> Region {
  claim every other: Square { result.has(other) == (other == square) }

  Region { bits: bit_of(square) }
}

pub fn Region.has(self, square: Square) -> Bool { (@bits & bit_of(square)) != 0 }

pub fn Region.includes(self, other: Region) -> Bool {
  claim every square: Square {
    if result and other.has(square) { @has(square) }
  }

  (other.bits & ~@bits) == 0
}

// Where someone in this region can be a step later.
pub fn Region.widened(self) -> Region {
  claim every to: Square {
    result.has(to) == any from: Square { @has(from) and from.steps_to(to) <= 1 }
  } by {
    // These are the squares that the `any` can mean.
    prove result.has(to)
      == (@has(to)
        or @has(Square { ..to, column: max(to.column - 1, 0) })
        or @has(Square { ..to, column: min(to.column + 1, pitch.column_count - 1) })
        or @has(Square { ..to, row: max(to.row - 1, 0) })
        or @has(Square { ..to, row: min(to.row + 1, row_count - 1) }))
  }

  along = (@bits <<% row_count) | (@bits >> row_count)
  across = ((@bits & ~bottom_row) <<% 1) | ((@bits & ~top_row) >> 1)
  Region { bits: (@bits | along | across) & whole_field }
}

pub fn Region.nearest_to(self, wanted: Square) -> Square {
  claim @has(result)
  claim if @has(wanted) { result == wanted }
  claim never panics

  squares.filter(square => @has(square)).min_by(square => square.steps_to(wanted))
    else panic("a region is never empty")
}

// The square nearest to `wanted` from which `next` is at most a step.
pub fn Region.square_before(self, next: Square, wanted: Square) -> Square {
  proved require @widened().has(next)
  claim never panics
  claim @has(result) and result.steps_to(next) <= 1
  claim if @has(wanted) and wanted.steps_to(next) <= 1 { result == wanted }

  options = squares.filter(square => @has(square) and square.steps_to(next) <= 1)
  options.min_by(square => square.steps_to(wanted)) else panic("`next` is out of reach")
}

test "a region widens to its neighbors, and doesn't wrap around an edge" (start: Square) {
  wider = Region.of(start).widened()
  expect squares.all(square => wider.has(square) == (start.steps_to(square) <= 1))
  expect wider.includes(Region.of(start)) and not Region.of(start).includes(wider)
}
