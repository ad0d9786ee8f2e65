import ./pitch { Square }

// Returns the square that has a name such as "D2".
pub fn at(name: Str) -> Square { Square { column: name[0] - 'A', row: name[1] - '1' } }
