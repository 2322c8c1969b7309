// Exact numbers. They can have many digits, since a spreadsheet may write 0.43750000000000006.
import big { Nat }

pub type Fraction { above: Nat, below: Nat }

pub fn Fraction.new(above: u64, below: u64 = 1) -> Fraction {
  Fraction { above: Nat.from_u64(above), below: Nat.from_u64(below) }
}

// Reads digits that may have a point among them.
pub fn Fraction.read(decimal: Str) -> Fraction? {
  (ones, rest) = decimal.cut('.')
  places = rest else ""
  Fraction { above: try Nat.parse_decimal(ones + places), below: Nat.from_u64(10).pow(places.size) }
}

pub fn Fraction.plus(self, other: Fraction) -> Fraction {
  above = @above.mul(other.below).add(other.above.mul(@below))
  Fraction { above, below: @below.mul(other.below) }
}

pub fn Fraction.times(self, other: Fraction) -> Fraction {
  Fraction { above: @above.mul(other.above), below: @below.mul(other.below) }
}

pub fn Fraction.over(self, other: Fraction) -> Fraction {
  @times(Fraction { above: other.below, below: other.above })
}

// Returns none if it has been divided by zero, or is too large for an Int.
pub fn Fraction.floor(self) -> Int? { Int.of(try (try @above.div_rem(@below)).quotient.to_u64()) }
