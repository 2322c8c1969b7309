// Scales the past orders up, or down, to a year.

pub type Days = Int where 1 <= it <= 3650, "Enter from 1 to 3,650 days."

pub fn per_year(count: Int, days: Days) -> Int { (count * 730 + days).floor_div(days * 2) }

// Yearly figures are estimates, so they're rounded to whole dollars, or euros or pounds.
pub fn dollars(cents: Int, days: Days) -> Int {
  claim (result * 100 * days - cents * 365).abs() <= 50 * days

  Int((i128(cents) * 365 + 50 * days).floor_div(100 * days))
}

// Rounds the running total and not each part, so that the parts still add up to the whole.
pub fn dollars_of_each(parts: [Int], days: Days) -> List<Int> {
  claim result.size == parts.size and result.sum() == dollars(parts.sum(), days)

  // No part's cost is moved to another, beyond the dollar that rounding takes.
  claim every at in 0..parts.size {
    (result[at] * 100 * days - parts[at] * 365).abs() <= 100 * days
  }

  var rounded = List<Int>(), so_far = 0
  for part in parts {
    rounded.push(dollars(so_far + part, days) - dollars(so_far, days))
    so_far += part
  }

  rounded
}

expect per_year(3, 30) == 37
expect dollars(1000, 730) == 5
expect dollars_of_each([140, 140, 0, 140], 365) == [1, 2, 0, 1]
