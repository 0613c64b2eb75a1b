// Adds up weights, and says how many equally weighted interviews they're worth.
import ./weight { Units }

pub type Tally {
  pub readonly count: Size = 0,
  pub readonly weight: Int = 0,
  pub readonly squares: i128 = 0,
}
  claim @count <= @weight <= @squares
  claim if @count == 0 { @squares == 0 }
  // These two keep the worth between one interview and all of them.
  claim @squares <= @weight * @weight
  claim @weight * @weight <= @count * @squares

pub fn Tally.new() -> Tally { Tally {} }

pub fn Tally.add(edit self, weight: Units) {
  claim @count == old @count + 1 and @weight == old @weight + weight
  claim @squares == old @squares + weight * weight

  proof one_more_weight(@count, @weight, @squares, weight)
  @count += 1
  @weight += weight
  @squares += i128(weight) * i128(weight)
}

// The Cauchy-Schwarz inequality, one weight at a time.
proof fn one_more_weight(count: Int, sum: Int, squares: Int, weight: Int) {
  require count >= 0, squares >= 0, sum * sum <= count * squares

  claim (sum + weight) * (sum + weight) <= (count + 1) * (squares + weight * weight)

  prove (sum - count * weight) * (sum - count * weight) >= 0
}

// Kish's effective sample size is the square of the weights' sum over the sum of their squares.
// This says that `tenths` is the nearest tenth to it.
pub spec fn is_kish(tenths: Int, sum: Int, squares: Int) -> Bool {
  if squares == 0 { return tenths == 0 }
  -squares < 2 * (tenths * squares - 10 * sum * sum) <= squares
}

// In tenths of an interview.
pub fn Tally.worth(self) -> Int {
  claim is_kish(result, @weight, @squares)
  claim result <= 10 * @count
  claim if @count == 0 { result == 0 } else { result >= 10 }

  if @count == 0 { return 0 }
  nearest(10 * i128(@weight) * i128(@weight), @squares)
}

// Divides, and rounds a half up.
pub fn nearest(numerator: i128, denominator: i128) -> Int {
  require numerator >= 0, denominator > 0

  claim 2 * (result * denominator - numerator) <= denominator
  claim 2 * (numerator - result * denominator) < denominator

  Int((2 * numerator + denominator) / (2 * denominator))
}
