// How few interviews an answer rests on.
part of finding

// The fewest interviews that carry half of an answer's weight, to within a billionth.
pub fn Finding.handful(self, answer: Size) -> Size {
  // This doesn't use units, since rounding many weights up can add more than a billionth.
  var weights = @responses.filter(one => one.answer == answer).map(one => one.weight)
  weights.sort()
  half = weights.sum() / 2.0
  var carried = 0.0, count = 0
  while not reaches(carried, half) {
    count += 1
    carried += weights[weights.size - count]
  }

  count
}
