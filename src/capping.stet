// Holds the heaviest weights at a cap, and scales up the others to keep the total.
import ./weight { Weight, reaches }

type Tenths = Int where 10 <= it <= 10_000

// How many times the survey's average an interview may weigh.
pub data Cap { tenths: Tenths }

pub Cap is Shown {
  fn text(self) -> Text {
    if @tenths % 10 == 0 { "{@tenths / 10}" } else { "{@tenths / 10}.{@tenths % 10}" }
  }
}

// A Decimal would also accept 2.50 and 1e1.
pub Cap is FromText {
  misfit = "must be from 1 to 1000, with at most one decimal"

  fn read(text: Str) -> Cap? {
    (whole, fraction) = text.cut('.')
    decimal = fraction else "0"
    if decimal.size != 1 { return none }
    Cap { tenths: try Tenths.of(try "{whole}{decimal}".parse_digits(10)) }
  }
}

// What a cap does to one survey's weights. `limit` is the cap as a weight.
pub type Capping { pub readonly cap: Cap, pub readonly limit: Weight, pub readonly multiplier: F64 }

pub fn Capping.new(cap: Cap, weights: [Weight]) -> Capping {
  require not weights.is_empty()

  claim result.cap == cap
  claim result.limit == F64(cap.tenths) / 10.0 * (weights.sum() / F64(weights.size))

  average = weights.sum() / F64(weights.size)
  limit = Weight(F64(cap.tenths) / 10.0 * average)
  Capping { cap, limit, multiplier: smallest_multiplier(cap, weights, average) }
}

// Holds the weights at the cap from the heaviest down, until the rest can make up the total without
// passing it.
fn smallest_multiplier(cap: Cap, weights: [Weight], average: F64) -> F64 {
  // Each sum is of a weight and all lighter ones. Subtracting from the total would lose those.
  lightest_first = weights.sorted_by(weight => weight)
  var sums = List<F64>(), sum = 0.0
  for weight in lightest_first {
    sum += weight
    sums.push(sum)
  }

  // `room` is what's left of the total, in tenths of the average so that it's exact.
  var heaviest = weights.size - 1, room = 10 * weights.size, multiplier = 1.0
  while F64(room) * lightest_first[heaviest] > F64(cap.tenths) * sums[heaviest] {
    heaviest -= 1
    room -= cap.tenths
    multiplier = F64(room) / 10.0 * average / sums[heaviest]
  }

  multiplier
}

// Whether `final` is what the cap makes of `raked`, or is just the same if there's no cap.
pub spec fn is_final(final: F64, raked: F64, capping: Capping?) -> Bool {
  some(Capping { cap, limit, multiplier }) = capping else return final == raked
  final == if cap.tenths == 10 or raked * multiplier >= limit { limit } else { raked * multiplier }
}

pub fn Capping.apply(self, weight: Weight) -> Weight {
  claim result <= @limit and is_final(result, weight, self)

  // A cap of 1 holds every weight. Float error could leave the lightest just short, and then a
  // weighted percentage might round the other way from the raw one.
  if @cap.tenths == 10 { return @limit }

  scaled = weight * @multiplier
  if scaled >= @limit { @limit } else { Weight(scaled) }
}

pub fn Capping.is_at_cap(self, final: Weight) -> Bool { reaches(final, @limit) }
