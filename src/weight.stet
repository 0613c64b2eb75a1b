// Weights, and the whole units that they're counted in so that sums of them are exact.
//
// One weight can be 10³⁰ times another, so no one unit suits them all. Weights that are compared
// with each other are counted on a scale that suits their own total.

// A survey's weights add up to about this.
pub const whole_survey = 1e15

const max_units = 2_000_000_000_000_000

// Rounding adds less than a unit to each weight, which is next to nothing in a total of this many.
const enough_units = 1e13

// Float error can leave a weight, or a sum of them, just short of a target that it exactly reaches.
// So it may fall short by this fraction of the target.
const billionth = 1e-9

pub type Weight = F64 where it > 0.0
pub type Units = Int where 1 <= it <= max_units
pub type Scale { units_per_weight: F64 }

// Whether `weight` reaches `target`, to within a billionth.
pub fn reaches(weight: F64, target: F64) -> Bool { weight >= target * (1.0 - billionth) }

// The scale for weights that add up to `total`. Doubling is exact, so it changes no ratio.
pub fn Scale.new(total: F64) -> Scale {
  var units_per_weight = 1.0
  while 0.0 < total * units_per_weight < enough_units { units_per_weight *= 2.0 }
  Scale { units_per_weight }
}

// This rounds up, so that every interview counts for something.
pub fn Scale.units(self, weight: Weight) -> Units {
  claim F64(result) == (weight * @units_per_weight).ceil()
  claim result == @rounded_up(weight)

  (weight * @units_per_weight).ceil().to_int(1, max_units)
    else panic("a weight is no more than the total that its scale is for")
}

// A weight's units, for claims that add them up. Unlike `units`, this can't panic.
pub spec fn Scale.rounded_up(self, weight: F64) -> Int {
  (weight * @units_per_weight).ceil().to_int(1, max_units) else 0
}
