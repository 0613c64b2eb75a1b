// Shares out the gap between a raw and a weighted percentage among the adjustments.
import ./variable { ByVariable, Variable }

// A tie goes to the first of these.
pub table Adjustment | title: Str {
  village            | "Village"
  age                | "Age"
  sex                | "Sex"
  cap                | "Cap"
}

// How far an adjustment moves an answer, in millionths of the whole.
pub type Shift = Int where -1_000_000 <= it <= 1_000_000

// `cap` is none if there's no cap.
pub data Shifts { raking: ByVariable<Shift>, cap: Shift? = none }

pub fn Shifts.of(self, adjustment: Adjustment) -> Shift? {
  match adjustment {
    :village => @raking.village
    :age => @raking.age
    :sex => @raking.sex
    :cap => @cap
  }
}

// A smaller shift is shown as 0.0 points.
const smallest_visible = 500

pub type Share = F64 where 0.0 <= it <= 1.0

// An answer's share when just the named adjustments are applied.
pub data Shares {
  raw: Share,
  village: Share,
  age: Share,
  sex: Share,
  village_age: Share,
  village_sex: Share,
  age_sex: Share,
  weighted: Share,
}

// `share` gives the answer's share when only the adjustments that are marked true are applied.
pub fn Shares.new(share: fn(ByVariable<Bool>) -> F64) -> Shares {
  Shares {
    raw: share(ByVariable { village: false, age: false, sex: false }),
    village: share(ByVariable { village: true, age: false, sex: false }),
    age: share(ByVariable { village: false, age: true, sex: false }),
    sex: share(ByVariable { village: false, age: false, sex: true }),
    village_age: share(ByVariable { village: true, age: true, sex: false }),
    village_sex: share(ByVariable { village: true, age: false, sex: true }),
    age_sex: share(ByVariable { village: false, age: true, sex: true }),
    weighted: share(ByVariable { village: true, age: true, sex: true }),
  }
}

pub spec fn Shares.with_only(self, village: Bool, age: Bool, sex: Bool) -> F64 {
  match (village, age, sex) {
    (false, false, false) => @raw
    (true, false, false) => @village
    (false, true, false) => @age
    (false, false, true) => @sex
    (true, true, false) => @village_age
    (true, false, true) => @village_sex
    (false, true, true) => @age_sex
    (true, true, true) => @weighted
  }
}

spec fn Shares.after(self, applied: [Variable]) -> F64 {
  @with_only(applied.has(:village), applied.has(:age), applied.has(:sex))
}

// Whether `shift` is the change that `own` makes, averaged over the six orders in which it can be
// applied with `a` and `b`, to the nearest millionth.
spec fn is_average_change(
  shift: Int,
  shares: Shares,
  own: Variable,
  a: Variable,
  b: Variable,
) -> Bool {
  total = 2.0 * (shares.after([own]) - shares.after([]))
    + (shares.after([a, own]) - shares.after([a]))
    + (shares.after([b, own]) - shares.after([b]))
    + (shares.after([a, b, own]) - shares.after([a, b]))
    + (shares.after([b, a, own]) - shares.after([b, a]))
  (F64(shift) - 1e6 * total / 6.0).abs() <= 0.501
}

// What one adjustment does depends on those before it, so this averages over every order (its
// Shapley value).
pub fn measure(shares: Shares) -> ByVariable<Shift> {
  claim is_average_change(result.village, shares, :village, :age, :sex)
  claim is_average_change(result.age, shares, :age, :village, :sex)
  claim is_average_change(result.sex, shares, :sex, :village, :age)

  Shares { raw, village, age, sex, village_age, village_sex, age_sex, weighted } = shares
  ByVariable {
    village: average(village - raw, village_age - age, village_sex - sex, weighted - age_sex),
    age: average(age - raw, village_age - village, age_sex - sex, weighted - village_sex),
    sex: average(sex - raw, village_sex - village, age_sex - age, weighted - village_age),
  }
}

// An adjustment comes first in two of the orders, and last in two.
fn average(first: F64, second: F64, other_second: F64, last: F64) -> Shift {
  change = (2.0 * first + second + other_second + 2.0 * last) / 6.0
  (change * 1e6).round().to_int(-1_000_000, 1_000_000) else panic("a share is from 0 to 1")
}

// The cap comes after the other three, so its shift is just the change that it makes.
pub fn measure_cap(uncapped: Share, capped: Share) -> Shift {
  claim (F64(result) - 1e6 * (capped - uncapped)).abs() <= 0.501

  // A cap of 1 exactly undoes the others. It has to lose that tie even at half a millionth, where
  // float error would decide the rounding, so a half is rounded toward zero.
  change = 1e6 * (capped - uncapped)
  nudged = if change < 0.0 { change + 1e-4 } else { change - 1e-4 }
  nudged.round().to_int(-1_000_000, 1_000_000) else panic("a share is from 0 to 1")
}

// How far an adjustment moved the answer either way. A cap that isn't there moves nothing.
fn Shifts.distance(self, adjustment: Adjustment) -> Int {
  claim result == match adjustment {
    :village => @raking.village.abs()
    :age => @raking.age.abs()
    :sex => @raking.sex.abs()
    :cap => (@cap else 0).abs()
  }

  (@of(adjustment) else 0).abs()
}

// The adjustment that moved the answer furthest either way, or none if none visibly moved it.
pub fn largest(shifts: Shifts) -> Adjustment? {
  claim if result is some(most) {
    every other: Adjustment { shifts.distance(other) <= shifts.distance(most) }
  }

  claim (result is none) == every one: Adjustment { shifts.distance(one) < 500 }

  // A tie goes to the first of village, age, sex and the cap.
  claim if result is some(most) and most is not :village {
    shifts.distance(:village) < shifts.distance(most)
  }

  claim if result is some(most) and most is :sex | :cap {
    shifts.distance(:age) < shifts.distance(most)
  }

  claim if result is :cap { shifts.distance(:sex) < shifts.distance(:cap) }

  var most = Adjustment.village
  if shifts.distance(:age) > shifts.distance(most) { most = :age }
  if shifts.distance(:sex) > shifts.distance(most) { most = :sex }
  if shifts.distance(:cap) > shifts.distance(most) { most = :cap }
  if shifts.distance(most) < smallest_visible { none } else { most }
}
