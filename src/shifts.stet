// Shares out the gap between a raw and a weighted percentage among the three adjustments.
import ./variable { ByVariable, Variable }

// How far an adjustment moves an answer, in millionths of the whole.
pub type Shift = Int where -1_000_000 <= it <= 1_000_000

// A smaller shift is shown as 0.0 points.
const smallest_visible = 500

type Share = F64 where 0.0 <= it <= 1.0

// An answer's share when just the named adjustments are applied.
pub data Shares {
  raw: Share,
  village: Share,
  age: Share,
  sex: Share,
  village_age: Share,
  village_sex: Share,
  age_sex: Share,
  weighted: Share,
}

// `share` gives the answer's share when only the adjustments that are marked true are applied.
pub fn Shares.new(share: fn(ByVariable<Bool>) -> F64) -> Shares {
  Shares {
    raw: share(ByVariable { village: false, age: false, sex: false }),
    village: share(ByVariable { village: true, age: false, sex: false }),
    age: share(ByVariable { village: false, age: true, sex: false }),
    sex: share(ByVariable { village: false, age: false, sex: true }),
    village_age: share(ByVariable { village: true, age: true, sex: false }),
    village_sex: share(ByVariable { village: true, age: false, sex: true }),
    age_sex: share(ByVariable { village: false, age: true, sex: true }),
    weighted: share(ByVariable { village: true, age: true, sex: true }),
  }
}

pub spec fn Shares.with_only(self, village: Bool, age: Bool, sex: Bool) -> F64 {
  match (village, age, sex) {
    (false, false, false) => @raw
    (true, false, false) => @village
    (false, true, false) => @age
    (false, false, true) => @sex
    (true, true, false) => @village_age
    (true, false, true) => @village_sex
    (false, true, true) => @age_sex
    (true, true, true) => @weighted
  }
}

spec fn Shares.after(self, applied: [Variable]) -> F64 {
  @with_only(applied.has(:village), applied.has(:age), applied.has(:sex))
}

// Whether `shift` is the change that `own` makes, averaged over the six orders in which it can be
// applied with `a` and `b`, to the nearest millionth.
spec fn is_average_change(
  shift: Int,
  shares: Shares,
  own: Variable,
  a: Variable,
  b: Variable,
) -> Bool {
  total = 2.0 * (shares.after([own]) - shares.after([]))
    + (shares.after([a, own]) - shares.after([a]))
    + (shares.after([b, own]) - shares.after([b]))
    + (shares.after([a, b, own]) - shares.after([a, b]))
    + (shares.after([b, a, own]) - shares.after([b, a]))
  (F64(shift) - 1e6 * total / 6.0).abs() <= 0.501
}

// What one adjustment does depends on those before it, so this averages over every order (its
// Shapley value).
pub fn measure(shares: Shares) -> ByVariable<Shift> {
  claim is_average_change(result.village, shares, :village, :age, :sex)
  claim is_average_change(result.age, shares, :age, :village, :sex)
  claim is_average_change(result.sex, shares, :sex, :village, :age)

  Shares { raw, village, age, sex, village_age, village_sex, age_sex, weighted } = shares
  ByVariable {
    village: average(village - raw, village_age - age, village_sex - sex, weighted - age_sex),
    age: average(age - raw, village_age - village, age_sex - sex, weighted - village_sex),
    sex: average(sex - raw, village_sex - village, age_sex - age, weighted - village_age),
  }
}

// An adjustment comes first in two of the orders, and last in two.
fn average(first: F64, second: F64, other_second: F64, last: F64) -> Shift {
  change = (2.0 * first + second + other_second + 2.0 * last) / 6.0
  (change * 1e6).round().to_int(-1_000_000, 1_000_000) else panic("a share is from 0 to 1")
}

// The adjustment that moved the answer furthest either way, or none if none visibly moved it.
pub fn largest(shifts: ByVariable<Shift>) -> Variable? {
  claim if result is some(most) {
    every variable: Variable { shifts.of(variable).abs() <= shifts.of(most).abs() }
  }

  claim (result is none) == every variable: Variable { shifts.of(variable).abs() < 500 }

  // A tie goes to the first of village, age and sex.
  claim if result is :age | :sex {
    shifts.village.abs() < max(shifts.age.abs(), shifts.sex.abs())
  }

  claim if result is :sex { shifts.age.abs() < shifts.sex.abs() }

  var most = Variable.village
  if shifts.age.abs() > shifts.of(most).abs() { most = :age }
  if shifts.sex.abs() > shifts.of(most).abs() { most = :sex }
  if shifts.of(most).abs() < smallest_visible { none } else { most }
}
