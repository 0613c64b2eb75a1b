// Shares out the gap between a raw and a weighted percentage among the three adjustments.
import ./variable { ByVariable, Variable, for_each_variable }

// How far an adjustment moves an answer, in millionths of the whole.
pub type Shift = Int where -1_000_000 <= it <= 1_000_000

// A smaller shift is shown as 0.0 points.
const smallest_visible = 500

const orders: [[Variable; 3]; 6] = [
  [:village, :age, :sex],
  [:village, :sex, :age],
  [:age, :village, :sex],
  [:age, :sex, :village],
  [:sex, :village, :age],
  [:sex, :age, :village],
]

// `share` gives the answer's share when only the adjustments that are marked true are applied. What
// one of them does depends on those before it, so this averages over every order (its Shapley
// value).
pub fn measure(share: fn(ByVariable<Bool>) -> F64) -> ByVariable<Shift> {
  var shares = Map<ByVariable<Bool>, F64>(), sums = for_each_variable(_ => 0.0)
  for order in orders {
    var applied = for_each_variable(_ => false)
    for variable in order {
      before = shares.get_or_insert_by(applied, () => share(applied))
      applied.of(variable) = true
      after = shares.get_or_insert_by(applied, () => share(applied))
      sums.of(variable) += after - before
    }
  }

  for_each_variable(variable => to_shift(sums.of(variable) / F64(orders.size)))
}

fn to_shift(change: F64) -> Shift {
  (change * 1e6).round().to_int(-1_000_000, 1_000_000) else panic("a share is from 0 to 1")
}

// The adjustment that moved the answer furthest either way, or none if none visibly moved it.
pub fn largest(shifts: ByVariable<Shift>) -> Variable? {
  claim if result is some(most) {
    every variable: Variable { shifts.of(variable).abs() <= shifts.of(most).abs() }
  }

  claim (result is none) == every variable: Variable { shifts.of(variable).abs() < 500 }

  // A tie goes to the first of village, age and sex.
  claim if result is :age | :sex {
    shifts.village.abs() < max(shifts.age.abs(), shifts.sex.abs())
  }

  claim if result is :sex { shifts.age.abs() < shifts.sex.abs() }

  var most = Variable.village
  if shifts.age.abs() > shifts.of(most).abs() { most = :age }
  if shifts.sex.abs() > shifts.of(most).abs() { most = :sex }
  if shifts.of(most).abs() < smallest_visible { none } else { most }
}
