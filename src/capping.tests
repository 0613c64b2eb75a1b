fn capped(tenths: Tenths, weights: [Weight]) -> List<F64> {
  capping = Capping.new(Cap { tenths }, weights)
  weights.map(weight => capping.apply(weight))
}

test "a cap is from 1 to 1000, with at most one decimal" {
  expect ["1", "1.0", "3.2", "05", "999.9", "1000.0"].map(text => Cap.read(text)?.tenths)
    == [10, 10, 32, 50, 9999, 10_000]
  expect Cap.read(each("0.9", "1000.1", "1001", "99999999999999999999", "-5", "2.25", "2.50"))
    is none
  expect Cap.read(each("", ".", "5.", ".5", "1.2.3", "1.-", "2,5", "1e1", " 5", "five")) is none
}

test "a cap is shown as it's written" (cap: Cap) {
  expect Cap.read("{cap}") == cap and not "{cap}".ends_with(".0")
}

test "a weight that's pushed over the cap by the others' excess is held too" {
  weights = List<Weight>.filled(8, 25.0) + [Weight(300.0), Weight(500.0)]
  expect capped(32, weights).map(weight => weight.to_fixed(6))
    == List<Text>.filled(8, "45.000000") + ["320.000000", "320.000000"]
}

test "a cap that nothing passes changes nothing" {
  expect capped(each(20, 21, 10_000), [0.5, 4.0, 1.5]) == [0.5, 4.0, 1.5]
}

// Once the two heavy weights are at the cap, floats can't tell what the light one adds. But a
// larger multiplier than it takes to get them there would be wrong.
test "the multiplier is the smallest that keeps the total" {
  expect Capping.new(Cap { tenths: 15 }, [6.0, 4.0, 1e-30]).multiplier.to_fixed(9) == "1.250000000"
}

// Raking can leave one weight 10⁷² times another, and many that are the same.
type Power = Int where -36 <= it <= 36
type Repeats = Int where 1 <= it <= 20
type Run { digit: Repeats, power: Power, repeats: Repeats }
type Runs = List<Run> where 1 <= it.size <= 12

fn weights_of(runs: Runs, is_spread: Bool) -> List<Weight> {
  runs.flat_map(run => {
    size = if is_spread { F64(10.0).powi(run.power) } else { 1.0 }
    List.filled(run.repeats, Weight(F64(run.digit) / 7.0 * size))
  })
}

type LowTenths = Int where 10 <= it <= 80

test "no weight passes the cap, the total is kept, and those under the cap keep their ratios" (
  runs: Runs,
  is_spread: Bool,
  tenths: LowTenths,
) {
  before = weights_of(runs, is_spread)
  after = capped(tenths, before)
  limit = F64(tenths) / 10.0 * (before.sum() / F64(before.size))
  expect (after.sum() / before.sum() - 1.0).abs() <= 1e-12

  lightest = before.find_min_by(weight => weight) else panic("there are weights")
  ratio = after[lightest] / before[lightest]
  for at, weight in after {
    expect weight <= limit
    if weight < limit {
      expect (weight / before[at] / ratio - 1.0).abs() <= 1e-12
    } else {
      expect before[at] * ratio >= limit * (1.0 - 1e-12)
    }
  }
}

test "a cap of 1 makes every weight exactly the same" (runs: Runs, is_spread: Bool) {
  after = capped(10, weights_of(runs, is_spread))
  expect after.all(weight => weight == after[0])
}
