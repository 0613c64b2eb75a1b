fn if_applied(is_applied: Bool, change: F64) -> F64 {
  if is_applied { change } else { 0.0 }
}

test "adjustments that don't affect each other each get their own change" {
  shifts = measure(Shares.new(on => 0.5 + if_applied(on.village, 0.1) + if_applied(on.sex, -0.25)))
  expect shifts == ByVariable { village: 100_000, age: 0, sex: -250_000 }
  expect largest(Shifts { raking: shifts }) == :sex
}

test "a change that takes two adjustments is shared equally, whichever is raked first" {
  shifts = measure(Shares.new(on => if_applied(on.village and on.age, 0.4)))
  expect shifts == ByVariable { village: 200_000, age: 200_000, sex: 0 }
  expect largest(Shifts { raking: shifts }) == :village
}

// Each of the three is rounded by up to half a millionth.
test "the three shifts add up to the gap between raw and weighted" (shares: Shares) {
  shifts = measure(shares)
  gap = 1e6 * (shares.weighted - shares.raw)
  expect (F64(shifts.village + shifts.age + shifts.sex) - gap).abs() <= 1.501
}

test "nothing is named if nothing visibly moved" {
  expect largest(Shifts { raking: ByVariable { village: 499, age: -499, sex: 0 } }) is none
  expect largest(Shifts { raking: ByVariable { village: 499, age: -500, sex: 0 } }) == :age
}

test "with the cap's, the four shifts add up to the gap between raw and capped" (
  shares: Shares,
  capped: Share,
) {
  shifts = measure(shares)
  total = shifts.village + shifts.age + shifts.sex + measure_cap(shares.weighted, capped)
  expect (F64(total) - 1e6 * (capped - shares.raw)).abs() <= 2.001
}

test "the cap is last in a tie" {
  raking = ByVariable<Shift> { village: 0, age: 0, sex: 700 }
  expect largest(Shifts { raking, cap: -700 }) == :sex
  expect largest(Shifts { raking, cap: -701 }) == :cap
}

// The gap is 492,187.5 millionths, and float error may put the two on either side of that.
test "a cap that just undoes one adjustment isn't named in its place" {
  (raw, weighted) = each((1.0 / 128.0, 0.5), (0.5, 1.0 / 128.0))
  error = each(-1e-15, 1e-15)
  raking = measure(Shares.new(on => if on.age { weighted + error } else { raw }))
  expect largest(Shifts { raking, cap: measure_cap(weighted, raw + each(-1e-15, 1e-15)) }) == :age
}
