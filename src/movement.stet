// How far each adjustment moved an answer, going by its share with and without each of them.
part of finding

// `points` is none below the minimum, since the shifts would give a percentage away.
pub data Movement { most: Adjustment?, points: Shifts? }

// What the adjustments did to one answer.
pub fn Finding.movement(self, answer: Size, minimum: Minimum) -> Movement {
  claim (result.points is none) == (@responses.size < minimum)
  claim if result.points is some(points) { points == @shifts(answer) }

  // The minimum has no say in which adjustment is named.
  claim result.most == if @responses.is_empty() { none } else { shifts.largest(@shifts(answer)) }

  if @responses.is_empty() { return Movement { most: none, points: none } }
  points = @shifts(answer)
  Movement {
    most: shifts.largest(points),
    points: if @counts.answered < minimum { none } else { points },
  }
}

fn Finding.shifts(self, answer: Size) -> Shifts {
  // The cap has no say in the other three.
  claim result.raking == shifts.measure(@shares(answer))
  claim (result.cap is not none) == (@capping is not none)
  claim if result.cap is some(shift) {
    shift == shifts.measure_cap(
      @shares(answer).weighted,
      @responses.sum(one => if one.answer == answer { one.weight } else { 0.0 })
        / @responses.sum(one => one.weight),
    )
  }

  shares = @shares(answer)
  raking = shifts.measure(shares)
  if @capping is none { return Shifts { raking } }

  part = @responses.sum(one => if one.answer == answer { one.weight } else { 0.0 })
  whole = @responses.sum(one => one.weight)
  Shifts { raking, cap: shifts.measure_cap(shares.weighted, part / whole) }
}

fn Finding.shares(self, answer: Size) -> Shares {
  claim every applied: ByVariable<Bool> {
    result.with_only(applied.village, applied.age, applied.sex) == @share_with(answer, applied)
  }

  Shares.new(applied => @share_with(answer, applied))
}

// An answer's share of the weight, if only the adjustments that are marked true were applied.
fn Finding.share_with(self, answer: Size, applied: ByVariable<Bool>) -> F64 {
  claim identical(
    result,
    @responses.filter(one => one.answer == answer).sum(one => one.weight_with(applied))
      / @responses.sum(one => one.weight_with(applied)),
  )

  var part = 0.0, whole = 0.0
  for at, response in @responses {
    invariant identical(whole, @responses[..at].sum(one => one.weight_with(applied)))
    invariant identical(
      part,
      @responses[..at].filter(one => one.answer == answer).sum(one => one.weight_with(applied)),
    )

    weight = response.weight_with(applied)
    whole += weight
    if response.answer == answer { part += weight }
  }

  part / whole
}

fn Response.weight_with(self, applied: ByVariable<Bool>) -> F64 {
  claim identical(
    result,
    (if applied.village { @factors.village } else { 1.0 })
      * (if applied.age { @factors.age } else { 1.0 })
      * (if applied.sex { @factors.sex } else { 1.0 }),
  )

  factors =
    for_each_variable(variable => if applied.of(variable) { @factors.of(variable) } else { 1.0 })
  factors.village * factors.age * factors.sex
}
