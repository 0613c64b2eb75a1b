// Compares the program's numbers, from the files onward, with a slow model that shares no code with
// it. The model rakes each interview by itself, and works in floats.
import ./balance { Miss }
import ./finding { Finding }
import ./samples { survey_of }
import ./subgroup { Condition, Subgroup }
import ./survey { Survey }
import ./variable { Variable }
import ./weighting { Weighting }

type Pick = Int where 0 <= it <= 2
type Said = yes | no | refused | blank

// A group is none if it wasn't given.
type Person { groups: [Pick?; 3], said: Said }
type Count = Int where 1 <= it <= 33

// Each group's population and the pool that it's in, and the cap in tenths.
type Design { totals: List<[Int; 3]>, pools: Pools = no_pools, cap: Tenths? = none }

// These surveys are too small for a higher cap to do much.
type Tenths = Int where 10 <= it <= 100
type Pools = [[Pick?; 3]; 3]

const no_pools: Pools = [[none; 3]; 3]

// Every combination of two groups of each variable is interviewed, so that the totals can usually
// be met. The third groups are left to chance.
fn with_every_combination(extra: [Person]) -> List<Person> {
  var people = copy extra
  for n in 0..8 {
    said: Said = if n % 3 == 0 { :yes } else { :no }
    people.push(Person { groups: [n % 2, n / 2 % 2, n / 4], said })
  }

  people
}

fn totals_file(design: Design) -> Text {
  var text = "variable,group,population,pool\n"
  for axis, name in ["village", "age", "sex"] {
    for group in 0..3 {
      // The pools have the same names as the groups, and as the other variables' pools.
      pool = if design.pools[axis][group] is some(number) { "g{number}" } else { "" }
      text.add("{name},g{group},{design.totals[axis][group]},{pool}\n")
    }
  }

  text
}

// Someone who gave no more than a village is written as refusing their sex, since an unused row is
// skipped.
fn interviews_file(people: [Person]) -> Text {
  var text = "id,village,age,sex,Q\n"
  for id, one in people {
    reply = if one.said is :blank { "" } else { one.said.name }
    var groups = one.groups.map(given => if given is some(group) { "g{group}" } else { "" })
    if reply.is_empty() and groups[1..].all(group => group.is_empty()) { groups[2] = "refused" }
    text.add("{id},{groups.join(",")},{reply}\n")
  }

  text
}

fn add_up(count: Size, term: fn(Size) -> F64) -> F64 {
  var sum = 0.0
  for at in 0..count { sum += term(at) }
  sum
}

// Each interview's three factors.
type Factors = List<[F64; 3]>

// An axis is the position of a variable: 0 for village, 1 for age and 2 for sex.
const all_axes: [Size; 3] = [0, 1, 2]

// An interview's weight if only the adjustments on these axes were applied.
fn weight_with(factors: [F64; 3], applied: [Size]) -> F64 {
  var weight = 1.0
  for axis in applied { weight *= factors[axis] }
  weight
}

fn raked_weight(factors: [F64; 3]) -> F64 { weight_with(factors, all_axes) }

fn raked_weights(factors: Factors) -> List<F64> { factors.map(three => raked_weight(three)) }

// The share of the weight over the share of the people, for each group or else the pool that it's
// in. It's none if that has no interviews.
fn model_ratios(people: [Person], design: Design, weights: [F64], axis: Size) -> List<F64?> {
  var sums = [0.0; 3], reached = [0; 3]
  for at, one in people {
    if one.groups[axis] is some(group) {
      sums[group] += weights[at]
      reached[group] = design.totals[axis][group]
    }
  }

  List.filled_by(3, group => {
    pools = design.pools[axis]
    together = [0, 1, 2].filter(
      other => other == group or (pools[group] is not none and pools[other] == pools[group])
    )
    population = together.sum(other => reached[other])
    if population == 0 { return none }
    (together.sum(other => sums[other]) / sums.sum()) / (F64(population) / F64(reached.sum()))
  })
}

// How far the group that's furthest from its share is from it.
fn furthest_off(people: [Person], design: Design, weights: [F64]) -> F64 {
  var furthest = 0.0
  for axis in 0..3 {
    for ratio in model_ratios(people, design, weights, axis) {
      if ratio is some(known) { furthest = max(furthest, (known - 1.0).abs()) }
    }
  }

  furthest
}

// Floats can't settle an exact tie with a limit, so within this fraction of one, either side is
// right.
const tie = 1e-8

// Rakes until NOTES.md says to stop, and returns the factors and the number of rounds. Only at a
// tie with a limit does it go by `rounds_taken`, which is the program's.
fn model_raking(people: [Person], design: Design, rounds_taken: Size) -> (Factors, Size) {
  var factors = people.map(_ => [1.0, 1.0, 1.0])
  for round in 0..1000 {
    leeway = if round == rounds_taken { 1.0 + tie } else { 1.0 - tie }
    has_settled = furthest_off(people, design, raked_weights(factors)) <= 1e-6 * leeway
    has_run_off = factors.any(three => three.any(one => max(one, 1.0 / one) * leeway > 1e12))
    if has_settled or has_run_off { return (factors, round) }

    for axis in 0..3 {
      ratios = model_ratios(people, design, raked_weights(factors), axis)
      for at, one in people {
        if one.groups[axis] is some(group) and ratios[group] is some(ratio) {
          factors[at][axis] /= ratio
        }
      }
    }
  }

  (factors, 1000)
}

// Returns the weights after the cap. Holding any set of weights at the cap
// gives at least the true total, so the multiplier is the largest that any such set calls for.
fn model_capping(raked: [F64], cap: Tenths?) -> List<F64> {
  tenths = cap else return copy raked
  tenth = raked.sum() / F64(10 * raked.size)
  heaviest_first = raked.sorted_by(weight => -weight)
  var multiplier = 0.0
  for held in 0..raked.size {
    left = F64(10 * raked.size - held * tenths) * tenth
    multiplier = max(multiplier, left / heaviest_first[held..].sum())
  }

  limit = F64(tenths) * tenth
  raked.map(weight => min(weight * multiplier, limit))
}

// An interview is counted as capped if it's within a billionth of the cap. Floats can't settle an
// exact tie with that.
fn is_capped_count(count: Size, weights: [F64], cap: Tenths?) -> Bool {
  tenths = cap else return count == 0
  limit = F64(tenths) * weights.sum() / F64(10 * weights.size)
  gaps = weights.map(weight => 1.0 - weight / limit)
  gaps.count(gap => gap <= 1e-9 - 1e-14) <= count <= gaps.count(gap => gap <= 1e-9 + 1e-14)
}

test "every subgroup agrees with the model when the totals can usually be met" (
  extra: List<Person>,
  counts: [(Count, Count); 3],
) {
  set_time_limit(120s)
  check_survey(with_every_combination(extra.first_items(30)), Design { totals: out_of_100(counts) })
}

fn out_of_100(counts: [(Count, Count); 3]) -> List<[Int; 3]> {
  counts.map(((first, third)) => [Int(first), 100 - first - third, Int(third)])
}

type Digits = Int where 0 <= it <= 9

// Few interviews seldom settle, and groups of 1 to ten billion people spread the weights very
// widely even if they do.
test "every subgroup agrees with the model, however far apart the weights are" (
  extra: List<Person>,
  digits: [(Digits, Digits); 3],
) {
  set_time_limit(120s)
  check_survey(with_someone(extra.first_items(30)), Design { totals: lopsided(digits) })
}

fn lopsided(digits: [(Digits, Digits); 3]) -> List<[Int; 3]> {
  digits.map(((first, third)) => {
    [10.pow(first), 10.pow(10) - 10.pow(first) - 10.pow(third), 10.pow(third)]
  })
}

// A survey is refused unless someone gives each variable.
fn with_someone(extra: [Person]) -> List<Person> {
  [Person { groups: [0, 0, 0], said: :yes }] + extra
}

test "every subgroup agrees with the model under any remedies, when the totals can usually be met" (
  extra: List<Person>,
  counts: [(Count, Count); 3],
  pools: Pools,
  cap: Tenths?,
) {
  set_time_limit(120s)
  design = Design { totals: out_of_100(counts), pools, cap }
  check_survey(with_every_combination(extra.first_items(30)), design)
}

test "every subgroup agrees with the model under any remedies, however far apart the weights are" (
  extra: List<Person>,
  digits: [(Digits, Digits); 3],
  pools: Pools,
  cap: Tenths?,
) {
  set_time_limit(120s)
  check_survey(with_someone(extra.first_items(30)), Design { totals: lopsided(digits), pools, cap })
}

test "weights that run off toward zero agree with the model" {
  no_sex = Person { groups: [0, 2, none], said: :yes }
  check_survey(with_every_combination([no_sex]), Design {
    totals: [[1, 98, 1], [1, 97, 2], [1, 98, 1]],
  })

  people = [
    Person { groups: [0, 0, 0], said: :yes },
    Person { groups: [none, none, 0], said: :yes },
    Person { groups: [0, none, none], said: :blank },
    Person { groups: [none, 0, 0], said: :yes },
    Person { groups: [none, 0, none], said: :yes },
    Person { groups: [1, 1, 1], said: :blank },
  ]
  check_survey(people, Design { totals: List.filled(3, [1, 9_999_999_998, 1]) })
}

test "a weight that's just under the cap isn't raised to it, which would add people" {
  extra = [
    Person { groups: [1, none, 1], said: :blank },
    Person { groups: [1, 1, 1], said: :refused },
    Person { groups: [none, none, 0], said: :yes },
  ]
  check_survey(with_someone(extra), Design { totals: lopsided([(0, 0), (0, 0), (9, 0)]), cap: 18 })
}

test "either of two groups may be named, if only float error tells them apart" {
  extra = [
    Person { groups: [2, none, 0], said: :blank },
    Person { groups: [0, 0, 0], said: :blank },
    Person { groups: [1, 1, 1], said: :no },
  ]
  check_survey(with_someone(extra), Design { totals: lopsided([(7, 2); 3]) })
}

type Member { person: Person, factors: [F64; 3], weight: F64 }

// Checks every subgroup that the keys can narrow to, whether or not the weights settled.
fn check_survey(people: [Person], design: Design) {
  cap = if design.cap is some(tenths) { "{tenths / 10}.{tenths % 10}" } else { "" }
  survey = survey_of(totals_file(design), interviews_file(people), cap)
  (factors, rounds) = model_raking(people, design, survey.raking.rounds)
  expect survey.raking.rounds == rounds
  raked = raked_weights(factors)
  check_miss(survey.raking.unsettled, people, design, raked)

  weights = model_capping(raked, design.cap)
  expect is_capped_count(survey.capped_count(), weights, design.cap)
  check_miss(survey.skewed_group, people, Design { ..design, pools: no_pools }, weights)
  check_coverage(survey, people, design, weights)
  members = List.filled_by(people.size, at => Member {
    person: people[at],
    factors: factors[at],
    weight: weights[at],
  })

  check_within(survey, Subgroup.everyone(), members, 0)
}

// There's a report just when some pool or group is off, and it names the one that's furthest off.
fn check_miss(report: Miss?, people: [Person], design: Design, weights: [F64]) {
  furthest = furthest_off(people, design, weights)
  miss = report else {
    expect furthest <= 1e-6 * (1.0 + tie)
    return
  }

  ratio = model_ratios(people, design, weights, Int(miss.variable))[miss.group]
    else panic("the warning names a group with no interviews")
  expect furthest > 1e-6 * (1.0 - tie)

  // Over 1,000 rounds the model's ratios drift from the program's, however close to 1 they are.
  expect (ratio - 1.0).abs() >= furthest - max(furthest * tie, 1e-12)
  expect (miss.ratio / ratio - 1.0).abs() <= tie
}

// The survey speaks for the fewest people that any variable reached, and its weights add up to
// them.
fn check_coverage(survey: Survey, people: [Person], design: Design, weights: [F64]) {
  reached = [0, 1, 2].map(axis => [0, 1, 2].sum(group => {
    if people.any(one => one.groups[axis] == group) { design.totals[axis][group] } else { 0 }
  }))

  covered = min(reached[0], min(reached[1], reached[2]))
  expect survey.people_covered() == covered
  for axis, variable in Variable.all {
    expect survey.unrepresented.of(variable)
      == [0, 1, 2].filter(group => people.all(one => one.groups[axis] != group))
  }

  rows = survey.coverage()

  // Each variable's rows account for every interview, and for all the people they speak for.
  for variable in Variable.all {
    own = rows.filter(row => row.condition.variable == variable)
    expect own.sum(row => row.interviews) == people.size
    expect (own.sum(row => row.weighted) - F64(covered)).abs() <= 0.01
  }

  var listed = List<(Size, Size?)>()
  for axis in 0..3 {
    for group in 0..3 { listed.push((axis, group)) }
    if people.any(one => one.groups[axis] is none) { listed.push((axis, none)) }
  }

  expect rows.size == listed.size
  for at, row in rows {
    (axis, group) = listed[at]
    expect row.condition == Condition { variable: Variable.all[axis], group }
    expect row.interviews == people.count(one => one.groups[axis] == group)
    share = add_up(people.size, i => {
      if people[i].groups[axis] == group { weights[i] } else { 0.0 }
    }) / add_up(people.size, i => weights[i])

    expect (row.weighted - share * F64(covered)).abs() <= 0.01
  }
}

// Checks a subgroup, and each way of narrowing it by the variables from `first_axis` on.
fn check_within(survey: Survey, subgroup: Subgroup, members: [Member], first_axis: Size) {
  check_subgroup(Weighting.final(survey), subgroup, members, has_cap: survey.capping is not none)
  if survey.capping is not none {
    uncapped = members.map(one => Member { ..one, weight: raked_weight(one.factors) })
    check_subgroup(Weighting.without_cap(survey), subgroup, uncapped, has_cap: false)
  }

  groups: List<Pick?> = [0, 1, 2, none]
  for axis in first_axis..3 {
    for group in groups {
      narrower = subgroup.narrowed(Condition { variable: Variable.all[axis], group })
      inside = members.filter(one => one.person.groups[axis] == group)
      check_within(survey, narrower, inside, axis + 1)
    }
  }
}

fn check_subgroup(weighting: Weighting, subgroup: Subgroup, members: [Member], has_cap: Bool) {
  survey = weighting.survey
  question = survey.questions[0]
  finding = Finding.new(weighting, question, subgroup.members(survey.profiles))
  yes = question.answers.find_where(answer => answer == "yes") else panic("someone said yes")

  answered = members.filter(one => one.person.said is :yes | :no)
  expect finding.counts.answered == answered.size
  expect finding.counts.refused == members.count(one => one.person.said is :refused)
  expect finding.counts.blank == members.count(one => one.person.said is :blank)
  shown = finding.percentages(yes, 1) else {
    expect answered.is_empty()
    return
  }

  expect is_rounded(shown.raw, 1000.0 * share_of_yes(answered, []))

  weights = answered.filter(one => one.person.said is :yes).map(one => one.weight)
  sum = add_up(answered.size, i => answered[i].weight)
  squares = add_up(answered.size, i => answered[i].weight.powi(2))
  expect is_rounded(shown.weighted, 1000.0 * weights.sum() / sum)
  expect is_rounded(finding.counts.worth, 10.0 * sum * sum / squares)

  answered_share = finding.answered_share(1)
  expect (answered_share is none) == (answered.size == members.size)
  if answered_share is some(share) {
    expect is_rounded(share, 1000.0 * sum / add_up(members.size, i => members[i].weight))
  }

  movement = finding.movement(yes, 1)
  points = movement.points else panic("the group has percentages")
  for axis, variable in Variable.all {
    expect is_rounded(points.raking.of(variable), 1e6 * model_shift(answered, axis))

    // An adjustment that's the same for everyone moves nothing, and isn't named.
    if answered.all(one => one.factors[axis] == answered[0].factors[axis]) {
      expect points.raking.of(variable) == 0 and movement.most?.name != variable.name
    }
  }

  expect (points.cap is not none) == has_cap
  if points.cap is some(shift) {
    expect is_rounded(shift, 1e6 * (weights.sum() / sum - share_of_yes(answered, all_axes)))

    // The cap moves nothing in a group where it holds nobody.
    scales = answered.map(one => one.weight / raked_weight(one.factors))
    if scales.all(scale => (scale / scales[0] - 1.0).abs() <= tie) {
      expect shift == 0 and movement.most is not :cap
    }
  }

  expect is_handful(finding.handful(yes), weights.sorted_by(weight => -weight))
}

// The share of the weight that said yes, if only the adjustments on these axes were applied.
fn share_of_yes(answered: [Member], applied: [Size]) -> F64 {
  add_up(answered.size, i => {
    if answered[i].person.said is :yes { weight_with(answered[i].factors, applied) } else { 0.0 }
  }) / add_up(answered.size, i => weight_with(answered[i].factors, applied))
}

// The textbook formula for a Shapley value among three.
fn model_shift(answered: [Member], axis: Size) -> F64 {
  (a, b) = ((axis + 1) % 3, (axis + 2) % 3)
  (change_after(answered, [], axis) + change_after(answered, [a, b], axis)) / 3.0
    + (change_after(answered, [a], axis) + change_after(answered, [b], axis)) / 6.0
}

// What one adjustment does to the share that said yes, once the `earlier` ones are applied.
fn change_after(answered: [Member], earlier: [Size], axis: Size) -> F64 {
  share_of_yes(answered, earlier + [axis]) - share_of_yes(answered, earlier)
}

fn is_rounded(shown: Int, exact: F64) -> Bool { (F64(shown) - exact).abs() <= 0.501 }

// Whether it takes just `count` of the weights to come within a billionth of half. Floats can't
// settle an exact tie with that.
fn is_handful(count: Size, heaviest_first: [F64]) -> Bool {
  if heaviest_first.is_empty() { return count == 0 }
  whole = add_up(heaviest_first.size, at => heaviest_first[at])
  carried = add_up(count, at => heaviest_first[at])
  shortfall = 1.0 - 2.0 * carried / whole
  shortfall_with_fewer = 1.0 - 2.0 * (carried - heaviest_first[count - 1]) / whole
  shortfall <= 1e-9 + 1e-11 and shortfall_with_fewer > 1e-9 - 1e-11
}
