// Compares the program's numbers, from the files onward, with a slow model that shares no code with
// it. The model rakes each interview by itself, and works in floats.
import ./finding { Finding }
import ./samples { survey_of }
import ./subgroup { Condition, Subgroup }
import ./variable { Variable }

type Pick = Int where 0 <= it <= 2
type Said = yes | no | refused | blank
type Person { groups: [Pick; 3], said: Said }
type Count = Int where 1 <= it <= 33

// Every combination of two groups of each variable is interviewed, so that the totals can usually
// be met. The third groups are left to chance.
fn with_every_combination(extra: [Person]) -> List<Person> {
  var people = copy extra
  for n in 0..8 {
    said: Said = if n % 3 == 0 { :yes } else { :no }
    people.push(Person { groups: [n % 2, n / 2 % 2, n / 4], said })
  }

  people
}

fn totals_file(totals: [[Int; 3]]) -> Text {
  var text = "variable,group,population\n"
  for axis, name in ["village", "age", "sex"] {
    for group in 0..3 { text.add("{name},g{group},{totals[axis][group]}\n") }
  }

  text
}

fn interviews_file(people: [Person]) -> Text {
  "village,age,sex,Q\n"
    + people
      .map(one => {
        reply = if one.said is :blank { "" } else { one.said.name }
        "g{one.groups[0]},g{one.groups[1]},g{one.groups[2]},{reply}\n"
      })
      .join("")
}

fn add_up(count: Size, term: fn(Size) -> F64) -> F64 {
  var sum = 0.0
  for at in 0..count { sum += term(at) }
  sum
}

// Returns each interview's three factors.
fn model_factors(people: [Person], totals: [[Int; 3]], rounds: Size) -> List<[F64; 3]> {
  var factors = people.map(_ => [1.0, 1.0, 1.0])
  for _ in 0..rounds {
    for axis in 0..3 {
      reached = [0, 1, 2].filter(group => people.any(one => one.groups[axis] == group))
      for group in reached {
        share = F64(totals[axis][group]) / F64(reached.sum(other => totals[axis][other]))
        has = add_up(people.size, at => {
          if people[at].groups[axis] == group { product(factors[at], 7) } else { 0.0 }
        })

        for at, one in people {
          if one.groups[axis] == group { factors[at][axis] *= share * F64(people.size) / has }
        }
      }
    }
  }

  factors
}

// Multiplies the factors whose bits are set in `applied`.
fn product(factors: [F64; 3], applied: Int) -> F64 {
  var weight = 1.0
  for axis in 0..3 {
    if ((applied >> axis) & 1) == 1 { weight *= factors[axis] }
  }

  weight
}

test "counts, percentages, worth and shifts agree with the model" (
  extra: List<Person>,
  counts: [(Count, Count); 3],
  filter: [Pick?; 3],
) {
  people = with_every_combination(extra.first_items(30))
  totals = counts.map(((first, third)) => [Int(first), 100 - first - third, Int(third)])
  survey = survey_of(totals_file(totals), interviews_file(people))
  var subgroup = Subgroup.everyone()
  for axis, variable in Variable.all {
    if filter[axis] is some(group) { subgroup = subgroup.narrowed(Condition { variable, group }) }
  }

  question = survey.questions[0]
  finding = Finding.new(survey, question, subgroup.members(survey.profiles))
  yes = question.answers.find_where(answer => answer == "yes") else panic("three people said yes")

  inside = List.filled_by(people.size, at => at).filter(at => {
    [0, 1, 2].all(axis => filter[axis] is none or filter[axis] == people[at].groups[axis])
  })

  answered = inside.filter(at => people[at].said is :yes | :no)
  expect finding.counts.answered == answered.size
  expect finding.counts.refused == inside.count(at => people[at].said is :refused)
  expect finding.counts.blank == inside.count(at => people[at].said is :blank)
  shown = finding.percentages(yes, 1) else {
    expect answered.is_empty()
    return
  }

  // Totals that can't be met have no right answer. raking.tests checks that they're reported.
  if survey.raking.miss is not none { return }

  factors = model_factors(people, totals, survey.raking.rounds)
  shares = List.filled_by(8, applied => {
    add_up(answered.size, i => {
      if people[answered[i]].said is :yes { product(factors[answered[i]], applied) } else { 0.0 }
    }) / add_up(answered.size, i => product(factors[answered[i]], applied))
  })

  expect is_rounded(shown.raw, 1000.0 * shares[0])
  expect is_rounded(shown.weighted, 1000.0 * shares[7])

  sum = add_up(answered.size, i => product(factors[answered[i]], 7))
  squares = add_up(answered.size, i => product(factors[answered[i]], 7).powi(2))
  expect is_rounded(finding.counts.worth, 10.0 * sum * sum / squares)

  // The textbook formula for a Shapley value among three.
  points = finding.movement(yes, 1).points else panic("the group has percentages")
  for axis, variable in Variable.all {
    (me, a, b) = (1 << axis, 1 << ((axis + 1) % 3), 1 << ((axis + 2) % 3))
    shift = (shares[me] - shares[0] + shares[7] - shares[a + b]) / 3.0
      + (shares[me + a] - shares[a] + shares[me + b] - shares[b]) / 6.0
    expect is_rounded(points.of(variable), 1e6 * shift)
  }
}

fn is_rounded(shown: Int, exact: F64) -> Bool { (F64(shown) - exact).abs() <= 0.501 }
