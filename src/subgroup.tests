const profiles = [
  Profile { village: 0, age: 0, sex: 0 },
  Profile { village: 1, age: 0, sex: 1 },
  Profile { village: 0, age: none, sex: 1 },
]

fn only(variable: Variable, group: Size?) -> Condition { Condition { variable, group } }

test "conditions on different variables add up" {
  expect Subgroup.everyone().members(profiles) == [0, 1, 2]
  expect Subgroup.everyone().narrowed(only(:village, 0)).members(profiles) == [0, 2]
  expect Subgroup.everyone().narrowed(only(:village, 0)).narrowed(only(:sex, 1)).members(profiles)
    == [2]
}

test "a second village replaces the first" {
  moved = Subgroup.everyone().narrowed(only(:village, 0)).narrowed(only(:village, 1))
  expect moved.members(profiles) == [1]
}

test "a split keeps empty groups, and puts those who gave no group last" {
  expect Subgroup.everyone().split(profiles, :age, 2) == [
    Part { condition: only(:age, 0), members: [0, 1] },
    Part { condition: only(:age, 1), members: [] },
    Part { condition: only(:age, none), members: [2] },
  ]
}

type Pick = Int where 0 <= it <= 1

test "each part of a split is what narrowing to it gives, and no interview is lost" (
  picks: List<(Pick?, Pick?, Pick?)>,
  steps: List<(Variable, Pick?)>,
  variable: Variable,
) {
  everyone = picks.map(((village, age, sex)) => Profile { village, age, sex })
  var subgroup = Subgroup.everyone()
  for (by, group) in steps { subgroup = subgroup.narrowed(only(by, group)) }
  parts = subgroup.split(everyone, variable, 2)
  expect parts.all(part => part.members == subgroup.narrowed(part.condition).members(everyone))
  expect parts.flat_map(part => part.members).sorted()
    == subgroup.without(variable).members(everyone)
}
