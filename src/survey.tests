import ./samples { river, river_totals, survey_of }

test "a group is unrepresented if it has people and no interviews" {
  expect river().unrepresented == ByVariable { village: [2], age: [], sex: [] }
}

test "nobody stands in for an unrepresented village" {
  survey = river()
  expect survey.people_covered() == 800
  expect survey.coverage().map(row => "{row.interviews}: {row.weighted.to_fixed(0)}")
    == ["20: 200", "4: 600", "0: 0", "0: 0", "24: 800", "12: 400", "12: 400"]
}

test "people who were missed twice aren't taken off twice" {
  survey = survey_of(river_totals, "village,age,sex,Q\nPorto,30,male,\nLago,30,male,")
  expect survey.unrepresented == ByVariable { village: [2], age: [], sex: [0] }
  expect survey.people_covered() == 500
}

test "the most lopsided totals leave every interview a weight" {
  totals = """
    variable,group,population
    village,a,1
    village,b,10000000000
    age,a,1
    age,b,10000000000
    sex,a,1
    sex,b,10000000000
    """
  groups = ["a,a,a", "a,a,b", "a,b,a", "a,b,b", "b,a,a", "b,a,b", "b,b,a", "b,b,b"]
  var rows = "village,age,sex,Q\n"
  chosen = each(1..256)
  for bit, group in groups {
    if ((chosen >> bit) & 1) == 1 { rows.add("{group},Yes\n") }
  }

  expect (survey_of(totals, rows).raking.weights.sum() - whole_survey).abs() < 100.0
}

// Sixteen women speak for 500 people.
test "a weight of exactly 31.25 people rounds up" {
  in_foz = each(1..=14)
  pairs = ["Porto", "Lago", "Foz"].map(village => "{village},30,female,\n{village},30,male,\n")
  rows = "village,age,sex,Q\n" + pairs[0] + pairs[1].repeat(15 - in_foz) + pairs[2].repeat(in_foz)
  women = survey_of(river_totals, rows).coverage()[5]
  expect (women.weighted / F64(women.interviews)).to_fixed(1) == "31.3"
}
