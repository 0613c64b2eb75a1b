// How the screens word numbers and groups.
import ./shifts { Shift }
import ./subgroup { Condition, Subgroup }
import ./survey { Survey }
import ./variable { Variable }

pub fn counted(count: Int, one: Str, many: Str) -> Text {
  "{count.with_commas()} {if count == 1 { one } else { many }}"
}

pub fn people(count: Int) -> Text { counted(count, "person", "people") }

pub fn interview_count(count: Int) -> Text { counted(count, "interview", "interviews") }

pub fn group_count(variable: Variable, count: Int) -> Text {
  match variable {
    :village => counted(count, "village", "villages")
    :age => counted(count, "age group", "age groups")
    :sex => counted(count, "sex", "sexes")
  }
}

pub fn group_name(survey: Survey, variable: Variable, group: Size) -> Text {
  survey.population.groups.of(variable)[group].name
}

pub fn condition_name(survey: Survey, condition: Condition) -> Text {
  group = condition.group else return "({condition.variable.name} not given)"
  group_name(survey, condition.variable, group)
}

pub fn subgroup_name(survey: Survey, subgroup: Subgroup) -> Text {
  if subgroup.conditions.is_empty() { return "Everyone" }
  subgroup.conditions.map(condition => condition_name(survey, condition)).join(" › ")
}

// `amount` isn't negative.
pub fn tenths(amount: Int) -> Text { "{(amount / 10).with_commas()}.{amount % 10}" }

// `share` is in tenths of a percent.
pub fn percent(share: Int) -> Text { "{tenths(share)}%" }

// In percentage points, with a sign.
pub fn points(shift: Shift) -> Text {
  size = (shift.abs() + 500) / 1000
  sign = if size == 0 { "" } else if shift < 0 { "-" } else { "+" }
  "{sign}{tenths(size)}"
}
