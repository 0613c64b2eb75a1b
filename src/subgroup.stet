// Narrows the survey to some of its interviews. This only chooses them, and never sees a weight.
import ./interviews { Profile }
import ./population { Population }
import ./variable { Variable }

// `group` is none for the interviews that didn't give this variable.
pub data Condition { variable: Variable, group: Size? }

// The conditions are in the order in which they were chosen.
pub type Subgroup { pub readonly conditions: List<Condition> = [] }

pub fn Subgroup.everyone() -> Subgroup { Subgroup {} }

pub fn Subgroup.condition_on(self, variable: Variable) -> Condition? {
  @conditions.first_where(condition => condition.variable == variable)
}

pub fn Subgroup.without(self, variable: Variable) -> Subgroup {
  Subgroup { conditions: @conditions.filter(condition => condition.variable != variable) }
}

// Nobody is in two villages, so this replaces any earlier condition on the same variable.
pub fn Subgroup.narrowed(self, condition: Condition) -> Subgroup {
  Subgroup { conditions: @without(condition.variable).conditions + [condition] }
}

// The totals don't say who lives where, so only a group of 0 people rules a subgroup out.
pub fn Subgroup.may_have_people(self, population: Population) -> Bool {
  not @conditions.any(one => {
    one.group is some(group) and population.groups.of(one.variable)[group].people == 0
  })
}

// Returns the positions of the subgroup's interviews.
pub fn Subgroup.members(self, profiles: [Profile]) -> List<Size> {
  // It has exactly the interviews that meet every condition, once each.
  claim every at in 0..profiles.size {
    result.has(at) == every one in @conditions { profiles[at].of(one.variable) == one.group }
  }

  claim every i in 1..result.size { result[i - 1] < result[i] }

  var members = List<Size>()
  for at, profile in profiles {
    if @conditions.all(one => profile.of(one.variable) == one.group) { members.push(at) }
  }

  members
}

pub data Part { condition: Condition, members: List<Size> }

// Returns a part for each of the variable's groups, even an empty one, and then one for the
// interviews that gave no group, if there are any. A part has the members that narrowing to its
// condition would leave.
pub fn Subgroup.split(
  self,
  profiles: [Profile],
  variable: Variable,
  group_count: Size,
) -> List<Part> {
  var parts = List.filled_by(group_count, group => {
    Part { condition: Condition { variable, group }, members: [] }
  })

  var ungrouped = List<Size>()
  for interview in @without(variable).members(profiles) {
    match profiles[interview].of(variable) {
      some(group) => parts[group].members.push(interview)
      none => ungrouped.push(interview)
    }
  }

  if not ungrouped.is_empty() {
    parts.push(Part { condition: Condition { variable, group: none }, members: ungrouped })
  }

  parts
}
