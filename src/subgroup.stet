// Narrows the survey to some of its interviews. This only chooses them, and never sees a weight.
import ./interviews { Profile }
import ./population { Population }
import ./variable { Variable }

// `group` is none for the interviews that didn't give this variable.
pub data Condition { variable: Variable, group: Size? }

// The conditions are in the order in which they were chosen.
pub type Subgroup { pub readonly conditions: List<Condition> = [] }

pub fn Subgroup.everyone() -> Subgroup { Subgroup {} }

pub fn Subgroup.condition_on(self, variable: Variable) -> Condition? {
  @conditions.first_where(condition => condition.variable == variable)
}

pub fn Subgroup.without(self, variable: Variable) -> Subgroup {
  claim every one: Condition {
    result.conditions.has(one) == (@conditions.has(one) and one.variable != variable)
  }

  Subgroup { conditions: @conditions.filter(condition => condition.variable != variable) }
}

// Nobody is in two villages, so this replaces any earlier condition on the same variable.
pub fn Subgroup.narrowed(self, condition: Condition) -> Subgroup {
  claim every one: Condition {
    result.conditions.has(one)
      == (one == condition or (@conditions.has(one) and one.variable != condition.variable))
  }

  Subgroup { conditions: @without(condition.variable).conditions + [condition] }
}

// Only a group of the population can be unrepresented. Those who didn't give their age, say, aren't
// one, since everybody has an age.
pub type Kind = population_group | no_population | not_given

// The totals don't say who lives where, so only a group of 0 people rules a subgroup out.
pub fn Subgroup.kind(self, population: Population) -> Kind {
  is_ruled_out = @conditions.any(one => {
    one.group is some(group) and population.groups.of(one.variable)[group].people == 0
  })

  if is_ruled_out { return :no_population }
  if @conditions.any(one => one.group is none) { :not_given } else { :population_group }
}

// Returns the positions of the subgroup's interviews.
pub fn Subgroup.members(self, profiles: [Profile]) -> List<Size> {
  // It has exactly the interviews that meet every condition, once each.
  claim every at in 0..profiles.size {
    result.has(at) == every one in @conditions { profiles[at].of(one.variable) == one.group }
  }

  claim every at in result { at < profiles.size }
  claim every i in 1..result.size { result[i - 1] < result[i] }

  var members = List<Size>()
  for at, profile in profiles {
    if @conditions.all(one => profile.of(one.variable) == one.group) { members.push(at) }
  }

  members
}

pub data Part { condition: Condition, members: List<Size> }

// Returns a part for each of the variable's groups, even an empty one, and then one for the
// interviews that gave no group, if there are any. A part has the members that narrowing to its
// condition would leave.
pub fn Subgroup.split(
  self,
  profiles: [Profile],
  variable: Variable,
  group_count: Size,
) -> List<Part> {
  spec within = @without(variable).members(profiles)
  claim result.size
    == group_count + if within.any(at => profiles[at].of(variable) is none) { 1 } else { 0 }
  claim every at, part in result {
    part.condition.variable == variable
      and if at < group_count { part.condition.group == at } else { part.condition.group is none }
  }

  claim every part in result {
    part.members == within.filter(at => profiles[at].of(variable) == part.condition.group)
  }

  claim every part in result { part.members == @narrowed(part.condition).members(profiles) }

  // No interview is left out of the table, or is in two of its rows.
  claim result.sum(part => part.members.size) == within.size

  var parts = List.filled_by(group_count, group => {
    Part { condition: Condition { variable, group }, members: [] }
  })

  var ungrouped = List<Size>()
  members = @without(variable).members(profiles)
  for done, interview in members {
    invariant parts.size == group_count
    invariant every group, part in parts {
      part.condition.variable == variable and part.condition.group == group
    }

    invariant every group, part in parts {
      part.members == members[..done].filter(at => profiles[at].of(variable) == group)
    }

    invariant ungrouped == members[..done].filter(at => profiles[at].of(variable) is none)
    invariant parts.sum(part => part.members.size) + ungrouped.size == done

    match profiles[interview].of(variable) {
      some(group) => parts[group].members.push(interview)
      none => ungrouped.push(interview)
    }
  }

  if not ungrouped.is_empty() {
    parts.push(Part { condition: Condition { variable, group: none }, members: ungrouped })
  }

  prove every part in parts { part.members == @narrowed(part.condition).members(profiles) } by {
    narrowing_filters(self, part.condition, profiles)
  }

  parts
}

proof fn narrowing_filters(subgroup: Subgroup, condition: Condition, profiles: [Profile]) {
  claim subgroup.narrowed(condition).members(profiles)
    == subgroup.without(condition.variable)
      .members(profiles)
      .filter(at => profiles[at].of(condition.variable) == condition.group)

  narrowed = subgroup.narrowed(condition).members(profiles)
  within = subgroup.without(condition.variable).members(profiles)
  filtered = within.filter(at => profiles[at].of(condition.variable) == condition.group)
  prove every at in narrowed { within.has(at) }
  prove every at in narrowed { filtered.has(at) }
  prove every at in filtered { narrowed.has(at) }
  same_members_sorted(narrowed, filtered, (a, b) => a < b)
}
