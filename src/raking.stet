// Raking: scale the interviews to match the villages' totals, then the ages', then the sexes', and
// repeat until no step undoes the others.
import ./interviews { Profile }
import ./population { Population }
import ./variable { ByVariable, Variable, for_each_variable }

const max_rounds = 1000

// A group matches when it's within this fraction of its target.
const tolerance = 1e-6

// If the totals can't all be met, some factors run off toward zero and infinity. Raking gives up at
// this size, long before a product of them could overflow.
const max_factor = 1e12

// A group whose weight is `ratio` times what its population calls for.
pub data Miss { variable: Variable, group: Size, ratio: F64 }

pub type Raking {
  // What each group's interviews are multiplied by. A group with none keeps a factor of 1.
  factors: ByVariable<List<F64>>,
  pub readonly rounds: Size,
  // The group that's furthest from its target, or none if they all match.
  pub readonly miss: Miss?,
}

// Interviews with the same profile always have the same weight, so they're raked as one cell.
data Cell { profile: Profile, weight: F64 }

pub fn Raking.new(population: Population, profiles: [Profile]) -> Raking {
  var cells = cells_of(profiles)
  var factors = for_each_variable(variable => population.groups.of(variable).map(_ => 1.0))
  var rounds = 0, miss = worst_miss(population, cells)
  while miss is not none and rounds < max_rounds and not has_run_off(factors) {
    for variable in Variable.all {
      ratios = ratios_to_target(population, cells, variable)
      for group, ratio in ratios { factors.of(variable)[group] /= ratio }
      for edit cell in cells {
        if cell.profile.of(variable) is some(group) { cell.weight /= ratios[group] }
      }
    }

    rounds += 1
    miss = worst_miss(population, cells)
  }

  Raking { factors, rounds, miss }
}

fn cells_of(profiles: [Profile]) -> List<Cell> {
  var counts = Map<Profile, Int>()
  for profile in profiles { counts.increment(profile) }
  counts.map((profile, count) => Cell { profile, weight: F64(count) })
}

// Returns each group's share of the weight over its share of the people, or 1 if it has no
// interviews. Such a group is left out of both shares, and so are interviews that gave no group.
fn ratios_to_target(population: Population, cells: [Cell], variable: Variable) -> List<F64> {
  groups = population.groups.of(variable)
  var weights = List.filled(groups.size, 0.0)
  for cell in cells {
    if cell.profile.of(variable) is some(group) { weights[group] += cell.weight }
  }

  var total_weight = 0.0, total_people = 0.0
  for at, weight in weights {
    total_weight += weight
    if weight > 0.0 { total_people += F64(groups[at].people) }
  }

  List.filled_by(groups.size, at => {
    if weights[at] == 0.0 { return 1.0 }
    (weights[at] / total_weight) / (F64(groups[at].people) / total_people)
  })
}

fn worst_miss(population: Population, cells: [Cell]) -> Miss? {
  var worst: Miss? = none, largest = tolerance
  for variable in Variable.all {
    for group, ratio in ratios_to_target(population, cells, variable) {
      if (ratio - 1.0).abs() > largest {
        largest = (ratio - 1.0).abs()
        worst = Miss { variable, group, ratio }
      }
    }
  }

  worst
}

fn has_run_off(factors: ByVariable<List<F64>>) -> Bool {
  Variable.all.any(variable => {
    factors.of(variable).any(factor => factor > max_factor or factor < 1.0 / max_factor)
  })
}

spec fn factor_of(factors: [F64], group: Size?) -> F64 {
  if group is some(at) { factors.get(at) else 1.0 } else { 1.0 }
}

// The three adjustments to an interview. One that gave no age, say, isn't adjusted for age.
pub fn Raking.factors_for(self, profile: Profile) -> ByVariable<F64> {
  claim identical(result.village, factor_of(@factors.village, profile.village))
  claim identical(result.age, factor_of(@factors.age, profile.age))
  claim identical(result.sex, factor_of(@factors.sex, profile.sex))

  for_each_variable(variable => match profile.of(variable) {
    some(group) => @factors.of(variable)[group]
    none => 1.0
  })
}

// An interview's weight, where the survey's average is 1.
pub fn Raking.weight(self, profile: Profile) -> F64 {
  factors = @factors_for(profile)
  factors.village * factors.age * factors.sex
}
