// Raking: scale the interviews to match the villages' totals, then the ages', then the sexes', and
// repeat until no step undoes the others.
import ./balance { Cell, Miss, is_true_report, pool_position, ratios_to_target, worst_miss }
import ./interviews { Profile }
import ./population { Group, Population }
import ./variable { ByVariable, Variable, for_each_variable }
import ./weight { Weight, whole_survey }

const max_rounds = 1000

// If the totals can't all be met, some factors run off toward zero and infinity. Raking gives up at
// this size, long before a product of them could overflow.
const max_factor = 1e12

// What each group's interviews are multiplied by. A pool's groups share a factor, which stays at 1
// if none of them has interviews, as does that of an unpooled group.
type Factors = ByVariable<List<F64>>

pub type Raking {
  factors: Factors,
  pub readonly rounds: Size,
  // This has an entry for each interview.
  pub readonly weights: List<Weight>,
  // The pool or unpooled group that's furthest from its target before any cap, or none if the
  // weights settled.
  pub readonly unsettled: Miss?,
}
  claim @rounds <= 1000
  // It only gives up after 1,000 rounds, or once a factor has run off.
  claim if @unsettled is not none { @rounds == 1000 or has_run_off(@factors) }

pub spec fn product(factors: ByVariable<F64>, interviews: Size) -> F64 {
  factors.village * factors.age * factors.sex * (whole_survey / F64(interviews))
}

// Whether the groups of each pool have one and the same factor.
spec fn is_shared(factors: [F64], groups: [Group]) -> Bool {
  factors.size == groups.size and every a in 0..groups.size {
    every b in 0..groups.size {
      if pool_position(groups, a) == pool_position(groups, b) { identical(factors[a], factors[b]) }
    }
  }
}

pub fn Raking.new(population: Population, profiles: [Profile]) -> Raking {
  claim result.weights.size == profiles.size
  claim every at, profile in profiles {
    result.weights[at] == product(result.factors_for(profile), profiles.size)
  }

  claim is_true_report(result.unsettled, population, one_cell_each(profiles, result.weights))
  claim every variable: Variable {
    is_shared(result.factors.of(variable), population.groups.of(variable))
  }

  var cells = cells_of(profiles)
  var factors = for_each_variable(variable => population.groups.of(variable).map(_ => 1.0))
  var rounds = 0
  loop {
    invariant every one: Variable { is_shared(factors.of(one), population.groups.of(one)) }

    must_stop = rounds == max_rounds or has_run_off(factors)
    if must_stop or worst_miss(population, cells) is none {
      // The cells are only a shortcut, so the weights that the percentages will use have the last
      // word.
      weights = weights_of(factors, profiles)
      unsettled = worst_miss(population, one_cell_each(profiles, weights))
      if must_stop or unsettled is none { return Raking { factors, rounds, weights, unsettled } }
    }

    for variable in Variable.all {
      invariant every one: Variable { is_shared(factors.of(one), population.groups.of(one)) }

      ratios = ratios_to_target(population.groups.of(variable), cells, variable)
      factors.of(variable) =
        List.filled_by(ratios.size, group => factors.of(variable)[group] / ratios[group])
      for edit cell in cells {
        if cell.profile.of(variable) is some(group) { cell.weight /= ratios[group] }
      }
    }

    rounds += 1
  }
}

// Interviews with the same profile always have the same weight, so they're raked as one cell.
fn cells_of(profiles: [Profile]) -> List<Cell> {
  var counts = Map<Profile, Int>()
  for profile in profiles { counts.increment(profile) }
  counts.map((profile, count) => Cell { profile, weight: F64(count) })
}

pub fn one_cell_each(profiles: [Profile], weights: [Weight]) -> List<Cell> {
  claim result.size == profiles.size
  claim every at, cell in result { cell.profile == profiles[at] and cell.weight == weights[at] }

  List.filled_by(profiles.size, at => Cell { profile: profiles[at], weight: weights[at] })
}

fn has_run_off(factors: Factors) -> Bool {
  claim result == any variable: Variable {
    any factor in factors.of(variable) { factor > 1e12 or factor < 1e-12 }
  }

  Variable.all.any(variable => {
    factors.of(variable).any(factor => factor > max_factor or factor < 1.0 / max_factor)
  })
}

fn weights_of(factors: Factors, profiles: [Profile]) -> List<Weight> {
  average = whole_survey / F64(profiles.size)
  profiles.map(profile => {
    own = factors_of(factors, profile)
    Weight(own.village * own.age * own.sex * average)
  })
}

// The three adjustments to an interview. One that gave no age, say, isn't adjusted for age.
fn factors_of(factors: Factors, profile: Profile) -> ByVariable<F64> {
  claim identical(result.village, factor_of(factors.village, profile.village))
  claim identical(result.age, factor_of(factors.age, profile.age))
  claim identical(result.sex, factor_of(factors.sex, profile.sex))

  for_each_variable(variable => match profile.of(variable) {
    some(group) => factors.of(variable)[group]
    none => 1.0
  })
}

spec fn factor_of(factors: [F64], group: Size?) -> F64 {
  if group is some(at) { factors.get(at) else 1.0 } else { 1.0 }
}

pub fn Raking.factors_for(self, profile: Profile) -> ByVariable<F64> {
  // A product doesn't show which factor is whose, and the adjustments are named by these.
  claim every variable: Variable {
    identical(result.of(variable), factor_of(@factors.of(variable), profile.of(variable)))
  }

  factors_of(@factors, profile)
}
