// The weighted survey. It's weighted once, as it's made, and nothing can change it afterward.
import ./balance { Miss, is_true_report, worst_miss }
import ./capping { Cap, Capping, is_final }
import ./interviews { Interviews, Profile, Question }
import ./population { Group, Population }
import ./raking { Raking, one_cell_each, product }
import ./subgroup { Condition, Subgroup }
import ./variable { ByVariable, Variable, for_each_variable }
import ./weight { Weight, whole_survey }

pub type Survey {
  pub readonly population: Population,
  pub readonly questions: List<Question>,
  pub readonly raking: Raking,
  pub readonly capping: Capping?,
  // The raked weights after any cap.
  pub readonly weights: List<Weight>,
  pub readonly profiles: List<Profile>,
  // The positions of the groups that have people but no interviews.
  pub readonly unrepresented: ByVariable<List<Size>>,
  // The single group, pooled or not, whose final weight is furthest from its share, if any is off.
  // A pool or a cap can leave one off though the raking settled.
  pub readonly skewed_group: Miss?,
}
  claim @raking.weights.size == @profiles.size and @weights.size == @profiles.size
  // Each raked weight is its interview's three factors, times a number that's the same for
  // everyone.
  claim every at, profile in @profiles {
    @raking.weights[at] == product(@raking.factors_for(profile), @profiles.size)
  }
  // Those very weights match the totals, or else a pool or a group that's off is named.
  claim is_true_report(@raking.unsettled, @population, one_cell_each(@profiles, @raking.weights))
  claim every at, weight in @weights { is_final(weight, @raking.weights[at], @capping) }
  // No interview weighs more than the cap times the average.
  claim if @capping is some(capping) {
    every weight in @weights {
      weight <= F64(capping.cap.tenths) / 10.0 * (@raking.weights.sum() / F64(@raking.weights.size))
    }
  }
  // Neither a pool nor the cap can hide that a group is off.
  claim is_true_report(
    @skewed_group,
    @population.without_pools(),
    one_cell_each(@profiles, @weights),
  )
  claim every variable: Variable {
    lists_the_unreached(
      @unrepresented.of(variable),
      @population.groups.of(variable),
      @profiles,
      variable,
    )
  }

spec fn lists_the_unreached(
  listed: [Size],
  groups: [Group],
  profiles: [Profile],
  variable: Variable,
) -> Bool {
  every at in 0..groups.size {
    listed.has(at)
      == (groups[at].people > 0 and every profile in profiles { profile.of(variable) != at })
  }
}

pub fn Survey.new(take population: Population, take interviews: Interviews, cap: Cap?) -> Survey {
  // The claims about a survey are about the very interviews and totals that were read.
  claim result.profiles == old interviews.profiles and result.questions == old interviews.questions
  claim result.population == old population and result.capping?.cap == cap

  Interviews { profiles, questions } = take interviews
  raking = Raking.new(population, profiles)
  capping = cap.map(given => Capping.new(given, raking.weights))
  weights =
    raking.weights.map(weight => if capping is some(held) { held.apply(weight) } else { weight })
  unrepresented = for_each_variable(variable => {
    unreached(population.groups.of(variable), profiles, variable)
  })

  skewed_group = worst_miss(population.without_pools(), one_cell_each(profiles, weights))
  Survey { population, questions, raking, capping, weights, profiles, unrepresented, skewed_group }
}

fn unreached(groups: [Group], profiles: [Profile], variable: Variable) -> List<Size> {
  claim lists_the_unreached(result, groups, profiles, variable)

  reached = Set.of(profiles.filter_map(profile => profile.of(variable)))
  var missed = List<Size>()
  for at, group in groups {
    if group.people > 0 and not reached.has(at) { missed.push(at) }
  }

  missed
}

// How many people the survey speaks for at most. Groups that were missed by different variables may
// be the same people, so only the largest loss is certain.
pub fn Survey.people_covered(self) -> Int {
  missed = for_each_variable(variable => {
    @unrepresented.of(variable).sum(at => @population.groups.of(variable)[at].people)
  })

  @population.total - max(missed.village, max(missed.age, missed.sex))
}

pub fn Survey.capped_count(self) -> Size {
  capping = @capping else return 0
  @weights.count(weight => capping.is_at_cap(weight))
}

// One group, or those who gave none, beside its interviews. `weighted` is in people.
pub data Coverage { condition: Condition, interviews: Size, weighted: F64 }

pub fn Survey.coverage(self) -> List<Coverage> {
  people_per_weight = F64(@people_covered()) / whole_survey
  Variable.all.flat_map(variable => {
    parts = Subgroup.everyone().split(@profiles, variable, @population.groups.of(variable).size)
    parts.map(part => Coverage {
      condition: part.condition,
      interviews: part.members.size,
      // Rounding up keeps float error from showing an exact 31.25 people as 31.2.
      weighted: part.members.sum(at => @weights[at].ceil() * people_per_weight),
    })
  })
}
