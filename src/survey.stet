// The weighted survey. It's weighted once, as it's made, and nothing can change it afterward.
import ./balance { Miss, is_true_report, worst_miss }
import ./interviews { Interviews, Profile, Question }
import ./population { Group, Population }
import ./raking { Raking, is_product, one_cell_each }
import ./subgroup { Condition, Subgroup }
import ./variable { ByVariable, Variable, for_each_variable }
import ./weight { whole_survey }

pub type Survey {
  pub readonly population: Population,
  pub readonly questions: List<Question>,
  pub readonly raking: Raking,
  pub readonly profiles: List<Profile>,
  // The positions of the groups that have people but no interviews.
  pub readonly unrepresented: ByVariable<List<Size>>,
  // The single group, pooled or not, that's furthest from its share, or none if they all match.
  pub readonly miss: Miss?,
}
  claim @raking.weights.size == @profiles.size
  // Each weight is its interview's three factors, times a number that's the same for everyone.
  claim every at, profile in @profiles {
    is_product(@raking.weights[at], @raking.factors_for(profile), @profiles.size)
  }
  // Those very weights match the totals, or else a pool or a group that's off is named.
  claim is_true_report(@raking.miss, @population, one_cell_each(@profiles, @raking.weights))
  // A pool can't hide that one of its groups is off.
  claim is_true_report(
    @miss,
    @population.without_pools(),
    one_cell_each(@profiles, @raking.weights),
  )
  claim every variable: Variable {
    lists_the_unreached(
      @unrepresented.of(variable),
      @population.groups.of(variable),
      @profiles,
      variable,
    )
  }

spec fn lists_the_unreached(
  listed: [Size],
  groups: [Group],
  profiles: [Profile],
  variable: Variable,
) -> Bool {
  every at in 0..groups.size {
    listed.has(at)
      == (groups[at].people > 0 and every profile in profiles { profile.of(variable) != at })
  }
}

pub fn Survey.new(take population: Population, take interviews: Interviews) -> Survey {
  // The claims about a survey are about the very interviews and totals that were read.
  claim result.profiles == old interviews.profiles and result.questions == old interviews.questions
  claim result.population == old population

  Interviews { profiles, questions } = take interviews
  raking = Raking.new(population, profiles)
  unrepresented = for_each_variable(variable => {
    unreached(population.groups.of(variable), profiles, variable)
  })

  miss = worst_miss(population.without_pools(), one_cell_each(profiles, raking.weights))
  Survey { population, questions, raking, profiles, unrepresented, miss }
}

fn unreached(groups: [Group], profiles: [Profile], variable: Variable) -> List<Size> {
  claim lists_the_unreached(result, groups, profiles, variable)

  reached = Set.of(profiles.filter_map(profile => profile.of(variable)))
  var missed = List<Size>()
  for at, group in groups {
    if group.people > 0 and not reached.has(at) { missed.push(at) }
  }

  missed
}

// How many people the survey speaks for at most. Groups that were missed by different variables may
// be the same people, so only the largest loss is certain.
pub fn Survey.people_covered(self) -> Int {
  missed = for_each_variable(variable => {
    @unrepresented.of(variable).sum(at => @population.groups.of(variable)[at].people)
  })

  @population.total - max(missed.village, max(missed.age, missed.sex))
}

// One group, or those who gave none, beside its interviews. `weighted` is in people.
pub data Coverage { condition: Condition, interviews: Size, weighted: F64 }

pub fn Survey.coverage(self) -> List<Coverage> {
  people_per_weight = F64(@people_covered()) / whole_survey
  Variable.all.flat_map(variable => {
    parts = Subgroup.everyone().split(@profiles, variable, @population.groups.of(variable).size)
    parts.map(part => Coverage {
      condition: part.condition,
      interviews: part.members.size,
      // Rounding up keeps float error from showing an exact 31.25 people as 31.2.
      weighted: part.members.sum(at => @raking.weights[at].ceil() * people_per_weight),
    })
  })
}
