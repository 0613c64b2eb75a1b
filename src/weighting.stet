// A survey with the weights to go by: its final ones, or those that it would have had with no cap.
import ./capping { Capping, is_final }
import ./survey { Survey }
import ./weight { Weight }

pub type Weighting {
  pub readonly survey: read Survey,
  pub readonly weights: [Weight],
  pub readonly capping: Capping?,
}
  claim @weights.size == @survey.profiles.size
  claim every at, weight in @weights { is_final(weight, @survey.raking.weights[at], @capping) }

pub fn Weighting.final(survey: Survey) -> Weighting {
  claim identical(result.survey, survey)
  claim result.weights == survey.weights and identical(result.capping, survey.capping)

  Weighting { survey, weights: survey.weights, capping: survey.capping }
}

pub fn Weighting.without_cap(survey: Survey) -> Weighting {
  claim identical(result.survey, survey)
  claim result.weights == survey.raking.weights and result.capping is none

  Weighting { survey, weights: survey.raking.weights, capping: none }
}
