// What one group of interviews says about one question. A finding's responses are private, so it
// gives out no percentage without being told the minimum.
part handful, movement, percentages

import ./capping { Capping, is_final }
import ./counts { Counts, Minimum }
import ./interviews { Question }
import ./raking { product }
import ./shifts { Adjustment, Shares, Shifts }
import ./tally { Tally, is_kish, nearest }
import ./variable { ByVariable, for_each_variable }
import ./weight { Scale, Units, Weight, reaches }
import ./weighting { Weighting }

type Response { answer: Size, weight: Weight, units: Units, factors: ByVariable<F64> }

pub type Finding {
  pub readonly counts: Counts,
  responses: List<Response>,
  // The weights of those who refused or left a blank.
  unanswered: List<Weight>,
  scale: Scale,
  total_units: Int,
  // The cap that its weights are under, if any.
  capping: Capping?,
}
  // However little weight a group has, rounding to units mustn't blur it.
  where responses.is_empty() or total_units >= 1_000_000_000_000
  claim every one in @responses { one.units == @scale.units(one.weight) }
  claim @total_units == @responses.sum(one => one.units)
  claim @counts.answered == @responses.size
  claim @counts.refused + @counts.blank == @unanswered.size
  claim @counts.worth <= 10 * @counts.answered
  // The worth is Kish's figure for this group's own answers.
  claim is_kish(
    @counts.worth,
    @responses.sum(one => one.units),
    @responses.sum(one => one.units * one.units),
  )

// `members` are the positions of the group's interviews in the survey.
pub fn Finding.new(weighting: Weighting, question: Question, members: [Size]) -> Finding {
  claim result.counts.interviews() == members.size
  claim result.counts.refused == members.count(at => question.replies[at] is :refused)
  claim result.counts.blank == members.count(at => question.replies[at] is :blank)
  claim identical(result.capping, weighting.capping)

  // The answers and nothing else go into percentages, each with the weight that the survey gave it.
  claim result.responses.map(one => (one.answer, one.weight)) == members.filter_map(at => {
    if question.replies[at] is :answer(answer) { (answer, weighting.weights[at]) } else { none }
  })

  // Refusals and blanks have the survey's weights too, for the share of the weight that answered.
  claim result.unanswered
    == members.filter(at => question.replies[at] is not :answer(_)).map(at => weighting.weights[at])

  // The points are measured with the factors that make up those weights.
  claim every one in result.responses {
    is_final(one.weight, product(one.factors, weighting.survey.profiles.size), weighting.capping)
  }

  claim identical(
    result.responses.map(one => one.factors),
    members
      .filter(at => question.replies[at] is :answer(_))
      .map(at => weighting.survey.raking.factors_for(weighting.survey.profiles[at])),
  )

  Weighting { survey, weights, capping } = weighting
  scale = Scale.new(members.sum(at => {
    if question.replies[at] is :answer(_) { weights[at] } else { 0.0 }
  }))

  var responses = List<Response>(), answered = Tally.new()
  var unanswered = List<Weight>(), refused = 0, blank = 0
  for done, interview in members {
    invariant answered.weight == responses.sum(one => one.units)
    invariant answered.squares == responses.sum(one => one.units * one.units)
    invariant identical(
      responses.map(one => one.factors),
      members[..done]
        .filter(at => question.replies[at] is :answer(_))
        .map(at => survey.raking.factors_for(survey.profiles[at])),
    )

    weight = weights[interview]
    match question.replies[interview] {
      :answer(answer) => {
        units = scale.units(weight)
        factors = survey.raking.factors_for(survey.profiles[interview])
        responses.push(Response { answer, weight, units, factors })
        answered.add(units)
      }
      :refused => {
        unanswered.push(weight)
        refused += 1
      }
      :blank => {
        unanswered.push(weight)
        blank += 1
      }
    }
  }

  counts = Counts { answered: answered.count, refused, blank, worth: answered.worth() }
  Finding { counts, responses, unanswered, scale, total_units: answered.weight, capping }
}

pub fn Finding.count(self, answer: Size) -> Size {
  @responses.count(response => response.answer == answer)
}
