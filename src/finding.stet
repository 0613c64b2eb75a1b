// What one group of interviews says about one question. The weights are private to this module, so
// the only way to a percentage is through the minimum.
import ./capping { Capping, is_final }
import ./interviews { Question }
import ./raking { product }
import ./shifts { Adjustment, Shares, Shifts }
import ./tally { Tally, is_kish, nearest }
import ./variable { ByVariable, for_each_variable }
import ./weight { Scale, Units, Weight }
import ./weighting { Weighting }

// The fewest answers from which a percentage may be shown.
pub type Minimum = Int where it >= 1

// `worth` is what the answers are worth, in tenths of an equally weighted interview.
pub data Counts { answered: Size, refused: Size, blank: Size, worth: Int }

pub fn Counts.interviews(self) -> Int { @answered + @refused + @blank }

// A group is thin if it has enough answers for percentages, but isn't worth that many.
pub type Footing = no_interviews | too_few | thin | enough

pub fn Counts.footing(self, minimum: Minimum) -> Footing {
  claim (result is :no_interviews) == (@answered == 0 and @refused == 0 and @blank == 0)
  claim (result is :thin | :enough) == (@answered >= minimum)
  claim (result is :enough) == (@answered >= minimum and @worth >= 10 * minimum)

  if @interviews() == 0 { return :no_interviews }
  if @answered < minimum { return :too_few }
  if @worth / 10 < minimum { :thin } else { :enough }
}

// In tenths of a percent.
pub data Percentages { raw: Int, weighted: Int }

type Response { answer: Size, weight: Weight, units: Units, factors: ByVariable<F64> }

pub type Finding {
  pub readonly counts: Counts,
  responses: List<Response>,
  // The weights of those who refused or left a blank.
  unanswered: List<Weight>,
  scale: Scale,
  total_units: Int,
  capping: Capping?,
}
  // However little weight a group has, rounding to units mustn't blur it.
  where responses.is_empty() or total_units >= 1_000_000_000_000
  claim every one in @responses { one.units == @scale.units(one.weight) }
  claim @total_units == @responses.sum(one => one.units)
  claim @counts.answered == @responses.size
  claim @counts.refused + @counts.blank == @unanswered.size
  claim @counts.worth <= 10 * @counts.answered
  // The worth is Kish's figure for this group's own answers.
  claim is_kish(
    @counts.worth,
    @responses.sum(one => one.units),
    @responses.sum(one => one.units * one.units),
  )

// `members` are the positions of the group's interviews in the survey.
pub fn Finding.new(weighting: Weighting, question: Question, members: [Size]) -> Finding {
  claim result.counts.interviews() == members.size
  claim result.counts.refused == members.count(at => question.replies[at] is :refused)
  claim result.counts.blank == members.count(at => question.replies[at] is :blank)
  claim identical(result.capping, weighting.capping)

  // The answers and nothing else go into percentages, each with the weight that the survey gave it.
  claim result.responses.map(one => (one.answer, one.weight)) == members.filter_map(at => {
    if question.replies[at] is :answer(answer) { (answer, weighting.weights[at]) } else { none }
  })

  // Refusals and blanks have the survey's weights too, for the share of the weight that answered.
  claim result.unanswered
    == members.filter(at => question.replies[at] is not :answer(_)).map(at => weighting.weights[at])

  // The points are measured with the factors that make up those weights.
  claim every one in result.responses {
    is_final(one.weight, product(one.factors, weighting.survey.profiles.size), weighting.capping)
  }

  claim identical(
    result.responses.map(one => one.factors),
    members
      .filter(at => question.replies[at] is :answer(_))
      .map(at => weighting.survey.raking.factors_for(weighting.survey.profiles[at])),
  )

  Weighting { survey, weights, capping } = weighting
  scale = Scale.new(members.sum(at => {
    if question.replies[at] is :answer(_) { weights[at] } else { 0.0 }
  }))

  var responses = List<Response>(), answered = Tally.new()
  var unanswered = List<Weight>(), refused = 0, blank = 0
  for done, interview in members {
    invariant answered.weight == responses.sum(one => one.units)
    invariant answered.squares == responses.sum(one => one.units * one.units)
    invariant identical(
      responses.map(one => one.factors),
      members[..done]
        .filter(at => question.replies[at] is :answer(_))
        .map(at => survey.raking.factors_for(survey.profiles[at])),
    )

    weight = weights[interview]
    match question.replies[interview] {
      :answer(answer) => {
        units = scale.units(weight)
        factors = survey.raking.factors_for(survey.profiles[interview])
        responses.push(Response { answer, weight, units, factors })
        answered.add(units)
      }
      :refused => {
        unanswered.push(weight)
        refused += 1
      }
      :blank => {
        unanswered.push(weight)
        blank += 1
      }
    }
  }

  counts = Counts { answered: answered.count, refused, blank, worth: answered.worth() }
  Finding { counts, responses, unanswered, scale, total_units: answered.weight, capping }
}

pub fn Finding.count(self, answer: Size) -> Size {
  @responses.count(response => response.answer == answer)
}

spec fn is_rounded_share(tenths: Int, part: Int, whole: Int) -> Bool {
  -whole <= 2 * (tenths * whole - 1000 * part) <= whole
}

pub fn Finding.percentages(self, answer: Size, minimum: Minimum) -> Percentages? {
  claim (result is none) == (@responses.size < minimum)
  claim if result is some(shown) {
    is_rounded_share(shown.raw, @responses.count(one => one.answer == answer), @responses.size)
  }

  claim if result is some(shown) {
    is_rounded_share(
      shown.weighted,
      @responses.sum(one => if one.answer == answer { one.units } else { 0 }),
      @responses.sum(one => one.units),
    )
  }

  if @counts.answered < minimum { return none }
  part = @responses.sum(one => if one.answer == answer { one.units } else { 0 })
  Percentages {
    raw: nearest(1000 * i128(@count(answer)), @counts.answered),
    weighted: nearest(1000 * i128(part), @total_units),
  }
}

// How much of the group's weight answered, in tenths of a percent. It's none below the minimum, and
// if everyone answered.
pub fn Finding.answered_share(self, minimum: Minimum) -> Int? {
  claim (result is none) == (@responses.size < minimum or @counts.interviews() == @counts.answered)
  claim if result is some(shown) {
    scale = @group_scale()
    part = @responses.sum(one => scale.rounded_up(one.weight))
    is_rounded_share(shown, part, part + @unanswered.sum(weight => scale.rounded_up(weight)))
  }

  if @counts.answered < minimum or @unanswered.is_empty() { return none }
  scale = @group_scale()
  part = @responses.sum(one => scale.units(one.weight))
  rest = @unanswered.sum(weight => scale.units(weight))
  prove part == @responses.sum(one => scale.rounded_up(one.weight))
  prove rest == @unanswered.sum(weight => scale.rounded_up(weight))
  nearest(1000 * i128(part), part + rest)
}

// The answers may have almost none of the group's weight, so their scale doesn't suit all of it.
fn Finding.group_scale(self) -> Scale {
  Scale.new(@responses.sum(one => one.weight) + @unanswered.sum())
}

// `points` is none below the minimum, since the shifts would give a percentage away.
pub data Movement { most: Adjustment?, points: Shifts? }

// What the adjustments did to one answer.
pub fn Finding.movement(self, answer: Size, minimum: Minimum) -> Movement {
  claim (result.points is none) == (@responses.size < minimum)
  claim if result.points is some(points) { points == @shifts(answer) }

  // The minimum has no say in which adjustment is named.
  claim result.most == if @responses.is_empty() { none } else { shifts.largest(@shifts(answer)) }

  if @responses.is_empty() { return Movement { most: none, points: none } }
  points = @shifts(answer)
  Movement {
    most: shifts.largest(points),
    points: if @counts.answered < minimum { none } else { points },
  }
}

fn Finding.shifts(self, answer: Size) -> Shifts {
  // The cap has no say in the other three.
  claim result.raking == shifts.measure(@shares(answer))
  claim (result.cap is not none) == (@capping is not none)
  claim if result.cap is some(shift) {
    shift == shifts.measure_cap(
      @shares(answer).weighted,
      @responses.sum(one => if one.answer == answer { one.weight } else { 0.0 })
        / @responses.sum(one => one.weight),
    )
  }

  shares = @shares(answer)
  raking = shifts.measure(shares)
  if @capping is none { return Shifts { raking } }

  part = @responses.sum(one => if one.answer == answer { one.weight } else { 0.0 })
  whole = @responses.sum(one => one.weight)
  Shifts { raking, cap: shifts.measure_cap(shares.weighted, part / whole) }
}

fn Finding.shares(self, answer: Size) -> Shares {
  claim every applied: ByVariable<Bool> {
    result.with_only(applied.village, applied.age, applied.sex) == @share_with(answer, applied)
  }

  Shares.new(applied => @share_with(answer, applied))
}

// An answer's share of the weight, if only the adjustments that are marked true were applied.
fn Finding.share_with(self, answer: Size, applied: ByVariable<Bool>) -> F64 {
  claim identical(
    result,
    @responses.filter(one => one.answer == answer).sum(one => one.weight_with(applied))
      / @responses.sum(one => one.weight_with(applied)),
  )

  var part = 0.0, whole = 0.0
  for at, response in @responses {
    invariant identical(whole, @responses[..at].sum(one => one.weight_with(applied)))
    invariant identical(
      part,
      @responses[..at].filter(one => one.answer == answer).sum(one => one.weight_with(applied)),
    )

    weight = response.weight_with(applied)
    whole += weight
    if response.answer == answer { part += weight }
  }

  part / whole
}

fn Response.weight_with(self, applied: ByVariable<Bool>) -> F64 {
  claim identical(
    result,
    (if applied.village { @factors.village } else { 1.0 })
      * (if applied.age { @factors.age } else { 1.0 })
      * (if applied.sex { @factors.sex } else { 1.0 }),
  )

  factors =
    for_each_variable(variable => if applied.of(variable) { @factors.of(variable) } else { 1.0 })
  factors.village * factors.age * factors.sex
}

// The fewest interviews that carry half of an answer's weight, to within a billionth.
pub fn Finding.handful(self, answer: Size) -> Size {
  // This doesn't use units, since rounding many weights up can add more than a billionth.
  var weights = @responses.filter(one => one.answer == answer).map(one => one.weight)
  weights.sort()
  enough = weights.sum() / 2.0 * (1.0 - 1e-9)
  var carried = 0.0, count = 0
  while carried < enough {
    count += 1
    carried += weights[weights.size - count]
  }

  count
}
