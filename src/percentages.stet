// A finding's percentages: each answer's, and how much of the weight answered.
part of finding

// In tenths of a percent.
pub data Percentages { raw: Int, weighted: Int }

spec fn is_rounded_share(tenths: Int, part: Int, whole: Int) -> Bool {
  -whole <= 2 * (tenths * whole - 1000 * part) <= whole
}

pub fn Finding.percentages(self, answer: Size, minimum: Minimum) -> Percentages? {
  claim (result is none) == (@responses.size < minimum)
  claim if result is some(shown) {
    is_rounded_share(shown.raw, @responses.count(one => one.answer == answer), @responses.size)
  }

  claim if result is some(shown) {
    is_rounded_share(
      shown.weighted,
      @responses.sum(one => if one.answer == answer { one.units } else { 0 }),
      @responses.sum(one => one.units),
    )
  }

  if @counts.answered < minimum { return none }
  part = @responses.sum(one => if one.answer == answer { one.units } else { 0 })
  Percentages {
    raw: nearest(1000 * i128(@count(answer)), @counts.answered),
    weighted: nearest(1000 * i128(part), @total_units),
  }
}

// How much of the group's weight answered, in tenths of a percent. It's none below the minimum, and
// if everyone answered.
pub fn Finding.answered_share(self, minimum: Minimum) -> Int? {
  claim (result is none) == (@responses.size < minimum or @counts.interviews() == @counts.answered)
  claim if result is some(shown) {
    scale = @group_scale()
    part = @responses.sum(one => scale.rounded_up(one.weight))
    is_rounded_share(shown, part, part + @unanswered.sum(weight => scale.rounded_up(weight)))
  }

  if @counts.answered < minimum or @unanswered.is_empty() { return none }
  scale = @group_scale()
  part = @responses.sum(one => scale.units(one.weight))
  rest = @unanswered.sum(weight => scale.units(weight))
  prove part == @responses.sum(one => scale.rounded_up(one.weight))
  prove rest == @unanswered.sum(weight => scale.rounded_up(weight))
  nearest(1000 * i128(part), part + rest)
}

// The answers may have almost none of the group's weight, so their scale doesn't suit all of it.
fn Finding.group_scale(self) -> Scale {
  Scale.new(@responses.sum(one => one.weight) + @unanswered.sum())
}
