import ./samples { river, survey_of }

const yes = 0
const no = 1
const owns_boat = 1

fn river_finding(question: Size, members: [Size]) -> Finding {
  survey = river()
  Finding.new(Weighting.final(survey), survey.questions[question], members)
}

fn everyone_on(question: Size) -> Finding { river_finding(question, List.filled_by(24, at => at)) }

// The 22 answers weigh 780 and their squares add up to 91,800, so they're worth 780² / 91,800.
test "refusals and blanks are counted apart from answers" {
  expect everyone_on(0).counts == Counts { answered: 22, refused: 1, blank: 1, worth: 66 }
}

// Yes is 17 answers of 22, and 16 × 10 + 150 people of 780.
test "raw and weighted percentages leave refusals out" {
  expect everyone_on(0).percentages(yes, 1) == Percentages { raw: 773, weighted: 397 }
  expect everyone_on(0).percentages(no, 1) == Percentages { raw: 227, weighted: 603 }
}

test "the minimum counts answers, and is met by exactly that many" {
  boats = everyone_on(1)
  expect boats.counts.interviews() == 24
  expect boats.percentages(owns_boat, 20) == Percentages { raw: 450, weighted: 450 }
  expect boats.percentages(owns_boat, 21) is none
}

test "a group is thin if it has the minimum but isn't worth it" {
  counts = everyone_on(0).counts
  expect [6, 7, 22, 23].map(minimum => counts.footing(minimum)) == [:enough, :thin, :thin, :too_few]
}

test "a group that only refused isn't the same as one with no interviews" {
  expect river_finding(1, [20, 21]).counts.footing(1) is :too_few
  expect river_finding(1, []).counts.footing(1) is :no_interviews
}

test "a few heavy interviews can carry half of an answer" {
  expect everyone_on(0).handful(yes) == 2
  expect everyone_on(1).handful(owns_boat) == 5
  expect everyone_on(0).handful(99) == 0
}

test "the village adjustment accounts for all of the gap when only villages are out of balance" {
  expect everyone_on(0).movement(yes, 22) == Movement {
    most: :village,
    points: Shifts { raking: ByVariable { village: -375_291, age: 0, sex: 0 } },
  }
}

test "below the minimum the adjustment is named, but not measured" {
  expect everyone_on(0).movement(yes, 23) == Movement { most: :village, points: none }
}

test "inside one village, the village adjustment moves nothing" {
  expect everyone_on(1).movement(owns_boat, 1).most is none
}

// Far's and Near's interviews all say Yes. Far has two billion people, and Near has `surplus` more.
// So Far's are the heavier, and have half of the answer's weight, short by `surplus` in four
// billion.
fn handful_of(far: Size, near: Size, surplus: Int, others: Int) -> Size {
  people = 4_000_000_000 + surplus + others
  totals =
    "variable,group,population\nvillage,Far,2000000000\nvillage,Near,{2_000_000_000 + surplus}\n"
      + "village,Other,{others}\nage,18+,{people}\nsex,f,{people}"
  rows = "Far,30,f,Yes\n".repeat(far) + "Near,30,f,Yes\n".repeat(near) + "Other,30,f,No"
  survey = survey_of(totals, "village,age,sex,Q\n{rows}")
  everyone: List<Size> = List.filled_by(far + near + 1, at => at)
  Finding.new(Weighting.final(survey), survey.questions[0], everyone).handful(yes)
}

type Few = Int where 1 <= it <= 40
type Others = Int where 1 <= it <= 5_000_000_000

test "the heaviest interviews are enough just when they're within a billionth of half" (
  far: Few,
  more: Few,
  others: Others,
) {
  for surplus in [0, 1, 3] { expect handful_of(far, far + more, surplus, others) == far }
  for surplus in [5, 1000] {
    expect handful_of(far, far + more, surplus, others) == far + 1
  }
}

test "rounding doesn't lose an exact half among many interviews" {
  set_time_limit(120s)
  expect handful_of(1, 199_998, 0, 5_000_000_000) == 1
}
