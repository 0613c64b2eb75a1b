// How many of a group's interviews answered, and whether that's enough for percentages.

// The fewest answers from which a percentage may be shown.
pub type Minimum = Int where it >= 1

// `worth` is what the answers are worth, in tenths of an equally weighted interview.
pub data Counts { answered: Size, refused: Size, blank: Size, worth: Int }

pub fn Counts.interviews(self) -> Int { @answered + @refused + @blank }

// A group is thin if it has enough answers for percentages, but isn't worth that many.
pub type Footing = no_interviews | too_few | thin | enough

pub fn Counts.footing(self, minimum: Minimum) -> Footing {
  claim (result is :no_interviews) == (@answered == 0 and @refused == 0 and @blank == 0)
  claim (result is :thin | :enough) == (@answered >= minimum)
  claim (result is :enough) == (@answered >= minimum and @worth >= 10 * minimum)

  if @interviews() == 0 { return :no_interviews }
  if @answered < minimum { return :too_few }
  if @worth / 10 < minimum { :thin } else { :enough }
}
