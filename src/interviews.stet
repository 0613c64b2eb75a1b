// The interviews: who was asked, and what they replied to each question.
import ./variable { ByVariable }

// The position of someone's group for each variable, or none where that was refused or left blank.
pub type Profile = ByVariable<Size?>

// An answer is a position in its question's `answers`.
pub type Reply = answer(Size) | refused | blank

// `wording` is the title with its line breaks. The commonest answer comes first. `replies` has one
// reply for each interview.
pub data Question { title: Text, wording: Text, answers: List<Text>, replies: List<Reply> }

pub data Interviews { profiles: List<Profile>, questions: List<Question> }
