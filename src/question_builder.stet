// Builds a question from the cells of its column, each of which is an answer, a refusal or a blank.
import unicode
import ./interviews { Question, Reply }

// The answers are in the order in which they were first read. `positions` finds one by the key of
// its name.
pub type QuestionBuilder { pub readonly question: Question, positions: Map<Text, Size> = Map() }
  claim every key, at in @positions {
    at < @question.answers.size and unicode.name_key(@question.answers[at]) == key
  }

pub fn QuestionBuilder.new(title: Str, wording: Str) -> QuestionBuilder {
  QuestionBuilder { question: Question { title, wording, answers: [], replies: [] } }
}

// Whether the question has gained one reply, which says what the cell does, and has kept the rest.
pub spec fn is_appended(cell: Str, before: Question, after: Question, refusals: Set<Text>) -> Bool {
  key = unicode.name_key(cell)
  after.title == before.title
    and after.answers.size >= before.answers.size
    and after.answers[..before.answers.size] == before.answers
    and after.replies.size == before.replies.size + 1
    and after.replies[..before.replies.size] == before.replies
    and match after.replies[before.replies.size] {
      :blank => key.is_empty()
      :refused => not key.is_empty() and refusals.has(key)
      :answer(at) => not key.is_empty()
        and not refusals.has(key)
        and at < after.answers.size
        and unicode.name_key(after.answers[at]) == key
    }
}

pub fn QuestionBuilder.add(edit self, cell: Str, refusals: Set<Text>) {
  claim is_appended(cell, old @question, @question, refusals)

  key = unicode.name_key(cell)
  reply: Reply = if key.is_empty() {
    :blank
  } else if refusals.has(key) {
    :refused
  } else {
    position = @positions.get_or_insert(key, @question.answers.size)
    if position == @question.answers.size { @question.answers.push(cell) }
    :answer(position)
  }

  @question.replies.push(reply)
}

pub fn commonest_first(question: Question) -> Question {
  // Putting the answers in order changes nobody's reply.
  claim result.title == question.title and result.replies.size == question.replies.size
  claim every at, reply in question.replies {
    if reply is :answer(before) {
      result.replies[at] is :answer(after)
        and result.answers.get(after) == question.answers.get(before)
    } else {
      result.replies[at] == reply
    }
  }

  var counts = List.filled(question.answers.size, 0)
  for reply in question.replies {
    if reply is :answer(at) { counts[at] += 1 }
  }

  order = List.filled_by(counts.size, at => at).sorted_by(at => -counts[at])
  var ranks = List<Size>.filled(order.size, 0)
  for rank, at in order {
    invariant every done in order[..rank] {
      ranks[done] < order.size and order[ranks[done]] == done
    }

    ranks[at] = rank
  }

  prove every at in 0..order.size { ranks[at] < order.size and order[ranks[at]] == at }
  Question {
    title: question.title,
    wording: question.wording,
    answers: order.map(at => question.answers[at]),
    replies: question.replies.map(reply => if reply is :answer(at) {
      :answer(ranks[at])
    } else {
      reply
    }),
  }
}
