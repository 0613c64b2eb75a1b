// Which of a sheet's headings are questions, and how they match those of the first sheet.
import unicode
import ./sheet { Problem }
import ./variable { Variable }

// Returns the column of each of the first sheet's questions. Fails if the headings lack one of
// them, or add another.
pub fn match_questions(titles: [Text], headings: [Text]) -> List<Size> {
  claim succeeds
    == (every title in titles { is_among(title, headings) } and every heading in headings {
      if is_question(heading) { is_among(heading, titles) }
    })

  claim if succeeds {
    result.size == titles.size and every at, column in result {
      column < headings.size and unicode.name_key(headings[column]) == unicode.name_key(titles[at])
    }
  }

  var columns_by_key = Map<Text, Size>(), columns = List<Size>()
  for column, heading in headings {
    invariant every key, at in columns_by_key {
      at < column and unicode.name_key(headings[at]) == key
    }

    invariant every done in headings[..column] { columns_by_key.has(unicode.name_key(done)) }

    columns_by_key.put(unicode.name_key(heading), column)
  }

  for title in titles {
    column = columns_by_key.get(unicode.name_key(title))
      else fail Problem { message: "there's no column for the first sheet's question “{title}”" }

    columns.push(column)
  }

  wanted = Set.of(titles.map(title => unicode.name_key(title)))
  for heading in headings {
    if is_question(heading) and not wanted.has(unicode.name_key(heading)) {
      fail Problem { message: "the question “{heading}” isn't in the first sheet" }
    }
  }

  columns
}

spec fn is_among(name: Str, names: [Text]) -> Bool {
  any other in names { unicode.name_key(other) == unicode.name_key(name) }
}

pub fn is_question(heading: Str) -> Bool {
  key = unicode.name_key(heading)
  key != "id" and Variable.from_name(key) is none
}
