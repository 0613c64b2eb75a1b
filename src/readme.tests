// README.md's examples have to run as they're shown.
import ./analyst { Analyst, screen_after }
import ./key_codes { enter }
import ./samples { health_post, sample, survey_of }

const readme_file: [u8] = embed "../README.md"
const readme: Text = readme_file.utf8_lossy()

// What's in each fenced block that's marked with this word.
fn examples(kind: Str) -> List<Str> {
  readme.split_text("```").filter_map(block => block.strip_prefix("{kind}\n"))
}

test "the screen in README.md is the sample's" {
  survey = sample()
  var analyst = Analyst.new(survey, 20)
  screen = analyst.press(health_post).text()
  expect screen.lines()[3..13].map(line => line.trim_end()) == examples("screen")[0].lines()
}

test "the files in README.md open with no warning, with or without the pool" {
  [interviews, totals, pooled] = examples("csv") else panic("there are three files")
  screen = screen_after(survey_of(totals, interviews), enter, minimum: 1)
  expect screen[0] == "7 interviews for 4,230 people Minimum: 1" and screen[1].starts_with("─")

  with_pool = screen_after(survey_of(pooled, interviews), enter, minimum: 1)
  expect with_pool[1].starts_with("1 pool: village ") and with_pool[2].starts_with("─")
}
