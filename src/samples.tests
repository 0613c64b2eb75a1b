// The surveys that the tests use. Most are small, so that their weights can be worked out by hand.
import ./capping { Cap }
import ./collector { Collector }
import ./interviews { Interviews }
import ./key_codes { down, enter, left }
import ./population { Population }
import ./survey { Survey }

pub fn read_sheets(sheets: [Str], population: Population, refusals: [Text] = []) -> Interviews {
  var collector = Collector.new(refusals)
  for at, sheet in sheets { collector.add("sheet {at + 1}", sheet, population) }
  collector.finish()
}

// Why a sheet is refused if it seems to have stray quotes.
pub const swallowed = "a quote seems to take in other rows"

// `cap` is as it's written on the command line, or empty for none.
pub fn survey_of(totals: Str, rows: Str, cap: Str = "") -> Survey {
  population = Population.read(totals) catch e { panic("{e.message}") }
  interviews = read_sheets([rows], population) catch e { panic("{e.message}") }
  if cap.is_empty() { return Survey.new(population, interviews, none) }
  Survey.new(population, interviews, Cap.read(cap) else panic("{cap} isn't a cap"))
}

// Nobody reached Foz, and nobody lives in Tapera.
pub const river_totals = """
  variable,group,population
  village,Porto,200
  village,Lago,600
  village,Foz,200
  village,Tapera,0
  age,18+,1000
  sex,female,500
  sex,male,500
  """

// Porto's 20 interviews speak for 10 people each, and Lago's 4 for 150 each.
pub fn river_rows() -> Text {
  "village,age,sex,Safe water?,Owns a boat?\n"
    + "Porto,30,female,Yes,Yes\n".repeat(9)
    + "Porto,30,female,refused,No\n"
    + "Porto,30,male,Yes,No\n".repeat(7)
    + "Porto,30,male,No,No\n".repeat(2)
    + "Porto,30,male,,No\n"
    + "Lago,30,female,Yes,refused\n"
    + "Lago,30,female,No,refused\n"
    + "Lago,30,male,No,refused\n".repeat(2)
}

pub fn river() -> Survey { survey_of(river_totals, river_rows()) }

// Lago's interviews are all young, and it has more people than there are young people. So raking
// can't settle, and drives the weights of Porto's young toward zero.
pub const unsettled_totals = """
  variable,group,population
  village,Porto,500
  village,Lago,500
  age,18-34,200
  age,35+,800
  sex,female,500
  sex,male,500
  """

// Each interview is repeated `times` times. Only Porto's young go by canoe.
pub fn unsettled(times: Size, totals: Str = unsettled_totals, cap: Str = "") -> Survey {
  rows = "Porto,18-34,female,Yes,Canoe\n"
    + "Porto,18-34,male,No,Canoe\n"
    + "Porto,35+,female,Yes,Motor\n".repeat(3)
    + "Porto,35+,male,No,Motor\n"
    + "Lago,18-34,female,Yes,Motor\n"
    + "Lago,18-34,male,No,Motor\n"
  survey_of(totals, "village,age,sex,Safe water?,Which boat?\n" + rows.repeat(times), cap)
}

// Adds a pool column to the totals, from pairs of a group's name and its pool's.
pub fn with_pools(totals: Str, pools: [(Str, Str)]) -> Text {
  lines = totals.lines()
  rows = lines[1..].map(line => {
    pool = pools.first_where(((group, _)) => line.contains(",{group},")).map(pair => pair.1) else ""
    "{line},{pool}\n"
  })

  "{lines[0]},pool\n" + rows.join("")
}

const totals_file: [u8] = embed "../sample/population.csv"
const rows_file: [u8] = embed "../sample/interviews.csv"
pub const sample_totals: Text = totals_file.utf8_lossy()
pub const sample_rows: Text = rows_file.utf8_lossy()

pub fn sample(cap: Str = "") -> Survey { survey_of(sample_totals, sample_rows, cap) }

// Opens the sample's question about the health post, and chooses "More than a day".
pub const health_post = "{down}{enter}{left}"

// The sample's totals, with its four least visited villages in one pool.
pub fn upriver_totals() -> Text {
  with_pools(sample_totals, [
    ("Santa Luzia", "Upriver"),
    ("Igarapé Preto", "Upriver"),
    ("Alto Jauari", " upriver "),
    ("Foz do Tapiri", "Upriver"),
  ])
}

pub fn pooled_sample(cap: Str = "") -> Survey { survey_of(upriver_totals(), sample_rows, cap) }

pub data HealthPostReply { id: Str, village: Str, text: Str }

// The sample's interviews, with each reply about the health post rewritten.
pub fn sample_rows_with(rewrite: fn(HealthPostReply) -> Text) -> Text {
  lines = sample_rows.lines()
  rows = lines[1..].map(line => {
    var cells: List<Text> = line.split(',').map(cell => "{cell}")
    cells[5] = rewrite(HealthPostReply { id: cells[0], village: cells[1], text: cells[5] })
    cells.join(",") + "\n"
  })

  "{lines[0]}\n" + rows.join("")
}

pub const small_totals = """
  variable,group,population
  village,Porto Novo,1000
  age,18+,1000
  sex,female,1000
  """

// A sheet for the small totals, with one question.
pub fn small_sheet(title: Str, replies: [Str]) -> Text {
  "village,age,sex,\"{title}\"\n"
    + replies.map(reply => "Porto Novo,18+,female,\"{reply}\"\n").join("")
}

pub fn small_survey(replies: [Str]) -> Survey { survey_of(small_totals, small_sheet("Q", replies)) }

pub const two_villages = """
  variable,group,population
  village,Porto Novo,600
  village,Santa Luzia,400
  age,18-59,700
  age,60+,300
  sex,female,500
  sex,male,500
  """

// Each of the two villages numbers its interviews from 1.
pub const numbered_rows = """
  id,village,age,sex,Q
  1,Porto Novo,30,female,Yes
  2,Porto Novo,70,male,No
  1,Santa Luzia,120,female,No
  2,Santa Luzia,40,male,Yes
  """

pub const mostly_old = """
  variable,group,population
  village,Porto,1000
  age,young,200
  age,old,800
  sex,female,500
  sex,male,500
  """

// Nobody has the sex "other", so it isn't unrepresented.
pub fn one_missed_of_each() -> Survey {
  totals = """
    variable,group,population
    village,Porto,90
    village,Foz,10
    age,old,70
    age,young,30
    sex,other,0
    sex,f,80
    sex,m,20
    """
  survey_of(totals, "village,age,sex,Q\nPorto,old,f,Yes")
}

// The average interview stands for 100 people, Santa Luzia's for 300 and Alto Jauari's for 500.
pub fn two_heavy(cap: Str) -> Survey {
  totals = """
    variable,group,population
    village,Porto Novo,200
    village,Santa Luzia,300
    village,Alto Jauari,500
    age,18+,1000
    sex,f,1000
    """
  rows = "Porto Novo,30,f,No\n".repeat(8) + "Santa Luzia,30,f,No\nAlto Jauari,30,f,Yes"
  survey_of(totals, "village,age,sex,Q\n{rows}", cap)
}

pub const long_name = "Nossa Senhora do Livramento do Uatumã"

// Porto's interviews are women and Lago's are men, and each gives each answer once before
// `last_rows`. Lago has more people than there are men, so raking can't settle. Nobody reached Foz.
pub fn crowded_survey(
  title: Str,
  answers: [Text],
  porto: Str = "Porto",
  lago: Str = "Lago",
  people_in_foz: Int = 100,
  last_rows: Str = "",
  is_pooled: Bool = false,
  cap: Str = "",
) -> Survey {
  totals = "variable,group,population\nvillage,{porto},100\nvillage,{lago},{900 - people_in_foz}\n"
    + "village,Foz,{people_in_foz}\nage,18+,1000\nsex,female,500\nsex,male,500"
  rows = answers.map(answer => "{porto},30,female,{answer}\n{lago},30,male,{answer}\n")
  survey_of(
    if is_pooled { with_pools(totals, [(porto, porto), ("Foz", porto)]) } else { totals },
    "village,age,sex,\"{title}\"\n" + rows.join("") + last_rows,
    cap,
  )
}

// Every table is too long for the screen.
pub fn long_survey() -> Survey {
  var totals = "variable,group,population\nage,18+,3000\nsex,f,1500\nsex,m,1500\n"
  var rows = "village,age,sex,{List.filled_by(30, at => "Q{at}").join(",")}\n"
  for at in 0..30 {
    totals.add("village,V{at},100\n")
    for sex in ["f", "m"] { rows.add("V{at},30,{sex}{",A{at % 12}".repeat(30)}\n") }
  }

  survey_of(totals, rows)
}
