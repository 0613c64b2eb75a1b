# Who the Survey Speaks For

This is a full-screen terminal program for the analyst of a survey of river communities. It shows her when a confident percentage really rests on a handful of interviews.

Boats reach some villages far more easily than others, so the raw answers lean toward those villages. The program corrects for that by **weighting**: an interview counts for more if few people like it were interviewed. It adjusts the weights for village, age and sex in turn, until they match the known population totals. This is called raking. It's done once for the whole survey, so narrowing to a subgroup never changes a weight.

Weighting has a price, since a few heavy interviews can decide a result. So every result comes with its **worth**, which is the number of equally weighted interviews that would be as precise (Kish's effective sample size).

## Try it
Build the program, and open the made-up sample in a terminal of at least 80 columns and 24 rows.

```sh
stet build
tmp/main sample/interviews.csv sample/population.csv
```

Press ↓, Enter and ←. The upper half of the screen then has this:

```screen
How long to the nearest health post?
Everyone
296 interviews: 294 answered (99.7% of the weight), 2 refused, 0 blank
Worth 68.4 equally weighted interviews.
  Answer                      Count      Raw              Weighted
  Under an hour                 201    68.4% ████████▏       36.3% ████▎
  Up to a day                    80    27.2% ███▎            35.6% ████▎
› More than a day                13     4.4% ▌               28.1% ███▎
Village moved “More than a day” most: +24.5 points (age +1.2, sex -2.1)
Half of that answer's weight is in 3 of its 13 interviews.
```

Only 4.4% of the answers were “More than a day”, but they stand for 28.1% of the people, mostly because of the adjustment for village. The 294 answers are worth only 68.4, and three interviews carry half of that 28.1%. The lower half of the screen compares the villages, and lets you narrow the view to one.

A group with fewer answers than your **minimum** shows no percentages. Refusals and blanks don't count as answers. A result is **thin** if it has the minimum number of answers but is worth fewer. A group that has people but no interviews is **unrepresented**, and every screen says so.

| Key | What it does |
|-|-|
| ↑ ↓ | Selects a question or a group |
| Enter | Opens the question, or narrows to the group |
| Esc, Backspace | Takes off the last condition, or closes the question |
| v a s | Lists the groups by village, age or sex |
| ← → | Chooses the answer that's explained and compared across groups |
| n p | Goes to the next or the previous question, in the same subgroup |
| + - | Changes the minimum |
| w | Shows each group's population, interviews and weight, until you press Esc or w |
| q | Quits |

| Option | What it does |
|-|-|
| `--minimum 30` | Sets the minimum, which is otherwise 20 |
| `--refusal 99` | Adds a reply that means a refusal, and can be repeated |
| `--also b.csv` | Adds another sheet of interviews, and can be repeated |
| `--cap 5` | Lets no interview weigh more than 5 times the average. It takes 1 to 1000, with at most one decimal |

## Use your own survey
You need two CSV files in UTF-8, with commas, semicolons, tabs or bars. Names and answers match whatever their case, and a run of spaces or line breaks counts as one space. If a file is refused, the program says where and why.

The first file has a row for each interview. Every column but `village`, `age`, `sex` and an optional `id` is a question. An age is a group's name, or a number of years up to 120 if the groups are named like `18-34` and `35+`. The words `refused`, `recusa` and `recusou` are refusals, and an empty cell is a blank. A row with nothing but an id, a village or both is skipped. Save this as interviews.csv:

```csv
id,village,age,sex,Is your drinking water treated?
1,Porto Novo,41,female,Yes
2,Porto Novo,25,male,Yes
3,Porto Novo,18-34,female,refused
4,Porto Novo,63,male,No
1,Santa Luzia,30,female,No
2,Santa Luzia,52,male,Yes
1,Alto Jauari,47,female,No
```

The second has a row for each group of the population, even one that nobody reached. The villages, the ages and the sexes have to add up to the same total. Save this as population.csv:

```csv
variable,group,population
village,Porto Novo,2100
village,Santa Luzia,1150
village,Alto Jauari,980
age,18-34,2000
age,35+,2230
sex,female,2130
sex,male,2100
```

Then run `tmp/main interviews.csv population.csv --minimum 1`.

If each boat has its own sheet, add the others with `--also`, and they're all weighted as one survey. They need the same questions, but each may have its own separator and order of columns. An id can't come twice in a village, even in two sheets, so boats that share a village need ids such as `A1` and `B1`.

## When a few interviews carry a result
There are two remedies, which work alone or together. With either, every screen names the group that's left furthest from its share, if any is off.

A **pool** adjusts several groups of one variable as one, so that together they match their summed population. Give them the same name in a `pool` column. The weights screen marks them with `*`. This can take the place of population.csv above:

```csv
variable,group,population,pool
village,Porto Novo,2100,
village,Santa Luzia,1150,Upriver
village,Alto Jauari,980,Upriver
age,18-34,2000,
age,35+,2230,
sex,female,2130,
sex,male,2100,
```

A **cap** holds the heaviest weights down after raking, and scales up the others to keep the total. Nothing is raked again. Every weighted figure then uses the capped weights, and an open question also gives its figures without the cap.

## What could mislead you
- **Both remedies trade bias for steadiness.** The groups no longer get their true shares, and the worth shows only the gain.
- **The worth goes by the weights alone.** It doesn't allow for neighbors answering alike.
- **Percentages speak only for the weight that answered.** A question that whole villages skipped can even be worth more, so read the line of counts first.
- **Repeats aren't noticed without ids,** or where an id is blank, or has changed from `007` to `7`. A sheet with no ids that's given twice is counted twice.
- **An interview that gave no village, age or sex can carry most of the weight,** and leave that variable's groups far below their totals with no warning. The weights screen shows it. Such interviews can also leave a combination, such as a village's women, marked as unrepresented.
- **The totals can't always be met.** Every screen then says that the weights didn't settle, but results are still shown, and their points may only show two adjustments pulling against each other.
- **A refusal code applies to every column,** so `--refusal 88` hides the age of an 88-year-old.
- **A true reply can be taken for stray quotes.** Under four headings, one with a line break and three commas gets its sheet refused. Take out the line break, or save with another separator.
- **Some slips pass without a word.** A missing space or accent makes a different answer, and a column of the totals that's headed `pools` is ignored.
- **Only five answers are in view at once,** in the whole survey's order, so a village's own may be out of sight.
- **The minimum protects nobody's privacy,** since counts are still shown below it.

## What's proved and what's only tested
`stet prove` checks the proofs, and `stet test --scripts` runs the tests. NOTES.md has the finer rules.

These are **proved**, of the numbers that the screens are given:
- A subgroup, or a row of the table of groups, has exactly the interviews that meet its conditions. Each is counted once, as an answer, a refusal or a blank.
- A group gets percentages and points exactly when it has the minimum number of answers. It's thin exactly when it has that many and its worth, to a tenth, is less.
- A weight is a village factor times an age factor times a sex factor, on one scale for the whole survey, and a pool's groups share a factor. With a cap, each weight is either held at the cap or scaled by one common number, and none is above it.
- The percentages, the worth and the share of the weight that answered are correctly rounded from the whole survey's weights, once those are rounded up to whole units. The worth is never more than the number who answered.
- Raking gives up only after 1,000 rounds, or once a factor has run off toward zero or infinity.
- The points follow from the same factors and cap, in floating point, and the adjustment that's named has the most.
- A village, an age group or a sex is unrepresented exactly when it has people and no interviews.

Two things are **checked on every run**. One is that the weights match the population's shares to a millionth, leaving out unrepresented groups and interviews that gave no group. That check is proved to pass exactly when they do. The other is that a group's answers weigh at least a trillion units, so that rounding to units can't blur a percentage or the worth.

The rest is **only tested**, and no proof shows that the program never crashes:
- Reading the files is tested on generated sheets, against a plain model. That includes skipped rows, repeated ids, spacing and stray quotes. Matching the headings, storing a reply and ordering the answers are proved as single steps, but not that every interview is read.
- The values of the factors are tested against a separate model, in every subgroup of generated surveys. So are the cap's total, the fineness of the share that answered, the figures on the weights screen, which group is furthest off, and the interviews that carry half of an answer. Other tests check that the points add up to the gap between raw and weighted.
- That the screens ask for the right numbers and draw them, with their warnings, is tested by worked cases and under random keys. The built program is also run on 200,000 interviews.
