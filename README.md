# Who the Survey Speaks For

A full-screen terminal program that weights a survey of river communities by village, age and sex, and shows when a confident percentage rests on a handful of interviews.

```
How long to the nearest health post?
Everyone
296 interviews: 294 answered (99.7% of the weight), 2 refused, 0 blank
Worth 68.4 equally weighted interviews.
  Answer                      Count      Raw              Weighted
  Under an hour                 201    68.4% ████████▏       36.3% ████▎
  Up to a day                    80    27.2% ███▎            35.6% ████▎
› More than a day                13     4.4% ▌               28.1% ███▎
Village moved “More than a day” most: +24.5 points (age +1.2, sex -2.1)
Half of that answer's weight is in 3 of its 13 interviews.
```

## Running it

    stet build
    tmp/main sample/interviews.csv sample/population.csv

The sample is made up. For the view above, press ↓, Enter and ←. The screens need 80 columns and 24 rows.

`--minimum 30` hides percentages for groups with fewer than 30 answers. The default is 20. `--refusal 99` adds a reply that means a refusal, and can be repeated. It applies to ages too, so `--refusal 88` hides the age of an 88-year-old. `--also FILE` adds another sheet of interviews, as described under [Several sheets](#several-sheets). `--cap 5` is described under [Taming the weights](#taming-the-weights).

| Key | What it does |
|-|-|
| ↑ ↓ | Selects a question or a group |
| Enter | Opens the question, or narrows to the group |
| Esc, Backspace | Takes off the last condition, or closes the question |
| v a s | Lists the groups by village, age or sex |
| ← → | Chooses the answer that's explained and compared across groups |
| n p | Goes to the next or the previous question, in the same subgroup |
| + - | Changes the minimum |
| w | Shows each group's population, interviews and weight, with the selected group's whole name below. Esc or w returns to the view that you left |
| q | Quits |

**Worth** is Kish's effective sample size: the number of equally weighted interviews that would be as precise, going by the weights alone. It doesn't allow for neighbors answering alike. A result is **thin** if it has the minimum number of answers but is worth fewer.

If a group has percentages and someone in it refused or left a blank, the line of counts says how much **of the weight** answered, after any cap. The percentages speak only for that part, so look at it before trusting the worth: a question that whole villages skipped can be worth more.

The **Unrepresented** line, on every screen, names the groups that have people but no interviews. If they don't all fit on its one row, it counts them by village, age and sex, as in `Unrepresented: 3 villages, 1 age group (w lists them)`.

## The files
All are CSV in UTF-8, with commas, semicolons, tabs or bars.

Inside an answer, a heading, an id, a refusal code or the name of a group or a pool, a run of spaces, tabs, no-break spaces and line breaks counts as one space. It's shown as one too, except that an open question's wording keeps its line breaks. A missing space makes a different name.

The interviews have a row each. Every column but `village`, `age`, `sex` and an optional `id` is a question. An age is a group's name, or a number of years if the groups are named like `18-34` and `60+`. A number above 120 is refused, unless it's a group's exact name or a refusal code, as with `--refusal 999`. `refused`, `recusa` and `recusou` are refusals, and an empty cell is a blank.

    village,age,sex,Is your drinking water treated?
    Porto Novo,41,female,Yes
    Santa Luzia,18-34,male,refused

The file is refused if two rows have the same id and the same village, as when a batch is pasted twice. Ids match as names do, so `a7` is `A7`, but `7` isn't `007`. Rows that gave no village count as one village. **Repeats aren't noticed without ids,** or in rows whose id is blank. A row with nothing but an id, a village or both is skipped, whatever they say, as an empty row is.

Two stray quotes, such as ditto marks, would make one cell of the rows between them. So a sheet of interviews is refused if a cell below its headings, even in a row that would be skipped, has a line break and at least as many of the sheet's separators as stand between its headings. **A true reply of that shape is refused too:** under four headings, that's one with a line break and three commas. Take out the line break, or save the sheet with another separator.

The population has a row for each group, including those that nobody reached. Each variable's groups have to add up to the same total.

    variable,group,population
    village,Porto Novo,2100
    village,Santa Luzia,900
    age,18-34,1400
    age,35+,1600
    sex,female,1400
    sex,male,1600

## Several sheets
If each boat has its own sheet, give the first as usual, and each of the others with `--also`:

    tmp/main a.csv population.csv --also b.csv --also c.csv

Their interviews join those of the first, in the order given, and are all weighted together as one survey. The screens don't say which sheet an interview came from.

- Each sheet has its own headings, separator and order of columns, and may have no interviews. `--refusal` applies to them all.
- Questions are matched by heading, whatever its case and spacing, and keep the first sheet's order and wording. A sheet that lacks one of them, or adds another, is refused.
- Answers match across sheets as they do within one. The commonest overall comes first. The one that was read first wins a tie, and gives the spelling.
- **An id can't come twice in a village, even in two sheets.** So if two boats visit one village, they need different ids, such as `A1` and `B1`. Without ids, a sheet that's given twice is counted twice.
- A problem is reported with its sheet's name and that sheet's own line number. If no sheet has interviews, or none gives some variable, the first is named.

## Taming the weights
When a few interviews carry a result, there are two remedies, which work alone or together. Both are fixed at the start. **Both trade bias for steadiness:** the result depends less on a few interviews, but the groups no longer get their true shares. The worth only shows the gain.

**Pools.** The population may have a `pool` column. Groups of one variable with the same pool name are adjusted as one: they share a factor, and together match their summed population. A blank means no pool. A pooled group with no interviews is still unrepresented, and its people are left out of the pool's total. The weights screen marks pooled groups with `*`.

    variable,group,population,pool
    village,Porto Novo,2100,
    village,Santa Luzia,1150,Upriver
    village,Alto Jauari,980,Upriver

**The cap.** `--cap 5` lets no interview weigh more than 5 times the survey's average. It takes 1 to 1000, with at most one decimal. After raking, the heaviest weights are held at the cap, and the others are scaled up together to keep the total. Nothing is raked again. Every weighted figure uses the capped weights, and the cap is a fourth adjustment, with points of its own. A cap flatters the worth, so an open question also has a line such as `Without the cap: 28.1%, worth 68.4.`

With either remedy, every screen has a row that counts the pools and the capped interviews, and names the group that's left furthest from its share:

    1 pool, 14 capped at 5: village Santa Luzia has 1.86 times its share

## How it's checked
The compiler enforces that no key changes a weight: the screens can only read the survey.

Proved, of the numbers that the screens are given:
- A group gets percentages, and the adjustments' points, exactly when at least the minimum number of its interviews answered. It's thin exactly when it has that many and its worth, to a tenth, is less.
- The group that you narrow to has exactly the interviews that meet your conditions. Each is counted once, as an answer, a refusal or a blank.
- The table of groups has a row for every group, and one for those who gave none if there are any. Each row has exactly the interviews that narrowing to it would leave, and none is lost or is in two rows.
- Before any cap, an interview's weight is its village's factor times its age's times its sex's, times one number for the whole survey. The groups of a pool have the same factor.
- With a cap, no interview weighs more than the cap times the average uncapped weight. Each is either held at the cap, or has its uncapped weight times one number for the whole survey. With no cap, the weights are just the raked ones.
- Raking only gives up after 1,000 rounds, or once a factor is above 10¹² or below 10⁻¹².
- Raw and weighted percentages are correctly rounded shares of the answers alone. Every group uses the whole survey's weights, and the figures "without the cap" use the uncapped ones. So that sums are exact, a group's weights are first scaled alike and rounded up to whole units.
- The share of the weight that answered is given exactly when the group has percentages and someone refused or left a blank. It's the correctly rounded share of the answers in the whole group's final weights, in whole units too.
- A group's worth is Kish's figure for those same units, to the nearest tenth. It's never more than the number who answered.
- The points of village, age and sex are the change that each makes to the answer's share, averaged over the six orders, whatever the cap. The cap's are the capped share minus the uncapped one. The shares are worked out in floating point, from the same factors that make up the weights.
- The adjustment that's named has the most points, up or down, even below the minimum. A tie, to a ten-thousandth of a point, goes to the first of village, age, sex and the cap. One is named exactly when somebody answered and some adjustment has at least 0.05 points.
- A village, an age group or a sex is listed as unrepresented exactly when it has people and no interviews, in a pool or not.

When the survey opens, it has every interview of every sheet, with each reply under its own question. **That rule as a whole is only tested.** These parts of it are proved:
- The check of a sheet's headings passes exactly when it has the first sheet's questions and no others. The column that's found for a question has that question's heading.
- Storing a row gives each question one more reply, and keeps the earlier ones. The reply is the blank, refusal or answer in the column chosen for that question.
- Putting the commonest answer first changes nobody's reply.
- The survey has as many interviews as were stored, and each has one reply to each question.

No proof shows that every row of every sheet gets stored, or that the steps are put together rightly. The proofs also take on trust how text is split into rows and cells, when two names match, which headings are questions, which words are refusals, and how the totals and each interview's village, age and sex are read. They stop before the screens are drawn, and none shows that the program never crashes.

Checked on every run:
- That the weights match the population's shares. If they don't, every screen says so. The warning about settling checks the pools and unpooled groups before the cap, and the row about the remedies checks each single group after it. Both checks are proved to pass exactly when each one that has interviews is within a millionth of its share, in floating point, and otherwise to name one that isn't.
  **The checks leave out unrepresented groups, and interviews that gave no group.** So an interview with no sex given can carry most of the weight, leaving both sexes far below their totals, and both checks still pass. The weights screen shows it.
- That the answers of each group that's shown add up to at least a trillion units, however little weight it has, so the rounding is far finer than the figures.

Only tested:
- The values of the factors, that raking stops as soon as it should, and that the warning and the row about the remedies name the one that's furthest off. These are tested by hand-worked cases, and on generated surveys against a separate model, which decides for itself when to stop.
- That the cap keeps the total weight, with the smallest multiplier that does, and the count of capped interviews, in the same ways.
- The figures on the weights screen, and how many people the survey speaks for, in the same ways.
- The counting of the interviews that carry half of an answer, and that an adjustment that's the same for everyone who answered moves nothing and isn't named. These are tested in every subgroup of those surveys, whether or not their weights settle.
- That the adjustments' points add up to the gap between raw and weighted.
- That every interview of every sheet is read, with each reply under its own question, and that the answers have the right order and spelling. This is tested on generated sheets with their own separators and columns, against a plain model, and by cutting up the sample and comparing the screens.
- That a row with nothing but an id and a village changes nothing. This is tested with generated text in those cells, and anywhere in the generated sheets.
- That spacing changes no count or weight. This is tested by comparing the screens of one survey, with generated runs of blanks in every kind of name.
- That two stray quotes can't take in other rows. This is tested with the quotes in every pair of columns, and on generated cells on both sides of the limit.
- That no two rows with the same id and village are both counted. This is tested on pairs of the ways to write each, in one sheet and in two, and on generated files.
- Reading the files, their pools and the cap, and marking an empty combination such as a village's women as unrepresented.
- That the screens ask for the right group, answer and minimum, and draw what they're given. In every subgroup of one survey, and under random keys, each row is checked against its interviews, with rows on both sides of the minimum.
- That the "Unrepresented" line names or counts every unrepresented group, at 80 columns or more.
- That a visit to the weights screen leaves the view as it was, with its selection and scrolling.
- That a long question doesn't push its results or the table of groups off the screen, even with both remedies and every warning, and that a name is cut, or the line of counts is shortened, before a figure is cut.
- The built program, on 200,000 interviews, with and without the remedies, and as three sheets.
