# Who the Survey Speaks For

A full-screen terminal program that weights a survey of river communities by village, age and sex, and shows when a confident percentage rests on a handful of interviews.

```
How long to the nearest health post?
Everyone
296 interviews: 294 answered, 2 refused, 0 blank
Worth 68.4 equally weighted interviews.
  Answer                      Count      Raw              Weighted
  Under an hour                 201    68.4% ████████▏       36.3% ████▎
  Up to a day                    80    27.2% ███▎            35.6% ████▎
› More than a day                13     4.4% ▌               28.1% ███▎
Village moved “More than a day” most: +24.5 points (age +1.2, sex -2.1)
Half of that answer's weight is in 3 of its 13 interviews.
```

## Running it

    stet build
    tmp/main sample/interviews.csv sample/population.csv

The sample is made up. For the view above, press ↓, Enter and ←. The screens need 80 columns and 24 rows.

`--minimum 30` hides percentages for groups with fewer than 30 answers. The default is 20. `--refusal 99` adds a reply that means a refusal, and can be repeated.

| Key | What it does |
|-|-|
| ↑ ↓ | Selects a question or a group |
| Enter | Opens the question, or narrows to the group |
| Esc, Backspace | Undoes the last narrowing, or closes the question |
| v a s | Lists the groups by village, age or sex |
| ← → | Chooses the answer that's explained and compared across groups |
| n p | Goes to the next or the previous question, in the same subgroup |
| + - | Changes the minimum |
| w | From the list of questions, shows each group's population, interviews and weight |
| q | Quits |

**Worth** is Kish's effective sample size: the number of equally weighted interviews that would be as precise, going by the weights alone. It doesn't allow for neighbors answering alike. A result is **thin** if it has the minimum number of answers but is worth fewer.

## The files
Both are CSV in UTF-8, with commas, semicolons or tabs.

The interviews have a row each. Every column but `village`, `age`, `sex` and an optional `id` is a question. An age is a group's name, or a number of years if the groups are named like `18-34` and `60+`. `refused`, `recusa` and `recusou` are refusals, and an empty cell is a blank.

    village,age,sex,Is your drinking water treated?
    Porto Novo,41,female,Yes
    Santa Luzia,18-34,male,refused

The population has a row for each group, including those that nobody reached. Each variable's groups have to add up to the same total.

    variable,group,population
    village,Porto Novo,2100
    village,Santa Luzia,900
    age,18-34,1400
    age,35+,1600
    sex,female,1400
    sex,male,1600

## How it's checked
The compiler enforces that no key changes a weight: the screens can only read the survey.

Proved, of the numbers that the screens are given:
- A group gets percentages, and the sizes of the adjustments, exactly when at least the minimum number of its interviews answered.
- The group that you narrow to has exactly the interviews that meet your conditions. Each is counted once, as an answer, a refusal or a blank.
- Raw and weighted percentages are the correctly rounded shares of the answers alone, with the weights that the whole survey was given. To be added up, a group's weights are all multiplied by one number, and each is rounded up to a whole unit.
- A village, an age group or a sex is listed as unrepresented exactly when it has people and no interviews.
- A group is never worth more interviews than answered in it.
- Of the three adjustments' measured effects, the one that's named is the largest. None is named exactly when all are under 0.05 points.

Only tested:
- The weights, the value of the worth, the measuring of each adjustment's effect and the counting of the interviews that carry half of an answer. These are tested by hand-worked cases, and against a separate model in every subgroup of generated surveys, whether or not their weights settle.
- That an adjustment that's the same for everyone who answered moves nothing and isn't named, in the same subgroups.
- Reading the files, sorting interviews into the rows of the table of groups, and marking an empty combination such as a village's women as unrepresented.
- What the screens draw, including under random keys, and the built program on 200,000 interviews.

Checked on every run:
- That the weights match the population's shares. If they don't, as with just the two interviews above, every screen says so.
- That the answers of each group that's shown add up to at least a trillion units, however little weight it has, so the rounding is far finer than the figures.
