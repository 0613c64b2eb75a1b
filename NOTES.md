# Notes

## Rules that must always hold
1. The survey has one set of weights, each a village factor times an age factor times a sex factor, and then capped if I asked for that. Narrowing, widening and changing the minimum never change them. Every worth, weighted percentage and adjustment's points follow from them, whether or not they settled.
2. The weights match each group's share in my population totals, or every screen tells me that they don't. That holds for the final weights, and for each group of a pool.
3. No interview weighs more than the cap allows, the total weight is unchanged, and those under the cap keep their ratios to each other.
4. I never see a percentage for a group in which fewer people answered than my minimum. When the group in view has percentages, I can see how much of its weight answered, unless everyone did.
5. Every interview in a view is counted once, as an answer, a refusal or a blank, and only answers go into percentages.
6. A view is never said to be worth more interviews than it has.
7. The adjustment that's named is the one that moved the answer most. One that's the same for everyone who answered in a group moves its answers by 0.0 points, and is never named.
8. A population group with no interviews is reported as unrepresented, even in a pool, and a group that has one never is. Every screen names it in full or counts it, on the "Unrepresented" line.
9. When the survey opens, it has every interview of every sheet, with each reply under its own question. Two rows with the same id and village are never both counted, in one sheet or two.
10. A row with nothing but an id and a village changes nothing on any screen. Doubling a space, or changing the kind of line break, never changes a count or a weight.

## Other rules
These are the ones that neither SPEC.md nor README.md gives.

### Reading the files
- Headings, ids, refusal codes and pools' names match as other names do. Any of Unicode's white space is a space, and a run of it is shown as one, except that an open question's wording keeps its line breaks.
- The commonest answer of all the sheets is listed first. The one that was read first wins a tie, and gives the spelling.
- A population is plain digits, up to ten billion, so `1.200` is refused. A cap is plain digits too, so `2.50`, `2,5` and `1e1` are refused.
- Pool names are separate for each variable, and have nothing to do with groups' names. A pool is spelled as in its first row, and is counted even if it has one group or no interviews.
- The interviews are refused if one names a group that isn't in the totals or has a population of 0. They're also refused, under the first sheet's name, if all the sheets together have no interviews or never give some variable.
- A group's exact name wins over a refusal code. Any other age above 120 that isn't a refusal code is refused, even if a group's range includes it, and the message suggests `--refusal`. An age that fits several groups is refused with all their names.
- Sheets are read in the order given. The first problem is reported, with its sheet's name and that sheet's own line, and the program exits with 1.
- The first sheet gives the questions their order and wording. A later one is refused with the first question that it lacks, or else the first that it adds, even if either has no interviews. Any sheet may be without interviews or ids, and no screen says which sheet an interview came from.
- The first row that repeats an id in its village is reported as a repeat, whatever its other cells say, with its id, the earlier row's line, and that row's sheet if it's another. Rows that gave no village count as one village. An id that looks like a refusal code is still an id.
- A skipped row is never a repeat, and its village needn't be in the totals, but it needs a cell for each column. A row with anything in another cell, even a refusal, is an interview.
- A sheet of interviews is refused for stray quotes if a cell below its headings, even in a skipped row, has a line break and at least as many of the sheet's separators as stand between its headings. That's reported before anything else about the row's cells, even their number. The population totals aren't checked for it.

### Weighting
- Raking stops when every pool and unpooled group that has interviews is within a millionth of its share. It gives up after 1,000 rounds, or once a factor is above 10¹² or below 10⁻¹². The warning then names the pool or group that's furthest off before any cap, or either one in a near tie.
- Nobody stands in for the people of an unrepresented group. They're left out of the survey's total and of their pool's, and the other two variables' totals shrink in proportion. If several variables have such groups, their overlap is unknown, so the survey speaks for "at most" the smallest remainder.
- An interview whose village, age or sex is refused or blank is kept, isn't adjusted for that variable, and is listed under "not given", on the weights screen too. That variable's groups are then weighted to fewer people than they have, in the right shares.
- A cap is applied whether or not the weights settled. All weights are multiplied by the smallest number that keeps their total, once those that pass the cap are held at it. One that comes within a billionth of the cap is counted as capped.

### Explaining an answer
- An adjustment's points are the change that its factor makes to the chosen answer, averaged over the six orders of the three. A cap is a fourth adjustment, whose points are the capped percentage minus the uncapped one, and it leaves the other three as they were.
- No adjustment is named if all have under 0.05 points. A tie, to a ten-thousandth of a point, goes to the first of village, age, sex and the cap. The weights are only about that precise, so a later one is now and then named beside equal points. If two variables divide the interviews in just the same way, the first gets the whole effect when the weights settle.
- The line about half of an answer's weight gives the fewest interviews that reach half. It's enough to fall short by a billionth of that half.
- The share of the weight that answered goes by the capped weights, and is rounded to the nearest tenth, so it can be 100.0% though someone didn't answer.
- Below the minimum, the worth and the name of the adjustment that moved the answer most are still shown. The line "Without the cap" then has just the worth, and it's left out if nobody answered.

### The screens
- A group with a population of 0 isn't unrepresented. A combination with no interviews is, unless one of its groups has a population of 0. One that includes "not given" just has "no interviews".
- If the unrepresented groups' names don't all fit on one row, they're counted by village, age and sex.
- The row about the remedies counts the pools and the capped interviews. The group that it names is a single one, pooled or not, that's off by more than a millionth.
- Pooled groups are still listed, counted and narrowed to one by one. Narrowing to a second village, age or sex replaces the first.
- If the screen is too short for a long question, its wording is cut off with `…`, so that its results and two rows of the table of groups stay in view.
- On a row that has a name and figures, the name is cut first. With a pool or a cap that goes for the warning that the weights didn't settle too, which otherwise wraps. On the line about adjustments, an answer has at most 18 columns.
- Where the line of counts wouldn't fit with its share of the weight, “interviews” becomes “asked” and “the” is dropped. If that's not enough, it has “ans.”, “wt.” and “ref.”.
- Under its table, the weights screen gives the selected group's whole name, and its pool's. A change to the minimum there is kept on returning, and nothing else that's pressed there changes the view that was left.
