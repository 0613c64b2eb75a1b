# Notes

## Open questions about the spec
None.

## Rules that must always hold
1. Narrowing, widening or changing the minimum never changes an interview's weight.
2. I never see a percentage for a group in which fewer people answered than my minimum.
3. A population group with no interviews is reported as unrepresented, even in a pool, and a group that has one never is.
4. Every interview in a view is counted once, as an answer, a refusal or a blank, and only answers go into percentages.
5. The weighted interviews match each group's share in my population totals, or every screen tells me that they don't. That holds for the final weights, and for each group of a pool.
6. A view is never said to be worth more interviews than it has.
7. The adjustment that's named is the one that moved the answer most.
8. In any subgroup, the worth, the weighted percentages and the points follow from the survey's one set of weights, each a village factor times an age factor times a sex factor, and then capped if I asked for that. That holds whether or not the weights settled.
9. An adjustment that's the same for everyone who answered in a group moves its answers by 0.0 points, and is never the one named.
10. Two rows with the same id and village are never both counted, whether they're in one sheet or two.
11. Every unrepresented group is either named in full or counted on the "Unrepresented" line, on every screen.
12. No interview weighs more than the cap allows, the total weight is unchanged, and those under the cap keep their ratios to each other.
13. With no pool and no cap, every figure is that of plain raking.
14. When the survey opens, it has every interview of every sheet, with each reply under its own question.
15. A row with nothing but an id and a village changes nothing on any screen.
16. Whenever the group in view has percentages, I can see how much of its weight answered, unless everyone did.
17. Doubling a space, or changing the kind of line break, never changes a count or a weight.

## Other rules
- The minimum counts only the interviews that answered the open question, and not refusals or blanks.
- Nobody stands in for the people of an unrepresented group. The weights add up to the population without them, and the totals of the other two variables shrink in proportion. If several variables have such groups, their overlap is unknown, so the survey is said to speak for "at most" the smallest remainder.
- An adjustment's points are the change that its factor makes to the chosen answer, averaged over the six orders in which the three can be applied. A cap is a fourth adjustment, whose points are the capped percentage minus the uncapped one, and it leaves the other three as they were. So the adjustments add up to the gap between raw and weighted.
- Raking stops when every pool and unpooled group that has interviews is within a millionth of its share. It gives up after 1,000 rounds, or once a factor is above 10¹² or below 10⁻¹². Results are then still shown, under a warning that names the pool or group that's furthest off before any cap, or either one in a near tie.
- The groups of a pool share a factor, and together match their summed population, without the people of any that's unrepresented. They're still listed, counted and narrowed to one by one.
- Pool names match as other names do, are separate for each variable, and have nothing to do with groups' names. A pool is spelled as in its first row, and is counted even if it has one group or no interviews.
- A cap is applied after raking, settled or not, and nothing is raked again. All weights are multiplied by the smallest number that keeps their total, once those that pass the cap are held at it. An interview that comes within a billionth of the cap is counted as capped.
- A cap is written as plain digits, with at most one after a point. So `2.50`, `2,5` and `1e1` are refused.
- With a pool or a cap, a row on every screen counts the pools and the capped interviews, and names the single group whose final weight is furthest off, if any is off by more than a millionth.
- With a cap, an open question also gives its chosen answer's percentage and its worth without the cap. Below the minimum that's just the worth, and if nobody answered there's no such line.
- An interview whose village, age or sex is refused or blank is kept, isn't adjusted for that variable, and is listed under "not given", on the weights screen too. It still stands for some people, so that variable's groups are weighted to fewer than they have, in the right shares. There's no warning when such interviews carry much of the weight. A group's exact name wins over a refusal code.
- The interviews are refused if one names a group that isn't in the totals or has a population of 0, or if none gives some variable. The program then prints the file, any line and the reason, and exits with 1.
- Sheets are read in the order given, and the first problem is reported, with its sheet's name and that sheet's own line. That there are no interviews, or that none gives some variable, is judged on all the sheets together, and names the first.
- A later sheet is refused unless it has the same questions as the first, even if either has no interviews. The message names the first question that it lacks, or else the first that it adds. The `id` column isn't a question, so only some sheets need have it.
- The first row that repeats an id in its village is reported as a repeat, whatever its other cells say, with its id and the earlier row's line, and that row's sheet if it's another. An id that looks like a refusal code is still an id.
- A row with nothing but an id, a village or both is never a repeat, and its village needn't be in the totals. Like any row, it needs a cell for each column. One with anything in another cell, even a refusal, is an interview.
- A quote that seems to take in other rows is reported before anything else about its row's cells, even that there are too many or too few. The population totals aren't checked for it.
- A refusal code applies to ages too. A number above 120 is never an age in years, even if a group's range includes it. Its message gives the line and the age, and suggests `--refusal`.
- An age in years that fits more than one group is refused, and the message names them all.
- A population is plain digits, up to ten billion. `1.200` is refused as ambiguous.
- A group with a population of 0 isn't unrepresented. A combination with no interviews is, unless one of its groups has a population of 0, since the totals can't show that it's empty. One that includes "not given" isn't a group of the population, so it just has "no interviews".
- Below the minimum, counts, the worth and the name of the adjustment that moved the answer most are still shown. So the minimum doesn't protect anyone's privacy.
- The line about half of an answer's weight gives the fewest interviews that reach half. It's enough to fall short by a billionth of that half.
- A near tie names just one adjustment. If two moved an answer equally, to a ten-thousandth of a point, it's the first of village, age, sex and the cap. The weights are only about that precise, so a later one is now and then named beside equal points. If two variables divide the interviews in just the same way, the first gets the whole effect when the weights settle.
- Names, headings and answers match whatever their case and spacing, but accents count. Any of Unicode's white space is a space. Answers are listed with the commonest in all the sheets first. The one that was read first wins a tie, and gives the spelling.
- If the screen is too short for a long question, the question's wording is cut off with `…`, so that its results and two rows of the table of groups stay in view.
- On a row that has a name and figures, the name is cut first, as an answer's is on the line about adjustments. With a pool or a cap that goes for the warning that the weights didn't settle too, which otherwise wraps.
- The share of the weight that answered is rounded to the nearest tenth, so it can be 100.0% though someone didn't answer. Where its line wouldn't fit on one row, “interviews” becomes “asked” and “the” is dropped, and if that's not enough, it has “ans.”, “wt.” and “ref.”.
- The weights screen marks pooled groups. Under its table it gives the selected group's whole name, and its pool's.
- A change to the minimum on the weights screen is kept on returning. Nothing else that's pressed there changes the view that was left.
- Narrowing to a second village, age or sex replaces the first.
