# Notes

## Open questions about the spec
- **Does "the chosen number of interviews" count refusals?** Here it counts only the interviews that answered the open question. Otherwise 40 interviews with 38 refusals would show a percentage of two people.
- **What happens to the people of an unrepresented group?** Here nobody stands in for them. The weights add up to the population without them, and the totals of the other two variables shrink in proportion, since the file doesn't say how old a missed village is. If several variables have such groups, their overlap is unknown, so the survey is said to speak for "at most" the smallest remainder.
- **What is "the adjustment that moved the answer most"?** A weight is a village factor times an age factor times a sex factor. Here each gets the change that it makes to the chosen answer, averaged over the six orders in which the three can be applied. So the three add up to the gap between raw and weighted.

## Rules that must always hold
1. Narrowing, widening or changing the minimum never changes an interview's weight.
2. I never see a percentage for a group in which fewer people answered than my minimum.
3. A population group with no interviews is named as unrepresented, and a group that has one never is.
4. Every interview in a view is counted once, as an answer, a refusal or a blank, and only answers go into percentages.
5. The weighted interviews match my population totals, or the screen tells me that they don't.
6. A view is never said to be worth more interviews than it has.
7. The adjustment that's named is the one that moved the answer most.
