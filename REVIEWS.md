# Reviews

## 2027-01-09, after `--also`
**I found no bug.**

### What I tried
All of it was on the built program, in a terminal of 80 by 24.
- 600 random surveys, each cut into three sheets with their own separators and columns, with pools, caps, refusals and groups not given. 110 of them didn't settle. In the subgroups that random keys reached, the percentages, worth, points, named adjustment and "half of the weight" all matched a model that I wrote separately.
- Odd files: a byte-order mark, CRLF, decomposed accents, line breaks and escape codes in cells, other encodings, stray quotes, short rows, an empty file, the same sheet twice, the totals given as a sheet, a link and a named pipe.
- Keys typed all at once and one by one, a mouse click, a window shrunk to one cell and back, long names and questions under every warning, and Ctrl-C.
- Size: 200,000 interviews with a different answer each, 20,000 villages, 2,000 questions, and 200,000 interviews that never settle. The slowest load took under 3 s, and the slowest key 0.3 s.

### For the owner to decide
The program keeps to README.md and NOTES.md in each of these, but they could mislead. The worst is first.

1. **A question that whole villages skipped looks steadier, with no warning.** In the sample, blank the health post replies of Igarapé Preto and Alto Jauari (11 interviews, 2,380 people). "More than a day" falls from 28.1% to 4.4%, the worth rises from 68.4 to 132.1, and the top line still says "at most 7,780" people. The only signs are "11 blank" and two zeros in the table. A boat whose sheet has an empty column would do this. Should a question say how much of the weight didn't answer it?
2. **A row with only an id and a village hides an unrepresented village.** Add `297,Foz do Tapiri,,,,,,,` to the sample, as on a sheet that was filled in before a trip that never happened. The "Unrepresented" line goes, and the top line says "297 interviews for 8,200 people", though nobody there answered anything. Should such a row count as an interview?
3. **An interview that gave no group can take most of the weight, and the weights still count as settled.** Take totals of Porto 900, Lago 100, and 500 of each sex, with 50 women from Porto, 50 men from Lago, and one person from Porto whose sex is blank. That one stands for 800 people, and each sex is weighted to 100. Their answer is 1.0% raw and 80.0% weighted. It's marked thin, but nothing says that the totals were missed. Should there be a warning?
4. **Some repeats are counted twice without a word.** With the sample's `id` heading changed to `number`, giving it again by `--also` makes 592 interviews, doubles the worth to 136.8, and takes "thin" off two villages. A repeat also passes if one of the two sheets has no ids, or if a spreadsheet turned `007` into `7`. Should a sheet that's just the same as an earlier one be refused?
5. **Two boats that both number from 1 in one village are refused.** This is the open question in NOTES.md. The message is clear, and nothing is miscounted.
6. **A refusal code applies to every column.** `--refusal 88` also takes the age from an 88-year-old, and makes a refusal of a true answer of 88.
7. **Counts are shown below the minimum.** In the sample, narrowing to Alto Jauari shows how its 4 people answered, and narrowing further shows one person's replies. Is that acceptable wherever the screen may be seen?
8. **A line break inside a cell is drawn as `?`,** as in `Yes?but rarely`, except in an open question's wording. It also has to be the same kind of break to match. If one sheet has LF there and another CRLF, the answer is listed twice, and for a heading the later sheet is refused. Should a line break count as a space?

## 2027-01-09, a second look
**I found no bug.** One sentence of NOTES.md says too much, as point 10 shows.

### What I tried
All of it was on the built program, and I left the arithmetic to the first review's model.
- 16,000 random keys, clicks, turns of the wheel and changes of window size, on a survey in which every table scrolls, with and without a cap. An open question's counts always matched the file, its lines agreed on the chosen answer, and no figure was cut. In the half with no mouse, the selected rows were always in view.
- Ctrl-Z with a resize before `fg`, a closed terminal, SIGHUP, SIGINT, SIGQUIT, `NO_COLOR`, a paste, Esc twice at once, and a sheet that was emptied while open.
- Twenty odd command lines, such as `--refusal -99`, `--cap 5.` and the largest minimum.
- Files as other programs save them (`sep=;`, a title row, an index column, CR alone, ages such as `52.0`), files cut short, and a line number after a cell of several lines.
- What the figures mean when the totals can't be met, and when a boat leaves out a variable.
- 200,000 interviews with 500 pools, a cap and 100 age groups. It loaded in under 3 s, and a key took 0.14 s.

### For the owner to decide
These go on from the eight above. The worst is first.

9. **Two stray quotes in one column swallow the rows between them, with no warning.** Save the sample with tabs and no quoting, and put a ditto mark (`"`) as the health post reply of ids 10 and 140. It opens with 166 interviews, not 296, and one garbled answer. By CSV's rules those lines are one cell, and a spreadsheet that quotes its cells wouldn't write this. Should a cell that holds what look like whole rows be refused?
10. **When the weights don't settle, the points mostly show two factors running off against each other.** Take 50 women from Porto who say Yes and 50 men from Lago who say No, with 500 people in each village, and 900 women to 100 men. The interviews already match the villages, yet the line is "Sex moved “Yes” most: +70.0 points (village -30.0, age 0.0)". With Porto 900, Lago 100 and 500 of each sex, raw and weighted are both 50.0%, and village is said to have moved it +50.0. The warning about settling is shown, and rule 8 asks for these figures. But NOTES.md also says that if two variables divide the interviews in just the same way, "the first gets the whole effect", and here that held only when the totals agreed. Should points be shown at all for such weights? If so, that sentence needs "when the weights settle".
11. **A slip of spacing splits an answer.** In the sample, type Igarapé Preto's five replies of "More than a day" with two spaces before "day". The answer falls from 28.1% to 14.5%, and its twin gets 13.6%. One boat's habit would do this, and a twin that's sixth or later in the list is out of sight. Should runs of spaces match?
12. **A village's own answers can all be out of sight.** The table of answers has five rows however tall the window is, in the whole survey's order. Add a question to the sample that each village answers with its own name, and narrow to Alto Jauari. It says "4 answered" above five counts of 0, with only a scroll bar to show that there's more. Should the table grow with the window, or count the answers that it hides?
13. **"Nobody in this group was interviewed" can be untrue.** Blank the sex of Santa Luzia's 21 interviews, as a boat might. Its women and its men are then both "unrepresented", as NOTES.md says, and narrowing to its women gives that sentence. Should it mention those who gave no sex?
14. **Two slips in a file pass without a word.** A column of the totals that's headed `pools` is ignored, so nothing is pooled. A sheet that's cut off in its last cell opens, with what's left of that reply. Should an unknown column in the totals be refused?
