# Reviews

## 2027-01-09, after `--also`
**I found no bug.**

### What I tried
All of it was on the built program, in a terminal of 80 by 24.
- 600 random surveys, each cut into three sheets with their own separators and columns, with pools, caps, refusals and groups not given. 110 of them didn't settle. In the subgroups that random keys reached, the percentages, worth, points, named adjustment and "half of the weight" all matched a model that I wrote separately.
- Odd files: a byte-order mark, CRLF, decomposed accents, line breaks and escape codes in cells, other encodings, stray quotes, short rows, an empty file, the same sheet twice, the totals given as a sheet, a link and a named pipe.
- Keys typed all at once and one by one, a mouse click, a window shrunk to one cell and back, long names and questions under every warning, and Ctrl-C.
- Size: 200,000 interviews with a different answer each, 20,000 villages, 2,000 questions, and 200,000 interviews that never settle. The slowest load took under 3 s, and the slowest key 0.3 s.

### For the owner to decide
The program keeps to README.md and NOTES.md in each of these, but they could mislead. The worst is first.

1. **A question that whole villages skipped looks steadier, with no warning.** In the sample, blank the health post replies of Igarapé Preto and Alto Jauari (11 interviews, 2,380 people). "More than a day" falls from 28.1% to 4.4%, the worth rises from 68.4 to 132.1, and the top line still says "at most 7,780" people. The only signs are "11 blank" and two zeros in the table. A boat whose sheet has an empty column would do this. Should a question say how much of the weight didn't answer it?
2. **A row with only an id and a village hides an unrepresented village.** Add `297,Foz do Tapiri,,,,,,,` to the sample, as on a sheet that was filled in before a trip that never happened. The "Unrepresented" line goes, and the top line says "297 interviews for 8,200 people", though nobody there answered anything. Should such a row count as an interview?
3. **An interview that gave no group can take most of the weight, and the weights still count as settled.** Take totals of Porto 900, Lago 100, and 500 of each sex, with 50 women from Porto, 50 men from Lago, and one person from Porto whose sex is blank. That one stands for 800 people, and each sex is weighted to 100. Their answer is 1.0% raw and 80.0% weighted. It's marked thin, but nothing says that the totals were missed. Should there be a warning?
4. **Some repeats are counted twice without a word.** With the sample's `id` heading changed to `number`, giving it again by `--also` makes 592 interviews, doubles the worth to 136.8, and takes "thin" off two villages. A repeat also passes if one of the two sheets has no ids, or if a spreadsheet turned `007` into `7`. Should a sheet that's just the same as an earlier one be refused?
5. **Two boats that both number from 1 in one village are refused.** This is the open question in NOTES.md. The message is clear, and nothing is miscounted.
6. **A refusal code applies to every column.** `--refusal 88` also takes the age from an 88-year-old, and makes a refusal of a true answer of 88.
7. **Counts are shown below the minimum.** In the sample, narrowing to Alto Jauari shows how its 4 people answered, and narrowing further shows one person's replies. Is that acceptable wherever the screen may be seen?
8. **A line break inside a cell is drawn as `?`,** as in `Yes?but rarely`, except in an open question's wording. It also has to be the same kind of break to match. If one sheet has LF there and another CRLF, the answer is listed twice, and for a heading the later sheet is refused. Should a line break count as a space?
