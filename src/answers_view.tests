// What an open question says about the group in view, from its line of counts down.
import ./analyst { screen_after }
import ./key_codes { down, enter, left, right }
import ./samples {
  health_post, pooled_sample, river, river_rows, river_totals, sample, sample_rows_with,
  sample_totals, small_survey, small_totals, survey_of, two_heavy, unsettled,
}

test "an open question shows raw and weighted results, and what they rest on" {
  expect screen_after(river(), enter)[3..12] == [
    "Safe water?",
    "Everyone",
    "24 interviews: 22 answered (97.5% of the weight), 1 refused, 1 blank",
    "Worth 6.6 equally weighted interviews.",
    "Answer Count Raw Weighted",
    "› Yes 17 77.3% █████████▎ 39.7% ████▊",
    "No 5 22.7% ██▋ 60.3% ███████▏",
    "Village moved “Yes” most: -37.5 points (age 0.0, sex 0.0)",
    "Half of that answer's weight is in 2 of its 17 interviews.",
  ]
}

test "the sample's longest trip to a health post rests on three interviews" {
  survey = sample()
  expect screen_after(survey, "{down}{enter}{left}", minimum: 20)[3..13] == [
    "How long to the nearest health post?",
    "Everyone",
    "296 interviews: 294 answered (99.7% of the weight), 2 refused, 0 blank",
    "Worth 68.4 equally weighted interviews.",
    "Answer Count Raw Weighted",
    "Under an hour 201 68.4% ████████▏ 36.3% ████▎",
    "Up to a day 80 27.2% ███▎ 35.6% ████▎",
    "› More than a day 13 4.4% ▌ 28.1% ███▎",
    "Village moved “More than a day” most: +24.5 points (age +1.2, sex -2.1)",
    "Half of that answer's weight is in 3 of its 13 interviews.",
  ]
}

test "a long answer is cut on the line about adjustments, however wide the screen is" {
  survey = small_survey(["Only when the river is high"])
  screen = screen_after(survey, enter, minimum: 1, columns: each(80, 120))
  expect screen.has("No adjustment moved “Only when the riv…”.")
  expect screen.has("“Only when the river is high” by village")
}

test "with nothing but a refusal and a blank, there's no table of answers" {
  screen = screen_after(small_survey(["refused", ""]), enter, minimum: 1)
  expect screen[4] == "2 interviews: 0 answered, 1 refused, 1 blank"
  expect screen[6].starts_with("─") and screen[7] == "Replies by village"
}

// The line of counts

test "a question that nobody answered can be opened" {
  survey = survey_of(river_totals, "village,age,sex,Q\nPorto,30,male,refused")
  expect screen_after(survey, "{enter}{right}").has("1 interview: 0 answered, 1 refused, 0 blank")
}

test "a question that whole villages skipped says how much of the weight answered" {
  rows = sample_rows_with(reply => {
    if reply.village is "Igarapé Preto" | "Alto Jauari" { "" } else { reply.text }
  })

  survey = survey_of(sample_totals, rows)
  screen = screen_after(survey, health_post, minimum: 20)
  expect screen[5] == "296 interviews: 283 answered (69.1% of the weight), 2 refused, 11 blank"
  expect screen[6] == "Worth 132.1 equally weighted interviews."
  expect screen[10].starts_with("› More than a day") and screen[10].contains(" 4.4% ")
  expect screen_after(survey, "{health_post}s{enter}", minimum: 20)[4..6]
    == ["female", "199 interviews: 189 answered (60.9% of the weight), 2 refused, 8 blank"]
  expect screen_after(survey_of(sample_totals, rows, "5"), health_post)[6]
    == "296 interviews: 283 answered (81.4% of the weight), 2 refused, 11 blank"
}

test "the weight that answered isn't given below the minimum, or if everyone answered" {
  mining = "{down.repeat(4)}{enter}"
  expect screen_after(sample(), mining, minimum: 20)[5]
    == "296 interviews: 225 answered (76.3% of the weight), 69 refused, 2 blank"

  santa_luzia = "{mining}{down.repeat(3)}{enter}"
  expect screen_after(sample(), santa_luzia, minimum: each(16, 20))[4..6]
    == ["Santa Luzia", "21 interviews: 15 answered, 6 refused, 0 blank"]
  expect screen_after(sample(), santa_luzia, minimum: 15)[5]
    == "21 interviews: 15 answered (77.1% of the weight), 6 refused, 0 blank"
  expect screen_after(sample(), "{health_post}{down}{enter}", minimum: 20)[4..6]
    == ["São Francisco", "78 interviews: 78 answered, 0 refused, 0 blank"]
}

test "the weight that answered can round to 100.0% though someone refused" {
  (count, line) = each(
    (2000, "2,001 interviews: 2,000 answered (100.0% of the weight), 1 refused, 0 blank"),
    (1998, "1,999 interviews: 1,998 answered (99.9% of the weight), 1 refused, 0 blank"),
  )
  survey = small_survey(List<Str>.filled(count, "Yes") + ["refused"])
  expect screen_after(survey, enter, minimum: 1)[4] == line
}

test "the line of counts gives up words, and not figures, where it wouldn't fit" {
  set_time_limit(120s)
  rows = "Porto Novo,18+,female,Yes\n".repeat(100_000)
    + "Porto Novo,18+,female,refused\nPorto Novo,18+,female,\n".repeat(50_000)
  survey = survey_of(small_totals, "village,age,sex,Q\n{rows}")
  expect screen_after(survey, enter, minimum: 1)[4]
    == "200,000 asked: 100,000 answered (50.0% of weight), 50,000 refused, 50,000 blank"
  expect screen_after(survey, enter, minimum: 1, columns: 88)[4]
    == "200,000 interviews: 100,000 answered (50.0% of the weight), 50,000 refused, 50,000 blank"
}

test "the line of counts keeps every figure on its row, up to tens of millions of interviews" {
  sizes = [1, 100, 1000, 10_000, 100_000, 1_000_000, 9_999_999]
  counts = Counts { answered: each(sizes), refused: each(sizes), blank: each(sizes), worth: 10 }
  share = each(0, 691, 1000)
  line = counts_line(counts, share, 80)
  expect line.size <= 80
  expect line.split_in(ascii_set(" (")).filter(word => word.bytes.any(byte => byte.is_digit())) == [
    counts.interviews().with_commas(),
    counts.answered.with_commas(),
    percent(share),
    counts.refused.with_commas(),
    counts.blank.with_commas(),
  ]
}

test "the shortest line of counts still says what each figure is" {
  counts = Counts { answered: 300_000, refused: 200_000, blank: 100_000, worth: 10 }
  expect counts_line(counts, 500, 80)
    == "600,000 asked: 300,000 ans. (50.0% wt.), 200,000 ref., 100,000 blank"
}

// The worth, and the minimum

test "a result that's worth less than the minimum is called thin" {
  expect screen_after(river(), "{enter}++")
    .has("Worth 6.6 equally weighted interviews. Thin: that's less than your minimum.")
}

test "below the minimum there are counts, but no percentages, bars or points" {
  screen = screen_after(river(), enter + "+".repeat(18))
  expect screen[6..11] == [
    "Worth 6.6 equally weighted interviews. No percentages under 23 answers.",
    "Answer Count Raw Weighted",
    "› Yes 17 – –",
    "No 5 – –",
    "Village moved “Yes” most.",
  ]
}

test "an unrepresented village can be opened, and says so" {
  expect screen_after(river(), "{enter}{down}{down}{enter}")
    .has("Unrepresented: nobody in this group was interviewed.")
  expect screen_after(river(), "{enter}{down}{down}{down}{enter}")
    .has("The population totals have nobody in this group.")
}

// Groups with almost no weight

test "a subgroup with almost no weight has the same figures as one that's weighted alike" {
  (keys, name) = each(("{enter}{enter}{enter}", "Porto › 18-34"), ("{enter}{down}{enter}", "Lago"))
  screen = screen_after(unsettled(1), keys, minimum: 1)
  expect screen[1].starts_with("Weights didn't settle")
  expect screen[4..11] == [
    name,
    "2 interviews: 2 answered, 0 refused, 0 blank",
    "Worth 1.7 equally weighted interviews.",
    "Answer Count Raw Weighted",
    "› Yes 1 50.0% ██████ 29.1% ███▍",
    "No 1 50.0% ██████ 70.9% ████████▌",
    "Sex moved “Yes” most: -20.9 points (village 0.0, age 0.0)",
  ]
}

test "a subgroup with almost no weight can be thin" {
  screen = screen_after(unsettled(10), "{enter}{enter}{enter}", minimum: 20)
  expect screen[1].starts_with("Weights didn't settle")
  expect screen[5..9] == [
    "20 interviews: 20 answered, 0 refused, 0 blank",
    "Worth 17.0 equally weighted interviews. Thin: that's less than your minimum.",
    "Answer Count Raw Weighted",
    "› Yes 10 50.0% ██████ 29.1% ███▍",
  ]
}

test "a subgroup with almost no weight keeps its worth below the minimum" {
  screen = screen_after(unsettled(1), "{enter}{enter}{enter}", minimum: 3)
  expect screen[1].starts_with("Weights didn't settle")
  expect screen[6..11] == [
    "Worth 1.7 equally weighted interviews. No percentages under 3 answers.",
    "Answer Count Raw Weighted",
    "› Yes 1 – –",
    "No 1 – –",
    "Sex moved “Yes” most.",
  ]
}

// The interviews that carry half of an answer

test "an answer that one person gave is said to rest on them" {
  expect screen_after(river(), "-{enter}{down}{enter}")
    .has("That answer rests on a single interview.")
}

// Each of the ten men has 7.09% of the answer's weight, so seven of them fall just short.
test "an answer with almost no weight still rests on its heaviest interviews" {
  expect screen_after(unsettled(10), "{enter}n{right}")
    .has("Half of that answer's weight is in 8 of its 20 interviews.")
}

// With a cap of 5, Far's interview has a third of the weight, as do the seven of Near's that agree.
test "an interview with exactly half of an answer's weight is enough" {
  totals = small_totals.replace("Porto Novo,1000", "Far,900\nvillage,Near,100")
  rows = "village,age,sex,Q\nFar,18+,female,Yes\n"
    + "Near,18+,female,Yes\n".repeat(7)
    + "Near,18+,female,No\n".repeat(7)
  (cap, count) = each(("5", 1), ("4.9", 2))
  expect screen_after(survey_of(totals, rows, cap), enter, minimum: 1)
    .has("Half of that answer's weight is in {count} of its 8 interviews.")
}

// Pools and the cap

test "a pool steadies the sample's result" {
  survey = pooled_sample()
  screen = screen_after(survey, health_post, minimum: 20)
  expect screen[7] == "Worth 95.6 equally weighted interviews."
  expect screen[11..13] == [
    "› More than a day 13 4.4% ▌ 17.2% ██",
    "Village moved “More than a day” most: +13.2 points (age +0.9, sex -1.3)",
  ]
}

test "the cap is a fourth adjustment, and the answer's name gives way to its points" {
  screen = screen_after(sample("5"), health_post, minimum: 20)
  expect screen[7] == "Worth 130.0 equally weighted interviews."
  expect screen[11..14] == [
    "› More than a day 13 4.4% ▌ 17.2% ██",
    "Village moved “More than a …” most: +24.5 points (age +1.2, sex -2.1, cap -10.9)",
    "Half of that answer's weight is in 6 of its 13 interviews.",
  ]
  expect screen_after(sample("5"), health_post, columns: 82)[12]
    == "Village moved “More than a day” most: +24.5 points (age +1.2, sex -2.1, cap -10.9)"
  expect screen_after(sample("100"), health_post)[12]
    == "Village moved “More than a day” most: +24.5 points (age +1.2, sex -2.1, cap 0.0)"
}

test "the cap can be the adjustment that's named" {
  fishing = "{down}{down}{enter}{right}s"
  expect screen_after(sample("5"), fishing, minimum: 20)
    .any(line => line.starts_with("female") and line.ends_with("66.4 19.4% 18.6% cap"))
  screen = screen_after(sample("5"), "{fishing}{enter}", minimum: 20)
  expect screen.has("Worth 66.4 equally weighted interviews.")
  expect screen.has("Cap moved “Yes” most: -5.2 points (village +3.9, age +0.5, sex 0.0)")
}

test "a cap that undoes the village adjustment loses the tie" {
  expect screen_after(two_heavy("1"), "{enter}{right}")
    .has("Village moved “Yes” most: +40.0 points (age 0.0, sex 0.0, cap -40.0)")
}

test "with a cap, a question also has its figures without it" {
  expect screen_after(sample("5"), health_post)[14] == "Without the cap: 28.1%, worth 68.4."
  expect screen_after(sample(), health_post).all(line => not line.contains("cap"))

  screen = screen_after(two_heavy("3.2"), "{enter}{right}", minimum: 1)
  expect screen[6] == "Worth 4.5 equally weighted interviews."
  expect screen[9..13] == [
    "› Yes 1 10.0% █▏ 32.0% ███▊",
    "Village moved “Yes” most: +40.0 points (age 0.0, sex 0.0, cap -18.0)",
    "That answer rests on a single interview.",
    "Without the cap: 50.0%, worth 2.9.",
  ]
}

test "the figures without the cap are still pooled" {
  screen = screen_after(pooled_sample("5"), health_post)
  expect screen[7] == "Worth 125.3 equally weighted interviews."
  expect screen[11].contains(" 16.4% ") and screen[12].ends_with("(age +0.9, sex -1.3, cap -0.8)")
  expect screen[14] == "Without the cap: 17.2%, worth 95.6."
}

test "below the minimum, only the worth is given without the cap" {
  screen = screen_after(sample("5"), "{health_post}{down.repeat(4)}{enter}", minimum: 20)
  expect screen[5] == "Igarapé Preto" and screen[7].starts_with("Worth 7.0 ")
  expect screen.has("Without the cap: worth 5.5.")
  expect screen.all(line => not line.contains("%") and not line.contains("points"))
}

test "there's nothing to give without the cap if nobody answered" {
  keys =
    each("{enter}n{down}{enter}", "{enter}{down}{down}{enter}", "{enter}{down}{down}{down}{enter}")
  expect screen_after(survey_of(river_totals, river_rows(), "2"), keys)
    .all(line => not line.contains("Without"))
}
