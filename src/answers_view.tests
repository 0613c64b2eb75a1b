test "the line of counts keeps every figure on its row, up to tens of millions of interviews" {
  sizes = [1, 100, 1000, 10_000, 100_000, 1_000_000, 9_999_999]
  counts = Counts { answered: each(sizes), refused: each(sizes), blank: each(sizes), worth: 10 }
  share = each(0, 691, 1000)
  line = counts_line(counts, share, 80)
  expect line.size <= 80
  expect line.split_in(ascii_set(" (")).filter(word => word.bytes.any(byte => byte.is_digit())) == [
    counts.interviews().with_commas(),
    counts.answered.with_commas(),
    percent(share),
    counts.refused.with_commas(),
    counts.blank.with_commas(),
  ]
}

test "the shortest line of counts still says what each figure is" {
  counts = Counts { answered: 300_000, refused: 200_000, blank: 100_000, worth: 10 }
  expect counts_line(counts, 500, 80)
    == "600,000 asked: 300,000 ans. (50.0% wt.), 200,000 ref., 100,000 blank"
}
