type Small = Int where 0 <= it <= 30

fn minute(number: Int) -> Moment { Moment.epoch() + number * 1m }

test "the longest quiet stretch is the longest run of minutes without a visit" (
  visits: List<(Small, Small)>,
) {
  spans =
    visits.map(((start, size)) => Span { start: minute(start), end: minute(start + size % 4 + 1) })
  var run = 0, longest = 0
  for number in 5..31 {
    run = if spans.any(each => each.start <= minute(number) < each.end) { 0 } else { run + 1 }
    longest = max(longest, run)
  }

  found = longest_quiet(spans, Span { start: minute(5), end: minute(31) })
  expect (found?.length() else 0s) == longest * 1m
}
