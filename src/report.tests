import ./fixtures { at, linen, small_ward }
import ./story { morning }

type Small = Int where 0 <= it <= 30

fn minute(number: Int) -> Moment { Moment.epoch() + number * 1m }

test "the longest quiet stretch is the longest run of minutes without a visit" (
  visits: List<(Small, Small)>,
) {
  spans =
    visits.map(((start, size)) => Span { start: minute(start), end: minute(start + size % 4 + 1) })
  var run = 0, longest = 0
  for number in 5..31 {
    run = if spans.any(each => each.start <= minute(number) < each.end) { 0 } else { run + 1 }
    longest = max(longest, run)
  }

  found = longest_quiet(spans, Span { start: minute(5), end: minute(31) })
  expect (found?.length() else 0s) == longest * 1m
}

test "a visit that's left open by a stopped worker only counts if it was accepted" {
  accepts_all = each(false, true)
  day = morning(["ann"], [linen("a", "3", "08:00", "08:20")], accepts_all)
  var tally = Tally.new(small_ward(), none, none)
  for entry in day.entries { tally.add(entry) }
  row = tally.format(small_ward(), at("08:17")).lines()[5].words().list()[..4].join(" ")
  expect row == if accepts_all { "3 0 0 1" } else { "3 0 0 0" }
}
