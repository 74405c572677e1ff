type Small = Int where 0 <= it <= 20

fn minute(number: Int) -> Moment { Moment.epoch() + number * 1m }

test "a gap is the first or last free start that trying each one finds" (
  busy: List<(Small, Small)>,
  first: Small,
  last: Small,
  extra: Small,
) {
  length = extra % 4 + 1
  spans = busy.map(((start, size)) => (start, start + size % 3 + 1))
  var free = List<Moment>()
  for start in first..=last {
    if spans.all(((from, to)) => to <= start or start + length <= from) { free.push(minute(start)) }
  }

  taken = spans.map(((from, to)) => Span { start: minute(from), end: minute(to) })
  starts = Starts { first: minute(first), last: minute(last) }
  expect find_gap(taken, starts, length * 1m, :earliest) == free.min()
  expect find_gap(taken, starts, length * 1m, :latest) == free.max()
}
