type Hour = Int where 0 <= it <= 23
type Hours = Int where 0 <= it <= 60

fn moment(text: Str) -> Moment { time.parse(text) else panic("that's a time") }

fn period(from: Int, until: Int) -> Period {
  Period {
    from: TimeOfDay.of(from, 0, 0) else panic("that's an hour"),
    until: TimeOfDay.of(until, 0, 0) else panic("that's an hour"),
  }
}

fn berlin() -> Zone {
  zone.parse_posix("CET-1CEST,M3.5.0,M10.5.0/3") else panic("that's a rule")
}

test "a search agrees with reading the wall clock, even as the clocks change" (
  hours: List<(Hour, Hour)>,
  is_spring: Bool,
  first: Hours,
  count: Hours,
  extra: Hour,
) {
  quiet = hours.first_items(3).filter(((from, until)) => from != until)
  origin = moment(if is_spring { "2027-03-26T12:00:00Z" } else { "2027-10-29T12:00:00Z" })
  length = extra % 6 + 1
  clock = berlin()
  var free = List<Moment>()
  for start in first..=first + count {
    var is_free = true
    for step in start..start + length {
      hour = clock.to_local(origin + step * 1h).time.hour
      for (from, until) in quiet {
        if from <= hour < until or until < from <= hour or hour < until < from { is_free = false }
      }
    }

    if is_free { free.push(origin + start * 1h) }
  }

  periods = quiet.map(((from, until)) => period(from, until))
  starts = Starts { first: origin + first * 1h, last: origin + (first + count) * 1h }
  expect find_start(periods, clock, starts, length * 1h, :earliest) == free.min()
  expect find_start(periods, clock, starts, length * 1h, :latest) == free.max()
}

test "the night is an hour shorter when the clocks go forward" {
  starts = Starts {
    first: moment("2027-03-27T22:00:00+01:00"),
    last: moment("2027-03-29T00:00:00Z"),
  }

  expect find_start([period(22, 6)], berlin(), starts, 5m, :earliest) == starts.first + 7h
}

test "a window of thousands of years with no room in it isn't searched to its end" {
  starts = Starts { first: moment("2027-01-01T00:00:00Z"), last: moment("9999-01-01T00:00:00Z") }
  always_quiet = [period(0, 12), period(12, 0)]
  expect find_start(always_quiet, berlin(), starts, 5m, each(Side.all)) is none
}

test "work that only fits as the clocks go back is found, if that's within three days" {
  starts = Starts { first: moment("2027-10-28T00:00:00Z"), last: moment("2027-12-01T00:00:00Z") }
  nap = [period(13, 15)]
  expect find_start(nap, berlin(), starts, 23h, :earliest) == moment("2027-10-30T15:00:00+02:00")
  expect find_start(nap, berlin(), starts, 23h, :latest) is none
}
