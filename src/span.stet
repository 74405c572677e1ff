// Stretches of time, and the search for room among them.

// Whether a time is between about 7000 BC and AD 11000. Sums of times are clamped far outside that
// range, so the proofs stop there, and an errand that goes beyond it is refused.
pub fn is_on_calendar(time: Moment) -> Bool { -(1 << 48) <= time.ms() <= 1 << 48 }

// It includes its start and not its end, so one span can begin just as another ends.
pub data Span { start: Moment, end: Moment }

pub fn Span.of(start: Moment, length: Duration) -> Span { Span { start, end: start + length } }

pub spec fn Span.is_on_calendar(self) -> Bool {
  is_on_calendar(@start) and @start < @end and is_on_calendar(@end)
}

pub fn Span.overlaps(self, other: Span) -> Bool {
  // Many claims use this, so it's tied to what it means: the two have a moment in common.
  spec later = max(@start, other.start)
  claim if @start < @end and other.start < other.end { result == (later < min(@end, other.end)) }

  @start < other.end and other.start < @end
}

pub fn Span.length(self) -> Duration { @end - @start }

// Its length is negative if the two are apart.
pub fn Span.intersection(self, other: Span) -> Span {
  Span { start: max(@start, other.start), end: min(@end, other.end) }
}

// Returns the gaps between `since` and the last of these spans, which have to be in order of start.
pub fn gaps(since: Moment, spans: [Span]) -> List<Span> {
  var found = List<Span>(), start = since
  for span in spans {
    if start < span.start { found.push(Span { start, end: span.start }) }
    start = max(start, span.end)
  }

  found
}

// The times at which some work could start, including both ends. There are none if last < first.
pub data Starts { first: Moment, last: Moment }

// Which end of a range of starts a search is after.
pub type Side = earliest | latest

// Whether `time` is at least as near to this side as `other` is.
pub spec fn Side.favors(self, time: Moment, other: Moment) -> Bool {
  match self {
    :earliest => time <= other
    :latest => other <= time
  }
}

// Returns the starts at which work of this length lies inside the span.
pub fn Span.starts_for(self, length: Duration) -> Starts {
  Starts { first: @start, last: @end - length }
}

// Whether work of this length is on the calendar, whichever of these starts it takes.
pub spec fn Starts.is_on_calendar(self, length: Duration) -> Bool {
  is_on_calendar(@first) and length > 0s and is_on_calendar(max(@first, @last + length))
}

pub fn Starts.has(self, time: Moment) -> Bool { @first <= time <= @last }

pub spec fn Starts.is_within(self, other: Starts) -> Bool {
  other.first <= @first and @last <= other.last
}

pub fn Starts.at(self, side: Side) -> Moment? {
  if @last < @first { return none }
  match side {
    :earliest => @first
    :latest => @last
  }
}

// Gives up the starts at one side, as far as the first at which the work is clear of `obstacle`.
pub fn Starts.skip(edit self, obstacle: Span, length: Duration, side: Side) {
  match side {
    :earliest => @first = obstacle.end
    :latest => @last = obstacle.start - length
  }
}

// Gives up the starts that lie beyond `start`, at one side.
pub fn Starts.narrow_to(edit self, start: Moment, side: Side) {
  match side {
    :earliest => @first = start
    :latest => @last = start
  }
}

// Returns the earliest or latest start at which work of this length overlaps nothing that's taken.
// `taken` may be in any order, but the search takes only two passes if it's sorted.
pub fn find_gap(taken: [Span], starts: Starts, length: Duration, side: Side) -> Moment? {
  claim if is_on_calendar(starts.first) and result is some(start) {
    starts.has(start) and is_clear(taken, start, length)
  }

  claim every time: Moment {
    if starts.has(time) and is_clear(taken, time, length) {
      result is some(start) and side.favors(start, time)
    }
  }

  match side {
    :earliest => first_gap(taken, starts, length)
    :latest => last_gap(taken, starts, length)
  }
}

pub spec fn is_clear(taken: [Span], start: Moment, length: Duration) -> Bool {
  every span in taken { not span.overlaps(Span { start, end: start + length }) }
}

fn first_gap(taken: [Span], starts: Starts, length: Duration) -> Moment? {
  claim if result is some(start) { starts.has(start) and is_clear(taken, start, length) }

  // No earlier start would do, and the search only gives up if no start would.
  claim every time: Moment {
    if starts.has(time) and is_clear(taken, time, length) {
      result is some(start) and start <= time
    }
  }

  var start = starts.first
  while start <= starts.last {
    tried = start
    for span in taken {
      invariant start >= tried

      if span.overlaps(Span { start, end: start + length }) { start = span.end }
    }

    if start == tried { return start }
  }

  none
}

fn last_gap(taken: [Span], starts: Starts, length: Duration) -> Moment? {
  claim if is_on_calendar(starts.first) and result is some(start) {
    starts.has(start) and is_clear(taken, start, length)
  }

  // No later start would do, and the search only gives up if no start would.
  claim every time: Moment {
    if starts.has(time) and is_clear(taken, time, length) {
      result is some(start) and time <= start
    }
  }

  var start = starts.last
  while start >= starts.first {
    tried = start
    for span in reverse taken {
      if span.overlaps(Span { start, end: start + length }) { start = span.start - length }
    }

    if start == tried { return start }
  }

  none
}
