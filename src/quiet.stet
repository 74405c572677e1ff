// Quiet periods, which come round each day by the ward's wall clock.
import json { Json }
import time { TimeOfDay }
import zone { Zone }
import ./span { Side, Span, Starts }

const day = 24h

// Each day has the same quiet periods, apart from a day when the clocks change. So work that fits
// nowhere in this much time fits nowhere at all, and a search of a long window can stop.
const search_limit = 72h

// It runs past midnight if `until` is before `from`.
pub data Period { from: TimeOfDay, until: TimeOfDay }
  where from != until, "a quiet period can't end at the time that it starts"

pub Period is Json

fn time_since(earlier: TimeOfDay, clock: Duration) -> Duration {
  left_over = (clock - earlier.ms_since_midnight() * 1ms) % day
  if left_over < 0s { left_over + day } else { left_over }
}

// Whether the span is between about 7000 BC and AD 11000. The program only reads four-digit years.
spec fn is_on_calendar(span: Span) -> Bool {
  -(1 << 48) <= span.start.ms() and span.start < span.end and span.end.ms() <= 1 << 48
}

// Whether a clock that's `offset` ahead of UTC shows a time within the period, at this moment.
spec fn Period.holds(self, moment: Moment, offset: Duration) -> Bool {
  shown = ((moment - Moment.epoch()).micros() + offset.micros()).floor_mod(86_400_000_000)
  from = @from.ms_since_midnight() * 1000
  until = @until.ms_since_midnight() * 1000
  if from < until { from <= shown < until } else { shown >= from or shown < until }
}

// Returns the first of this period's daily turns that overlaps `work`, on a clock that's `offset`
// ahead of UTC.
fn Period.first_clash(self, work: Span, offset: Duration) -> Span? {
  // Work that's found to be clear is outside the period from its first moment to its last.
  claim if result is none and is_on_calendar(work) and -day * 8 <= offset <= day * 8 {
    every moment: Moment {
      if work.start <= moment < work.end { not @holds(moment, offset) }
    }
  }

  // And work that's turned away really would be in the period.
  claim if result is some(turn) and is_on_calendar(work) and -day * 8 <= offset <= day * 8 {
    turn.overlaps(work) and @holds(max(turn.start, work.start), offset)
  }

  length = time_since(@from, @until.ms_since_midnight() * 1ms)
  elapsed = time_since(@from, work.start - Moment.epoch() + offset)
  start = if elapsed < length { work.start - elapsed } else { work.start - elapsed + day }
  if start < work.end { Span { start, end: start + length } } else { none }
}

// Returns a stretch of quiet that overlaps `work`, if there is one.
pub fn find_clash(periods: [Period], clock: Zone, work: Span) -> Span? {
  if periods.is_empty() { return none }

  // Take the work in parts, within each of which the clocks don't change.
  var start = work.start
  while start < work.end {
    change = clock.next_change(start)
    part = Span { start, end: min(work.end, change else work.end) }
    offset = clock.offset_at(start).seconds * 1s
    for period in periods {
      clash = period.first_clash(part, offset) else continue

      // On the far side of a change, the period may not be where this offset puts it.
      return Span {
        start: max(clash.start, clock.previous_change(part.end) else clash.start),
        end: min(clash.end, change else clash.end),
      }
    }

    start = part.end
  }

  none
}

// Returns the earliest or latest start at which work of this length is clear of all the periods.
pub fn find_start(
  periods: [Period],
  clock: Zone,
  starts: Starts,
  length: Duration,
  side: Side,
) -> Moment? {
  origin = try starts.at(side)
  var left = starts
  loop {
    start = try left.at(side)
    if max(start - origin, origin - start) > search_limit { return none }
    clash = find_clash(periods, clock, Span { start, end: start + length }) else return start
    left.skip(clash, length, side)
  }
}
