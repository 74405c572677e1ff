// Quiet periods, which come round each day by the ward's wall clock.
import json { Json }
import time { TimeOfDay }
import zone { Zone }
import ./span { Side, Span, Starts }

const day = 24h

// Each day has the same quiet periods, apart from a day when the clocks change. So work that fits
// nowhere in this much time fits nowhere at all, and a search of a long window can stop.
const search_limit = 72h

// It runs past midnight if `until` is before `from`.
pub data Period { from: TimeOfDay, until: TimeOfDay }
  where from != until, "a quiet period can't end at the time that it starts"

pub Period is Json

fn time_since(earlier: TimeOfDay, clock: Duration) -> Duration {
  left_over = (clock - earlier.ms_since_midnight() * 1ms) % day
  if left_over < 0s { left_over + day } else { left_over }
}

// Whether a clock that's `offset` ahead of UTC shows a time within the period, at this moment.
spec fn Period.holds(self, moment: Moment, offset: Duration) -> Bool {
  shown = ((moment - Moment.epoch()).micros() + offset.micros()).floor_mod(86_400_000_000)
  from = @from.ms_since_midnight() * 1000
  until = @until.ms_since_midnight() * 1000
  if from < until { from <= shown < until } else { shown >= from or shown < until }
}

// Whether the wall clock shows a time within any of the periods, at this moment.
pub spec fn is_quiet(periods: [Period], clock: Zone, moment: Moment) -> Bool {
  any period in periods { period.holds(moment, clock.offset_at(moment).seconds * 1s) }
}

// Whether the work is outside all the periods, from its first moment to its last.
pub spec fn keeps_out(periods: [Period], clock: Zone, work: Span) -> Bool {
  every moment: Moment {
    if work.start <= moment < work.end { not is_quiet(periods, clock, moment) }
  }
}

// Returns the first of this period's daily turns that overlaps `work`, on a clock that's `offset`
// ahead of UTC.
fn Period.first_clash(self, work: Span, offset: Duration) -> Span? {
  // Work that's found to be clear is outside the period from its first moment to its last.
  claim if result is none and work.is_on_calendar() and -day * 8 <= offset <= day * 8 {
    every moment: Moment {
      if work.start <= moment < work.end { not @holds(moment, offset) }
    }
  }

  // And work that's turned away really would be in the period, as would all of what's returned.
  claim if result is some(turn) and work.is_on_calendar() and -day * 8 <= offset <= day * 8 {
    turn.start < turn.end and turn.overlaps(work) and every moment: Moment {
      if turn.start <= moment < turn.end { @holds(moment, offset) }
    }
  }

  length = time_since(@from, @until.ms_since_midnight() * 1ms)
  elapsed = time_since(@from, work.start - Moment.epoch() + offset)
  start = if elapsed < length { work.start - elapsed } else { work.start - elapsed + day }
  if start < work.end { Span { start, end: start + length } } else { none }
}

// Returns a stretch of quiet that overlaps `work`, if there is one.
pub fn find_clash(periods: [Period], clock: Zone, work: Span) -> Span? {
  claim if result is none and work.is_on_calendar() { keeps_out(periods, clock, work) }
  claim if result is some(clash) and work.is_on_calendar() {
    clash.start < clash.end and clash.overlaps(work) and every moment: Moment {
      if clash.start <= moment < clash.end { is_quiet(periods, clock, moment) }
    }
  }

  if periods.is_empty() { return none }

  // Take the work in parts, within each of which the clocks don't change.
  var start = work.start
  while start < work.end {
    invariant work.start <= start
    invariant if work.is_on_calendar() { keeps_out(periods, clock, Span { ..work, end: start }) }

    change = clock.next_change(start)
    part = Span { start, end: min(work.end, change else work.end) }
    offset = clock.offset_at(start).seconds * 1s
    for period in periods {
      clash = period.first_clash(part, offset) else continue

      // On the far side of a change, the period may not be where this offset puts it.
      return Span {
        start: steady_since(clock, clash.start, start),
        end: min(clash.end, change else clash.end),
      }
    }

    start = part.end
  }

  none
}

// Returns the last change of the clocks from `earliest` up to `time`, or else `earliest`.
fn steady_since(clock: Zone, earliest: Moment, time: Moment) -> Moment {
  claim earliest <= result <= max(earliest, time)
  claim every moment: Moment {
    if result <= moment <= time {
      clock.offset_at(moment).seconds == clock.offset_at(time).seconds
    }
  }

  var since = earliest
  while clock.next_change(since) is some(change) and change <= time { since = change }
  since
}

// Whether a search from this side goes on for long enough to reach `time`.
pub spec fn is_searched(starts: Starts, side: Side, time: Moment) -> Bool {
  match side {
    :earliest => time - starts.first <= 72h
    :latest => starts.last - time <= 72h
  }
}

// Returns the earliest or latest start at which work of this length is clear of all the periods.
pub fn find_start(
  periods: [Period],
  clock: Zone,
  starts: Starts,
  length: Duration,
  side: Side,
) -> Moment? {
  claim if result is some(start) and starts.is_on_calendar(length) {
    starts.has(start) and keeps_out(periods, clock, Span.of(start, length))
  }

  // No start is better, and it only gives up if there's none within three days of where it began.
  claim every time: Moment {
    if starts.is_on_calendar(length)
        and starts.has(time)
        and keeps_out(periods, clock, Span.of(time, length)) {
      if result is some(start) {
        side.favors(start, time)
      } else {
        not is_searched(starts, side, time)
      }
    }
  }

  origin = try starts.at(side)
  var left = starts
  loop {
    invariant if starts.is_on_calendar(length) {
      starts.first <= left.first and left.last <= starts.last
    }

    invariant every time: Moment {
      if starts.is_on_calendar(length)
          and starts.has(time)
          and keeps_out(periods, clock, Span.of(time, length)) {
        left.has(time)
      }
    }

    start = try left.at(side)
    if max(start - origin, origin - start) > search_limit { return none }
    clash = find_clash(periods, clock, Span.of(start, length)) else return start
    left.skip(clash, length, side)
  }
}
