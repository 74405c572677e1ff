// When each person is free, and the search for a time that suits everyone on a visit.
import ./board { Board, Ticket }
import ./quiet
import ./rota
import ./span { Side, Span, Starts, is_on_calendar }
import ./ward { Respect, Ward }

// Someone who is on duty or expected. `away` and `busy` are kept in order, which makes searches
// fast.
pub data Diary {
  name: Text,
  skills: List<Text>,
  until: Moment?,
  away: List<Span> = [],  // the gaps before their expected shifts
  busy: List<Span> = [],
}

// Counts on a later shift too. If it overlaps their duty, the gap ends before it starts, and so
// only rules out a stay that would need some of each.
fn Diary.add_shift(edit self, shift: Span) {
  end = @until else return
  if shift.end <= max(end, shift.start) { return }
  @away.push(Span { start: end, end: shift.start })
  @until = shift.end
}

// Whether they're there for this long in the window. Most people on a long rota aren't, and leaving
// them out keeps the plan quick.
pub fn Diary.is_there(self, window: Span, length: Duration) -> Bool {
  part = Span { ..window, end: min(window.end, @until else window.end) }
  span.find_gap(@away, part.starts_for(length), length, :earliest) is not none
}

// A person is a position in `diaries`.
pub type Roster { pub readonly diaries: List<Diary> }

// How long one person stays in the room.
pub data Stay { person: Size, length: Duration }

// Whether everyone who is on duty is here, with their skills, for all of that duty and no more.
pub spec fn Roster.has_everyone(self, ward: Ward, board: Board) -> Bool {
  every person in ward.staff {
    if board.duties.get(person.name) is some(duty) {
      any diary in @diaries {
        diary.name == person.name
          and diary.skills == person.skills
          and diary.until == duty.until
          and diary.away.is_empty()
      }
    }
  }
}

// Whether the two have the same people, whatever is booked for them.
pub spec fn Roster.has_staff_of(self, other: Roster) -> Bool {
  @diaries.size == other.diaries.size and every person, diary in other.diaries {
    @diaries[person].name == diary.name
      and @diaries[person].skills == diary.skills
      and @diaries[person].until == diary.until
      and @diaries[person].away == diary.away
  }
}

// Returns the staff who are on duty, with nothing booked yet.
pub fn Roster.on_duty(ward: Ward, board: Board) -> Roster {
  claim result.has_everyone(ward, board)
  claim every diary in result.diaries { diary.busy.is_empty() }

  var diaries = List<Diary>()
  for person in ward.staff {
    duty = board.duties.get(person.name) else continue
    diaries.push(Diary { name: person.name, skills: person.skills, until: duty.until })
  }

  Roster { diaries }
}

// The same for routine work, which can also be left for expected shifts.
pub fn Roster.with_expected(ward: Ward, board: Board, now: Moment) -> Roster {
  expected = rota.expected(board, now)
  var diaries = List<Diary>()
  for person in ward.staff {
    duty = board.duties.get(person.name)
    until: Moment? = if duty is some(present) { present.until } else { now }
    var diary = Diary { name: person.name, skills: person.skills, until }
    if expected.get(person.name) is some(shifts) {
      for shift in shifts { diary.add_shift(rota.counted_part(shift, ward.notice)) }
    }

    if duty is not none or not diary.away.is_empty() { diaries.push(diary) }
  }

  Roster { diaries }
}

pub fn Roster.counts_on_shifts(self) -> Bool { @diaries.any(diary => not diary.away.is_empty()) }

pub fn Roster.find(self, name: Str) -> Size? { @diaries.find_where(diary => diary.name == name) }

// Returns the people who have an errand's skill, and haven't just passed on it.
pub fn Roster.candidates(self, ticket: Ticket, now: Moment) -> List<Size> {
  claim every person, diary in @diaries {
    result.has(person)
      == (diary.skills.has(ticket.errand.skill) and ticket.may_ask(diary.name, now))
  }

  var people = List<Size>()
  for person, diary in @diaries {
    if diary.skills.has(ticket.errand.skill) and ticket.may_ask(diary.name, now) {
      people.push(person)
    }
  }

  people
}

pub fn Roster.book(edit self, start: Moment, stays: [Stay]) {
  claim @has_staff_of(old self)
  claim every person, diary in @diaries {
    every taken in diary.busy {
      (old @diaries)[person].busy.has(taken) or any stay in stays {
        stay.person == person and taken == Span.of(start, stay.length)
      }
    }
  }

  for stay in stays {
    edit busy = @diaries[stay.person].busy
    at = busy.partition_point(taken => taken.start < start)
    busy.insert(at, Span { start, end: start + stay.length })
  }
}

pub fn Roster.release(edit self, start: Moment, stays: [Stay]) {
  for stay in stays {
    edit busy = @diaries[stay.person].busy
    at = busy.find(Span { start, end: start + stay.length }) else panic("the stay was booked")
    _ = busy.remove(at)
  }
}

// Takes out this booking, if the person has it.
pub fn Roster.free(edit self, name: Str, booking: Span) {
  claim @has_staff_of(old self)
  claim every person, diary in @diaries {
    every taken in diary.busy {
      (old @diaries)[person].busy.has(taken) and (diary.name != name or taken != booking)
    }
  }

  for edit diary in @diaries {
    if diary.name == name { diary.busy.retain(taken => taken != booking) }
  }
}

pub fn longest(stays: [Stay]) -> Duration {
  claim every stay in stays { stay.length <= result }
  claim result == 0s or stays.any(stay => stay.length == result)

  var length = 0s
  for stay in stays { length = max(length, stay.length) }
  length
}

// Whether everyone's duty or last shift lasts for their stay, if they go in at this time.
pub spec fn Roster.are_on_duty(self, stays: [Stay], start: Moment) -> Bool {
  every stay in stays {
    @diaries.get(stay.person) is some(diary)
      and if diary.until is some(until) { start <= until - stay.length } else { true }
  }
}

// And whether they're there for all of it, with nothing else booked.
pub spec fn Roster.are_free(self, stays: [Stay], start: Moment) -> Bool {
  every stay in stays {
    @diaries.get(stay.person) is some(diary)
      and span.is_clear(diary.away, start, stay.length)
      and span.is_clear(diary.busy, start, stay.length)
  }
}

// Returns the earliest or latest of `starts` at which everyone is on duty and free for their stay,
// and the visit keeps out of the quiet periods that it has to respect.
pub fn Roster.find_start(
  self,
  ward: Ward,
  room: Str,
  respect: Respect,
  stays: [Stay],
  starts: Starts,
  side: Side,
) -> Moment? {
  spec length = longest(stays)
  claim if starts.is_on_calendar(length) and result is some(start) {
    starts.has(start)
      and @are_on_duty(stays, start)
      and @are_free(stays, start)
      and ward.keeps_quiet(room, respect, Span.of(start, length))
  }

  // No start is better, unless it's more than three days from where the search began.
  claim every time: Moment {
    if starts.is_on_calendar(length)
        and starts.has(time)
        and quiet.is_searched(starts, side, time)
        and @are_on_duty(stays, time)
        and @are_free(stays, time)
        and ward.keeps_quiet(room, respect, Span.of(time, length)) {
      result is some(start) and side.favors(start, time)
    }
  }

  // Each constraint in turn pushes the start along, until none of them has to.
  var left = @within_shifts(stays, starts)
  spec on_duty = left
  loop {
    invariant if starts.is_on_calendar(length) {
      left.is_within(on_duty) and left.is_on_calendar(length)
    }

    invariant every time: Moment {
      if starts.is_on_calendar(length)
          and on_duty.has(time)
          and @are_free(stays, time)
          and ward.keeps_quiet(room, respect, Span.of(time, length)) {
        left.has(time)
      }
    }

    tried = try ward.find_start(room, respect, left, longest(stays), side)
    left.narrow_to(tried, side)
    left = try @past_bookings(stays, left, side)
    if left.at(side) == tried { return tried }
  }
}

fn Roster.within_shifts(self, stays: [Stay], starts: Starts) -> Starts {
  claim result.first == starts.first and result.last <= starts.last
  claim every time: Moment {
    result.has(time) == (starts.has(time) and @are_on_duty(stays, time))
  }

  var left = starts
  for stay in stays {
    if @diaries[stay.person].until is some(until) {
      left.last = min(left.last, until - stay.length)
    }
  }

  left
}

// Moves one side of `starts` to each person's first gap in turn. If it stays put, they're all free.
fn Roster.past_bookings(self, stays: [Stay], starts: Starts, side: Side) -> Starts? {
  spec is_usable =
    is_on_calendar(starts.first) and starts.first <= starts.last and is_on_calendar(starts.last)
  claim if is_usable and result is some(left) { left.is_within(starts) and left.first <= left.last }
  claim if is_usable
      and result is some(left)
      and left.at(side) is some(start)
      and starts.at(side) == start {
    @are_free(stays, start)
  }

  claim every time: Moment {
    if starts.has(time) and @are_free(stays, time) { result is some(left) and left.has(time) }
  }

  var left = starts
  for stay in stays {
    invariant every time: Moment {
      if starts.has(time) and @are_free(stays, time) { left.has(time) }
    }

    diary = @diaries[stay.person]
    left.narrow_to(try span.find_gap(diary.away, left, stay.length, side), side)
    left.narrow_to(try span.find_gap(diary.busy, left, stay.length, side), side)
  }

  left
}
