// When each person is free, and the search for a time that suits everyone on a visit.
import ./board { Board, Ticket }
import ./span { Side, Span, Starts }
import ./ward { Respect, Ward }

// Someone on duty. `busy` is kept in order, which makes searches fast.
pub data Diary { name: Text, skills: List<Text>, until: Moment?, busy: List<Span> = [] }

// A person is a position in `diaries`.
pub type Roster { pub readonly diaries: List<Diary> }

// How long one person stays in the room.
pub data Stay { person: Size, length: Duration }

// Returns the staff who are on duty, with nothing booked yet.
pub fn Roster.on_duty(ward: Ward, board: Board) -> Roster {
  var diaries = List<Diary>()
  for person in ward.staff {
    shift = board.shifts.get(person.name) else continue
    diaries.push(Diary { name: person.name, skills: person.skills, until: shift.until })
  }

  Roster { diaries }
}

pub fn Roster.find(self, name: Str) -> Size? { @diaries.find_where(diary => diary.name == name) }

// Returns the people who have an errand's skill, and haven't just passed on it.
pub fn Roster.candidates(self, ticket: Ticket, now: Moment) -> List<Size> {
  var people = List<Size>()
  for person, diary in @diaries {
    if diary.skills.has(ticket.errand.skill) and ticket.may_ask(diary.name, now) {
      people.push(person)
    }
  }

  people
}

pub fn Roster.book(edit self, start: Moment, stays: [Stay]) {
  for stay in stays {
    edit busy = @diaries[stay.person].busy
    at = busy.partition_point(taken => taken.start < start)
    busy.insert(at, Span { start, end: start + stay.length })
  }
}

pub fn Roster.release(edit self, start: Moment, stays: [Stay]) {
  for stay in stays {
    edit busy = @diaries[stay.person].busy
    at = busy.find(Span { start, end: start + stay.length }) else panic("the stay was booked")
    _ = busy.remove(at)
  }
}

pub fn longest(stays: [Stay]) -> Duration {
  var length = 0s
  for stay in stays { length = max(length, stay.length) }
  length
}

// Returns the earliest or latest of `starts` at which everyone is on duty and free for their stay,
// and the visit keeps out of the quiet periods that it has to respect.
pub fn Roster.find_start(
  self,
  ward: Ward,
  room: Str,
  respect: Respect,
  stays: [Stay],
  starts: Starts,
  side: Side,
) -> Moment? {
  var left = starts
  for stay in stays {
    if @diaries[stay.person].until is some(until) {
      left.last = min(left.last, until - stay.length)
    }
  }

  // Each constraint in turn pushes the start along, until none of them has to.
  loop {
    tried = try ward.find_start(room, respect, left, longest(stays), side)
    left.narrow_to(tried, side)
    for stay in stays {
      left.narrow_to(try span.find_gap(@diaries[stay.person].busy, left, stay.length, side), side)
    }

    if left.at(side) == tried { return tried }
  }
}
