// What the rota says about who is coming on duty. A shift is expected until its person has been on
// duty during it, or is late enough to be a no-show.
import ./board { Board }
import ./event { Shift }
import ./span { Span }

// Someone who comes on duty this long before a shift has come for that shift.
const early_arrival = 1h

// How long after a shift's start its person is waited for.
const grace = 10m

// Returns the end of the shift that someone who comes on duty now has come for.
pub fn end_of_shift(board: Board, staff: Str, now: Moment) -> Moment? {
  board.listed_shifts()
    .filter(shift => shift.staff == staff and shift.from - early_arrival <= now < shift.until)
    .map(shift => shift.until)
    .max()
}

// Whether the shift isn't over, and its person has neither turned up nor been reported.
fn is_open(board: Board, shift: Shift, now: Moment) -> Bool {
  has_turned_up = board.last_seen(shift.staff, now) is some(time) and shift.from <= time
  now < shift.until and not has_turned_up and not board.no_shows.has(shift)
}

// A shift that's overdue isn't, even if the worker is stopped and has yet to say so.
fn is_expected(board: Board, shift: Shift, now: Moment) -> Bool {
  now < shift.from + grace and is_open(board, shift, now)
}

// Returns the shifts that are due to be reported as no-shows, in the rota's order.
pub fn overdue(board: Board, now: Moment) -> List<Shift> {
  board.listed_shifts().filter(shift => {
    shift.from + grace <= now < shift.until and is_open(board, shift, now)
  })
}

// Returns each person's expected shifts in order of time, as far ahead as any errand is due.
pub fn expected(board: Board, now: Moment) -> Map<Text, List<Span>> {
  horizon = board.tickets.map((_, ticket) => ticket.errand.by).max() else now
  var found = Map<Text, List<Span>>()
  for shift in board.listed_shifts() {
    if shift.from < horizon and is_expected(board, shift, now) {
      found.get_or_insert(shift.staff, []).push(Span { start: shift.from, end: shift.until })
    }
  }

  for _, edit shifts in found { shifts.sort_by(shift => shift.start) }
  found
}

// Returns the part of an expected shift that work may be left for. No visit then is due to be
// offered until its person has either come or been reported, so someone else can have full notice.
pub fn counted_part(shift: Span, notice: Duration) -> Span {
  Span { ..shift, start: shift.start + grace + notice }
}

// Returns when some of a shift will next fall through, if nobody comes or goes.
pub fn next_loss(board: Board, now: Moment) -> Moment? {
  var next: Moment? = none
  for shift in board.listed_shifts() {
    if next is some(time) and time <= shift.from or not is_expected(board, shift, now) { continue }
    due = falls_through_at(board, shift) else continue
    next = min(next else due, due)
  }

  next
}

fn falls_through_at(board: Board, shift: Shift) -> Moment? {
  // Once they've turned up, only their duty is counted on.
  if board.duties.get(shift.staff)?.until is some(end) and shift.from < end < shift.until {
    return shift.from
  }

  if is_open(board, shift, shift.from + grace) { shift.from + grace } else { none }
}
