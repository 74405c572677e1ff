// What the rota says about who is coming on duty. A shift is expected until its person has been on
// duty during it, or is late enough to be a no-show.
import ./board { Board }
import ./event { RotaShift }

// Someone who comes on duty this long before a shift has come for that shift.
const early_arrival = 1h

// How long after a shift's start its person is waited for.
const grace = 10m

// Returns the end of the shift that someone who comes on duty now has come for.
pub fn end_of_shift(board: Board, staff: Str, now: Moment) -> Moment? {
  board.listed_shifts()
    .filter(shift => shift.staff == staff and shift.from - early_arrival <= now < shift.until)
    .map(shift => shift.until)
    .max()
}

// Whether the shift isn't over, and its person has neither turned up nor been reported.
fn is_open(board: Board, shift: RotaShift, now: Moment) -> Bool {
  has_turned_up = board.last_seen(shift.staff, now) is some(time) and shift.from <= time
  now < shift.until and not has_turned_up and not board.no_shows.has(shift)
}

// A shift that's overdue isn't, even if the worker is stopped and has yet to say so.
fn is_expected(board: Board, shift: RotaShift, now: Moment) -> Bool {
  now < shift.from + grace and is_open(board, shift, now)
}

// Returns the shifts that are due to be reported as no-shows, in the rota's order.
pub fn overdue(board: Board, now: Moment) -> List<RotaShift> {
  board.listed_shifts().filter(shift => {
    shift.from + grace <= now < shift.until and is_open(board, shift, now)
  })
}

// Returns when a shift will next fall through, if nobody comes or goes.
pub fn next_loss(board: Board, now: Moment) -> Moment? {
  var next: Moment? = none
  for shift in board.listed_shifts() {
    if next is some(time) and time <= shift.from or not is_expected(board, shift, now) { continue }
    due = shift.from + grace
    if is_open(board, shift, due) { next = min(next else due, due) }
  }

  next
}
