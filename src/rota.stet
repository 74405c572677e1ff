// What the rota says about who is coming on duty.
import ./board { Board }

// Someone who comes on duty this long before a shift has come for that shift.
const early_arrival = 1h

// Returns the end of the shift that someone who comes on duty now has come for.
pub fn end_of_shift(board: Board, staff: Str, now: Moment) -> Moment? {
  board.listed_shifts()
    .filter(shift => shift.staff == staff and shift.from - early_arrival <= now < shift.until)
    .map(shift => shift.until)
    .max()
}
