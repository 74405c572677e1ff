// Finds the routine errands that the rota leaves nobody for, however the work is planned.
import ./board { Board }
import ./errand { Errand }
import ./span { Span }
import ./ward { Ward }

// Whether it's a routine errand that's due while the rota lasts, and that nobody could do within
// their present duty or one of the `expected` shifts.
pub fn is_lacking(
  ward: Ward,
  board: Board,
  expected: Map<Text, List<Span>>,
  errand: Errand,
  now: Moment,
) -> Bool {
  listed = board.rota else return false
  if errand.urgent or errand.by > listed.until { return false }
  window = errand.window_from(ward.earliest_start(now))
  for person in ward.staff {
    if not person.skills.has(errand.skill) { continue }
    if board.shifts.get(person.name) is some(duty) and has_room(ward, errand, Span {
      ..window,
      end: min(window.end, duty.until else window.end),
    }) {
      return false
    }

    shifts = expected.get(person.name) else continue
    if shifts.any(shift => has_room(ward, errand, window.intersection(shift))) { return false }
  }

  true
}

fn has_room(ward: Ward, errand: Errand, time: Span) -> Bool {
  starts = time.starts_for(errand.length())
  ward.find_start(errand.room, errand.noise.respect(), starts, errand.length(), :earliest)
    is not none
}
