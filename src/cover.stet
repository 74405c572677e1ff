// Finds the routine errands that the rota leaves nobody for, however the work is planned.
import ./alerts
import ./board { Board }
import ./errand { Errand }
import ./span { Span }
import ./ward { Person, Ward }

// Whether the person could start the errand at this time, if they had no other work.
spec fn could_start(
  ward: Ward,
  board: Board,
  expected: Map<Text, List<Span>>,
  errand: Errand,
  person: Person,
  time: Moment,
) -> Bool {
  end = time + errand.length()
  person.skills.has(errand.skill)
    and errand.fits(ward, time)
    and (board.duties.get(person.name) is some(duty) and end <= (duty.until else end)
      or expected.get(person.name) is some(shifts)
        and shifts.any(shift => shift.start <= time and end <= shift.end))
}

// Whether it's a routine errand that's due while the rota lasts, and that nobody could do within
// their present duty or one of the `expected` shifts.
pub fn is_lacking(
  ward: Ward,
  board: Board,
  expected: Map<Text, List<Span>>,
  errand: Errand,
  now: Moment,
) -> Bool {
  spec is_in_range = alerts.is_in_range(ward, errand, now)
  spec applies = not errand.urgent and board.rota is some(known) and errand.by <= known.until
  claim if result { applies }

  // It's no false alarm, as far as the first three days of what's left of the window go.
  claim every person in ward.staff {
    every time: Moment {
      if result
          and is_in_range
          and now + ward.answer_time <= time
          and time - max(now + ward.answer_time, errand.from else now) <= 72h {
        not could_start(ward, board, expected, errand, person, time)
      }
    }
  }

  // And none is left out.
  claim if applies and is_in_range and not result {
    any person in ward.staff {
      any time: Moment {
        now + ward.answer_time <= time and could_start(ward, board, expected, errand, person, time)
      }
    }
  }

  listed = board.rota else return false
  if errand.urgent or errand.by > listed.until { return false }
  window = errand.window_from(ward.earliest_start(now))
  for person in ward.staff {
    if not person.skills.has(errand.skill) { continue }
    if board.duties.get(person.name) is some(duty) {
      end = min(window.end, duty.until else window.end)
      if has_room(ward, errand, Span { ..window, end }) { return false }
    }

    shifts = expected.get(person.name) else continue
    if shifts.any(shift => has_room(ward, errand, window.intersection(shift))) { return false }
  }

  true
}

fn has_room(ward: Ward, errand: Errand, time: Span) -> Bool {
  if time.length() < errand.length() { return false }
  starts = time.starts_for(errand.length())
  ward.find_start(errand.room, errand.noise.respect(), starts, errand.length(), :earliest)
    is not none
}
