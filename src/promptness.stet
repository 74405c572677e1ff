// What it means that an urgent errand is never delayed. This is only used by claims.
part proofs/promptness

import ./board { Board, Ticket }
import ./span { Span, is_on_calendar }
import ./ward { Person, Ward }

// Whether this person could start the errand at this time, if there were no routine work at all.
// It only looks at the first three days of what's left of the window, like the search.
pub spec fn could_start(
  ward: Ward,
  board: Board,
  now: Moment,
  ticket: Ticket,
  person: Person,
  time: Moment,
) -> Bool {
  errand = ticket.errand
  work = Span.of(time, errand.length())
  is_on_calendar(now)
    and is_on_calendar(errand.by)
    and time - max(now + ward.answer_time, errand.from else now) <= 72h
    and now + ward.answer_time <= time
    and errand.fits(ward, time)
    and person.skills.has(errand.skill)
    and ticket.passes.all(pass => pass.staff != person.name or pass.at + 10m <= now)
    and board.duties.get(person.name) is some(duty)
    and work.end <= (duty.until else work.end)
    and every turn: Span {
      if has_urgent_turn(board, person.name, turn, errand.id) { not turn.overlaps(work) }
    }
}

// Whether this person is booked to do an urgent errand at just this time, other than `except`.
pub spec fn has_urgent_turn(board: Board, staff: Str, turn: Span, except: Str?) -> Bool {
  any visit in board.visits {
    any at, job in visit.jobs {
      job.errand.urgent
        and job.staff == staff
        and job.errand.id != except
        and visit.turn(at) == turn
    }
  }
}

pub spec fn is_booked_by(board: Board, errand: Str, time: Moment) -> Bool {
  any visit in board.visits {
    any at, job in visit.jobs { job.errand.id == errand and visit.turn(at).start <= time }
  }
}

// Whenever anyone could start the errand, it's booked to start by then.
pub spec fn is_prompt(ward: Ward, board: Board, now: Moment, ticket: Ticket) -> Bool {
  every person in ward.staff {
    every time: Moment {
      if could_start(ward, board, now, ticket, person, time) {
        is_booked_by(board, ticket.errand.id, time)
      }
    }
  }
}

// Rule 1 of NOTES.md.
pub spec fn is_none_delayed(ward: Ward, board: Board, now: Moment) -> Bool {
  every _, ticket in board.tickets {
    if ticket.errand.urgent { is_prompt(ward, board, now, ticket) }
  }
}
