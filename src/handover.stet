// The limits on an offer to move work. Its holder keeps the work until that offer is accepted, so
// the offer has to be answered before they start, and is taken back once it has been overtaken.
import ./board { Board }
import ./desk { Desk }
import ./event { Withdrawal }
import ./safety
import ./visit { Visit }

// Whether someone holds the errand, and would start it before an answer that's due at this time.
pub fn is_too_late(board: Board, errand: Str, answer_by: Moment) -> Bool {
  board.holder(errand) is some(held) and held.turn.start < answer_by
}

// Takes back the unanswered work that has been overtaken, in the offers that `should_check` picks.
// That happens when a job goes and those behind it move up, or when a sooner offer is made.
pub fn withdraw_overtaken(edit desk: Desk, should_check: fn(Int) -> Bool) {
  while find_overtaken(desk.board, should_check) is some(job) { desk.record(:withdrawn(job)) }
}

fn find_overtaken(board: Board, should_check: fn(Int) -> Bool) -> Withdrawal? {
  for visit in board.visits {
    for at, job in visit.jobs {
      if should_check(job.offer) and is_overtaken(board, visit, at) {
        return job.withdrawal_for_move()
      }
    }
  }

  none
}

fn is_overtaken(board: Board, visit: Visit, at: Size) -> Bool {
  job = visit.jobs[at]
  :offered(answer_by) = job.status else return false
  is_too_late(board, job.errand.id, answer_by)
    or safety.is_double_booked(board, visit, at)
    or job.errand.urgent and board.bookings(job.errand.id).any(other => {
      other.job.offer != job.offer and other.turn.start <= visit.turn_of(at).start
    })
}
