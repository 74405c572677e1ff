// Accepted work that has an offer out to move it. Its holder keeps it until that offer is accepted,
// and then the board hands it over.
import ./board { Board }
import ./desk { Desk }
import ./event { Withdrawal }
import ./safety
import ./visit { Visit }

// Tells the last holders of whatever has just changed hands or been dropped.
pub fn announce(edit desk: Desk) {
  while desk.board.handed_over.first() is some(job) { desk.record(:withdrawn(job)) }
  while desk.board.dropped.first()?.job is some(job) { desk.record(:withdrawn(job)) }
}

// Records the withdrawals that are missing, if the journal ends partway through a step.
pub fn finish_step(edit desk: Desk) {
  announce(edit desk)
  withdraw_overtaken(edit desk, _ => true)
}

// Whether someone holds the errand, and would start it before an answer that's due at this time.
pub fn is_too_late(board: Board, errand: Str, answer_by: Moment) -> Bool {
  board.holder(errand) is some(held) and held.turn.start < answer_by
}

// Takes back the unanswered work that has been overtaken, in the offers that `should_check` picks.
// That happens when a job goes and those behind it move up, or when a sooner offer is made.
pub fn withdraw_overtaken(edit desk: Desk, should_check: fn(Int) -> Bool) {
  while find_overtaken(desk.board, should_check) is some(job) { desk.record(:withdrawn(job)) }
}

fn find_overtaken(board: Board, should_check: fn(Int) -> Bool) -> Withdrawal? {
  for visit in board.visits {
    for at, job in visit.jobs {
      if should_check(job.offer) and is_overtaken(board, visit, at) {
        return job.withdrawal_for_move()
      }
    }
  }

  none
}

fn is_overtaken(board: Board, visit: Visit, at: Size) -> Bool {
  job = visit.jobs[at]
  :offered(answer_by) = job.status else return false
  is_too_late(board, job.errand.id, answer_by)
    or safety.is_double_booked(board, visit, at)
    or job.errand.urgent and board.bookings(job.errand.id).any(other => {
      other.job.offer != job.offer and other.turn.start <= visit.turn_of(at).start
    })
}
