// Lets a routine visit that has already been offered join a new urgent visit to the same room. It's
// only taken back if all of it would join, since otherwise the door would still open twice.
import ./board
import ./desk { Desk }
import ./event { Withdrawal }
import ./planner
import ./visit { Job, Visit }

// Looks at the urgent visits that have had an offer since the one numbered `after_offer`. What this
// withdraws is offered again by the routine planner, later in the same step.
pub fn join_urgent_visits(edit desk: Desk, after_offer: Int) {
  claim if (old desk).delays_nothing() { desk.delays_nothing() }

  var moves = List<Move>()
  for move in candidates(desk, after_offer) {
    var trial = copy desk
    give_up(edit trial, move.jobs)
    proposals = planner.plan(trial.ward, trial.board, trial.now)
    if move.is_in(proposals) and moves.all(earlier => earlier.is_in(proposals)) {
      desk = trial
      moves.push(move)
    }
  }
}

fn give_up(edit desk: Desk, jobs: [Job]) {
  proved require every job in jobs { desk.board.is_apart(job.errand.id) }
  claim if (old desk).delays_nothing() { desk.delays_nothing() }
  claim every id: Text {
    if (old desk).board.is_apart(id) { desk.board.is_apart(id) }
  }

  for job in jobs {
    desk.record(:withdrawn(Withdrawal {
      offer: job.offer,
      staff: job.staff,
      errand: job.errand.id,
      cause: :joins_urgent_visit,
    }))
  }
}

data Move { jobs: List<Job>, to_visit: Int }

fn Move.is_in(self, proposals: [planner.Proposal]) -> Bool {
  joined = proposals.first_where(proposal => proposal.visit == @to_visit) else return false
  @jobs.all(job => joined.shares.any(share => share.errands.has(job.errand.id)))
}

fn candidates(desk: Desk, after_offer: Int) -> List<Move> {
  claim every move in result {
    every job in move.jobs { desk.board.is_apart(job.errand.id) }
  }

  var moves = List<Move>()
  for number, visit in desk.board.visits {
    if not can_give_up(visit, desk) { continue }
    proof board.routine_visit_is_apart(desk.board, number)
    urgent = desk.board.visits.first_where(other => {
      other.room == visit.room
        and other.jobs.any(job => job.offer > after_offer and job.errand.urgent)
    }) else continue

    moves.push(Move { jobs: visit.jobs, to_visit: urgent.id })
  }

  moves
}

// The new offers may not be accepted, so each errand has to have time for one more after that.
fn can_give_up(visit: Visit, desk: Desk) -> Bool {
  second_chance = desk.ward.earliest_start(desk.now) + desk.ward.answer_time
  not visit.has_begun(desk.now) and visit.jobs.all(job => {
    not job.errand.urgent and job.errand.last_start(desk.ward, second_chance) is not none
  })
}
