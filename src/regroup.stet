// Lets a routine visit that has already been offered join a new urgent visit to the same room. It's
// only taken back if all of it would join, since otherwise the door would still open twice.
import ./desk { Desk }
import ./planner
import ./visit { Visit }

// Looks at the urgent visits that have had an offer since the one numbered `after_offer`. What this
// withdraws is offered again by the routine planner, later in the same step.
pub fn join_urgent_visits(edit desk: Desk, after_offer: Int) {
  var moves = List<Move>()
  for move in candidates(desk, after_offer) {
    var trial = copy desk
    trial.withdraw(:joins_urgent_visit, (job, _) => move.errands.has(job.errand.id))
    proposals = planner.plan(trial.ward, trial.board, trial.now)
    if move.is_in(proposals) and moves.all(earlier => earlier.is_in(proposals)) {
      desk = trial
      moves.push(move)
    }
  }
}

data Move { errands: List<Text>, to_visit: Int }

fn Move.is_in(self, proposals: [planner.Proposal]) -> Bool {
  joined = proposals.first_where(proposal => proposal.visit == @to_visit) else return false
  @errands.all(errand => joined.shares.any(share => share.errands.has(errand)))
}

fn candidates(desk: Desk, after_offer: Int) -> List<Move> {
  var moves = List<Move>()
  for visit in desk.board.visits {
    if not can_give_up(visit, desk) { continue }
    urgent = desk.board.visits.first_where(other => {
      other.room == visit.room
        and other.jobs.any(job => job.offer > after_offer and job.errand.urgent)
    }) else continue

    moves.push(Move { errands: visit.jobs.map(job => job.errand.id), to_visit: urgent.id })
  }

  moves
}

// The new offers may not be accepted, so each errand has to have time for one more after that.
fn can_give_up(visit: Visit, desk: Desk) -> Bool {
  second_chance = desk.ward.earliest_start(desk.now) + desk.ward.answer_time
  not visit.has_begun(desk.now) and visit.jobs.all(job => {
    not job.errand.urgent and job.errand.last_start(desk.ward, second_chance) is not none
  })
}
