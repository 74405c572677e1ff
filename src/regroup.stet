// Lets a routine visit that has already been offered join a new urgent visit to the same room. It's
// only moved if all of it would join, since otherwise the door would still open twice, and if that
// costs no errand any of its margin.
import ./desk { Desk }
import ./handover
import ./margin
import ./planner
import ./proposal { Proposal, Share }
import ./visit { Job, Visit }

// Looks at the urgent visits that have had an offer since the one numbered `after_offer`.
pub fn join_urgent_visits(edit desk: Desk, after_offer: Int) {
  claim desk.now == old desk.now
  claim if (old desk).delays_nothing() { desk.delays_nothing() }

  var moves = List<Move>(), best: Desk? = none
  for move in candidates(desk, after_offer) {
    moves.push(move)
    if after_moves(desk, moves) is some(moved) { best = moved } else { _ = moves.pop() }
  }

  if take best is some(moved) { desk = moved }
}

// Returns the desk with all of these moves under way, if they can be. Accepted work gets its new
// offer here. The rest is withdrawn, and offered again by the routine planner.
fn after_moves(desk: Desk, moves: [Move]) -> Desk? {
  claim if result is some(moved) { moved.now == desk.now }
  claim if desk.delays_nothing() and result is some(moved) { moved.delays_nothing() }

  // A withdrawal moves other jobs up, so none is made where that could touch urgent work.
  jobs = moves.flat_map(move => move.jobs)
  unanswered = jobs.filter(job => not job.is_accepted())
  if not unanswered.all(job => desk.board.is_apart(job.errand.id)) { return none }

  var trial = copy desk
  trial.withdraw(:joins_urgent_visit, (job, _) => jobs.any(each => each.errand.id == job.errand.id))
  proposals = planner.plan(trial.ward, trial.board, trial.now, trial.plan)
  if not moves.all(move => move.is_in(proposals, trial)) { return none }

  var moved = copy desk
  withdraw_unanswered(edit moved, unanswered)
  for proposal in proposals {
    if not offer_if_held(edit moved, proposal) { return none }
  }

  moved
}

// Makes the proposal's offers if it has work that someone holds. It was planned as if their time
// were free, so this returns false if it doesn't fit around them.
fn offer_if_held(edit desk: Desk, proposal: Proposal) -> Bool {
  claim if (old desk).delays_nothing() { desk.delays_nothing() }

  id = proposal.visit else return true
  if not proposal.shares.any(share => has_held_work(desk, share)) { return true }
  answer_by = desk.ward.earliest_start(desk.now)
  is_due = proposal.span.start - desk.ward.notice <= desk.now
  for share in proposal.shares {
    if not is_due and not has_held_work(desk, share) { continue }
    visit = desk.board.visit(id) else panic("its urgent work is still booked")
    if share.errands.any(errand => handover.is_too_late(desk.board, errand, answer_by))
        or is_behind_overlap(desk, visit, share)
        or not desk.can_offer(visit, share) {
      return false
    }

    _ = desk.offer(id, proposal.room, proposal.span.start, share)
  }

  true
}

// Whether the share would come after an urgent job that still overlaps the person's other work,
// once the share is accepted. It couldn't move up if that job were canceled.
fn is_behind_overlap(desk: Desk, visit: Visit, share: Share) -> Bool {
  stay = visit.stay_of(share.staff)
  stay.length() > 0s and desk.board.visits.any(other => {
    other.id != visit.id
      and other.in_the_way(share.staff, stay).any(job => not share.errands.has(job.errand.id))
  })
}

fn has_held_work(desk: Desk, share: Share) -> Bool {
  share.errands.any(errand => desk.board.holder(errand) is not none)
}

fn withdraw_unanswered(edit desk: Desk, jobs: [Job]) {
  proved require every job in jobs { desk.board.is_apart(job.errand.id) }
  claim if (old desk).delays_nothing() { desk.delays_nothing() }
  claim every id: Text {
    if (old desk).board.is_apart(id) { desk.board.is_apart(id) }
  }

  for job in jobs { desk.record(:withdrawn(job.withdrawal(:joins_urgent_visit))) }
}

data Move { jobs: List<Job>, from: Visit, to_visit: Int }

// The proposals are for this desk, on which the jobs have been withdrawn.
fn Move.is_in(self, proposals: [Proposal], desk: Desk) -> Bool {
  joined = proposals.first_where(proposal => proposal.visit == @to_visit) else return false
  @jobs.all(job => joined.shares.any(share => share.errands.has(job.errand.id)))
    and not @costs_margin(joined, desk)
}

// The planner can't tell, since the old time may be too near to be offered again. Any margin is
// worth giving up, to do away with a visit that wakes the patient.
fn Move.costs_margin(self, joined: Proposal, desk: Desk) -> Bool {
  ward = desk.ward
  if ward.disturbs(@from.room, :own_room, @from.span()) { return false }
  urgent = desk.board.visit(@to_visit) else panic("its urgent work is still booked")
  for share in joined.shares {
    var done = urgent.stay_of(share.staff).end
    for id in share.errands {
      errand = desk.board.tickets[id].errand
      done += errand.length()
      at = @from.jobs.find_where(job => job.errand.id == id) else continue
      before = margin.shortfall(ward, errand.by, @from.turn_of(at).end, @from.span().end)
      if margin.shortfall(ward, errand.by, done, joined.span.end) > before { return true }
    }
  }

  urgent.jobs.any(job => margin.is_lost(ward, job.errand, urgent.span().end, joined.span.end))
}

fn candidates(desk: Desk, after_offer: Int) -> List<Move> {
  var moves = List<Move>()
  for visit in desk.board.visits {
    if visit.jobs.all(job => job.errand.urgent) or not can_move(visit, desk) { continue }
    urgent = desk.board.visits.first_where(other => {
      other.room == visit.room
        and other.jobs.any(job => job.offer > after_offer and job.errand.urgent)
    }) else continue

    moves.push(Move {
      jobs: visit.jobs.filter(job => not job.errand.urgent),
      from: visit,
      to_visit: urgent.id,
    })
  }

  moves
}

// The new offers may not be accepted, so each errand has to have time for one more after that. Any
// urgent work in the visit has to be moving away already.
fn can_move(visit: Visit, desk: Desk) -> Bool {
  second_chance = desk.ward.earliest_start(desk.now) + desk.ward.answer_time
  not visit.has_begun(desk.now) and visit.jobs.all(job => {
    if job.errand.urgent { return desk.board.is_moving(job) }
    not desk.board.is_moving(job) and job.errand.last_start(desk.ward, second_chance) is not none
  })
}
