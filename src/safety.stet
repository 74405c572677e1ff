// The rules that a visit has to keep, whichever planner proposed it. A Visit itself can't leave its
// errands' windows, so that isn't checked here.
import ./board { Board }
import ./span { Span }
import ./visit { Job, Visit }
import ./ward { Ward }

pub type Fault = too_noisy | lacks_skill | off_duty | double_booked

// Rules 3 and 5 of NOTES.md.
pub spec fn is_safe(ward: Ward, board: Board, visit: Visit) -> Bool {
  every at, job in visit.jobs {
    stay = visit.stay_of(job.staff)
    (job.errand.noise is :quiet or ward.keeps_quiet(visit.room, :neighbors_too, visit.span()))
      and is_qualified(ward, job)
      and board.duties.get(job.staff) is some(duty)
      and stay.end <= (duty.until else stay.end)
      and (is_nowhere_else(board.visits, visit.id, job.staff, stay)
        or overlaps_only_what_it_replaces(board, visit, job, visit.turn(at)))
  }
}

spec fn is_qualified(ward: Ward, job: Job) -> Bool {
  any person in ward.staff {
    person.name == job.staff and person.skills.has(job.errand.skill)
  }
}

spec fn is_nowhere_else(visits: [Visit], id: Int, staff: Str, stay: Span) -> Bool {
  every other in visits {
    if other.id != id and other.jobs.any(job => job.staff == staff) {
      not other.stay_of(staff).overlaps(stay)
    }
  }
}

// Whether all that the job overlaps is work that it's offered in place of, or the other way round.
spec fn overlaps_only_what_it_replaces(board: Board, visit: Visit, job: Job, turn: Span) -> Bool {
  every other in board.visits {
    every at, theirs in other.jobs {
      if other.id != visit.id and theirs.staff == job.staff and other.turn(at).overlaps(turn) {
        is_offered_instead(board, visit, job, theirs)
          or is_offered_instead(board, other, theirs, job)
      }
    }
  }
}

spec fn is_offered_instead(board: Board, visit: Visit, job: Job, earlier: Job) -> Bool {
  is_move = visit.jobs.any(each => each.offer == job.offer and each.errand.id == earlier.errand.id)
  is_asked_again = job.errand.urgent
    and board.tickets.get(job.errand.id) is some(ticket)
    and ticket.passes.any(pass => pass.staff == job.staff)
  job.status is :offered(_)
    and earlier.offer < job.offer
    and (is_move or is_asked_again and earlier.status is :accepted and not earlier.errand.urgent)
}

// Returns a rule that the visit breaks, as an addition to the board or in place of one with its id.
pub fn find_fault(ward: Ward, board: Board, visit: Visit) -> Fault? {
  claim if result is none and visit.span().is_on_calendar() { is_safe(ward, board, visit) }

  if ward.disturbs(visit.room, visit.noise().respect(), visit.span()) { return :too_noisy }
  if not visit.jobs.all(job => has_skill(ward, job)) { return :lacks_skill }

  for staff in visit.crew() {
    if not board.is_on_duty(staff, visit.stay_of(staff)) { return :off_duty }
  }

  if visit.crew().any(staff => is_elsewhere(board, visit, staff)) { :double_booked } else { none }
}

fn has_skill(ward: Ward, job: Job) -> Bool {
  claim if result { is_qualified(ward, job) }

  ward.person(job.staff) is some(person) and person.skills.has(job.errand.skill)
}

fn is_elsewhere(board: Board, visit: Visit, staff: Str) -> Bool {
  claim result
    or is_nowhere_else(board.visits, visit.id, staff, visit.stay_of(staff))
    or every at, job in visit.jobs {
      if job.staff == staff {
        overlaps_only_what_it_replaces(board, visit, job, visit.turn(at))
      }
    }

  if not board.is_busy_outside(visit.id, staff, visit.stay_of(staff)) { return false }
  for at, job in visit.jobs {
    if job.staff == staff and is_double_booked(board, visit, at) { return true }
  }

  false
}

// Whether the person with the job at this position could end up with something else to do then.
pub fn is_double_booked(board: Board, visit: Visit, at: Size) -> Bool {
  claim if not result {
    overlaps_only_what_it_replaces(board, visit, visit.jobs[at], visit.turn(at))
  }

  (job, turn) = (visit.jobs[at], visit.turn_of(at))
  for other in board.visits {
    if other.id == visit.id { continue }
    for place, theirs in other.jobs {
      if theirs.staff != job.staff or not other.turn_of(place).overlaps(turn) { continue }
      if not replaces(board, visit, job, theirs) and not replaces(board, other, theirs, job) {
        return true
      }
    }
  }

  false
}

// Whether this job is in an unanswered offer to move the earlier one, or is urgent work that the
// person is being asked about again, while they keep the routine work that they've accepted.
fn replaces(board: Board, visit: Visit, job: Job, earlier: Job) -> Bool {
  if job.is_accepted() or job.offer <= earlier.offer { return false }
  visit.jobs.any(each => each.is_for(job.offer, earlier.errand.id))
    or board.is_asked_again(job.errand, job.staff)
      and earlier.is_accepted()
      and not earlier.errand.urgent
}
