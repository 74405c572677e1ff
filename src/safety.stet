// The rules that a visit has to keep, whichever planner proposed it. A Visit itself can't leave its
// errands' windows, so that isn't checked here.
import ./board { Board }
import ./span { Span }
import ./visit { Job, Visit }
import ./ward { Ward }

pub type Fault = too_noisy | lacks_skill | off_duty | double_booked

// Rules 3 and 5 of NOTES.md.
pub spec fn is_safe(ward: Ward, board: Board, visit: Visit) -> Bool {
  every job in visit.jobs {
    stay = visit.stay_of(job.staff)
    (job.errand.noise is :quiet or ward.keeps_quiet(visit.room, :neighbors_too, visit.span()))
      and is_qualified(ward, job)
      and board.shifts.get(job.staff) is some(shift)
      and stay.end <= (shift.until else stay.end)
      and is_nowhere_else(board.visits, visit.id, job.staff, stay)
  }
}

spec fn is_qualified(ward: Ward, job: Job) -> Bool {
  any person in ward.staff {
    person.name == job.staff and person.skills.has(job.errand.skill)
  }
}

spec fn is_nowhere_else(visits: [Visit], id: Int, staff: Str, stay: Span) -> Bool {
  every other in visits {
    if other.id != id and other.jobs.any(job => job.staff == staff) {
      not other.stay_of(staff).overlaps(stay)
    }
  }
}

// Returns a rule that the visit breaks, as an addition to the board or in place of one with its id.
pub fn find_fault(ward: Ward, board: Board, visit: Visit) -> Fault? {
  claim if result is none and visit.span().is_on_calendar() { is_safe(ward, board, visit) }

  if ward.disturbs(visit.room, visit.noise().respect(), visit.span()) { return :too_noisy }
  if not visit.jobs.all(job => has_skill(ward, job)) { return :lacks_skill }

  for staff in visit.crew() {
    stay = visit.stay_of(staff)
    if not board.is_on_duty(staff, stay) { return :off_duty }
    if is_elsewhere(board.visits, visit.id, staff, stay) { return :double_booked }
  }

  none
}

fn has_skill(ward: Ward, job: Job) -> Bool {
  claim if result { is_qualified(ward, job) }

  ward.person(job.staff) is some(person) and person.skills.has(job.errand.skill)
}

fn is_elsewhere(visits: [Visit], id: Int, staff: Str, stay: Span) -> Bool {
  claim result == not is_nowhere_else(visits, id, staff, stay)

  visits.any(other => other.id != id and other.keeps_busy(staff, stay))
}
