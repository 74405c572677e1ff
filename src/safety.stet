// The rules that a visit has to keep, whichever planner proposed it. A Visit itself can't leave its
// errands' windows, so that isn't checked here.
import ./board { Board }
import ./visit { Visit }
import ./ward { Ward }

pub type Fault = too_noisy | lacks_skill | off_duty | double_booked

// Returns a rule that the visit breaks, as an addition to the board or in place of one with its id.
pub fn find_fault(ward: Ward, board: Board, visit: Visit) -> Fault? {
  if ward.disturbs(visit.room, visit.noise().respect(), visit.span()) { return :too_noisy }
  for job in visit.jobs {
    person = ward.person(job.staff) else return :lacks_skill
    if not person.skills.has(job.errand.skill) { return :lacks_skill }
  }

  for staff in visit.crew() {
    stay = visit.stay_of(staff)
    if not board.is_on_duty(staff, stay) { return :off_duty }
    for other in board.visits {
      if other.id != visit.id and other.keeps_busy(staff, stay) { return :double_booked }
    }
  }

  none
}
