// Reports the errands that need a person's attention. The worker keeps trying to staff them.
import ./board { Ticket }
import ./desk { Desk }
import ./errand { Errand }
import ./event { Alert, Trouble }
import ./ward { Ward }

// After this many offers have come to nothing, an errand is reported even if others can be asked.
const patience = 3

type Verdict = report(Trouble) | look_again(Moment)

// Judges an errand that nobody has been offered, just after the planners have had their turn.
fn judge_waiting(ward: Ward, errand: Errand, now: Moment) -> Verdict {
  // An errand is never left until its deadline, or until there's no time to ask anyone.
  claim if result is :look_again(time) { now < time and time < errand.by }
  claim if result is :look_again(_) {
    not errand.urgent or errand.from is some(from) and from > now
  }

  if not ward.staff.any(person => person.skills.has(errand.skill)) { return :report(:no_skill) }

  earliest = ward.earliest_start(now)
  window = errand.window_from(earliest)
  if window.length() < errand.length() { return :report(:no_time) }
  last_start = errand.last_start(ward, earliest) else return :report(:quiet_period)

  // By this time, the errand would have been offered if anyone could do it.
  due = (if errand.urgent { window.start } else { last_start }) - ward.notice
  if due <= now { :report(:nobody_free) } else { :look_again(due) }
}

// Judges an errand whose offer hasn't been answered yet.
fn judge_offered(ward: Ward, ticket: Ticket, start: Moment, now: Moment) -> Trouble? {
  if ticket.passes.size >= patience { return :not_accepted }
  soonest = ticket.errand.window_from(ward.earliest_start(now)).start
  if ticket.errand.urgent and start > soonest { :delayed } else { none }
}

// Reports each trouble once, and returns when the next errand will have to be judged again.
pub fn raise(edit desk: Desk) -> Moment? {
  claim if (old desk).delays_nothing() { desk.delays_nothing() }

  var alerts = List<Alert>(), times = List<Moment>()
  for ticket in desk.board.waiting() {
    match judge_waiting(desk.ward, ticket.errand, desk.now) {
      :report(trouble) => note(edit alerts, ticket, trouble)
      :look_again(time) => times.push(time)
    }
  }

  for visit in desk.board.visits {
    for at, job in visit.jobs {
      if job.status is :accepted { continue }
      ticket = desk.board.tickets[job.errand.id]
      trouble = judge_offered(desk.ward, ticket, visit.turn_of(at).start, desk.now) else continue
      note(edit alerts, ticket, trouble)
    }
  }

  for alert in alerts { desk.record(:alert(alert)) }
  times.min()
}

fn note(edit alerts: List<Alert>, ticket: Ticket, trouble: Trouble) {
  if ticket.troubles.has(trouble) { return }

  // An errand that could never be done runs out of time in the end, and that's no news.
  if trouble is :no_time and ticket.troubles.has(:quiet_period) { return }
  errand = ticket.errand
  alerts.push(Alert { errand: errand.id, room: errand.room, by: errand.by, trouble })
}
