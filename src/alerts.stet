// Reports the errands that need a person's attention. The worker keeps trying to staff them.
import ./board { Board, Ticket }
import ./cover
import ./desk { Desk }
import ./errand { Errand }
import ./event { Alert, Trouble }
import ./rota
import ./span { Span, is_on_calendar }
import ./ward { Ward }

// After this many offers have come to nothing, an errand is reported even if others can be asked.
const patience = 3

type Verdict = report(Trouble) | look_again(Moment)

// Whether an alert at this time would leave the full notice before a start at which the errand
// could be done, or if it's urgent, before its window opens.
pub spec fn is_early_enough(ward: Ward, errand: Errand, time: Moment) -> Bool {
  start = time + ward.notice
  time < errand.by and if errand.urgent { errand.from == start } else { errand.fits(ward, start) }
}

pub spec fn is_in_range(ward: Ward, errand: Errand, now: Moment) -> Bool {
  is_on_calendar(now)
    and is_on_calendar(now + ward.answer_time)
    and is_on_calendar(errand.from else now)
    and is_on_calendar(errand.by)
}

// Rule 4 of NOTES.md: each errand without an offer has been reported, or there's time to report it
// at `wake`.
pub spec fn is_none_forgotten(ward: Ward, board: Board, now: Moment, wake: Moment?) -> Bool {
  every id, ticket in board.tickets {
    board.is_seen_to(id)
      or not is_in_range(ward, ticket.errand, now)
      or wake is some(time)
        and any due: Moment { time <= due and is_early_enough(ward, ticket.errand, due) }
  }
}

// Judges an errand that nobody has been offered, just after the planners have had their turn.
fn judge_waiting(ward: Ward, errand: Errand, now: Moment) -> Verdict {
  // An errand is never left until its deadline, or until there's no time to ask anyone.
  claim if result is :look_again(time) { now < time and time < errand.by }
  claim if result is :look_again(_) {
    not errand.urgent or errand.from is some(from) and from > now
  }

  claim if result is :look_again(time) and is_in_range(ward, errand, now) {
    is_early_enough(ward, errand, time)
  }

  claim result is not :report(:no_cover)

  // It's only called hopeless if it is.
  claim (result is :report(:no_skill))
    == ward.staff.all(person => not person.skills.has(errand.skill))
  claim every time: Moment {
    if is_in_range(ward, errand, now) and now + ward.answer_time <= time {
      (result is not :report(:no_time) or not errand.allows(Span.of(time, errand.length())))
        and (result is not :report(:quiet_period)
          or not errand.fits(ward, time)
          or errand.by - time > 72h)
    }
  }

  if not ward.staff.any(person => person.skills.has(errand.skill)) { return :report(:no_skill) }

  earliest = ward.earliest_start(now)
  window = errand.window_from(earliest)
  if window.length() < errand.length() { return :report(:no_time) }
  last_start = errand.last_start(ward, earliest) else return :report(:quiet_period)

  // By this time, the errand would have been offered if anyone could do it.
  due = (if errand.urgent { window.start } else { last_start }) - ward.notice
  if due <= now { :report(:nobody_free) } else { :look_again(due) }
}

// Judges an errand whose offer hasn't been answered yet.
fn judge_offered(ward: Ward, ticket: Ticket, start: Moment, now: Moment) -> Trouble? {
  if ticket.passes.sum(pass => pass.count) >= patience { return :not_accepted }
  soonest = ticket.errand.window_from(ward.earliest_start(now)).start
  if ticket.errand.urgent and start > soonest { :delayed } else { none }
}

// Reports each trouble once, and returns when the next errand will have to be judged again.
pub fn raise(edit desk: Desk) -> Moment? {
  claim is_none_forgotten(desk.ward, desk.board, desk.now, result)
  claim if (old desk).delays_nothing() { desk.delays_nothing() }

  var alerts = List<Alert>(), times = List<Moment>()
  waiting = desk.board.waiting()
  expected = rota.expected(desk.board, desk.now)
  for at, ticket in waiting {
    invariant every done in waiting[..at] {
      is_noted(alerts, done)
        or not is_in_range(desk.ward, done.errand, desk.now)
        or any due in times { is_early_enough(desk.ward, done.errand, due) }
    }

    verdict = judge_waiting(desk.ward, ticket.errand, desk.now)
    if verdict is :look_again(_) | :report(:nobody_free)
        and cover.is_lacking(desk.ward, desk.board, expected, ticket.errand, desk.now) {
      note(edit alerts, ticket, :no_cover)
    }

    match verdict {
      :report(trouble) => note(edit alerts, ticket, trouble)
      :look_again(time) => times.push(time)
    }
  }

  for visit in desk.board.visits {
    for at, job in visit.jobs {
      if job.is_accepted() or desk.board.holder(job.errand.id) is not none { continue }
      ticket = desk.board.tickets[job.errand.id]
      trouble = judge_offered(desk.ward, ticket, visit.turn_of(at).start, desk.now) else continue
      note(edit alerts, ticket, trouble)
    }
  }

  prove every id, ticket in desk.board.tickets {
    desk.board.is_seen_to(id)
      or reports(alerts, id)
      or not is_in_range(desk.ward, ticket.errand, desk.now)
      or any due in times { is_early_enough(desk.ward, ticket.errand, due) }
  }

  record_all(edit desk, alerts)
  times.min()
}

fn record_all(edit desk: Desk, alerts: [Alert]) {
  claim if (old desk).delays_nothing() { desk.delays_nothing() }
  claim desk.board.neglects_no_more(old desk.board)
  claim every alert in alerts {
    alert.trouble is :no_cover or desk.board.is_seen_to(alert.errand)
  }

  for alert in alerts { desk.record(:alert(alert)) }
}

spec fn is_noted(alerts: [Alert], ticket: Ticket) -> Bool {
  ticket.is_reported() or reports(alerts, ticket.errand.id)
}

spec fn reports(alerts: [Alert], errand: Str) -> Bool {
  alerts.any(alert => alert.errand == errand and alert.trouble is not :no_cover)
}

fn note(edit alerts: List<Alert>, ticket: Ticket, trouble: Trouble) {
  claim (old alerts).is_prefix_of(alerts) and (trouble is :no_cover or is_noted(alerts, ticket))

  if ticket.troubles.has(trouble) { return }

  // An errand that could never be done runs out of time in the end, and that's no news.
  if trouble is :no_time and ticket.troubles.has(:quiet_period) { return }
  errand = ticket.errand
  alerts.push(Alert { errand: errand.id, room: errand.room, by: errand.by, trouble })
}
