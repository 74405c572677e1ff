// One step of the worker: catch up with the clock, take in messages, and then make whatever offers
// and alerts are due. It uses no ports, so the live worker and a replay both run on it.
import ./alerts
import ./board { Board }
import ./desk { Desk }
import ./event { Answer, ErrandId, Opening }
import ./handover
import ./planner
import ./regroup
import ./rota
import ./safety
import ./span { Span }
import ./urgent
import ./visit { Job, Visit }

// Returns the time by which there has to be another step, even if no message arrives. That's none
// only when no errand is open.
pub fn step(edit desk: Desk, now: Moment, take_messages: fn(edit Desk)) -> Moment? {
  claim desk.now == now

  // Whatever the messages were, and whatever routine work is planned, no urgent errand is delayed.
  claim desk.delays_nothing()

  // An errand that has nobody is reported, or else the next step comes in time to report it.
  claim alerts.is_none_forgotten(desk.ward, desk.board, desk.now, result)

  // And the worker neither stops with an errand open, nor sleeps past its deadline.
  claim every _, ticket in desk.board.tickets { result is some(time) and time <= ticket.errand.by }

  desk.now = now
  catch_up(edit desk)
  take_messages(edit desk)

  // This comes after the messages, since a rota may come together with those who are on it.
  for shift in rota.overdue(desk.board, now) { desk.record(:no_show(shift)) }

  last_offer = desk.board.last_offer
  urgent.offer_all(edit desk)
  regroup.join_urgent_visits(edit desk, last_offer)
  next_offer = offer_routine(edit desk)
  next_alert = alerts.raise(edit desk)
  close_visits(edit desk)  // Someone may have been called away from one.

  var times = timers(desk.board, now)
  if next_offer is some(time) { times.push(time) }
  if next_alert is some(time) { times.push(time) }
  if rota.next_loss(desk.board, now) is some(time) { times.push(time) }
  times.min()
}

// Takes in messages, and makes a step unless they're `only_repeats` and none is `due` yet. A step
// plans afresh, so one for a rota that's merely sent again could change what happens next.
pub fn wake(
  edit desk: Desk,
  now: Moment,
  due: Moment?,
  only_repeats: Bool,
  take_messages: fn(edit Desk),
) -> Moment? {
  if not only_repeats or due is some(time) and time <= now {
    return step(edit desk, now, take_messages)
  }

  desk.now = now
  take_messages(edit desk)
  due
}

// Marks the start of a run. The ward file may have changed since the last one, so this takes back
// the visits that no longer keep its rules.
pub fn start(edit desk: Desk) {
  finish_step(edit desk)
  desk.record(:started)

  var ruled_out = List<Job>()
  for visit in desk.board.visits {
    if not visit.has_begun(desk.now)
        and safety.find_fault(desk.ward, desk.board, visit) is not none {
      ruled_out.extend(visit.jobs)
    }
  }

  desk.withdraw(:ward_changed, (job, _) => ruled_out.has(job))
}

// Records the withdrawals that are missing, if the journal ends partway through a step.
pub fn finish_step(edit desk: Desk) {
  desk.record_pending()
  handover.withdraw_overtaken(edit desk, _ => true)
}

// Records what has happened just because time has passed.
pub fn catch_up(edit desk: Desk) {
  lapse_offers(edit desk)
  handover.withdraw_overtaken(edit desk, _ => true)
  close_visits(edit desk)
  close_missed(edit desk)
}

fn lapse_offers(edit desk: Desk) {
  var lapsed = List<Answer>()
  for visit in desk.board.visits {
    for job in visit.jobs {
      if job.status is :offered(answer_by) and answer_by <= desk.now {
        _ = lapsed.push_unique(Answer { offer: job.offer, staff: job.staff })
      }
    }
  }

  for answer in lapsed { desk.record(:lapsed(answer)) }
}

// An offer lapses before its visit starts, so every job that's left by the end was accepted.
fn close_visits(edit desk: Desk) {
  claim desk.board.neglects_no_more(old desk.board)
  claim if (old desk).delays_nothing() { desk.delays_nothing() }

  var ended = List<Opening>()
  for visit in desk.board.visits {
    if not visit.has_begun(desk.now) { continue }
    if visit.span().end <= desk.now { ended.push(opening_of(visit)) }
  }

  for opening in ended.sorted_by(opening => opening.end) { desk.record(:visited(opening)) }
}

fn opening_of(visit: Visit) -> Opening {
  // The times that are printed are within the windows of all the errands that are printed.
  claim result.errands == visit.jobs.map(job => job.errand.id)
  claim every job in visit.jobs {
    job.errand.allows(Span { start: result.start, end: result.end })
  }

  Span { start, end } = visit.span()
  errands = visit.jobs.map(job => job.errand.id)
  Opening { visit: visit.id, room: visit.room, start, end, errands }
}

fn close_missed(edit desk: Desk) {
  var missed = List<Text>()
  for ticket in desk.board.waiting() {
    if ticket.errand.by <= desk.now { missed.push(ticket.errand.id) }
  }

  for errand in missed { desk.record(:missed(ErrandId { errand })) }
}

// Offers the planned visits that are near, and returns when the next one will be.
fn offer_routine(edit desk: Desk) -> Moment? {
  claim if (old desk).delays_nothing() { desk.delays_nothing() }

  desk.plan = planner.plan(desk.ward, desk.board, desk.now, desk.plan)
  for proposal in copy desk.plan {
    due = proposal.span.start - desk.ward.notice
    if due > desk.now { return due }
    var visit = proposal.visit
    for share in proposal.shares {
      visit = desk.offer(visit, proposal.room, proposal.span.start, share)
    }
  }

  none
}

// Returns the times at which something on the board runs out.
fn timers(board: Board, now: Moment) -> List<Moment> {
  claim every _, ticket in board.tickets {
    any time in result { time <= ticket.errand.by }
  }

  visit_timers(board.visits) + deadlines(board) + pause_ends(board, now)
}

fn visit_timers(visits: [Visit]) -> List<Moment> {
  claim every visit in visits {
    every job in visit.jobs {
      any time in result { time <= job.errand.by }
    }
  }

  var times = List<Moment>()
  for visit in visits {
    times.push(visit.span().end)
    times.extend(visit.jobs.filter_map(job => if job.status is :offered(answer_by) {
      answer_by
    } else {
      none
    }))
  }

  times
}

fn deadlines(board: Board) -> List<Moment> {
  claim every id, ticket in board.tickets { board.is_booked(id) or result.has(ticket.errand.by) }

  board.waiting().map(ticket => ticket.errand.by)
}

// Even a booked errand counts, since an urgent one may move up when a pause ends.
fn pause_ends(board: Board, now: Moment) -> List<Moment> {
  var times = List<Moment>()
  for _, ticket in board.tickets {
    times.extend(ticket.passes.map(pass => pass.ends()).filter(time => time > now))
  }

  times
}
