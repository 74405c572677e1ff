// Offers an urgent errand at the time that's been chosen. That can take back other work, move the
// jobs behind the errand along with it, or add it to a visit that's already booked.
import ./board { Ticket }
import ./chance { Chance }
import ./desk { Desk }
import ./errand { Errand }
import ./margin
import ./planner { Share }
import ./span { Span }
import ./visit { Job, Visit }

// Returns the urgent errands that were in the way, in the order in which they were booked.
pub fn offer(edit desk: Desk, ticket: Ticket, chance: Chance) -> List<Ticket> {
  // The person drops what they wouldn't have finished in time, and the rest of that visit. That's
  // routine work, unless an unanswered urgent job has just moved up behind one that's being brought
  // forward. But if the errand is still in that visit, it keeps the jobs behind it out of the way.
  var in_the_way = List<Job>(), behind = List<Job>()
  for visit in desk.board.visits {
    jobs = visit.in_the_way(chance.staff, chance.work)
    if jobs.first()?.errand.id == ticket.errand.id {
      behind.extend(jobs[1..])
    } else {
      in_the_way.extend(jobs)
    }
  }

  // Someone who has passed on it before keeps what they've accepted, unless they accept this too.
  if ticket.passes_by(chance.staff) > 0 { in_the_way.retain(job => not job.is_accepted()) }
  desk.withdraw(:urgent_work, (job, _) => in_the_way.has(job))

  var share = Share { staff: chance.staff, errands: [ticket.errand.id] }
  if can_come_along(desk, ticket.errand, chance, behind) {
    share.errands.extend(behind.map(job => job.errand.id))
  }

  (visit, start) = visit_to_share(desk, ticket, chance, share) else (none, chance.work.start)
  _ = desk.offer(visit, ticket.errand.room, start, share)
  in_the_way
    .filter(job => job.errand.urgent and desk.board.holder(job.errand.id) is none)
    .map(job => desk.board.tickets[job.errand.id])
}

// Whether these accepted jobs could move with the errand, so that the door still opens only once.
fn can_come_along(desk: Desk, errand: Errand, chance: Chance, jobs: [Job]) -> Bool {
  var visit = Visit.new(0, errand.room, chance.work.start)
  _ = visit.add(Job { errand, staff: chance.staff, offer: 0, status: :accepted })
  for job in jobs {
    if desk.board.on_offer(job.errand.id) is not none
        or not desk.board.tickets[job.errand.id].may_ask(chance.staff, desk.now)
        or not visit.add(job) {
      return false
    }
  }

  // Their old time may be promised to another urgent errand that the person is being asked about.
  theirs = Span { start: chance.work.end, end: visit.span().end }
  not desk.ward.disturbs(errand.room, visit.noise().respect(), visit.span())
    and desk.board.visits.all(
      other => other.has(errand.id) or not other.keeps_busy(chance.staff, theirs)
    )
}

// Returns a booked visit in which the errand would be done at exactly the same time as alone. An
// urgent job never comes after a routine one, or withdrawing that would move it. Nor does it come
// after jobs that overlap a move, since it couldn't move up into their time.
fn visit_to_share(desk: Desk, ticket: Ticket, chance: Chance, share: Share) -> (Int?, Moment)? {
  for visit in desk.board.visits {
    if visit.room != ticket.errand.room or visit.start < desk.ward.earliest_start(desk.now) {
      continue
    }

    stay = visit.stay_of(chance.staff)
    if stay.end != chance.work.start { continue }
    if visit.jobs.any(job => job.staff == chance.staff and not job.errand.urgent) { continue }
    if stay.length() > 0s and desk.board.is_busy_outside(visit.id, chance.staff, stay) { continue }
    if costs_margin(desk, visit, chance, share) { continue }
    if desk.can_offer(visit, share) { return (visit.id, visit.start) }
  }

  none
}

// Whether sharing the visit would keep its door open into a routine errand's margin. That's only
// worth it if the patient would otherwise be woken twice.
fn costs_margin(desk: Desk, visit: Visit, chance: Chance, share: Share) -> Bool {
  errands = share.errands.map(id => desk.board.tickets[id].errand)
  var alone = Span.of(chance.work.start, 0s)
  for errand in errands { alone.end += errand.length() }

  (ward, booked) = (desk.ward, visit.span())
  is_lost = visit.jobs.any(job => margin.is_lost(ward, job.errand, booked.end, alone.end))
    or errands.any(errand => margin.is_lost(ward, errand, alone.end, booked.end))
  is_lost and not [booked, alone].all(work => ward.disturbs(visit.room, :own_room, work))
}
