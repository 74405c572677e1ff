// Offers an urgent errand at the time that's been chosen. That can take back other work, move the
// jobs behind the errand along with it, or add it to a visit that's already booked.
import ./board { Board, Ticket }
import ./chance { Chance }
import ./desk { Desk }
import ./errand { Errand }
import ./margin
import ./proposal { Share }
import ./span { Span }
import ./visit { Job, Visit }

// Returns the urgent errands that it has displaced, in the order in which they were booked.
pub fn offer(edit desk: Desk, errand: Errand, chance: Chance) -> List<Ticket> {
  Obstacles { dropped, behind } = find_obstacles(desk.board, errand, chance)
  desk.withdraw(:urgent_work, (job, _) => dropped.has(job))

  var share = Share { staff: chance.staff, errands: [errand.id] }
  if can_come_along(desk, errand, chance, behind) {
    share.errands.extend(behind.map(job => job.errand.id))
  }

  (visit, start) = visit_to_share(desk, errand, chance, share) else (none, chance.work.start)
  _ = desk.offer(visit, errand.room, start, share)
  dropped
    .filter(job => job.errand.urgent and desk.board.holder(job.errand.id) is none)
    .map(job => desk.board.tickets[job.errand.id])
}

// The person's jobs that are in the way of a chance.
data Obstacles {
  // Those that are taken back at once. One is only urgent if it's unanswered, and has just moved up
  // behind an errand that's being brought forward.
  dropped: List<Job> = [],
  // Those that follow the errand in the visit that it's being brought forward from. They stay.
  behind: List<Job> = [],
}

fn find_obstacles(board: Board, errand: Errand, chance: Chance) -> Obstacles {
  var found = Obstacles {}
  for visit in board.visits {
    jobs = visit.in_the_way(chance.staff, chance.work)
    if jobs.first()?.errand.id == errand.id {
      found.behind.extend(jobs[1..])
    } else {
      found.dropped.extend(jobs)
    }
  }

  if board.is_asked_again(errand, chance.staff) {
    found.dropped.retain(job => not job.is_accepted())
  }

  found
}

// Whether these accepted jobs could move with the errand, so that the door still opens only once.
fn can_come_along(desk: Desk, errand: Errand, chance: Chance, jobs: [Job]) -> Bool {
  var visit = Visit.new(0, errand.room, chance.work.start)
  _ = visit.add(Job { errand, staff: chance.staff, offer: 0, status: :accepted })
  for job in jobs {
    if desk.board.on_offer(job.errand.id) is not none
        or not desk.board.tickets[job.errand.id].may_ask(chance.staff, desk.now)
        or not visit.add(job) {
      return false
    }
  }

  // Their old time may be promised to another urgent errand that the person is being asked about.
  theirs = Span { start: chance.work.end, end: visit.span().end }
  not desk.ward.disturbs(errand.room, visit.noise().respect(), visit.span())
    and desk.board.visits.all(
      other => other.has(errand.id) or not other.keeps_busy(chance.staff, theirs)
    )
}

// Returns a booked visit in which the errand would be done at exactly the same time as alone. An
// urgent job never comes after a routine one, or withdrawing that would move it. Nor does it come
// after jobs that overlap a move, since it couldn't move up into their time.
fn visit_to_share(desk: Desk, errand: Errand, chance: Chance, share: Share) -> (Int?, Moment)? {
  for visit in desk.board.visits {
    if visit.room != errand.room or visit.start < desk.ward.earliest_start(desk.now) { continue }

    stay = visit.stay_of(chance.staff)
    if stay.end != chance.work.start { continue }
    if visit.jobs.any(job => job.staff == chance.staff and not job.errand.urgent) { continue }
    if stay.length() > 0s and desk.board.is_busy_outside(visit.id, chance.staff, stay) { continue }
    if costs_margin(desk, visit, chance, share) { continue }
    if desk.can_offer(visit, share) { return (visit.id, visit.start) }
  }

  none
}

// Whether sharing the visit would keep its door open into a routine errand's margin. That's only
// worth it if the patient would otherwise be woken twice.
fn costs_margin(desk: Desk, visit: Visit, chance: Chance, share: Share) -> Bool {
  errands = share.errands.map(id => desk.board.tickets[id].errand)
  var alone = Span.of(chance.work.start, 0s)
  for errand in errands { alone.end += errand.length() }

  (ward, booked) = (desk.ward, visit.span())
  is_lost = visit.jobs.any(job => margin.is_lost(ward, job.errand, booked.end, alone.end))
    or errands.any(errand => margin.is_lost(ward, errand, alone.end, booked.end))
  is_lost and not [booked, alone].all(work => ward.disturbs(visit.room, :own_room, work))
}
