// Gives each urgent errand the earliest start that anyone could make. Routine work plays no part in
// finding that time, and is taken back if it's in the way.
part proofs/urgent

import ./board { Board, Booking, Ticket }
import ./desk { Desk }
import ./errand { Errand }
import ./handover
import ./margin
import ./planner { Share }
import ./promptness { could_start, has_urgent_turn, is_booked_by, is_prompt }
import ./roster { Diary, Roster, Stay }
import ./span { Span }
import ./visit { Job, Visit }
import ./ward { Ward }

// A time at which someone could do an urgent errand, if routine work made way for it.
data Chance { staff: Text, work: Span }

// Offers every urgent errand that can be staffed, those that are due first before the others.
pub fn offer_all(edit desk: Desk) {
  // Nobody could start any urgent errand sooner than it's booked for, or start one that isn't
  // booked.
  claim desk.delays_nothing()

  // The last round changes nothing, and so shows that there's nothing left to do.
  loop {
    while bring_one_forward(edit desk) {}
    if not offer_in_order(edit desk, waiting_by_deadline(desk.board)) { return }
  }
}

fn waiting_by_deadline(board: Board) -> List<Ticket> {
  claim every id, ticket in board.tickets {
    not ticket.errand.urgent or board.is_booked(id) or result.has(ticket)
  }

  var urgent = List<Ticket>()
  waiting = board.waiting()
  for at, ticket in waiting {
    invariant every done in waiting[..at] { not done.errand.urgent or urgent.has(done) }

    if ticket.errand.urgent { urgent.push(ticket) }
  }

  urgent.sorted_by(ticket => ticket.errand.by)
}

// Returns false if none of them could be offered.
fn offer_in_order(edit desk: Desk, waiting: [Ticket]) -> Bool {
  claim if not result {
    identical(desk, old desk) and every ticket in waiting {
      desk.board.is_booked(ticket.errand.id) or is_prompt(desk.ward, desk.board, desk.now, ticket)
    }
  }

  if waiting.is_empty() { return false }
  var staff = urgent_roster(desk.ward, desk.board), has_offered = false
  for at, ticket in waiting {
    invariant staff.has_everyone(desk.ward, desk.board) and is_only_urgent(staff, desk.board, none)
    invariant if not has_offered {
      every done in waiting[..at] {
        desk.board.is_booked(done.errand.id) or is_prompt(desk.ward, desk.board, desk.now, done)
      }
    }

    chances = find_chances(desk.ward, staff, ticket, desk.now)
    proof no_chance_is_missed(desk.ward, desk.board, desk.now, ticket, staff, chances)
    chance =
      choose(desk.ward, desk.board, desk.now, ticket, chances, waiting[at + 1..]) else continue
    _ = offer(edit desk, ticket, chance)
    (staff, has_offered) = (urgent_roster(desk.ward, desk.board), true)
  }

  has_offered
}

// Returns a roster in which only urgent work keeps anyone busy.
fn urgent_roster(ward: Ward, board: Board) -> Roster {
  claim result.has_everyone(ward, board) and is_only_urgent(result, board, none)

  var staff = Roster.on_duty(ward, board)
  for visit in board.visits {
    invariant staff.has_everyone(ward, board) and is_only_urgent(staff, board, none)

    for at, job in visit.jobs {
      if job.errand.urgent and staff.find(job.staff) is some(person) {
        prove has_urgent_turn(board, job.staff, visit.turn(at), none)
        staff.book(visit.turn_of(at).start, [Stay { person, length: job.errand.length() }])
      }
    }
  }

  staff
}

// Returns the earliest chance that each candidate has for this errand.
fn find_chances(ward: Ward, staff: Roster, ticket: Ticket, now: Moment) -> List<Chance> {
  claim has_earliest(result, ward, staff, ticket, now)

  staff.candidates(ticket, now)
    .filter_map(person => find_chance(ward, staff, person, ticket.errand, now))
}

fn find_chance(ward: Ward, staff: Roster, person: Size, errand: Errand, now: Moment) -> Chance? {
  claim every time: Moment {
    if staff.diaries.get(person) is some(diary) and suits(ward, diary, errand, now, time) {
      result is some(chance) and chance.work.start <= time
    }
  }

  starts = errand.window_from(ward.earliest_start(now)).starts_for(errand.length())
  stays = [Stay { person, length: errand.length() }]
  start = try staff.find_start(ward, errand.room, errand.noise.respect(), stays, starts, :earliest)
  Chance { staff: staff.diaries[person].name, work: Span.of(start, errand.length()) }
}

// Returns the earliest chance. Among equals, it asks whoever has passed on the errand least. Then
// it spares people who could be starting on the other urgent errands, then those who would have to
// drop routine work, then those who would waste more by that, and then those whose skills may be
// needed.
fn choose(
  ward: Ward,
  board: Board,
  now: Moment,
  ticket: Ticket,
  chances: [Chance],
  others: [Ticket],
) -> Chance? {
  claim (result is none) == chances.is_empty()
  claim if result is some(chosen) {
    chances.has(chosen) and every chance in chances { chosen.work.start <= chance.work.start }
  }

  // These are slow to find, so skills stand in for them unless routine work is at stake.
  var wanted = List<Chance>()
  if not others.is_empty() and chances.any(chance => drops_routine_work(board, chance)) {
    staff = urgent_roster(ward, board)
    wanted = others.flat_map(other => find_chances(ward, staff, other, now))
  }

  chances.min_by(chance => {
    skills = (ward.person(chance.staff) else panic("the roster comes from the ward")).skills
    (
      chance.work.start,
      ticket.passes_by(chance.staff),
      wanted.count(other => other.staff == chance.staff and other.work.overlaps(chance.work)),
      drops_routine_work(board, chance),
      waste_of(board, chance, now),
      others.count(other => skills.has(other.errand.skill)),
      skills.size,
    )
  })
}

fn drops_routine_work(board: Board, chance: Chance) -> Bool {
  board.visits.any(visit => {
    visit.keeps_busy(chance.staff, chance.work)
      and visit.jobs.any(job => job.staff == chance.staff and not job.errand.urgent)
  })
}

// What someone loses by taking a chance: the errands that would no longer fit their windows after
// it, and the time that they've spent on the one in hand. Lower is better.
data Waste { errands: Int = 0, time: Duration = 0s }

Waste is Ordered

fn waste_of(board: Board, chance: Chance, now: Moment) -> Waste {
  var waste = Waste {}
  for visit in board.visits {
    jobs = visit.in_the_way(chance.staff, chance.work)

    // The errand is being brought forward from this visit, and the jobs behind it aren't dropped.
    if jobs.any(job => job.errand.urgent and job.is_accepted()) { continue }
    for job in jobs {
      // Nothing is lost with an offer to move an errand, since its holder keeps it.
      held = board.holder(job.errand.id)
      if job.errand.urgent or held is some(booking) and booking.job != job { continue }
      if job.errand.window_from(chance.work.end).length() < job.errand.length() {
        waste.errands += 1
      }

      if held is some(booking) and booking.turn.start < now {
        waste.time += now - booking.turn.start
      }
    }
  }

  waste
}

// Returns the urgent errands that were in the way, in the order in which they were booked.
fn offer(edit desk: Desk, ticket: Ticket, chance: Chance) -> List<Ticket> {
  // The person drops what they wouldn't have finished in time, and the rest of that visit. That's
  // routine work, unless an unanswered urgent job has just moved up behind one that's being brought
  // forward. But if the errand is still in that visit, it keeps the jobs behind it out of the way.
  var in_the_way = List<Job>(), behind = List<Job>()
  for visit in desk.board.visits {
    jobs = visit.in_the_way(chance.staff, chance.work)
    if jobs.first()?.errand.id == ticket.errand.id {
      behind.extend(jobs[1..])
    } else {
      in_the_way.extend(jobs)
    }
  }

  // Someone who has passed on it before keeps what they've accepted, unless they accept this too.
  if ticket.passes_by(chance.staff) > 0 { in_the_way.retain(job => not job.is_accepted()) }
  desk.withdraw(:urgent_work, (job, _) => in_the_way.has(job))

  var share = Share { staff: chance.staff, errands: [ticket.errand.id] }
  if can_come_along(desk, ticket.errand, chance, behind) {
    share.errands.extend(behind.map(job => job.errand.id))
  }

  (visit, start) = visit_to_share(desk, ticket, chance, share) else (none, chance.work.start)
  _ = desk.offer(visit, ticket.errand.room, start, share)
  in_the_way
    .filter(job => job.errand.urgent and desk.board.holder(job.errand.id) is none)
    .map(job => desk.board.tickets[job.errand.id])
}

// Whether these accepted jobs could move with the errand, so that the door still opens only once.
fn can_come_along(desk: Desk, errand: Errand, chance: Chance, jobs: [Job]) -> Bool {
  var visit = Visit.new(0, errand.room, chance.work.start)
  _ = visit.add(Job { errand, staff: chance.staff, offer: 0, status: :accepted })
  for job in jobs {
    if desk.board.on_offer(job.errand.id) is not none
        or not desk.board.tickets[job.errand.id].may_ask(chance.staff, desk.now)
        or not visit.add(job) {
      return false
    }
  }

  // Their old time may be promised to another urgent errand that the person is being asked about.
  theirs = Span { start: chance.work.end, end: visit.span().end }
  not desk.ward.disturbs(errand.room, visit.noise().respect(), visit.span())
    and desk.board.visits.all(
      other => other.has(errand.id) or not other.keeps_busy(chance.staff, theirs)
    )
}

// Returns a booked visit in which the errand would be done at exactly the same time as alone. An
// urgent job never comes after a routine one, or withdrawing that would move it. Nor does it come
// after jobs that overlap a move, since it couldn't move up into their time.
fn visit_to_share(desk: Desk, ticket: Ticket, chance: Chance, share: Share) -> (Int?, Moment)? {
  for visit in desk.board.visits {
    if visit.room != ticket.errand.room or visit.start < desk.ward.earliest_start(desk.now) {
      continue
    }

    stay = visit.stay_of(chance.staff)
    if stay.end != chance.work.start { continue }
    if visit.jobs.any(job => job.staff == chance.staff and not job.errand.urgent) { continue }
    if stay.length() > 0s and desk.board.is_busy_outside(visit.id, chance.staff, stay) { continue }
    if costs_margin(desk, visit, chance, share) { continue }
    if desk.can_offer(visit, share) { return (visit.id, visit.start) }
  }

  none
}

// Whether sharing the visit would keep its door open into a routine errand's margin. That's only
// worth it if the patient would otherwise be woken twice.
fn costs_margin(desk: Desk, visit: Visit, chance: Chance, share: Share) -> Bool {
  errands = share.errands.map(id => desk.board.tickets[id].errand)
  var alone = Span.of(chance.work.start, 0s)
  for errand in errands { alone.end += errand.length() }

  (ward, booked) = (desk.ward, visit.span())
  is_lost = visit.jobs.any(job => margin.is_lost(ward, job.errand, booked.end, alone.end))
    or errands.any(errand => margin.is_lost(ward, errand, alone.end, booked.end))
  is_lost and not [booked, alone].all(work => ward.disturbs(visit.room, :own_room, work))
}

// Offers again a booked urgent errand that could now be done sooner, as when someone has come on
// duty. Anyone who has accepted it keeps it meanwhile. Returns false if there is none.
fn bring_one_forward(edit desk: Desk) -> Bool {
  claim if not result {
    every id, ticket in desk.board.tickets {
      if ticket.errand.urgent and desk.board.is_booked(id) {
        is_prompt(desk.ward, desk.board, desk.now, ticket)
      }
    }
  }

  handover.withdraw_overtaken(edit desk, _ => true)
  (ticket, chance) = find_sooner(desk.ward, desk.board, desk.now) else return false

  // An unanswered offer is taken back first, unless that would move accepted urgent work up into
  // the chance. Then the new offer overtakes it.
  if not desk.board.visits.any(
    visit => shields_urgent_work(visit.in_the_way(chance.staff, chance.work))
  ) {
    desk.withdraw(
      :brought_forward,
      (job, _) => job.errand.id == ticket.errand.id and not job.is_accepted(),
    )
  }

  displaced = offer(edit desk, ticket, chance)

  // Their old times are still free, so they go again before anything else can take those.
  _ = offer_in_order(edit desk, displaced)
  true
}

fn shields_urgent_work(jobs: [Job]) -> Bool {
  jobs.first() is some(first)
    and not first.is_accepted()
    and jobs.any(job => job.errand.urgent and job.is_accepted())
}

fn find_sooner(ward: Ward, board: Board, now: Moment) -> (Ticket, Chance)? {
  claim if result is none {
    every visit in board.visits {
      every job in visit.jobs {
        if job.errand.urgent { is_prompt(ward, board, now, board.tickets[job.errand.id]) }
      }
    }
  }

  staff = urgent_roster(ward, board)
  for number, visit in board.visits {
    for at, job in visit.jobs {
      if job.errand.urgent and sooner_chance(ward, board, now, staff, number, at) is some(chance) {
        return (board.tickets[job.errand.id], chance)
      }
    }
  }

  none
}

// Looks for an earlier start for one job, given its visit's position on the board and its own.
fn sooner_chance(
  ward: Ward,
  board: Board,
  now: Moment,
  staff: Roster,
  visit: Size,
  at: Size,
) -> Chance? {
  proved require visit < board.visits.size and at < board.visits[visit].jobs.size
  proved require staff.has_everyone(ward, board) and is_only_urgent(staff, board, none)
  claim if result is none {
    is_prompt(ward, board, now, board.tickets[board.visits[visit].jobs[at].errand.id])
  }

  (job, turn) = (board.visits[visit].jobs[at], board.visits[visit].turn_of(at))
  if turn.start <= job.errand.window_from(ward.earliest_start(now)).start { return none }
  ticket = board.tickets[job.errand.id]
  bookings = board.bookings(job.errand.id)
  booked_for = (bookings.min_by(booking => booking.turn.start) else panic("it's booked")).turn.start
  prove is_booked_by(board, job.errand.id, booked_for)
  others = without(staff, bookings)
  prove others.has_everyone(ward, board) and is_only_urgent(others, board, job.errand.id)
  chances = find_chances(ward, others, ticket, now)
  proof no_chance_is_missed(ward, board, now, ticket, others, chances)
  choose(ward, board, now, ticket, chances.filter(chance => chance.work.start < booked_for), [])
}

// Returns the roster as it would be without these bookings.
fn without(staff: Roster, bookings: [Booking]) -> Roster {
  claim result.has_staff_of(staff)
  claim every person, diary in result.diaries {
    every taken in diary.busy {
      staff.diaries[person].busy.has(taken)
        and every booking in bookings { diary.name != booking.job.staff or taken != booking.turn }
    }
  }

  var rest = copy staff
  for booking in bookings { rest.free(booking.job.staff, booking.turn) }
  rest
}
