// Gives each urgent errand the earliest start that anyone could make. Routine work plays no part in
// finding that time, and is taken back if it's in the way.
import ./board { Board, Ticket }
import ./desk { Desk }
import ./planner { Share }
import ./roster { Roster, Stay }
import ./safety
import ./span { Span }
import ./visit { Job }
import ./ward { Ward }

data Slot { staff: Text, work: Span }

// Offers every urgent errand that can be staffed, those that are due first before the others.
pub fn offer_all(edit desk: Desk) {
  while bring_one_forward(edit desk) {}

  var waiting = List<Ticket>()
  for ticket in desk.board.waiting() {
    if ticket.errand.urgent { waiting.push(ticket) }
  }

  offer_in_order(edit desk, waiting.sorted_by(ticket => ticket.errand.by))
}

fn offer_in_order(edit desk: Desk, waiting: [Ticket]) {
  if waiting.is_empty() { return }
  var staff = urgent_roster(desk.ward, desk.board)
  for at, ticket in waiting {
    slots = find_slots(desk.ward, staff, ticket, desk.now)
    slot = choose(desk.ward, desk.board, slots, waiting[at + 1..]) else continue
    _ = offer(edit desk, ticket, slot)
    staff = urgent_roster(desk.ward, desk.board)
  }
}

// Returns a roster in which only urgent work keeps anyone busy.
fn urgent_roster(ward: Ward, board: Board) -> Roster {
  var staff = Roster.on_duty(ward, board)
  for visit in board.visits {
    for at, job in visit.jobs {
      if job.errand.urgent and staff.find(job.staff) is some(person) {
        staff.book(visit.turn_of(at).start, [Stay { person, length: job.errand.length() }])
      }
    }
  }

  staff
}

// Returns the earliest slot that each candidate has for this errand.
fn find_slots(ward: Ward, staff: Roster, ticket: Ticket, now: Moment) -> List<Slot> {
  errand = ticket.errand
  starts = errand.window_from(ward.earliest_start(now)).starts_for(errand.length())
  staff.candidates(ticket, now).filter_map(person => {
    stays = [Stay { person, length: errand.length() }]
    start =
      try staff.find_start(ward, errand.room, errand.noise.respect(), stays, starts, :earliest)
    Slot { staff: staff.diaries[person].name, work: Span { start, end: start + errand.length() } }
  })
}

// Returns the earliest slot. Among equals, it spares people whom the other urgent errands may need,
// then those who would have to drop routine work, and then those with the most skills.
fn choose(ward: Ward, board: Board, slots: [Slot], others: [Ticket]) -> Slot? {
  claim (result is none) == slots.is_empty()
  claim if result is some(chosen) {
    slots.has(chosen) and every slot in slots { chosen.work.start <= slot.work.start }
  }

  slots.min_by(slot => {
    skills = (ward.person(slot.staff) else panic("the roster comes from the ward")).skills
    (
      slot.work.start,
      others.count(other => skills.has(other.errand.skill)),
      board.visits.any(visit => visit.keeps_busy(slot.staff, slot.work)),
      skills.size,
    )
  })
}

// Returns the urgent errands that were in the way, in the order in which they were booked.
fn offer(edit desk: Desk, ticket: Ticket, slot: Slot) -> List<Ticket> {
  // The person drops what they wouldn't have finished in time, and the rest of that visit. That's
  // routine work, unless an urgent job has just moved up behind one that's being brought forward.
  var in_the_way = Set<Text>(), displaced = List<Ticket>()
  for visit in desk.board.visits {
    if not visit.keeps_busy(slot.staff, slot.work) { continue }
    for at, job in visit.jobs {
      if job.staff == slot.staff and visit.turn_of(at).end > slot.work.start {
        in_the_way.add(job.errand.id)
        if job.errand.urgent { displaced.push(desk.board.tickets[job.errand.id]) }
      }
    }
  }

  desk.withdraw(:urgent_work, (job, _) => in_the_way.has(job.errand.id))

  share = Share { staff: slot.staff, errands: [ticket.errand.id] }
  (visit, start) = visit_to_share(desk, ticket, slot) else (none, slot.work.start)
  _ = desk.offer(visit, ticket.errand.room, start, share)
  displaced
}

// Returns a booked visit in which the errand would be done at exactly the same time as alone. An
// urgent job never comes after a routine one, or withdrawing that would move it.
fn visit_to_share(desk: Desk, ticket: Ticket, slot: Slot) -> (Int?, Moment)? {
  for visit in desk.board.visits {
    if visit.room != ticket.errand.room or visit.start < desk.ward.earliest_start(desk.now) {
      continue
    }

    if visit.stay_of(slot.staff).end != slot.work.start { continue }
    if visit.jobs.any(job => job.staff == slot.staff and not job.errand.urgent) { continue }

    var shared = copy visit
    job = Job { errand: ticket.errand, staff: slot.staff, offer: 0, status: :accepted }
    if shared.add(job) and safety.find_fault(desk.ward, desk.board, shared) is none {
      return (visit.id, visit.start)
    }
  }

  none
}

// Moves a booked urgent errand that could now be done sooner, as when someone has come on duty.
// Returns false if there is none.
fn bring_one_forward(edit desk: Desk) -> Bool {
  (ticket, slot) = find_sooner(desk.ward, desk.board, desk.now) else return false
  desk.withdraw(:brought_forward, (job, _) => job.errand.id == ticket.errand.id)
  displaced = offer(edit desk, ticket, slot)

  // Their old times are still free, so they go again before anything else can take those.
  offer_in_order(edit desk, displaced)
  true
}

fn find_sooner(ward: Ward, board: Board, now: Moment) -> (Ticket, Slot)? {
  var staff = urgent_roster(ward, board)
  for visit in board.visits {
    for at, job in visit.jobs {
      if not job.errand.urgent { continue }
      turn = visit.turn_of(at)
      if turn.start <= job.errand.window_from(ward.earliest_start(now)).start { continue }
      person = staff.find(job.staff) else continue
      ticket = board.tickets[job.errand.id]

      stays = [Stay { person, length: turn.length() }]
      staff.release(turn.start, stays)
      slots = find_slots(ward, staff, ticket, now)
      staff.book(turn.start, stays)

      sooner = slots.filter(slot => slot.work.start < turn.start)
      if choose(ward, board, sooner, []) is some(slot) { return (ticket, slot) }
    }
  }

  none
}
