// Gives each urgent errand the earliest start that anyone could make. Routine work plays no part in
// finding that time, and is taken back if it's in the way.
part proofs/urgent

import ./board { Board, Ticket, booked_once }
import ./desk { Desk }
import ./errand { Errand }
import ./planner { Share }
import ./promptness { could_start, has_urgent_turn, is_prompt }
import ./roster { Diary, Roster, Stay }
import ./safety
import ./span { Span }
import ./visit { Job }
import ./ward { Ward }

data Slot { staff: Text, work: Span }

// Offers every urgent errand that can be staffed, those that are due first before the others.
pub fn offer_all(edit desk: Desk) {
  // Nobody could start any urgent errand sooner than it's booked for, or start one that isn't
  // booked.
  claim desk.delays_nothing()

  // The last round changes nothing, and so shows that there's nothing left to do.
  loop {
    while bring_one_forward(edit desk) {}
    if not offer_in_order(edit desk, waiting_by_deadline(desk.board)) { return }
  }
}

fn waiting_by_deadline(board: Board) -> List<Ticket> {
  claim every id, ticket in board.tickets {
    not ticket.errand.urgent or board.is_booked(id) or result.has(ticket)
  }

  var urgent = List<Ticket>()
  waiting = board.waiting()
  for at, ticket in waiting {
    invariant every done in waiting[..at] { not done.errand.urgent or urgent.has(done) }

    if ticket.errand.urgent { urgent.push(ticket) }
  }

  urgent.sorted_by(ticket => ticket.errand.by)
}

// Returns false if none of them could be offered.
fn offer_in_order(edit desk: Desk, waiting: [Ticket]) -> Bool {
  claim if not result {
    identical(desk, old desk) and every ticket in waiting {
      desk.board.is_booked(ticket.errand.id) or is_prompt(desk.ward, desk.board, desk.now, ticket)
    }
  }

  if waiting.is_empty() { return false }
  var staff = urgent_roster(desk.ward, desk.board), has_offered = false
  for at, ticket in waiting {
    invariant staff.has_everyone(desk.ward, desk.board) and is_only_urgent(staff, desk.board, none)
    invariant if not has_offered {
      every done in waiting[..at] {
        desk.board.is_booked(done.errand.id) or is_prompt(desk.ward, desk.board, desk.now, done)
      }
    }

    slots = find_slots(desk.ward, staff, ticket, desk.now)
    proof no_slot_is_missed(desk.ward, desk.board, desk.now, ticket, staff, slots)
    slot = choose(desk.ward, desk.board, desk.now, ticket, slots, waiting[at + 1..]) else continue
    _ = offer(edit desk, ticket, slot)
    (staff, has_offered) = (urgent_roster(desk.ward, desk.board), true)
  }

  has_offered
}

// Returns a roster in which only urgent work keeps anyone busy.
fn urgent_roster(ward: Ward, board: Board) -> Roster {
  claim result.has_everyone(ward, board) and is_only_urgent(result, board, none)

  var staff = Roster.on_duty(ward, board)
  for visit in board.visits {
    invariant staff.has_everyone(ward, board) and is_only_urgent(staff, board, none)

    for at, job in visit.jobs {
      if job.errand.urgent and staff.find(job.staff) is some(person) {
        prove has_urgent_turn(board, job.staff, visit.turn(at), none)
        staff.book(visit.turn_of(at).start, [Stay { person, length: job.errand.length() }])
      }
    }
  }

  staff
}

// Returns the earliest slot that each candidate has for this errand.
fn find_slots(ward: Ward, staff: Roster, ticket: Ticket, now: Moment) -> List<Slot> {
  claim has_earliest(result, ward, staff, ticket, now)

  staff.candidates(ticket, now)
    .filter_map(person => find_slot(ward, staff, person, ticket.errand, now))
}

fn find_slot(ward: Ward, staff: Roster, person: Size, errand: Errand, now: Moment) -> Slot? {
  claim every time: Moment {
    if staff.diaries.get(person) is some(diary) and suits(ward, diary, errand, now, time) {
      result is some(slot) and slot.work.start <= time
    }
  }

  starts = errand.window_from(ward.earliest_start(now)).starts_for(errand.length())
  stays = [Stay { person, length: errand.length() }]
  start = try staff.find_start(ward, errand.room, errand.noise.respect(), stays, starts, :earliest)
  Slot { staff: staff.diaries[person].name, work: Span.of(start, errand.length()) }
}

// Returns the earliest slot. Among equals, it asks whoever has passed on the errand least. Then it
// spares people who could be starting on the other urgent errands, then those who would have to
// drop routine work, and then those whose skills may be needed.
fn choose(
  ward: Ward,
  board: Board,
  now: Moment,
  ticket: Ticket,
  slots: [Slot],
  others: [Ticket],
) -> Slot? {
  claim (result is none) == slots.is_empty()
  claim if result is some(chosen) {
    slots.has(chosen) and every slot in slots { chosen.work.start <= slot.work.start }
  }

  // These are slow to find, so skills stand in for them unless routine work is at stake.
  var wanted = List<Slot>()
  if not others.is_empty() and slots.any(slot => drops_routine_work(board, slot)) {
    staff = urgent_roster(ward, board)
    wanted = others.flat_map(other => find_slots(ward, staff, other, now))
  }

  slots.min_by(slot => {
    skills = (ward.person(slot.staff) else panic("the roster comes from the ward")).skills
    (
      slot.work.start,
      ticket.passes_by(slot.staff),
      wanted.count(other => other.staff == slot.staff and other.work.overlaps(slot.work)),
      drops_routine_work(board, slot),
      others.count(other => skills.has(other.errand.skill)),
      skills.size,
    )
  })
}

fn drops_routine_work(board: Board, slot: Slot) -> Bool {
  board.visits.any(visit => {
    visit.keeps_busy(slot.staff, slot.work)
      and visit.jobs.any(job => job.staff == slot.staff and not job.errand.urgent)
  })
}

// Returns the urgent errands that were in the way, in the order in which they were booked.
fn offer(edit desk: Desk, ticket: Ticket, slot: Slot) -> List<Ticket> {
  // The person drops what they wouldn't have finished in time, and the rest of that visit. That's
  // routine work, unless an urgent job has just moved up behind one that's being brought forward.
  var in_the_way = Set<Text>(), displaced = List<Ticket>()
  for visit in desk.board.visits {
    if not visit.keeps_busy(slot.staff, slot.work) { continue }
    for at, job in visit.jobs {
      if job.staff == slot.staff and visit.turn_of(at).end > slot.work.start {
        in_the_way.add(job.errand.id)
        if job.errand.urgent { displaced.push(desk.board.tickets[job.errand.id]) }
      }
    }
  }

  desk.withdraw(:urgent_work, (job, _) => in_the_way.has(job.errand.id))

  share = Share { staff: slot.staff, errands: [ticket.errand.id] }
  (visit, start) = visit_to_share(desk, ticket, slot) else (none, slot.work.start)
  _ = desk.offer(visit, ticket.errand.room, start, share)
  displaced
}

// Returns a booked visit in which the errand would be done at exactly the same time as alone. An
// urgent job never comes after a routine one, or withdrawing that would move it.
fn visit_to_share(desk: Desk, ticket: Ticket, slot: Slot) -> (Int?, Moment)? {
  for visit in desk.board.visits {
    if visit.room != ticket.errand.room or visit.start < desk.ward.earliest_start(desk.now) {
      continue
    }

    if visit.stay_of(slot.staff).end != slot.work.start { continue }
    if visit.jobs.any(job => job.staff == slot.staff and not job.errand.urgent) { continue }

    var shared = copy visit
    job = Job { errand: ticket.errand, staff: slot.staff, offer: 0, status: :accepted }
    if shared.add(job) and safety.find_fault(desk.ward, desk.board, shared) is none {
      return (visit.id, visit.start)
    }
  }

  none
}

// Moves a booked urgent errand that could now be done sooner, as when someone has come on duty.
// Returns false if there is none.
fn bring_one_forward(edit desk: Desk) -> Bool {
  claim if not result {
    every id, ticket in desk.board.tickets {
      if ticket.errand.urgent and desk.board.is_booked(id) {
        is_prompt(desk.ward, desk.board, desk.now, ticket)
      }
    }
  }

  (ticket, slot) = find_sooner(desk.ward, desk.board, desk.now) else return false
  desk.withdraw(:brought_forward, (job, _) => job.errand.id == ticket.errand.id)
  displaced = offer(edit desk, ticket, slot)

  // Their old times are still free, so they go again before anything else can take those.
  _ = offer_in_order(edit desk, displaced)
  true
}

fn find_sooner(ward: Ward, board: Board, now: Moment) -> (Ticket, Slot)? {
  claim if result is none {
    every visit in board.visits {
      every job in visit.jobs {
        if job.errand.urgent { is_prompt(ward, board, now, board.tickets[job.errand.id]) }
      }
    }
  }

  staff = urgent_roster(ward, board)
  for number, visit in board.visits {
    for at, job in visit.jobs {
      if job.errand.urgent and sooner_slot(ward, board, now, staff, number, at) is some(slot) {
        return (board.tickets[job.errand.id], slot)
      }
    }
  }

  none
}

// Looks for an earlier start for one job, given its visit's position on the board and its own.
fn sooner_slot(
  ward: Ward,
  board: Board,
  now: Moment,
  staff: Roster,
  visit: Size,
  at: Size,
) -> Slot? {
  proved require visit < board.visits.size and at < board.visits[visit].jobs.size
  proved require staff.has_everyone(ward, board) and is_only_urgent(staff, board, none)
  claim if result is none {
    is_prompt(ward, board, now, board.tickets[board.visits[visit].jobs[at].errand.id])
  }

  (job, turn) = (board.visits[visit].jobs[at], board.visits[visit].turn_of(at))
  if turn.start <= job.errand.window_from(ward.earliest_start(now)).start { return none }
  ticket = board.tickets[job.errand.id]
  others = staff.without(job.staff, turn)
  prove every diary in others.diaries {
    every taken in diary.busy { has_urgent_turn(board, diary.name, taken, job.errand.id) }
  } by {
    prove every i, other in board.visits {
      every j, theirs in other.jobs {
        if theirs.errand.id == job.errand.id { i == visit and j == at }
      }
    } by {
      booked_once(board, visit, at, i, j)
    }
  }

  slots = find_slots(ward, others, ticket, now)
  proof no_slot_is_missed(ward, board, now, ticket, others, slots)
  choose(ward, board, now, ticket, slots.filter(slot => slot.work.start < turn.start), [])
}
