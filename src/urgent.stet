// Gives each urgent errand the earliest start that anyone could make. For each in turn, chance.stet
// finds when people could go, callout.stet chooses among them and urgent_offer.stet makes the
// offer.
import ./board { Board, Ticket }
import ./callout { choose }
import ./chance {
  Chance, find_chances, is_only_urgent, no_chance_is_missed, urgent_roster, without,
}
import ./desk { Desk }
import ./handover
import ./promptness { is_booked_by, is_prompt }
import ./roster { Roster }
import ./urgent_offer { offer }
import ./visit { Job }
import ./ward { Ward }

// Offers every urgent errand that can be staffed, those that are due first before the others.
pub fn offer_all(edit desk: Desk) {
  // Nobody could start any urgent errand sooner than it's booked for, or start one that isn't
  // booked.
  claim desk.delays_nothing()

  // The last round changes nothing, and so shows that there's nothing left to do.
  loop {
    while bring_one_forward(edit desk) {}
    if not offer_in_order(edit desk, waiting_by_deadline(desk.board)) { return }
  }
}

fn waiting_by_deadline(board: Board) -> List<Ticket> {
  claim every id, ticket in board.tickets {
    not ticket.errand.urgent or board.is_booked(id) or result.has(ticket)
  }

  var urgent = List<Ticket>()
  waiting = board.waiting()
  for at, ticket in waiting {
    invariant every done in waiting[..at] { not done.errand.urgent or urgent.has(done) }

    if ticket.errand.urgent { urgent.push(ticket) }
  }

  urgent.sorted_by(ticket => ticket.errand.by)
}

// Returns false if none of them could be offered.
fn offer_in_order(edit desk: Desk, waiting: [Ticket]) -> Bool {
  claim if not result {
    identical(desk, old desk) and every ticket in waiting {
      desk.board.is_booked(ticket.errand.id) or is_prompt(desk.ward, desk.board, desk.now, ticket)
    }
  }

  if waiting.is_empty() { return false }
  var staff = urgent_roster(desk.ward, desk.board), has_offered = false
  for at, ticket in waiting {
    invariant staff.has_everyone(desk.ward, desk.board) and is_only_urgent(staff, desk.board, none)
    invariant if not has_offered {
      every done in waiting[..at] {
        desk.board.is_booked(done.errand.id) or is_prompt(desk.ward, desk.board, desk.now, done)
      }
    }

    chances = find_chances(desk.ward, staff, ticket, desk.now)
    proof no_chance_is_missed(desk.ward, desk.board, desk.now, ticket, staff, chances)
    chance =
      choose(desk.ward, desk.board, desk.now, ticket, chances, waiting[at + 1..]) else continue
    _ = offer(edit desk, ticket.errand, chance)
    (staff, has_offered) = (urgent_roster(desk.ward, desk.board), true)
  }

  has_offered
}

// Offers again a booked urgent errand that could now be done sooner, as when someone has come on
// duty. Anyone who has accepted it keeps it meanwhile. Returns false if there is none.
fn bring_one_forward(edit desk: Desk) -> Bool {
  claim if not result {
    every id, ticket in desk.board.tickets {
      if ticket.errand.urgent and desk.board.is_booked(id) {
        is_prompt(desk.ward, desk.board, desk.now, ticket)
      }
    }
  }

  handover.withdraw_overtaken(edit desk, _ => true)
  (ticket, chance) = find_sooner(desk.ward, desk.board, desk.now) else return false

  // An unanswered offer is taken back first, unless that would move accepted urgent work up into
  // the chance. Then the new offer overtakes it.
  if not desk.board.visits.any(
    visit => shields_urgent_work(visit.in_the_way(chance.staff, chance.work))
  ) {
    desk.withdraw(
      :brought_forward,
      (job, _) => job.errand.id == ticket.errand.id and not job.is_accepted(),
    )
  }

  displaced = offer(edit desk, ticket.errand, chance)

  // Their old times are still free, so they go again before anything else can take those.
  _ = offer_in_order(edit desk, displaced)
  true
}

fn shields_urgent_work(jobs: [Job]) -> Bool {
  jobs.first() is some(first)
    and not first.is_accepted()
    and jobs.any(job => job.errand.urgent and job.is_accepted())
}

fn find_sooner(ward: Ward, board: Board, now: Moment) -> (Ticket, Chance)? {
  claim if result is none {
    every visit in board.visits {
      every job in visit.jobs {
        if job.errand.urgent { is_prompt(ward, board, now, board.tickets[job.errand.id]) }
      }
    }
  }

  staff = urgent_roster(ward, board)
  for number, visit in board.visits {
    for at, job in visit.jobs {
      if job.errand.urgent and sooner_chance(ward, board, now, staff, number, at) is some(chance) {
        return (board.tickets[job.errand.id], chance)
      }
    }
  }

  none
}

// Looks for an earlier start for one job, given its visit's position on the board and its own.
fn sooner_chance(
  ward: Ward,
  board: Board,
  now: Moment,
  staff: Roster,
  visit: Size,
  at: Size,
) -> Chance? {
  proved require visit < board.visits.size and at < board.visits[visit].jobs.size
  proved require staff.has_everyone(ward, board) and is_only_urgent(staff, board, none)
  claim if result is none {
    is_prompt(ward, board, now, board.tickets[board.visits[visit].jobs[at].errand.id])
  }

  (job, turn) = (board.visits[visit].jobs[at], board.visits[visit].turn_of(at))
  if turn.start <= job.errand.window_from(ward.earliest_start(now)).start { return none }
  ticket = board.tickets[job.errand.id]
  bookings = board.bookings(job.errand.id)
  booked_for = (bookings.min_by(booking => booking.turn.start) else panic("it's booked")).turn.start
  prove is_booked_by(board, job.errand.id, booked_for)
  others = without(staff, bookings)
  prove others.has_everyone(ward, board) and is_only_urgent(others, board, job.errand.id)
  chances = find_chances(ward, others, ticket, now)
  proof no_chance_is_missed(ward, board, now, ticket, others, chances)
  choose(ward, board, now, ticket, chances.filter(chance => chance.work.start < booked_for), [])
}
