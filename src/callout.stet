// Chooses whom to send on an urgent errand, and so whom to call away if everyone is busy.
import ./board { Board, Ticket }
import ./chance { Chance, find_chances, urgent_roster }
import ./ward { Ward }

// How good a chance is, with what matters most first. Lower is better.
data Rank {
  start: Moment,
  passes: Int,          // how often the person has passed on this errand
  urgent_clashes: Int,  // the other urgent errands that they could be doing then
  drops_routine_work: Bool,
  waste: Waste,
  urgent_in_skill: Int,  // the other urgent errands that they have the skill for
  skills: Int,           // so that versatile people are kept free
}

Rank is Ordered

// Returns the best of the earliest chances. `others` are the urgent errands that are still waiting.
pub fn choose(
  ward: Ward,
  board: Board,
  now: Moment,
  ticket: Ticket,
  chances: [Chance],
  others: [Ticket],
) -> Chance? {
  claim (result is none) == chances.is_empty()
  claim if result is some(chosen) {
    chances.has(chosen) and every chance in chances { chosen.work.start <= chance.work.start }
  }

  // These are slow to find, so skills stand in for them unless routine work is at stake.
  var wanted = List<Chance>()
  if not others.is_empty() and chances.any(chance => drops_routine_work(board, chance)) {
    staff = urgent_roster(ward, board)
    wanted = others.flat_map(other => find_chances(ward, staff, other, now))
  }

  chances.min_by(chance => {
    skills = (ward.person(chance.staff) else panic("the roster comes from the ward")).skills
    Rank {
      start: chance.work.start,
      passes: ticket.passes_by(chance.staff),
      urgent_clashes: wanted.count(other => other.clashes_with(chance)),
      drops_routine_work: drops_routine_work(board, chance),
      waste: waste_of(board, chance, now),
      urgent_in_skill: others.count(other => skills.has(other.errand.skill)),
      skills: skills.size,
    }
  })
}

fn drops_routine_work(board: Board, chance: Chance) -> Bool {
  board.visits.any(visit => {
    visit.keeps_busy(chance.staff, chance.work)
      and visit.jobs.any(job => job.staff == chance.staff and not job.errand.urgent)
  })
}

// What someone loses by taking a chance: the errands that would no longer fit their windows after
// it, and the time that they've spent on the one in hand. Lower is better.
data Waste { errands: Int = 0, time: Duration = 0s }

Waste is Ordered

fn waste_of(board: Board, chance: Chance, now: Moment) -> Waste {
  var waste = Waste {}
  for visit in board.visits {
    jobs = visit.in_the_way(chance.staff, chance.work)

    // The errand is being brought forward from this visit, and the jobs behind it aren't dropped.
    if jobs.any(job => job.errand.urgent and job.is_accepted()) { continue }
    for job in jobs {
      // Nothing is lost with an offer to move an errand, since its holder keeps it.
      held = board.holder(job.errand.id)
      if job.errand.urgent or held is some(booking) and booking.job != job { continue }
      if job.errand.window_from(chance.work.end).length() < job.errand.length() {
        waste.errands += 1
      }

      if held is some(booking) and booking.turn.start < now {
        waste.time += now - booking.turn.start
      }
    }
  }

  waste
}
