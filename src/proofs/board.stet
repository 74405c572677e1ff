// What follows from no errand being booked twice.
part of board

proof fn booked_is_counted(visits: [Visit], id: Str) {
  claim (bookings(visits, id) > 0) == visits.any(visit => visit.has(id))
  claim bookings(visits, id) >= 0
}

// Two jobs for the same errand are the same job.
pub proof fn booked_once(board: Board, visit: Size, job: Size, other_visit: Size, other_job: Size) {
  require visit < board.visits.size and job < board.visits[visit].jobs.size
  require other_visit < board.visits.size and other_job < board.visits[other_visit].jobs.size
  require board.visits[visit].jobs[job].errand.id
    == board.visits[other_visit].jobs[other_job].errand.id
  claim visit == other_visit and job == other_job

  id = board.visits[visit].jobs[job].errand.id
  prove bookings(board.visits, id) <= 1
  prove board.visits[visit].bookings(id) >= 1 and board.visits[other_visit].bookings(id) >= 1
}

pub proof fn routine_visit_is_apart(board: Board, number: Size) {
  require board.visits.get(number) is some(visit) and visit.jobs.all(job => not job.errand.urgent)
  claim every job in board.visits[number].jobs { board.is_apart(job.errand.id) }

  prove every at, job in board.visits[number].jobs {
    every i, other in board.visits {
      every j, theirs in other.jobs {
        if theirs.errand.id == job.errand.id { i == number }
      }
    }
  } by {
    booked_once(board, number, at, i, j)
  }
}
