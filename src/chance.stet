// Finds the earliest that each person could start an urgent errand. Routine work plays no part.
part proofs/chance

import ./board { Board, Booking, Ticket }
import ./errand { Errand }
import ./promptness { could_start, has_urgent_turn }
import ./roster { Diary, Roster, Stay }
import ./span { Span }
import ./ward { Ward }

// A time at which someone could do an urgent errand, if routine work made way for it.
pub data Chance { staff: Text, work: Span }

pub fn Chance.clashes_with(self, other: Chance) -> Bool {
  @staff == other.staff and @work.overlaps(other.work)
}

// Returns a roster in which only urgent work keeps anyone busy.
pub fn urgent_roster(ward: Ward, board: Board) -> Roster {
  claim result.has_everyone(ward, board) and is_only_urgent(result, board, none)

  var staff = Roster.on_duty(ward, board)
  for visit in board.visits {
    invariant staff.has_everyone(ward, board) and is_only_urgent(staff, board, none)

    for at, job in visit.jobs {
      if job.errand.urgent and staff.find(job.staff) is some(person) {
        prove has_urgent_turn(board, job.staff, visit.turn(at), none)
        staff.book(visit.turn_of(at).start, [Stay { person, length: job.errand.length() }])
      }
    }
  }

  staff
}

// Returns the earliest chance that each candidate has for this errand.
pub fn find_chances(ward: Ward, staff: Roster, ticket: Ticket, now: Moment) -> List<Chance> {
  claim has_earliest(result, ward, staff, ticket, now)

  staff.candidates(ticket, now)
    .filter_map(person => find_chance(ward, staff, person, ticket.errand, now))
}

fn find_chance(ward: Ward, staff: Roster, person: Size, errand: Errand, now: Moment) -> Chance? {
  claim every time: Moment {
    if staff.diaries.get(person) is some(diary) and suits(ward, diary, errand, now, time) {
      result is some(chance) and chance.work.start <= time
    }
  }

  starts = errand.window_from(ward.earliest_start(now)).starts_for(errand.length())
  stays = [Stay { person, length: errand.length() }]
  start = try staff.find_start(ward, errand.room, errand.noise.respect(), stays, starts, :earliest)
  Chance { staff: staff.diaries[person].name, work: Span.of(start, errand.length()) }
}

// Returns the roster as it would be without these bookings.
pub fn without(staff: Roster, bookings: [Booking]) -> Roster {
  claim result.has_staff_of(staff)
  claim every person, diary in result.diaries {
    every taken in diary.busy {
      staff.diaries[person].busy.has(taken)
        and every booking in bookings { diary.name != booking.job.staff or taken != booking.turn }
    }
  }

  var rest = copy staff
  for booking in bookings { rest.free(booking.job.staff, booking.turn) }
  rest
}
