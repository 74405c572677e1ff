// The steps between the roster's search and the rule in promptness.stet.
part of chance

// Whether all that's booked in the roster is urgent work, other than `except`.
pub spec fn is_only_urgent(staff: Roster, board: Board, except: Str?) -> Bool {
  every diary in staff.diaries {
    every taken in diary.busy { has_urgent_turn(board, diary.name, taken, except) }
  }
}

// Whether the roster's search should find this time for one person's diary.
spec fn suits(ward: Ward, diary: Diary, errand: Errand, now: Moment, time: Moment) -> Bool {
  starts = errand.window_from(ward.earliest_start(now)).starts_for(errand.length())
  starts.is_on_calendar(errand.length())
    and starts.has(time)
    and time - starts.first <= 72h
    and (if diary.until is some(until) { time <= until - errand.length() } else { true })
    and span.is_clear(diary.away, time, errand.length())
    and span.is_clear(diary.busy, time, errand.length())
    and ward.keeps_quiet(errand.room, errand.noise.respect(), Span.of(time, errand.length()))
}

// Whether there's a chance by each time that suits any candidate.
pub spec fn has_earliest(
  chances: [Chance],
  ward: Ward,
  staff: Roster,
  ticket: Ticket,
  now: Moment,
) -> Bool {
  every diary in staff.diaries {
    every time: Moment {
      if diary.skills.has(ticket.errand.skill)
          and ticket.may_ask(diary.name, now)
          and suits(ward, diary, ticket.errand, now, time) {
        any chance in chances { chance.work.start <= time }
      }
    }
  }
}

// A search of a roster that has only other urgent work finds every time that the rule counts.
pub proof fn no_chance_is_missed(
  ward: Ward,
  board: Board,
  now: Moment,
  ticket: Ticket,
  staff: Roster,
  chances: [Chance],
) {
  claim if staff.has_everyone(ward, board)
      and is_only_urgent(staff, board, ticket.errand.id)
      and has_earliest(chances, ward, staff, ticket, now) {
    every person in ward.staff {
      every time: Moment {
        if could_start(ward, board, now, ticket, person, time) {
          any chance in chances { chance.work.start <= time }
        }
      }
    }
  }
}
