// Why an urgent errand that wasn't delayed still isn't, after routine work has been dealt with.
part of promptness

pub proof fn none_becomes_delayed(ward: Ward, was: Board, board: Board, now: Moment) {
  claim if is_none_delayed(ward, was, now) and board.spares_urgent(was, now) {
    is_none_delayed(ward, board, now)
  }

  if not (is_none_delayed(ward, was, now) and board.spares_urgent(was, now)) { return }
  prove every id, ticket in board.tickets {
    if ticket.errand.urgent { is_prompt(ward, board, now, ticket) }
  } by {
    prove every person in ward.staff {
      every time: Moment {
        if could_start(ward, board, now, ticket, person, time) { is_booked_by(board, id, time) }
      }
    } by {
      prove every turn: Span {
        if has_urgent_turn(was, person.name, turn, id) {
          turn.end <= now or has_urgent_turn(board, person.name, turn, id)
        }
      }

      prove could_start(ward, was, now, was.tickets[id], person, time)
      booking_is_kept(was, board, now, id, time)
    }
  }
}

proof fn booking_is_kept(was: Board, board: Board, now: Moment, id: Str, time: Moment) {
  require board.spares_urgent(was, now)
    and board.tickets.get(id) is some(ticket)
    and ticket.errand.urgent
  claim if is_booked_by(was, id, time) { is_booked_by(board, id, time) }
}
