import json
import ./event { ErrandId, Event, Opening }
import ./fixtures { at, linen }

fn offer_of(errands: List<Text>, start: Str) -> Offer {
  Offer {
    offer: 1,
    staff: "ann",
    visit: 1,
    room: "1",
    start: at(start),
    end: at(start) + errands.size * 5m,
    errands,
    answer_by: at("09:01"),
  }
}

// Each event is written and read back first, as it would be after a restart.
fn board_after(events: [Event]) -> Board {
  var board = Board.new()
  board.apply(Entry.new(at("09:00"), :received(linen("a", "1", "09:00", "10:00"))))
  for each in events {
    now = if each is :visited(_) { at("09:35") } else { at("09:00") }
    board.apply(json.decode_saved<Entry>(event.to_lines([Entry.new(now, each)])))
  }

  board
}

test "an event is one flat line of JSON" {
  expect event.to_lines([Entry.new(at("09:00"), :missed(ErrandId { errand: "a" }))])
    == `{"type":"missed","at":"2027-03-01T09:00:00.000Z","errand":"a"}` + "\n"
}

test "a declined errand waits again, and that person isn't asked for a while" {
  board =
    board_after([:offered(offer_of(["a"], "09:30")), :declined(Answer { offer: 1, staff: "ann" })])
  [ticket] = board.waiting() else panic("one errand is waiting")
  expect board.visits.is_empty()
  expect not ticket.may_ask("ann", at("09:09")) and ticket.may_ask("ann", at("09:10"))
  expect ticket.may_ask("bo", at("09:00"))
}

test "a visit that's been made closes its errands" {
  opening = Opening { visit: 1, room: "1", start: at("09:30"), end: at("09:35"), errands: ["a"] }
  board = board_after([
    :offered(offer_of(["a"], "09:30")),
    :accepted(Answer { offer: 1, staff: "ann" }),
    :visited(opening),
  ])
  expect board.tickets.size == 0 and board.visits.is_empty() and board.used_ids.has("a")
  expect board.quiet_since("1") == at("09:35") and board.quiet_since("2") == at("09:00")
}

test "an event that makes no sense is rejected" {
  expect board_after([:received(linen("a", "2", "09:00", "10:00"))]) fails Inconsistent {}
  expect board_after([:offered(offer_of(["a"], "09:56"))]) fails Inconsistent {}
  expect board_after([:offered(offer_of(["a", "a"], "09:30"))]) fails Inconsistent {}
  expect board_after([:offered(offer_of(["z"], "09:30"))]) fails Inconsistent {}
  expect board_after([:offered(offer_of([], "09:30"))]) fails Inconsistent {}
  offered = Event.offered(offer_of(["a"], "09:30"))
  declined = Event.declined(Answer { offer: 1, staff: "ann" })
  again = Event.offered(Offer { ..offer_of(["a"], "09:30"), visit: 2 })
  expect board_after([offered, declined, again]) fails Inconsistent {}
  overlong = Offer { ..offer_of(["a"], "09:30"), end: at("10:01") }
  expect board_after([:offered(overlong)]) fails Inconsistent {}
  expect board_after([:accepted(Answer { offer: 1, staff: "ann" })]) fails Inconsistent {}
}

test "a visit can't close an errand that it doesn't have, or leave out one that it has" {
  errands: List<Text> = each([], ["b"], ["a", "a"])
  opening = Opening { visit: 1, room: "1", start: at("09:30"), end: at("09:35"), errands }
  expect board_after([:offered(offer_of(["a"], "09:30")), :visited(opening)]) fails Inconsistent {}
}

test "a visit can't be closed before its end, or with other times than were booked" {
  (start, end) = each(("09:31", "09:36"), ("09:29", "09:35"))
  opening = Opening { visit: 1, room: "1", start: at(start), end: at(end), errands: ["a"] }
  expect board_after([:offered(offer_of(["a"], start)), :visited(opening)]) fails Inconsistent {}
}

test "a journal in which accepted work was withdrawn before its new offer still reads" {
  board = board_after([
    :offered(offer_of(["a"], "09:30")),
    :accepted(Answer { offer: 1, staff: "ann" }),
    :withdrawn(Withdrawal { offer: 1, staff: "ann", errand: "a", cause: :joins_urgent_visit }),
    :offered(Offer { ..offer_of(["a"], "09:10"), offer: 2, visit: 2 }),
    :accepted(Answer { offer: 2, staff: "ann" }),
  ])
  expect board.visits.map(visit => visit.start) == [at("09:10")] and board.pending.is_empty()
}

test "a journal that goes on without the withdrawal of a dropped job still reads" {
  opening = Opening { visit: 1, room: "1", start: at("09:30"), end: at("09:35"), errands: ["b"] }
  board = board_after([
    :received(linen("b", "1", "09:00", "10:00")),
    :offered(offer_of(["a", "b"], "09:30")),
    :accepted(Answer { offer: 1, staff: "ann" }),
    :withdrawn(Withdrawal { offer: 1, staff: "ann", errand: "a", cause: :off_duty }),
    :started,
    :visited(opening),
  ])
  expect board.tickets.keys() == ["a"] and board.pending.is_empty()
}
