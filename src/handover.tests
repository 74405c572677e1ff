import ./board { Board }
import ./desk { Desk }
import ./dispatch
import ./errand { Errand }
import ./event { Entry, ErrandId, Opening, Staff, Withdrawal }
import ./fixtures { at, linen, small_ward, urgently }
import ./lists
import ./message { Message }
import ./replay { Replay }
import ./story { accept, decline, exact_ending, morning, on_duty }

fn urgent_errand(id: Str, room: Str, by: Str, minutes: u32 = 5) -> Message {
  :errand(Errand { ..urgently(linen(id, room, "10:00", by)), minutes })
}

fn cancel(errand: Str) -> Message { :cancel(ErrandId { errand }) }

// Ann has accepted a spill for 10:13, in offer 2. At 10:11:30 bo comes on duty, and gets offer 3.
fn spill_offered_to_bo() -> Replay {
  var day = morning(["ann"], [], accepts_all: false)
  day.deliver(at("10:00"), [urgent_errand("wash", "2", "12:00", minutes: 12)])
  day.deliver(at("10:00") + 10s, [accept(1, "ann")])
  day.deliver(at("10:02"), [urgent_errand("spill", "3", "10:18")])
  day.deliver(at("10:02") + 10s, [accept(2, "ann")])
  day.deliver(at("10:11") + 30s, [on_duty("bo")])
  day
}

test "an urgent errand is done as accepted if the offer to bring it forward lapses" {
  var day = spill_offered_to_bo()
  expect exact_ending(edit day, at("10:11")) == [
    "10:11:30 offer 3: bo spill at 10:12:30",
    "10:12:30 no answer from bo",
    "10:13:00 visited for wash from 10:01:00",
    "10:18:00 visited for spill from 10:13:00",
  ]
}

test "an urgent errand changes hands as the offer to bring it forward is accepted" {
  var day = spill_offered_to_bo()
  day.deliver(at("10:11") + 50s, [accept(3, "bo")])
  expect exact_ending(edit day, at("10:11")) == [
    "10:11:30 offer 3: bo spill at 10:12:30",
    "10:11:50 bo accepts 3",
    "10:11:50 withdraw spill from ann: brought_forward",
    "10:13:00 visited for wash from 10:01:00",
    "10:17:30 visited for spill from 10:12:30",
  ]
}

test "an offer to move work stands if its holder declines" {
  var day = spill_offered_to_bo()
  day.deliver(at("10:11") + 40s, [decline(2, "ann")])
  day.deliver(at("10:11") + 50s, [accept(3, "bo")])
  expect exact_ending(edit day, at("10:11")) == [
    "10:11:30 offer 3: bo spill at 10:12:30",
    "10:11:50 bo accepts 3",
    "10:13:00 visited for wash from 10:01:00",
    "10:17:30 visited for spill from 10:12:30",
  ]
}

test "an offer to move work stands if its holder leaves" {
  var day = spill_offered_to_bo()
  day.deliver(at("10:11") + 40s, [:off_duty(Staff { staff: "ann" })])
  day.deliver(at("10:11") + 50s, [accept(3, "bo")])
  lines = exact_ending(edit day, at("10:11"))
  expect lines.has("10:11:40 withdraw spill from ann: off_duty")
  expect lines.has("10:17:30 visited for spill from 10:12:30")
}

test "canceling an errand that's being moved withdraws both of its offers" {
  var day = spill_offered_to_bo()
  day.deliver(at("10:12"), [cancel("spill")])
  expect exact_ending(edit day, at("10:12")) == [
    "10:12:00 withdraw spill from ann: canceled",
    "10:12:00 withdraw spill from bo: canceled",
    "10:13:00 visited for wash from 10:01:00",
  ]
}

test "the visit lists show both offers of an errand that's being moved" {
  day = spill_offered_to_bo()
  expect lists.format(small_ward(), day.desk.board, at("10:12"), none).lines()[2..] == [
    "ann    2027-03-01 10:13 to 10:18  3     accepted  linen (spill), URGENT",
    "bo     2027-03-01 10:12 to 10:17  3     offered   linen (spill), URGENT",
  ]
}

// Ann has accepted linen for 10:25, in offer 1. Then cy accepts an urgent repair in that room.
fn linen_and_repair_at(now: Moment) -> Replay {
  var day = morning(["ann", "cy"], [linen("linen", "3", "10:00", "10:30")], accepts_all: false)
  day.deliver(at("10:05") + 10s, [accept(1, "ann")])
  repair = Errand { ..urgently(linen("repair", "3", "10:00", "10:45")), skill: "repair" }
  day.deliver(now, [:errand(repair)])
  day.deliver(now + 10s, [accept(2, "cy")])
  day
}

test "a routine errand is done as accepted if the offer to join an urgent visit lapses" {
  var day = linen_and_repair_at(at("10:15"))
  expect exact_ending(edit day, at("10:15")) == [
    "10:15:00 offer 2: cy repair at 10:16:00",
    "10:15:00 offer 3: ann linen at 10:16:00",
    "10:15:10 cy accepts 2",
    "10:16:00 no answer from ann",
    "10:21:00 visited for repair from 10:16:00",
    "10:30:00 visited for linen from 10:25:00",
  ]
}

test "a routine errand moves to an urgent visit as the offer to join it is accepted" {
  var day = linen_and_repair_at(at("10:15"))
  day.deliver(at("10:15") + 20s, [accept(3, "ann")])
  expect exact_ending(edit day, at("10:15"))[3..] == [
    "10:15:20 ann accepts 3",
    "10:15:20 withdraw linen from ann: joins_urgent_visit",
    "10:21:00 visited for repair+linen from 10:16:00",
  ]
}

test "an offer to move work may overlap its holder's old time" {
  var day = linen_and_repair_at(at("10:22"))
  expect exact_ending(edit day, at("10:22"))[1..] == [
    "10:22:00 offer 3: ann linen at 10:23:00",
    "10:22:10 cy accepts 2",
    "10:23:00 no answer from ann",
    "10:28:00 visited for repair from 10:23:00",
    "10:30:00 visited for linen from 10:25:00",
  ]
}

test "no move is offered if the holder would start before the time to answer is over" {
  var day = linen_and_repair_at(at("10:24") + 1s)
  expect exact_ending(edit day, at("10:24")).count(line => line.contains("offer")) == 1
}

// Ann has accepted u and then v in one visit at 10:21, in offers 2 and 3, behind t in another room.
fn two_in_a_queue(v_from: Str, answers_u: Bool = true) -> Replay {
  var day = morning(["ann"], [], accepts_all: false)
  t = Errand { ..urgently(linen("t", "2", "10:11", "12:00")), minutes: 10 }
  u = Errand { ..urgently(linen("u", "3", "10:11", "12:00")), minutes: 20 }
  day.deliver(
    at("10:00"),
    [t, u, urgently(linen("v", "3", v_from, "12:00"))].map(each => Message.errand(each)),
  )
  day.deliver(at("10:00"), [accept(1, "ann"), accept(3, "ann")])
  if answers_u { day.deliver(at("10:00"), [accept(2, "ann")]) }
  day
}

test "work behind an errand is offered along with it, and stays put if that's declined" {
  var day = two_in_a_queue(v_from: "10:11")
  day.deliver(at("10:09"), [cancel("t")])
  day.deliver(at("10:09") + 10s, [decline(4, "ann")])
  expect exact_ending(edit day, at("10:09"))[1..] == [
    "10:09:00 offer 4: ann u+v at 10:11:00",
    "10:19:10 offer 5: ann u+v at 10:20:10",
    "10:20:10 no answer from ann",
    "10:46:00 visited for u+v from 10:21:00",
  ]
}

test "accepting a moving errand's old offer again doesn't push aside what's behind its new one" {
  var day = morning(["ann"], [], accepts_all: false)
  day.deliver(at("10:00"), [urgent_errand("t", "2", "12:00"), urgent_errand("u", "3", "12:00", 20)])
  day.deliver(at("10:00"), [accept(1, "ann"), accept(2, "ann")])
  day.deliver(at("10:00"), [:errand(linen("a", "3", "10:00", "12:00"))])
  day.deliver(at("10:00"), [accept(3, "ann"), cancel("t")])
  day.deliver(at("10:00"), [accept(2, "ann")])
  expect exact_ending(edit day, at("10:00")).last_items(4) == [
    "10:00:00 offer 4: ann u+a at 10:01:00",
    "10:00:00 ann accepts 2",
    "10:01:00 no answer from ann",
    "10:31:00 visited for u+a from 10:06:00",
  ]
}

test "work that can't come along keeps its own time when the errand ahead of it moves" {
  var day = two_in_a_queue(v_from: "10:21")
  day.deliver(at("10:09"), [cancel("t")])
  day.deliver(at("10:09") + 10s, [accept(4, "ann")])
  day.deliver(at("10:09") + 20s, [decline(5, "ann")])
  lines = exact_ending(edit day, at("10:09"))
  expect lines[1..5] == [
    "10:09:00 offer 4: ann u at 10:11:00",
    "10:09:10 ann accepts 4",
    "10:09:10 withdraw u from ann: brought_forward",
    "10:09:10 offer 5: ann v at 10:31:00",
  ]
  expect lines.filter(line => line.contains("visited"))
    == ["10:31:00 visited for u from 10:11:00", "10:46:00 visited for v from 10:41:00"]
}

test "an offer is taken back if its holder's turn moves up past it, even as it's accepted" {
  var day = two_in_a_queue(v_from: "10:21")
  day.deliver(at("10:20") + 30s, [on_duty("bo")])
  day.deliver(at("10:20") + 40s, [cancel("u"), accept(4, "bo")])
  expect exact_ending(edit day, at("10:20")) == [
    "10:20:30 offer 4: bo v at 10:21:30",
    "10:20:40 withdraw u from ann: canceled",
    "10:20:40 withdraw v from bo: brought_forward",
    "10:20:40 refused: that person has no such offer, or it has lapsed or been withdrawn",
    "10:21:00 visited for t from 10:11:00",
    "10:26:00 visited for v from 10:21:00",
  ]
}

test "accepted work isn't lost, or put first, when an unanswered errand ahead of it moves" {
  var day = two_in_a_queue(v_from: "10:21", answers_u: false)
  day.deliver(at("10:00") + 10s, [cancel("t")])
  lines = exact_ending(edit day, at("10:00") + 10s)
  expect lines[1..4] == [
    "10:00:10 offer 4: ann u at 10:11:00",
    "10:00:10 withdraw u from ann: brought_forward",
    "10:00:10 offer 5: ann v at 10:31:00",
  ]
  expect lines.has("10:46:00 visited for v from 10:41:00")
}

// Returns that day's board, if the journal ends just before the overtaken offer is withdrawn.
fn cut_before_overtaken() -> Board {
  var day = two_in_a_queue(v_from: "10:21", answers_u: false), board = Board.new()
  day.deliver(at("10:00") + 10s, [cancel("t")])
  for entry in day.entries {
    if entry.event.value is :withdrawn(job) and job.errand == "u" { break }
    board.apply(entry)
  }

  board
}

test "an overtaken offer opens no door, though a crash delays its withdrawal past the old time" {
  var desk = Desk.new(small_ward(), cut_before_overtaken(), at("10:25"))
  is_restart = each(true, false)  // or else it's for a report
  if is_restart { dispatch.start(edit desk) } else { dispatch.finish_step(edit desk) }
  dispatch.catch_up(edit desk)
  expect desk.take_entries().all(entry => entry.event.value is not :visited(_))
  expect desk.board.visits.map(visit => visit.start) == [at("10:41")]
}

test "a journal in which an overtaken offer's late withdrawal opened a door still reads" {
  var board = cut_before_overtaken()
  late = Withdrawal { offer: 2, staff: "ann", errand: "u", cause: :brought_forward }
  opening = Opening { visit: 2, room: "3", start: at("10:21"), end: at("10:25"), errands: [] }
  board.apply(Entry.new(at("10:25"), :started))
  board.apply(Entry.new(at("10:25"), :withdrawn(late)))
  expect board.apply(Entry.new(at("10:25"), :visited(opening))) succeeds
}
