import random
import ./dispatch
import ./errand { Errand }
import ./event { ErrandId }
import ./fixtures { at, board_with, drilling, example_ward, linen, small_ward, urgently }
import ./lists
import ./message
import ./proposal { Share }
import ./replay { Replay }
import ./span { Span }
import ./story { accept, decline, ending, exact_ending, morning, morning_on, on_duty }

fn spill(id: Str, room: Str) -> Errand { urgently(linen(id, room, "08:00", "18:00")) }

test "an urgent errand goes at once and first, and flexible ones join it" {
  var day = morning(
    ["ann", "cy"],
    [linen("a", "3", "08:00", "12:00"), drilling("b", "3", "08:00", "17:00")],
  )
  day.deliver(at("09:00"), [:errand(spill("u", "3"))])
  expect ending(edit day) == [
    "09:00 offer ann u at 09:01 in visit 1",
    "09:00 offer ann a at 09:01 in visit 1",
    "09:00 offer cy b at 09:01 in visit 1",
    "09:11 visited room 3 for u+a+b",
  ]
}

test "an urgent errand doesn't wait even a minute for a visit that's already booked" {
  var day = morning(["ann", "bo"], [linen("a", "3", "09:02", "09:07")])
  day.deliver(at("09:00"), [:errand(spill("u", "3"))])
  expect ending(edit day)[1] == "09:00 offer bo u at 09:01 in visit 2"
}

test "errands that joined one urgent visit don't hold up the next" {
  var day = morning(["ann"], [spill("u", "3"), linen("a", "3", "08:00", "12:00")])
  day.deliver(at("08:03"), [:errand(spill("v", "2"))])
  expect ending(edit day)[2..4]
    == ["08:03 withdraw a from ann: urgent_work", "08:03 offer ann v at 08:06 in visit 2"]
}

test "someone is called away from routine work only if nobody else is free" {
  long = Errand { ..linen("a", "3", "09:00", "10:00"), minutes: 60 }
  var alone = morning(["ann"], [long]), helped = morning(["ann", "bo"], [long])
  alone.deliver(at("09:30"), [:errand(spill("u", "2"))])
  helped.deliver(at("09:30"), [:errand(spill("u", "2"))])
  expect ending(edit alone)[1..3]
    == ["09:30 withdraw a from ann: urgent_work", "09:30 offer ann u at 09:31 in visit 2"]
  expect ending(edit helped)[1] == "09:30 offer bo u at 09:31 in visit 2"
}

test "two urgent errands in a room share a visit when that delays neither" {
  var day = morning(["ann"], [spill("u", "3"), spill("v", "3")])
  expect ending(edit day).last() == "08:11 visited room 3 for u+v"
}

test "the only person who can do a second urgent errand is left free for it" {
  var day =
    morning(["ann", "di"], [spill("u", "3"), urgently(drilling("v", "2", "08:00", "19:00"))])
  expect ending(edit day)[..2]
    == ["08:00 offer ann u at 08:01 in visit 1", "08:00 offer di v at 08:01 in visit 2"]
}

test "an urgent errand moves up when someone comes on duty" {
  var day = morning(["ann"], [Errand { ..spill("u", "3"), minutes: 60 }, spill("v", "2")])
  day.deliver(at("08:10"), [on_duty("bo")])
  lines = ending(edit day)
  expect lines.has("08:10 withdraw v from ann: brought_forward")
  expect lines.has("08:10 offer bo v at 08:11 in visit 3")
}

test "a declined urgent errand is offered again in the same step" {
  var day = morning(["ann", "bo"], [spill("u", "3")], accepts_all: false)
  day.deliver(at("08:00"), [decline(1, "ann")])
  expect ending(edit day)[1] == "08:00 offer bo u at 08:01 in visit 2"
}

test "urgent noisy work starts as a neighbor's quiet period ends" {
  var day = morning(["cy"], [])
  day.deliver(at("14:00"), [:errand(urgently(drilling("u", "2", "08:00", "18:00")))])
  expect ending(edit day)[0] == "14:00 offer cy u at 15:00 in visit 1"
}

test "two urgent errands in one visit both move up when the one before them is canceled" {
  first = Errand { ..spill("t", "2"), minutes: 30 }
  var day = morning(["ann"], [first, Errand { ..spill("u", "3"), minutes: 60 }, spill("v", "3")])
  day.deliver(at("08:00"), [:cancel(ErrandId { errand: "t" })])
  expect ending(edit day).last() == "09:06 visited room 3 for u+v"
}

test "an urgent errand moves up when someone who passed on it may be asked again" {
  long = Errand { ..spill("t", "2"), skill: "repair", minutes: 60 }
  var day = morning(["ann", "di"], [long, spill("u", "3")], accepts_all: false)
  day.deliver(at("08:00"), [accept(1, "di"), decline(2, "ann")])
  day.deliver(at("08:00"), [accept(3, "di")])
  expect ending(edit day)[2..6] == [
    "08:00 offer di u at 09:01 in visit 3",
    "08:00 alert u: delayed",
    "08:10 offer ann u at 08:11 in visit 4",
    "08:11 no answer from ann",
  ]
}

test "an urgent errand doesn't lose its place when the one before it is brought forward" {
  errands = [
    Errand { ..urgently(drilling("t", "2", "08:00", "18:00")), minutes: 10 },
    Errand { ..urgently(drilling("u", "3", "08:00", "18:00")), minutes: 20 },
    urgently(drilling("v", "3", "08:00", "08:41")),
    Errand { ..urgently(drilling("w", "2", "08:00", "18:00")), minutes: 30 },
  ]
  var day = morning(["cy"], [])
  for errand in errands { day.deliver(at("08:00"), [:errand(errand)]) }
  day.deliver(at("08:00"), [:cancel(ErrandId { errand: "t" })])
  expect ending(edit day).last_items(2)
    == ["08:31 visited room 3 for u+v", "09:01 visited room 2 for w"]
}

test "an urgent errand shares a routine visit that starts just when it can" {
  var day = morning(["ann", "bo"], [linen("a", "3", "09:01", "09:06")])
  day.deliver(at("09:00"), [:errand(spill("u", "3"))])
  expect ending(edit day)[1..]
    == ["09:00 offer bo u at 09:01 in visit 1", "09:06 visited room 3 for a+u"]
}

test "nobody is called away to keep someone free for an urgent errand that can't be done then" {
  long = Errand { ..linen("a", "3", "13:00", "14:00"), minutes: 60 }
  hushed = urgently(drilling("v", "2", "13:00", "15:05"))
  var day = morning(["ann", "di"], [long, hushed])
  day.deliver(at("13:30"), [:errand(urgently(linen("u", "2", "13:30", "14:00")))])
  expect ending(edit day)[2..5] == [
    "13:30 offer di u at 13:31 in visit 2",
    "13:36 visited room 2 for u",
    "14:00 visited room 3 for a",
  ]
}

// Ann has accepted a bath from 10:40 to 11:00. At 10:30 she gets offer 2, for an urgent errand.
fn bath_and_spill() -> Replay {
  bath = Errand { ..linen("bath", "102", "08:00", "12:00"), minutes: 20 }
  var day = morning_on(example_ward(60m), ["ann"], [bath], accepts_all: false)
  day.deliver(at("10:20") + 10s, [accept(1, "ann")])
  day.deliver(at("10:30"), [:errand(urgently(linen("u", "103", "08:00", "13:00")))])
  day
}

test "someone who is asked again keeps their accepted work, if they decline or don't answer" {
  var day = bath_and_spill()
  day.deliver(at("10:30") + 10s, [decline(2, "ann")])
  day.deliver(at("10:40") + 20s, [decline(3, "ann")])
  day.deliver(at("10:55"), [:cancel(ErrandId { errand: "u" })])
  expect exact_ending(edit day, at("10:40")) == [
    "10:40:10 offer 3: ann u at 10:41:10",
    "10:50:20 offer 4: ann u at 10:51:20",
    "10:51:20 no answer from ann",
    "11:00:00 visited for bath from 10:40:00",
  ]
}

test "someone who is asked again drops their accepted work as they accept" {
  var day = bath_and_spill()
  day.deliver(at("10:41") + 10s, [accept(3, "ann")])
  day.deliver(at("10:41") + 20s, [accept(4, "ann")])
  expect exact_ending(edit day, at("10:40")) == [
    "10:41:00 offer 3: ann u at 10:42:00",
    "10:41:10 ann accepts 3",
    "10:41:10 withdraw bath from ann: urgent_work",
    "10:41:10 offer 4: ann bath at 10:47:00",
    "10:41:10 visited for  from 10:40:00",
    "10:41:20 ann accepts 4",
    "10:47:00 visited for u from 10:42:00",
    "11:07:00 visited for bath from 10:47:00",
  ]
}

test "while someone is asked again, both times are kept from other errands" {
  var day = bath_and_spill()
  day.deliver(at("10:41") + 10s, [:errand(linen("c", "101", "08:00", "11:30"))])
  expect exact_ending(edit day, at("10:41"))[1] == "10:41:10 offer 4: ann c at 11:00:00"
}

test "while someone is asked again, the lists show both visits, even if they start together" {
  var day =
    morning(["ann"], [spill("u", "3"), linen("a", "2", "08:11", "08:16")], accepts_all: false)
  day.deliver(at("08:00"), [decline(1, "ann"), accept(2, "ann")])
  day.deliver(at("08:10"), [])
  expect lists.format(day.desk.ward, day.desk.board, at("08:10"), none).lines()[1..] == [
    "ann    2027-03-01 08:11 to 08:16  2     accepted  linen (a)",
    "ann    2027-03-01 08:11 to 08:16  3     offered   linen (u), URGENT",
  ]
}

// Ann has been at an hour's errand since 09:00, and bo has accepted some cleaning for 10:00.
// Returns what's decided when five urgent minutes come at 09:58.
fn with_both_busy(margin: Duration, long_by: Str, cleaning: Errand) -> List<Text> {
  long = Errand { ..linen("a", "101", "08:00", long_by), minutes: 60 }
  errands = [long, Errand { ..cleaning, skill: "cleaning" }]
  var day = morning_on(example_ward(margin), ["ann", "bo"], errands)
  day.deliver(at("09:58"), [:errand(urgently(linen("u", "103", "08:00", "12:00")))])
  ending(edit day)[2..]
}

test "the person who is called away is one whose routine work can still be done afterward" {
  expect with_both_busy(30m, "10:30", linen("b", "102", "08:00", "10:35")) == [
    "09:58 withdraw b from bo: urgent_work",
    "09:58 offer bo u at 09:59 in visit 3",
    "09:58 offer bo b at 10:04 in visit 4",
    "10:00 visited room 101 for a",
    "10:04 visited room 103 for u",
    "10:09 visited room 102 for b",
  ]
}

test "the person who loses no errand is called away, even if that wastes most of an hour" {
  lines = with_both_busy(240m, "14:00", linen("b", "102", "10:00", "10:05"))
  expect lines[0] == "09:58 withdraw a from ann: urgent_work"
  expect lines.all(line => not line.contains("missed"))
}

test "if nobody would lose an errand, whoever would waste least time is called away" {
  expect with_both_busy(240m, "14:00", linen("b", "102", "08:00", "14:05"))[0]
    == "09:58 withdraw b from bo: urgent_work"
}

// One errand of someone's visit.
data Piece { errand: Errand, door: Moment, start: Moment, end: Moment }

// Returns the errands of a visit or two, in order, from about 09:00.
fn workload(staff: Str, edit rng: random.Rng) -> List<Piece> {
  var pieces = List<Piece>(), time = at("09:00")
  for _ in 0..rng.between(1, 2) {
    time += rng.below(4) * 5m
    (door, lengths) = (time, List.filled_by(rng.between(1, 3), _ => rng.between(1, 6) * 5))
    for minutes in lengths {
      errand = Errand {
        ..linen("{staff}{pieces.size}", "2", "08:00", "09:00"),
        by: door + lengths.sum() * 1m + rng.below(8) * 5m,
        minutes: u32(minutes),
      }

      pieces.push(Piece { errand, door, start: time, end: time + minutes * 1m })
      time += minutes * 1m
    }
  }

  pieces
}

// Returns whether any of this would be dropped for urgent work, how much would then have no time
// left, and how much time would have been spent for nothing.
fn waste(pieces: [Piece], now: Moment, urgent: Span) -> (Bool, Int, Duration) {
  clashes = pieces.filter(piece => piece.start < urgent.end and urgent.start < piece.end)
  dropped = pieces.filter(piece => {
    clashes.any(clash => clash.door == piece.door and clash.start <= piece.start)
  })

  lost = dropped.count(piece => urgent.end + (piece.end - piece.start) > piece.errand.by)
  in_hand = dropped.first_where(piece => piece.start <= now)
  (not dropped.is_empty(), lost, now - (in_hand?.start else now))
}

test "urgent work starts at once, with whoever loses fewest errands and then least time" (
  seed: u64,
  is_asked_again: Bool,
) {
  var rng = random.new(seed)
  staff = ["ann", "bo", "di"]  // in the order in which ties go
  work = Map.of(staff, name => (name, workload(name, edit rng)))
  now = at("09:00") + rng.below(60) * 1m
  errand = Errand {
    ..spill("u", "3"),
    from: now + rng.between(1, 3).pow(2) * 1m,
    minutes: u32(rng.between(1, 30)),
  }

  routine = staff.flat_map(name => work[name].map(piece => piece.errand))
  var desk = Desk.new(small_ward(), board_with(staff, routine + [errand]), at("08:00"))
  for name, pieces in work {
    for visit in pieces.chunks_by(piece => piece.door) {
      share = Share { staff: name, errands: visit.map(piece => piece.errand.id) }
      _ = desk.offer(none, "2", visit[0].door, share)
      message.handle(edit desk, accept(desk.board.last_offer, name))
    }

    if is_asked_again {
      _ = desk.offer(none, "3", at("17:00"), Share { staff: name, errands: ["u"] })
      message.handle(edit desk, decline(desk.board.last_offer, name))
    }
  }

  _ = dispatch.step(edit desk, now, _ => {})
  booking = desk.board.on_offer("u") else panic("anyone could go")
  expect booking.turn.start == errand.from
  expect booking.job.staff == staff.min_by(name => waste(work[name], now, booking.turn))
}
