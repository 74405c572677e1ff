// Mornings on the small ward, with a margin of half an hour.
import random
import ./errand { Errand }
import ./fixtures { at, drilling, example_ward, lasting, linen, tomorrow, urgently, with_aides }
import ./layout { Layout, some_margin }
import ./message { Message }
import ./planner
import ./replay { Replay }
import ./span { Span }
import ./story {
  ending, fully_staffed, morning, morning_on, on_duty_until, planned, shift, visited_lines,
}

fn day_with(staff: [Str], errands: [Errand]) -> Replay { morning(staff, errands, margin: 30m) }

test "a visit ends the margin before each deadline, but may end as someone's duty does" {
  var day = day_with(
    [],
    [
      linen("linen", "3", "08:00", "18:00"),
      linen("water", "3", "16:00", "19:00"),
      linen("trash", "1", "08:00", "23:00"),
    ],
  )
  day.deliver(at("08:00"), [on_duty_until("ann", "20:00")])
  expect ending(edit day) == [
    "17:00 offer ann linen+water at 17:20 in visit 1",
    "17:30 visited room 3 for linen+water",
    "19:35 offer ann trash at 19:55 in visit 2",
    "20:00 visited room 1 for trash",
  ]
}

test "the margin is worth another door opening" {
  errands = [linen("linen", "3", "16:00", "18:00"), linen("water", "3", "17:40", "19:00")]
  var day = day_with(["ann"], errands)
  expect ending(edit day) == [
    "17:05 offer ann linen at 17:25 in visit 1",
    "17:30 visited room 3 for linen",
    "18:05 offer ann water at 18:25 in visit 2",
    "18:30 visited room 3 for water",
  ]
}

test "an errand that's pushed aside is still done, as early as it can be" {
  var day = day_with(["ann"], [linen("linen", "3", "08:00", "10:00")])
  day.deliver(at("09:22"), [:errand(lasting(10, urgently(linen("spill", "1", "08:00", "11:00"))))])
  expect ending(edit day) == [
    "09:05 offer ann linen at 09:25 in visit 1",
    "09:22 withdraw linen from ann: urgent_work",
    "09:22 offer ann spill at 09:23 in visit 2",
    "09:22 offer ann linen at 09:33 in visit 3",
    "09:33 visited room 1 for spill",
    "09:38 visited room 3 for linen",
  ]
}

test "an errand that arrives late starts at once, and others join it" {
  var day = day_with(["ann"], [linen("water", "3", "08:00", "18:00")])
  day.deliver(at("09:35"), [:errand(linen("linen", "3", "08:00", "10:00"))])
  expect ending(edit day)
    == ["09:35 offer ann linen+water at 09:36 in visit 1", "09:46 visited room 3 for linen+water"]
}

test "an errand that's short of its margin doesn't wait for others to join it" {
  errands = [linen("a", "3", "09:40", "10:00"), linen("b", "3", "09:45", "18:00")]
  expect planned(["ann"], errands, margin: 30m) == ["09:40 room 3 ann:a", "17:25 room 3 ann:b"]
}

test "two errands that are both short share a visit, with a second person if that's sooner" {
  errands = [linen("a", "3", "09:40", "10:00"), linen("b", "3", "09:40", "10:05")]
  expect planned(["ann"], errands, margin: 30m) == ["09:40 room 3 ann:a+b"]
  expect planned(["ann", "bo"], errands, margin: 30m) == ["09:40 room 3 ann:a bo:b"]
}

test "the margin isn't worth waking a patient" {
  var day = day_with(["ann"], [])
  day.deliver(at("13:30"), [:errand(linen("linen", "1", "08:00", "15:20"))])
  expect ending(edit day)
    == ["14:40 offer ann linen at 15:00 in visit 1", "15:05 visited room 1 for linen"]
}

test "the margin isn't worth a second waking, though a visit in the nap keeps what margin it can" {
  confined = linen("a", "1", "13:00", "14:00")
  expect planned(["ann"], [confined], margin: 30m) == ["13:25 room 1 ann:a"]
  expect planned(["ann"], [confined, linen("b", "1", "13:40", "15:00")], margin: 30m)
    == ["13:40 room 1 ann:a+b"]
}

test "the margin counts from the deadline, and not from a quiet period" {
  expect planned(["cy"], [drilling("a", "2", "09:00", "14:00")], margin: 30m)
    == ["12:50 room 2 cy:a"]
  expect planned(["cy"], [drilling("a", "2", "09:00", "13:20")], margin: 30m)
    == ["12:40 room 2 cy:a"]
  expect planned(["cy"], [drilling("a", "2", "09:00", "15:20")], margin: 30m)
    == ["12:50 room 2 cy:a"]
}

test "alerts are timed by the deadline itself" {
  var day = day_with([], [linen("linen", "3", "08:00", "18:00")])
  expect ending(edit day) == ["17:35 alert linen: nobody_free", "18:00 missed linen"]
}

test "nothing joins a booked visit if that would cost it its margin" {
  var day = day_with(["ann"], [linen("a", "3", "08:00", "12:00")])
  day.deliver(at("11:20"), [:errand(linen("b", "3", "08:00", "18:00"))])
  expect visited_lines(edit day) == ["11:30 visited room 3 for a", "17:30 visited room 3 for b"]
}

test "a booked visit gives up its margin if the patient would otherwise be woken again" {
  var day = day_with(["ann"], [linen("a", "1", "13:00", "14:00")])
  day.deliver(at("13:20"), [:errand(linen("b", "1", "13:00", "15:00"))])
  expect ending(edit day).last() == "13:35 visited room 1 for a+b"
}

test "work goes to an earlier shift to keep its margin, or to share a visit" {
  shifts = [
    shift("ann", "08:30", "15:00"),
    shift("bo", "15:00", "23:00"),
    shift("cy", "08:30", "15:00"),
  ]
  long = linen("a", "3", "09:00", "18:00")
  expect planned([], [long, drilling("b", "3", "09:00", "19:00")], shifts, margin: 30m)
    == ["14:50 room 3 ann:a cy:b"]
  expect planned([], [linen("a", "3", "09:00", "15:50")], shifts, margin: 30m)
    == ["14:55 room 3 ann:a"]
}

test "a longer stretch of quiet isn't worth any of the margin" {
  errands = [linen("a", "3", "08:00", "08:30"), linen("b", "3", "17:00", "18:00")]
  expect planned(["ann"], errands, margin: 30m) == ["08:01 room 3 ann:a", "17:25 room 3 ann:b"]
  expect planned(["ann"], [linen("a", "3", "09:00", "12:00"), errands[1]], margin: 30m)
    == ["09:00 room 3 ann:a", "17:25 room 3 ann:b"]
}

test "an errand that can be done earlier makes way for another's margin" {
  errands = [linen("a", "2", "09:00", "11:00"), linen("b", "3", "10:25", "11:01")]
  expect planned(["ann"], errands, margin: 30m) == ["10:20 room 2 ann:a", "10:26 room 3 ann:b"]
}

test "an errand that can be done earlier makes way for one that's short of its margin" {
  errands = [linen("a", "2", "09:00", "10:35"), lasting(20, linen("b", "3", "10:00", "10:40"))]
  expect planned(["ann"], errands, margin: 30m) == ["09:55 room 2 ann:a", "10:00 room 3 ann:b"]
}

test "an errand doesn't lose its margin by leaving another no time but in its visit" {
  errands = [linen("a", "3", "09:00", "11:00"), lasting(40, linen("b", "3", "10:00", "11:05"))]
  expect planned(["ann"], errands, margin: 30m) == ["09:55 room 3 ann:a", "10:00 room 3 ann:b"]
}

test "an errand that's short of its margin doesn't wait for one that's due later" {
  errands = [linen("a", "2", "08:00", "08:25"), linen("b", "3", "08:00", "08:36")]
  expect planned(["ann"], errands, margin: 30m) == ["08:01 room 2 ann:a", "08:06 room 3 ann:b"]
}

test "one errand's margin isn't worth pushing another into its quiet period" {
  errands = [linen("a", "2", "12:45", "13:00"), lasting(20, linen("b", "1", "12:35", "13:25"))]
  expect planned(["ann"], errands, margin: 30m) == ["12:35 room 1 ann:b", "12:55 room 2 ann:a"]
}

test "when one errand gives up its margin to save a waking, the rest of the day's keep theirs" {
  errands = [
    linen("a", "2", "12:45", "13:00"),
    lasting(20, linen("b", "1", "12:35", "13:25")),
    linen("c", "1", "16:00", "18:00"),
    linen("d", "1", "17:40", "19:00"),
  ]
  expect planned(["ann"], errands, margin: 30m)
    == ["12:35 room 1 ann:b", "12:55 room 2 ann:a", "17:25 room 1 ann:c", "18:25 room 1 ann:d"]
}

test "a way round the quiet period isn't lost when the day is planned again" {
  errands = [
    lasting(20, linen("a", "2", "11:55", "14:05")),
    lasting(20, linen("b", "2", "12:05", "13:40")),
    lasting(20, linen("c", "1", "12:20", "15:00")),
    linen("d", "3", "12:35", "12:55"),
    lasting(10, linen("e", "2", "12:20", "13:05")),
  ]
  var day = morning(["ann", "di"], errands, margin: 10m)
  expect ending(edit day).has("13:00 visited room 1 for c")
}

test "an urgent errand has no margin, and routine work only joins it with its own" {
  long = lasting(25, urgently(linen("u", "3", "10:00", "10:30")))
  var day = day_with(["ann"], [long, linen("a", "3", "08:00", "11:00")])
  expect visited_lines(edit day) == ["10:30 visited room 3 for u+a"]

  day = day_with(["ann"], [long, linen("a", "3", "08:00", "10:59")])
  expect visited_lines(edit day) == ["10:00 visited room 3 for a", "10:25 visited room 3 for u"]
}

// Ann has accepted errand a in this room, from 25 to 30 minutes past this hour, which just leaves
// it its margin. Then an urgent errand for the same room arrives, which only cy can do.
fn with_urgent_repair(room: Str, hour: Int, arrives: Duration, minutes: u32) -> List<Text> {
  start = at("00:00") + hour * 1h
  routine = Errand { ..linen("a", room, "08:00", "09:00"), from: start, by: start + 1h }
  repair = Errand { ..urgently(linen("u", room, "08:00", "18:00")), skill: "repair", minutes }
  var day = day_with(["ann", "cy"], [routine])
  day.deliver(start + arrives, [:errand(repair)])
  visited_lines(edit day)
}

test "an accepted visit only moves to an urgent one if it keeps its margin" {
  expect with_urgent_repair("3", 11, 10m, minutes: 19) == ["11:30 visited room 3 for u+a"]
  expect with_urgent_repair("3", 11, 10m, minutes: 20)
    == ["11:30 visited room 3 for a", "11:31 visited room 3 for u"]
}

test "a visit that's too near to be offered again doesn't move if it would lose its margin" {
  expect with_urgent_repair("3", 11, 24m + 30s, minutes: 5)
    == ["11:30 visited room 3 for a", "11:30 visited room 3 for u"]
}

test "an urgent errand only shares a booked visit if that still ends in time" {
  expect with_urgent_repair("3", 11, 24m, minutes: 5) == ["11:30 visited room 3 for a+u"]
  expect with_urgent_repair("3", 11, 24m, minutes: 6)
    == ["11:30 visited room 3 for a", "11:31 visited room 3 for u"]
}

test "urgent and routine work share a visit at the cost of a margin, to save a second waking" {
  expect with_urgent_repair("1", 13, 10m, minutes: 20) == ["13:31 visited room 1 for u+a"]
  expect with_urgent_repair("1", 13, 24m, minutes: 6) == ["13:31 visited room 1 for a+u"]
}

test "with staff to spare and nobody to wake, an errand has its margin or else starts at once" (
  seed: u64,
) {
  set_time_limit(120s)
  var rng = random.new(seed), ward = Layout.generate(edit rng)
  ward.margin = some_margin(edit rng)
  for edit room in ward.rooms { room.quiet.clear() }

  var now = ward.start, day = fully_staffed(with_aides(12, ward.ward()), now)
  var sent = Map<Text, Errand>(), soonest = Map<Text, Moment>()
  for number in 0..12 {
    if rng.chance(0.5) { now += rng.below(1200) * 1s }
    from = now + rng.below(4) * rng.below(20) * 1m
    errand = Errand {
      ..linen("{number}", "{rng.between(1, 2)}", "08:00", "09:00"),
      from,
      by: from + rng.between(15, 120) * 1m,
      minutes: u32(rng.between(1, 12)),
      urgent: rng.chance(0.25),
    }

    sent[errand.id] = errand
    soonest[errand.id] = max(from, now + ward.answer_time)
    day.deliver(now, [:errand(errand)])
  }

  day.finish()
  var starts = Map<Text, Moment>()
  for entry in day.entries {
    expect entry.event.value is not :missed(_)
    if entry.event.value is :offered(offer) {
      var time = offer.end
      for id in reverse offer.errands {
        time -= Int(sent[id].minutes) * 1m
        starts[id] = time
      }
    }

    :visited(visit) = entry.event.value else continue
    for id in visit.errands {
      errand = sent[id]
      if errand.urgent or visit.end + ward.margin <= errand.by { continue }
      expect starts[id] == soonest[id]
      expect soonest[id] + Int(errand.minutes) * 1m + ward.margin > errand.by
    }
  }
}

// With their margins, these would keep the urgent visit going into room 101's nap.
fn midday_errands() -> List<Errand> {
  [
    lasting(20, linen("a", "101", "12:10", "14:45")),
    lasting(10, linen("b", "101", "12:50", "14:15")),
    Errand { ..urgently(linen("u", "101", "12:45", "13:30")), skill: "repair" },
    lasting(10, linen("c", "101", "11:00", "12:55")),
  ]
}

test "errands that can't have their margin don't cost a booked visit its own" {
  (room, from) = each(("103", "08:00"), ("101", "09:25"))
  errands = midday_errands() + [linen("d", room, from, "10:00")]
  var day = morning_on(example_ward(30m), ["ann", "bo", "cy"], errands)
  day.deliver(at("09:10"), [:errand(lasting(30, linen("e", room, "08:00", "18:00")))])
  visits = visited_lines(edit day)
  expect visits[0] == "09:30 visited room {room} for d"
  expect room == "101" or visits.last() == "17:30 visited room 103 for e"
}

// An errand whose window opens in the hours before this time, or just after it.
fn errand_near(edge: Moment, id: Str, room: Str, edit rng: random.Rng) -> Errand {
  (from, minutes) = (edge + rng.between(-24, 3) * 5m, rng.between(1, 4) * 5)
  by = from + minutes * 1m + rng.between(1, 30) * 5m
  Errand { ..linen(id, room, "08:00", "09:00"), from, by, minutes: u32(minutes) }
}

// Returns how often a plan wakes room 102's patient, and how many of its errands lack their margin.
fn cost_in_102(day: Replay) -> (Int, Int) {
  (ward, board, now) = (day.desk.ward, day.desk.board, day.desk.now)
  var visits = Map<Int, (Span, List<Text>)>()
  for visit in board.visits.filter(each => each.room == "102") {
    visits[visit.id] = (visit.span(), visit.jobs.map(job => job.errand.id))
  }

  for number, proposal in planner.plan(ward, board, now).filter(each => each.room == "102") {
    edit visit = visits.get_or_insert(proposal.visit else (-1 - number), (proposal.span, []))
    visit = (proposal.span, visit.1 + proposal.shares.flat_map(share => share.errands))
  }

  (
    visits.count((_, visit) => visit.0.end > at("22:00")),
    visits.values()
      .sum(((span, ids)) => ids.count(id => span.end + ward.margin > board.tickets[id].errand.by)),
  )
}

test "with staff to spare, one room's errands don't cost another's their margin" (seed: u64) {
  set_time_limit(120s)
  check_other_room(seed)
}

test "a room keeps its margins despite another's errands, when that takes a new grouping" {
  check_other_room(6118041619262644920)
}

// A test above names a day by its seed, so the draws here mustn't change.
fn check_other_room(seed: u64) {
  var rng = random.new(seed)
  for _ in 0..20 {
    var ward = with_aides(12, example_ward(rng.between(4, 12) * 5m))
    ward.staff[0].skills = ["repair"]
    var day = fully_staffed(ward, at("08:00"))

    // Room 102's are in the daytime or around nightfall, and the first may have been booked.
    edge = at(["18:00", "22:00"][rng.below(2)])
    errands =
      List.filled_by(rng.between(2, 6), number => errand_near(edge, "{number}", "102", edit rng))
    day.deliver(at("08:00"), errands.map(errand => Message.errand(errand)))
    now = if rng.chance(0.5) { day.next_step else panic("they're open") } else { at("09:00") }
    day.deliver(now, [])

    // Room 101's are for the next day.
    others = if rng.chance(0.5) {
      midday_errands()
    } else {
      List.filled_by(4, number => errand_near(at("13:00"), "x{number}", "101", edit rng))
    }

    alone = cost_in_102(day)
    day.deliver(now, others.map(errand => Message.errand(tomorrow(errand))))
    expect cost_in_102(day) <= alone
  }
}
