// Visits that come early for the sake of a longer stretch of quiet, and what that may cost.
import random
import ./errand { Errand }
import ./fixtures { at, board_with, drilling, linen, small_ward, tomorrow }
import ./planner
import ./story { ending, morning, planned }

test "a visit comes early if that leaves a longer stretch of quiet after it" {
  errands = [
    linen("a", "3", "09:00", "12:00"),
    linen("b", "3", "11:00", "19:00"),
    linen("c", "3", "17:00", "18:00"),
  ]
  expect planned(["ann"], errands) == ["09:00 room 3 ann:a", "17:50 room 3 ann:c+b"]
}

test "a visit stays late if the stretch of quiet before it is the longer one" {
  errands = [linen("a", "3", "15:00", "17:00"), linen("b", "3", "18:00", "19:00")]
  expect planned(["ann"], errands) == ["16:55 room 3 ann:a", "18:55 room 3 ann:b"]
}

test "an errand isn't handed to the next visit if that would drag that visit earlier" {
  errands = [
    linen("a", "3", "09:00", "10:10"),
    linen("b", "3", "09:00", "11:10"),
    linen("c", "3", "11:00", "12:10"),
  ]
  expect planned(["ann"], errands) == ["09:00 room 3 ann:a+b", "12:05 room 3 ann:c"]
}

test "an errand is handed to the next visit if that frees the first to come earlier still" {
  errands = [
    linen("a", "3", "09:00", "11:10"),
    linen("b", "3", "11:00", "14:10"),
    linen("c", "3", "14:00", "15:10"),
  ]
  expect planned(["ann"], errands) == ["09:00 room 3 ann:a", "14:00 room 3 ann:b+c"]
}

test "a visit that comes early still has its full notice, and its full length" {
  errands = [linen("a", "3", "08:00", "12:00"), linen("b", "3", "17:00", "18:00")]
  expect planner.plan(small_ward(), board_with(["ann"], errands), at("08:00"))
      .map(visit => visit.span)
    == [
      Span { start: at("08:20"), end: at("08:25") },
      Span { start: at("17:55"), end: at("18:00") },
    ]
}

// One errand for room 3 arrives each hour from 08:00, and all eight are due by 17:00.
fn visits_for_hourly_errands(sent_ahead: [Errand]) -> List<Text> {
  var day = morning(["ann", "cy"], sent_ahead + [linen("0", "3", "08:00", "17:00")])
  for hour in 1..8 {
    day.deliver(at("08:00") + hour * 1h, [:errand(linen("{hour}", "3", "08:00", "17:00"))])
  }

  ending(edit day).filter(line => line.contains("visited room 3"))
}

test "an errand for tomorrow doesn't stop today's from sharing a visit" {
  expect visits_for_hourly_errands([tomorrow(linen("t", "3", "09:00", "11:00"))]) == [
    "08:25 visited room 3 for 0",
    "17:00 visited room 3 for 1+2+3+4+5+6+7",
    "11:00 visited room 3 for t",
  ]
}

test "a crowded morning tomorrow, in other rooms, doesn't stop today's errands from sharing" {
  crowded = [
    drilling("a", "1", "10:00", "10:14"),
    drilling("b", "2", "10:00", "10:28"),
    drilling("c", "2", "10:12", "10:42"),
    drilling("d", "1", "10:20", "10:44"),
  ]
  expect visits_for_hourly_errands(crowded.map(errand => tomorrow(errand)))
    == ["16:41 visited room 3 for 0+1+2+3+4+5+6+7"]
}

// Returns how often room 3's door opens today, for errands that each come as their window opens.
fn openings_today(sent_ahead: [Errand], arrivals: [Errand]) -> Int {
  var day = morning(["ann", "cy"], sent_ahead)
  for errand in arrivals { day.deliver(errand.from else at("08:00"), [:errand(errand)]) }
  day.finish()
  day.entries.count(entry => {
    entry.event.value is :visited(opening) and opening.room == "3" and entry.at < at("08:00") + 24h
  })
}

test "work for tomorrow costs its own room at most one opening today, and other rooms none" (
  seed: u64,
) {
  set_time_limit(120s)
  var rng = random.new(seed), sent_ahead = List<Errand>(), arrivals = List<Errand>()
  for number in 0..rng.between(1, 6) {
    from = at("10:00") + 24h + rng.below(30) * 1m
    errand = drilling("t{number}", "{rng.between(1, 3)}", "10:00", "10:10")
    sent_ahead.push(Errand { ..errand, from, by: from + rng.between(10, 45) * 1m })
  }

  for number in 0..20 {
    if rng.chance(0.5) { continue }
    from = at("08:00") + number * 30m
    errand = linen("{number}", "3", "08:00", "09:00")
    arrivals.push(Errand { ..errand, from, by: from + rng.between(2, 16) * 30m, minutes: 1 })
  }

  extra = if sent_ahead.any(errand => errand.room == "3") { 1 } else { 0 }
  expect openings_today(sent_ahead, arrivals) <= openings_today([], arrivals) + extra
}
