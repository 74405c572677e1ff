// Days on which no room's own quiet period is broken without need.
import random { Rng }
import zone { Zone }
import ./errand { Errand }
import ./fixtures {
  Hour, MarginMinutes, at, board_with, clock_time, example_ward, hourly_errands, hourly_windows,
  lasting, linen, small_ward, urgently, ward_file, with_aides,
}
import ./layout { Layout, some_margin }
import ./message { Message }
import ./planner
import ./replay { Replay }
import ./story { ending, fully_staffed, morning, morning_on, on_duty, visited_lines }
import ./ward

type Stretches = List<(Moment, Moment)>

fn touches(quiet: Stretches, start: Moment, end: Moment) -> Bool {
  quiet.any(((from, to)) => from < end and start < to)
}

// Whether the errand could be done, at or after `since`, without touching a quiet period.
fn fits_outside(errand: Errand, since: Moment, quiet: Stretches) -> Bool {
  (first, length) = (max(since, errand.from else since), Int(errand.minutes) * 1m)
  (quiet.map(stretch => stretch.1) + [first]).any(start => {
    first <= start and start + length <= errand.by and not touches(quiet, start, start + length)
  })
}

test "a routine visit only overlaps its room's quiet period if one of its errands has to" (
  seed: u64,
  are_sent_together: Bool,
) {
  set_time_limit(120s)
  check_wakings(seed, are_sent_together, margin: 0s)
}

test "whatever the margin, a routine visit only wakes a patient if one of its errands has to" (
  seed: u64,
  are_sent_together: Bool,
  minutes: MarginMinutes,
) {
  set_time_limit(120s)
  check_wakings(seed, are_sent_together, minutes * 1m)
}

// Long runs found these days.
test "an errand shares the night's visit, and doesn't keep a booked one going into the night" {
  margin = each(0s, 1m)
  check_wakings(1324, are_sent_together: true, margin)
  check_wakings(13305632491863537289, are_sent_together: false, margin)
}

test "an errand that joins a booked visit couldn't have been done before it arrived" {
  check_wakings(304128, are_sent_together: false, margin: 0s)
}

// Tests above name days by their seeds, so the draws here and in Layout.generate mustn't change.
fn check_wakings(seed: u64, are_sent_together: Bool, margin: Duration) {
  var rng = random.new(seed), ward = Layout.generate(edit rng)
  ward.margin = margin
  for edit room in ward.rooms { room.neighbors.clear() }

  var now = ward.start, day = fully_staffed(with_aides(10, ward.ward()), now)
  var sent = Map<Text, Errand>()
  for number in 0..10 {
    if not are_sent_together and rng.chance(0.4) { now += rng.below(40) * 1m }
    from = now + rng.below(120) * 1m
    errand = Errand {
      ..linen("{number}", "{rng.between(1, 2)}", "08:00", "09:00"),
      noise: if rng.chance(0.1) { :noisy } else { :quiet },
      from,
      by: from + rng.between(15, 300) * 1m,
      minutes: u32(rng.between(1, 12)),
    }

    // It can't start until someone has had time to answer, even in a visit that's already booked.
    sent[errand.id] = Errand { ..errand, from: max(from, now + ward.answer_time) }
    day.deliver(now, [:errand(errand)])
  }

  day.finish()
  quiet = Map.of(ward.rooms, room => (room.name, ward.hushed(room.name)))

  // An errand may wait for a visit that has to wake the patient, and then be parted from it by a
  // new arrival. So what counts is the time that was left at the room's last one.
  var last_arrival = Map<Text, Moment>(), since = Map<Int, Moment>()
  for entry in day.entries {
    if entry.event.value is :received(errand) { last_arrival[errand.room] = entry.at }
    if entry.event.value is :offered(offer) and not since.has(offer.visit) {
      since[offer.visit] = last_arrival[offer.room] + ward.answer_time
    }

    :visited(visit) = entry.event.value else continue
    if not touches(quiet[visit.room], visit.start, visit.end) { continue }
    expect visit.errands.any(
      id => not fits_outside(sent[id], since[visit.visit], quiet[visit.room])
    )
  }
}

// Hour 0 is at 09:00, so these two are in room 1's quiet period.
fn is_nap(hour: Int) -> Bool { hour is 4 | 5 }

test "with short errands, no plan has fewer visits in the quiet period" (
  hours: List<(Hour, Hour)>,
  minutes: MarginMinutes,
) {
  windows = hourly_windows(hours)
  errands = hourly_errands("1", windows)

  // One visit in the nap does all that's confined to it, unless each hour has an errand of its own.
  confined = windows.filter(((first, last)) => is_nap(first) and is_nap(last))
  needed = if confined.has((4, 4)) and confined.has((5, 5)) { 2 } else { min(confined.size, 1) }
  for margin in [0s, minutes * 1m] {
    visits = planner.plan(small_ward(margin), board_with(["ann"], errands), at("08:00"))
    expect visits.sum(visit => visit.shares[0].errands.size) == errands.size
    expect visits.count(visit => is_nap((visit.span.start - at("09:00")) / 1h)) == needed
  }
}

// Room 1 is quiet from 22:00 to 06:00. At 21:35, linen is sent that's due by 05:00, and water
// that's wanted from 23:00.
fn night_with_water_by(deadline: Str) -> List<Text> {
  source = ward_file.replace("13:00", "22:00").replace("15:00", "06:00")
  var day = Replay.new(ward.parse(source, Zone.new_utc()), at("21:35"), accepts_all: true)
  day.deliver(at("21:35"), [
    on_duty("ann"),
    :errand(Errand { ..linen("linen", "1", "21:35", "23:00"), by: at("05:00") + 24h }),
    :errand(Errand { ..linen("water", "1", "23:00", "23:30"), by: at(deadline) + 24h }),
  ])
  ending(edit day)
}

test "a patient isn't woken to save a door opening" {
  expect night_with_water_by("09:00") == [
    "21:35 offer ann linen at 21:55 in visit 1",
    "22:00 visited room 1 for linen",
    "08:35 offer ann water at 08:55 in visit 2",
    "09:00 visited room 1 for water",
  ]
}

test "an errand joins a visit that has to wake the patient anyway" {
  expect night_with_water_by("05:30")
    == ["04:30 offer ann linen+water at 04:50 in visit 1", "05:00 visited room 1 for linen+water"]
}

test "routine work still joins an urgent visit in the quiet period" {
  var day = morning(["ann"], [linen("a", "1", "13:30", "18:00")])
  day.deliver(at("14:00"), [:errand(urgently(linen("u", "1", "14:00", "15:00")))])
  expect ending(edit day).last() == "14:11 visited room 1 for u+a"
}

test "a new errand doesn't keep a routine visit going into the quiet period" {
  var day = morning(["ann"], [linen("a", "1", "12:00", "14:00")])
  day.deliver(at("12:40"), [:errand(linen("b", "1", "12:00", "18:00"))])
  expect visited_lines(edit day) == ["13:00 visited room 1 for a", "18:00 visited room 1 for b"]
}

test "getting an errand done comes before the quiet period" {
  long = Errand { ..linen("a", "3", "12:00", "13:00"), minutes: 60 }
  var day = morning(["ann"], [long, linen("b", "1", "12:00", "14:00")])
  expect ending(edit day).last() == "14:00 visited room 1 for b"
}

test "errands that wait to share a visit in the quiet period still share it when the time comes" {
  errands = [
    Errand { ..linen("a", "1", "12:44", "13:23"), minutes: 10 },
    Errand { ..linen("b", "1", "12:42", "13:32"), minutes: 10 },
    Errand { ..linen("c", "1", "13:10", "14:07"), minutes: 8 },
  ]
  var day = morning(["ann", "bo", "di"], errands)
  day.deliver(at("12:50"), [])
  expect visited_lines(edit day) == ["13:23 visited room 1 for a+b+c"]
}

fn overnight(errand: Errand) -> Errand { Errand { ..errand, by: errand.by + 24h } }

fn visit_times(edit day: Replay) -> List<Text> {
  day.finish()
  day.entries.filter_map(entry => {
    :visited(visit) = entry.event.value else return none
    "{visit.errands.join("+")} from {clock_time(visit.start)} to {clock_time(visit.end)}"
  })
}

test "one errand isn't put off so long that it leaves another no time before the night" {
  errands = [linen("a", "101", "08:00", "05:00"), linen("b", "101", "21:40", "06:10")]
  var day = morning_on(example_ward(), ["ann"], errands.map(each => lasting(15, overnight(each))))
  expect visit_times(edit day) == ["a from 21:25 to 21:40", "b from 21:45 to 22:00"]
}

test "two errands are both done before the night, when there's only just time for both" {
  errands = [linen("a", "101", "21:29", "05:00"), linen("b", "101", "21:45", "06:10")]
  var day = morning_on(example_ward(), ["ann"], [])
  day.deliver(at("21:29"), errands.map(each => Message.errand(lasting(15, overnight(each)))))
  expect visit_times(edit day) == ["a from 21:30 to 21:45", "b from 21:45 to 22:00"]
}

test "errands are all done before the nap, when they only fit out of the order of their deadlines" {
  errands = [
    lasting(15, linen("a", "101", "11:55", "13:10")),
    lasting(20, linen("b", "101", "12:25", "15:10")),
    lasting(10, linen("c", "101", "12:40", "14:10")),
  ]
  var day = morning_on(example_ward(each(0s, 15m)), ["ann"], errands)
  expect visit_times(edit day).last() == "c from 12:50 to 13:00"
}

test "an errand shares the visit that has to wake the patient, and leaves a booked one alone" {
  var day = morning_on(example_ward(), ["ann"], [])
  day.deliver(at("12:00"), [
    :errand(lasting(10, linen("b", "101", "13:15", "14:20"))),
    :errand(lasting(15, linen("c", "101", "12:55", "14:00"))),
  ])
  day.deliver(at("12:25"), [:errand(linen("a", "101", "12:30", "13:20"))])
  expect visit_times(edit day) == ["a from 12:55 to 13:00", "c+b from 13:35 to 14:00"]
}

fn any_margin(edit rng: Rng) -> Duration {
  if rng.chance(0.5) { 0s } else { some_margin(edit rng) }
}

// The quiet periods of the example ward's rooms.
fn quiet_in(room: Str) -> Stretches {
  night = (at("22:00"), at("06:00") + 24h)
  if room == "101" { [(at("13:00"), at("15:00")), night] } else { [night] }
}

fn times_woken(edit day: Replay) -> Int {
  day.finish()
  day.entries.count(entry => {
    entry.event.value is :visited(visit) and touches(quiet_in(visit.room), visit.start, visit.end)
  })
}

// Whether one person could do them all from `since` on, in some order, and wake nobody.
fn can_spare_all(errands: [Errand], since: Moment) -> Bool {
  errands.is_empty() or errands.any(first => {
    (quiet, length) = (quiet_in(first.room), Int(first.minutes) * 1m)
    earliest = max(since, first.from else since)
    (quiet.map(stretch => stretch.1) + [earliest]).any(start => {
      earliest <= start
        and start + length <= first.by
        and not touches(quiet, start, start + length)
        and can_spare_all(errands.filter(other => other != first), start + length)
    })
  })
}

test "one person with up to five errands wakes nobody, if there's any way not to" (seed: u64) {
  set_time_limit(120s)
  var rng = random.new(seed)
  for _ in 0..20 {
    (edge, ward) = (at(["13:00", "22:00"][rng.below(2)]), example_ward(any_margin(edit rng)))
    var errands = List<Errand>()
    for number in 0..rng.between(2, 5) {
      (from, minutes) = (edge - rng.between(1, 16) * 5m, rng.between(1, 4) * 5)
      by = from + minutes * 1m + rng.below([12, 36, 110][rng.below(3)]) * 5m
      errand = linen("{number}", "{rng.between(101, 102)}", "08:00", "09:00")
      errands.push(Errand { ..errand, from, by, minutes: u32(minutes) })
    }

    if not can_spare_all(errands, at("08:01")) { continue }
    plan = planner.plan(ward, board_with(["ann"], errands), at("08:00"))
    expect plan.all(visit => not touches(quiet_in(visit.room), visit.span.start, visit.span.end))

    // Nor is that way lost, as the day is planned again.
    if plan.sum(visit => visit.shares[0].errands.size) < errands.size { continue }
    var day = morning_on(ward, ["ann"], errands)
    expect times_woken(edit day) == 0
  }
}

test "errands that have to wake a patient, and could share a visit, only do so once" (seed: u64) {
  set_time_limit(120s)
  var rng = random.new(seed)
  for _ in 0..10 {
    // The first fits before the nap. The rest don't, and all fit from 13:20 to 14:05.
    var day = morning_on(example_ward(any_margin(edit rng)), ["ann"], []), now = at("12:00")
    var errands: List<Errand> = [linen("a", "101", "12:30", "13:{rng.between(2, 6) * 5}")]
    for number in 0..rng.between(2, 3) {
      minutes = rng.between(2, 3) * 5
      errands.push(Errand {
        ..linen("{number}", "101", "08:00", "09:00"),
        from: at("13:05") - minutes * 1m + rng.below(6) * 5m,
        by: at("14:05") + rng.below(10) * 5m,
        minutes: u32(minutes),
      })
    }

    rng.shuffle(edit errands)
    for errand in errands {
      now += rng.below(9) * 1m
      day.deliver(now, [:errand(errand)])
    }

    expect times_woken(edit day) == 1
  }
}
