// Crowded days, against the plain plan: each errand in a visit of its own, in order of deadline, as
// early as someone can go. This model of it shares none of the planner's logic.
import random { Rng }
import ./errand { Errand }
import ./event { Shift }
import ./fixtures { at, board_with, clock_time, drilling, lasting, linen, small_ward }
import ./layout { some_margin }
import ./message { Message }
import ./planner
import ./proposal { Proposal }
import ./story { morning, on_duty_until, rota_of }

data Stint { staff: Text, start: Moment, end: Moment, by: Moment }

fn can_do(staff: Str, errand: Errand) -> Bool {
  staff == "di" or (staff == "cy") == (errand.skill == "repair")
}

fn done_plainly(staff: [Str], errands: [Errand], shifts: [Shift] = []) -> Int {
  plain_plan(staff, errands, shifts).size
}

// Returns the plain plan that's made at 08:00. Someone who has `shifts` is only counted on from
// half an hour into each. With `spares_sleep`, room 1's errands keep out of its quiet period.
fn plain_plan(
  staff: [Str],
  errands: [Errand],
  shifts: [Shift] = [],
  spares_sleep: Bool = false,
) -> List<Stint> {
  var stints = List<Stint>()
  for errand in errands.sorted_by(errand => errand.by) {
    length = Int(errand.minutes) * 1m
    var start = max(errand.from else at("08:01"), at("08:01"))
    while start + length <= errand.by {
      end = start + length
      would_wake =
        errand.noise is :noisy and errand.room != "3" or spares_sleep and errand.room == "1"
      is_hushed = would_wake and start < at("15:00") and at("13:00") < end
      free = staff.first_where(name => {
        own = shifts.filter(shift => shift.staff == name)
        can_do(name, errand)
          and (own.is_empty() or own.any(shift => shift.from + 30m <= start and end <= shift.until))
          and stints.all(other => other.staff != name or other.end <= start or end <= other.start)
      })

      if not is_hushed and free is some(name) {
        stints.push(Stint { staff: name, start, end, by: errand.by })
        break
      }

      start += 1m
    }
  }

  stints
}

// The staff are in the order of the ward file.
fn few_staff(edit rng: Rng) -> List<Str> {
  match rng.below(6) {
    0..=2 => ["di"]
    3 => ["ann", "di"]
    4 => ["cy", "di"]
    else => ["ann", "bo", "cy"]
  }
}

// They crowd around the start of the day, or either end of room 1's quiet period.
fn crowded_errands(edit rng: Rng) -> List<Errand> {
  var errands = List<Errand>()
  begins = at(["08:00", "12:15", "14:30"][rng.below(3)])
  for number in 0..rng.between(3, 9) {
    (id, room) = ("{number}", "{rng.between(1, 3)}")
    kind = if rng.chance(0.2) {
      drilling(id, room, "08:00", "09:00")
    } else {
      linen(id, room, "08:00", "09:00")
    }

    (from, minutes) = (begins + rng.below(8) * 5m, rng.between(1, 6) * 5)
    by = from + minutes * 1m + rng.below(12) * 5m
    errands.push(Errand { ..kind, from, by, minutes: u32(minutes) })
  }

  errands
}

fn first_plan(staff: [Str], errands: [Errand], margin: Duration = 0s) -> List<Proposal> {
  planner.plan(small_ward(margin), board_with(staff, errands), at("08:00"))
}

test "no plan does fewer errands than the plain one" (seed: u64) {
  set_time_limit(120s)
  var rng = random.new(seed)
  for _ in 0..50 {
    (staff, errands) = (few_staff(edit rng), crowded_errands(edit rng))
    plan = first_plan(staff, errands)
    planned = plan.sum(visit => visit.shares.sum(share => share.errands.size))
    expect planned >= done_plainly(staff, errands)
  }
}

// Returns the errands of each visit that's made, if all are sent at 08:00 and every offer is
// accepted.
fn visits_made(staff: [Str], errands: [Errand], margin: Duration = 0s) -> List<List<Text>> {
  var day = morning(staff, errands, margin: margin)
  day.finish()
  day.entries.filter_map(entry => if entry.event.value is :visited(opening) {
    opening.errands
  } else {
    none
  })
}

test "nor does the whole day, though it's planned again as each visit is offered" (seed: u64) {
  set_time_limit(120s)
  var rng = random.new(seed)
  for _ in 0..10 {
    (staff, errands) = (few_staff(edit rng), crowded_errands(edit rng))
    expect visits_made(staff, errands).sum(visit => visit.size) >= done_plainly(staff, errands)
  }
}

// Most of the staff have a shift or two that start or end among the errands.
fn shifts_among(staff: [Str], errands: [Errand], edit rng: Rng) -> List<Shift> {
  var shifts = List<Shift>()
  for name in staff {
    var until = max((errands[0].from else at("08:00")) - 90m, at("08:00"))
    for _ in 0..rng.below(3) {
      from = until + rng.between(1, 12) * 5m
      until = from + rng.between(5, 24) * 5m
      shifts.push(Shift { staff: name, from, until })
    }
  }

  shifts
}

test "the plain plan counts on expected shifts too, and is still never ahead" (seed: u64) {
  set_time_limit(120s)
  var rng = random.new(seed)
  for _ in 0..50 {
    (staff, errands) = (few_staff(edit rng), crowded_errands(edit rng))
    shifts = shifts_among(staff, errands, edit rng)
    present = staff.filter(name => shifts.all(shift => shift.staff != name))
    plan = planner.plan(small_ward(), board_with(present, errands, shifts), at("08:00"))
    planned = plan.sum(visit => visit.shares.sum(share => share.errands.size))
    expect planned >= done_plainly(staff, errands, shifts)
  }
}

test "nor is it ahead of the whole day, if everyone comes for their shift" (seed: u64) {
  set_time_limit(120s)
  var rng = random.new(seed)
  for _ in 0..10 {
    (staff, errands) = (few_staff(edit rng), crowded_errands(edit rng))
    shifts = shifts_among(staff, errands, edit rng)
    var day = morning(staff.filter(name => shifts.all(shift => shift.staff != name)), [])
    day.deliver(at("08:00"), [rota_of(shifts)] + errands.map(errand => Message.errand(errand)))
    for shift in shifts.sorted_by(shift => shift.from) {
      day.deliver(shift.from, [on_duty_until(shift.staff, clock_time(shift.until))])
    }

    day.finish()
    missed = day.entries.count(entry => entry.event.value is :missed(_))
    expect errands.size - missed >= done_plainly(staff, errands, shifts)
  }
}

test "an errand that was put off isn't lost when the day is planned again" {
  errands = [
    linen("a", "3", "09:35", "10:10"),
    lasting(30, linen("b", "2", "09:40", "10:15")),
    lasting(25, linen("c", "2", "09:05", "10:15")),
    lasting(20, drilling("d", "2", "09:35", "10:15")),
  ]
  expect visits_made(["ann", "di"], errands).sum(visit => visit.size) == 4
}

test "a crowded hour doesn't stop the rest of the day's errands from sharing" (seed: u64) {
  set_time_limit(120s)
  crowded = [
    lasting(10, linen("linen", "2", "09:15", "09:45")),
    lasting(10, linen("water", "2", "09:20", "10:00")),
    lasting(30, linen("wash", "3", "09:20", "10:05")),
  ]
  var rng = random.new(seed), others = List<Errand>()
  for number in 0..rng.between(2, 8) {
    from = at("10:30") + rng.below(12) * 10m
    errand = linen("{number}", "{rng.between(2, 3)}", "10:30", "11:00")
    others.push(Errand { ..errand, from, by: from + rng.between(6, 24) * 10m })
  }

  // The same three visits, with no choice about them, so that nothing is crowded out.
  fixed = [
    lasting(10, linen("linen", "2", "09:15", "09:25")),
    lasting(10, linen("water", "2", "09:25", "09:35")),
    lasting(30, linen("wash", "3", "09:35", "10:05")),
  ]
  visits = visits_made(["ann"], crowded + others)
  expect visits.sum(visit => visit.size) == others.size + 3
  expect visits.size <= visits_made(["ann"], fixed + others).size
  expect first_plan(["ann"], crowded + others).size <= first_plan(["ann"], fixed + others).size
}

fn errands_in(plan: [Proposal]) -> Int {
  plan.sum(visit => visit.shares.sum(share => share.errands.size))
}

fn visits_in_nap(plan: [Proposal]) -> Int {
  plan.count(visit => {
    visit.room == "1" and visit.span.start < at("15:00") and at("13:00") < visit.span.end
  })
}

test "whatever the margin, no plan does fewer errands than the plain one" (seed: u64) {
  set_time_limit(120s)
  var rng = random.new(seed)
  for _ in 0..30 {
    (staff, errands) = (few_staff(edit rng), crowded_errands(edit rng))
    shifts = if rng.chance(0.5) { shifts_among(staff, errands, edit rng) } else { [] }
    present = staff.filter(name => shifts.all(shift => shift.staff != name))
    ward = small_ward(some_margin(edit rng))
    plan = planner.plan(ward, board_with(present, errands, shifts), at("08:00"))
    expect errands_in(plan) >= done_plainly(staff, errands, shifts)
  }
}

test "nor does the whole day, whatever the margin" (seed: u64) {
  set_time_limit(120s)
  var rng = random.new(seed)
  for _ in 0..10 {
    (staff, errands) = (few_staff(edit rng), crowded_errands(edit rng))
    visits = visits_made(staff, errands, some_margin(edit rng))
    expect visits.sum(visit => visit.size) >= done_plainly(staff, errands)
  }
}

test "with nobody to wake, as many errands have their margin as in a plain plan that does all" (
  seed: u64,
) {
  set_time_limit(120s)
  var rng = random.new(seed)
  for _ in 0..30 {
    (staff, margin) = (few_staff(edit rng), some_margin(edit rng))
    errands = crowded_errands(edit rng).filter(errand => errand.room != "1")
    plain = plain_plan(staff, errands)
    if plain.size < errands.size { continue }
    with_margin = first_plan(staff, errands, margin).sum(visit => {
      errands.count(errand => {
        visit.shares.any(share => share.errands.has(errand.id))
          and visit.span.end + margin <= errand.by
      })
    })

    expect with_margin >= plain.count(stint => stint.end + margin <= stint.by)
  }
}

test "a margin never costs a plan an errand, or wakes a patient more often for as many" (
  seed: u64,
) {
  set_time_limit(120s)
  var rng = random.new(seed)
  for _ in 0..30 {
    (staff, errands) = (few_staff(edit rng), crowded_errands(edit rng))
    harms = [0s, some_margin(edit rng)].map(margin => {
      plan = first_plan(staff, errands, margin)
      (errands.size - errands_in(plan), visits_in_nap(plan))
    })

    expect harms[1] <= harms[0]
  }
}

test "nobody is woken if a plain plan does every errand outside the quiet periods" (seed: u64) {
  set_time_limit(120s)
  var rng = random.new(seed)
  for _ in 0..50 {
    (staff, errands) = (few_staff(edit rng), crowded_errands(edit rng))
    if plain_plan(staff, errands, spares_sleep: true).size < errands.size { continue }
    margin = if rng.chance(0.5) { 0s } else { some_margin(edit rng) }
    expect visits_in_nap(first_plan(staff, errands, margin)) == 0
  }
}
