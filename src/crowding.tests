// Crowded days, against the plain plan: each errand in a visit of its own, in order of deadline, as
// early as someone can go. This model of it shares none of the planner's logic.
import random { Rng }
import ./errand { Errand }
import ./event { Shift }
import ./fixtures { at, board_with, clock_time, drilling, lasting, linen, small_ward }
import ./layout { some_margin }
import ./message { Message }
import ./planner
import ./proposal { Proposal }
import ./story { morning, on_duty_until, rota_of }

data Stint { staff: Text, start: Moment, end: Moment, by: Moment }

fn can_do(staff: Str, errand: Errand) -> Bool {
  staff == "di" or (staff == "cy") == (errand.skill == "repair")
}

// Returns the plain plan that's made at 08:00. Someone who has `shifts` is only counted on from
// half an hour into each. With `spares_sleep`, room 1's errands keep out of its quiet period.
fn plain_plan(
  staff: [Str],
  errands: [Errand],
  shifts: [Shift] = [],
  spares_sleep: Bool = false,
) -> List<Stint> {
  var stints = List<Stint>()
  for errand in errands.sorted_by(errand => errand.by) {
    length = Int(errand.minutes) * 1m
    var start = max(errand.from else at("08:01"), at("08:01"))
    while start + length <= errand.by {
      end = start + length
      would_wake =
        errand.noise is :noisy and errand.room != "3" or spares_sleep and errand.room == "1"
      is_hushed = would_wake and start < at("15:00") and at("13:00") < end
      free = staff.first_where(name => {
        own = shifts.filter(shift => shift.staff == name)
        can_do(name, errand)
          and (own.is_empty() or own.any(shift => shift.from + 30m <= start and end <= shift.until))
          and stints.all(other => other.staff != name or other.end <= start or end <= other.start)
      })

      if not is_hushed and free is some(name) {
        stints.push(Stint { staff: name, start, end, by: errand.by })
        break
      }

      start += 1m
    }
  }

  stints
}

// The staff are in the order of the ward file.
fn few_staff(edit rng: Rng) -> List<Str> {
  match rng.below(6) {
    0..=2 => ["di"]
    3 => ["ann", "di"]
    4 => ["cy", "di"]
    else => ["ann", "bo", "cy"]
  }
}

// They crowd around the start of the day, or either end of room 1's quiet period.
fn crowded_errands(edit rng: Rng) -> List<Errand> {
  var errands = List<Errand>()
  begins = at(["08:00", "12:15", "14:30"][rng.below(3)])
  for number in 0..rng.between(3, 9) {
    (id, room) = ("{number}", "{rng.between(1, 3)}")
    kind = if rng.chance(0.2) {
      drilling(id, room, "08:00", "09:00")
    } else {
      linen(id, room, "08:00", "09:00")
    }

    (from, minutes) = (begins + rng.below(8) * 5m, rng.between(1, 6) * 5)
    by = from + minutes * 1m + rng.below(12) * 5m
    errands.push(Errand { ..kind, from, by, minutes: u32(minutes) })
  }

  errands
}

// Most of the staff have a shift or two that start or end among the errands.
fn shifts_among(staff: [Str], errands: [Errand], edit rng: Rng) -> List<Shift> {
  var shifts = List<Shift>()
  for name in staff {
    var until = max((errands[0].from else at("08:00")) - 90m, at("08:00"))
    for _ in 0..rng.below(3) {
      from = until + rng.between(1, 12) * 5m
      until = from + rng.between(5, 24) * 5m
      shifts.push(Shift { staff: name, from, until })
    }
  }

  shifts
}

// The errands are all sent at 08:00. Staff who have no shifts are on duty from then.
data Crowd {
  staff: List<Str>,
  errands: List<Errand>,
  shifts: List<Shift> = [],
  margin: Duration = 0s,
}

fn Crowd.generate(edit rng: Rng, has_shifts: Bool = false, has_margin: Bool = false) -> Crowd {
  (staff, errands) = (few_staff(edit rng), crowded_errands(edit rng))
  shifts = if has_shifts { shifts_among(staff, errands, edit rng) } else { [] }
  Crowd { staff, errands, shifts, margin: if has_margin { some_margin(edit rng) } else { 0s } }
}

fn Crowd.present(self) -> List<Str> {
  @staff.filter(name => @shifts.all(shift => shift.staff != name))
}

fn Crowd.first_plan(self) -> List<Proposal> {
  planner.plan(small_ward(@margin), board_with(@present(), @errands, @shifts), at("08:00"))
}

// Returns the errands of each visit that's made, if everyone comes for their shifts and every offer
// is accepted.
fn Crowd.visits_made(self) -> List<List<Text>> {
  var day = morning(@present(), [], margin: @margin)
  rota: List<Message> = if @shifts.is_empty() { [] } else { [rota_of(@shifts)] }
  day.deliver(at("08:00"), rota + @errands.map(errand => Message.errand(errand)))
  for shift in @shifts.sorted_by(shift => shift.from) {
    day.deliver(shift.from, [on_duty_until(shift.staff, clock_time(shift.until))])
  }

  day.finish()
  day.entries.filter_map(entry => {
    :visited(opening) = entry.event.value else return none
    opening.errands
  })
}

fn Crowd.done_plainly(self) -> Int { plain_plan(@staff, @errands, @shifts).size }

fn errands_in(plan: [Proposal]) -> Int {
  plan.sum(visit => visit.shares.sum(share => share.errands.size))
}

fn visits_in_nap(plan: [Proposal]) -> Int {
  plan.count(visit => {
    visit.room == "1" and visit.span.start < at("15:00") and at("13:00") < visit.span.end
  })
}

test "no plan does fewer errands than the plain one, whatever the shifts and the margin" (
  seed: u64,
) {
  set_time_limit(120s)
  var rng = random.new(seed)
  for (has_shifts, has_margin) in [(false, false), (true, false), (false, true), (true, true)] {
    for _ in 0..50 {
      crowd = Crowd.generate(edit rng, has_shifts, has_margin)
      expect errands_in(crowd.first_plan()) >= crowd.done_plainly()
    }
  }
}

test "a whole day does as many errands as the plain plan, though it's planned again and again" (
  seed: u64,
) {
  set_time_limit(120s)
  var rng = random.new(seed)
  for (has_shifts, has_margin) in [(false, false), (true, false), (false, true)] {
    for _ in 0..10 {
      crowd = Crowd.generate(edit rng, has_shifts, has_margin)
      expect crowd.visits_made().sum(visit => visit.size) >= crowd.done_plainly()
    }
  }
}

test "an errand that was put off isn't lost when the day is planned again" {
  errands = [
    linen("a", "3", "09:35", "10:10"),
    lasting(30, linen("b", "2", "09:40", "10:15")),
    lasting(25, linen("c", "2", "09:05", "10:15")),
    lasting(20, drilling("d", "2", "09:35", "10:15")),
  ]
  expect Crowd { staff: ["ann", "di"], errands }.visits_made().sum(visit => visit.size) == 4
}

test "a crowded hour doesn't stop the rest of the day's errands from sharing" (seed: u64) {
  set_time_limit(120s)
  crowded = [
    lasting(10, linen("linen", "2", "09:15", "09:45")),
    lasting(10, linen("water", "2", "09:20", "10:00")),
    lasting(30, linen("wash", "3", "09:20", "10:05")),
  ]
  var rng = random.new(seed), others = List<Errand>()
  for number in 0..rng.between(2, 8) {
    from = at("10:30") + rng.below(12) * 10m
    errand = linen("{number}", "{rng.between(2, 3)}", "10:30", "11:00")
    others.push(Errand { ..errand, from, by: from + rng.between(6, 24) * 10m })
  }

  // The same three visits, with no choice about them, so that nothing is crowded out.
  fixed = [
    lasting(10, linen("linen", "2", "09:15", "09:25")),
    lasting(10, linen("water", "2", "09:25", "09:35")),
    lasting(30, linen("wash", "3", "09:35", "10:05")),
  ]
  crowd = Crowd { staff: ["ann"], errands: crowded + others }
  uncrowded = Crowd { ..crowd, errands: fixed + others }
  visits = crowd.visits_made()
  expect visits.sum(visit => visit.size) == others.size + 3
  expect visits.size <= uncrowded.visits_made().size
  expect crowd.first_plan().size <= uncrowded.first_plan().size
}

test "with nobody to wake, as many errands have their margin as in a plain plan that does all" (
  seed: u64,
) {
  set_time_limit(120s)
  var rng = random.new(seed)
  for _ in 0..30 {
    (staff, margin) = (few_staff(edit rng), some_margin(edit rng))
    errands = crowded_errands(edit rng).filter(errand => errand.room != "1")
    plain = plain_plan(staff, errands)
    if plain.size < errands.size { continue }
    with_margin = Crowd { staff, errands, margin }.first_plan().sum(visit => {
      errands.count(errand => {
        visit.shares.any(share => share.errands.has(errand.id))
          and visit.span.end + margin <= errand.by
      })
    })

    expect with_margin >= plain.count(stint => stint.end + margin <= stint.by)
  }
}

test "a margin never costs a plan an errand, or wakes a patient more often for as many" (
  seed: u64,
) {
  set_time_limit(120s)
  var rng = random.new(seed)
  for _ in 0..30 {
    crowd = Crowd.generate(edit rng, has_margin: true)
    harms = [Crowd { ..crowd, margin: 0s }, crowd].map(each => {
      plan = each.first_plan()
      (crowd.errands.size - errands_in(plan), visits_in_nap(plan))
    })

    expect harms[1] <= harms[0]
  }
}

test "nobody is woken if a plain plan does every errand outside the quiet periods" (seed: u64) {
  set_time_limit(120s)
  var rng = random.new(seed)
  for _ in 0..50 {
    crowd = Crowd.generate(edit rng, has_margin: rng.chance(0.5))
    plain = plain_plan(crowd.staff, crowd.errands, spares_sleep: true)
    if plain.size == crowd.errands.size { expect visits_in_nap(crowd.first_plan()) == 0 }
  }
}
