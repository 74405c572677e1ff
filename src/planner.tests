import random
import ./errand { Errand }
import ./event { Shift }
import ./fixtures {
  Hour, MarginMinutes, at, board_with, drilling, hourly_errands, hourly_windows, linen, small_ward,
}
import ./story { planned, shift }

test "overlapping windows share a visit, as late as the first deadline allows" {
  errands = [linen("a", "3", "09:00", "12:00"), linen("b", "3", "10:00", "11:00")]
  expect planned(["ann", "bo"], errands) == ["10:50 room 3 ann:b+a"]
}

test "people with different skills go in together, unless one has both" {
  errands = [linen("a", "3", "09:00", "11:00"), drilling("b", "3", "09:00", "12:00")]
  expect planned(["ann", "cy"], errands) == ["10:50 room 3 ann:a cy:b"]
  expect planned(["ann", "cy", "di"], errands) == ["10:45 room 3 di:a+b"]
}

test "a second person comes if the overlap is too short for one" {
  errands = [linen("a", "3", "09:00", "10:05"), linen("b", "3", "10:00", "11:00")]
  expect planned(["ann", "bo"], errands) == ["10:00 room 3 ann:a bo:b"]
  expect planned(["ann"], errands).size == 2
}

test "one person does one room after another" {
  errands = [linen("a", "2", "09:00", "11:00"), linen("b", "3", "09:00", "11:00")]
  expect planned(["ann"], errands) == ["10:50 room 3 ann:b", "10:55 room 2 ann:a"]
}

test "noisy work keeps out of a neighbor's quiet period, and quiet work needn't" {
  expect planned(["di"], [drilling("a", "2", "09:00", "14:00")]) == ["12:50 room 2 di:a"]
  expect planned(["di"], [drilling("a", "2", "13:00", "15:00")]) == []
  expect planned(["di"], [drilling("a", "3", "09:00", "14:00")]) == ["13:50 room 3 di:a"]
  expect planned(["di"], [linen("a", "2", "09:00", "14:00")]) == ["13:55 room 2 di:a"]
}

test "quiet work only enters a room's own quiet period if it has to" {
  expect planned(["ann"], [linen("a", "1", "09:00", "14:00")]) == ["12:55 room 1 ann:a"]
  expect planned(["ann"], [linen("a", "1", "13:00", "14:00")]) == ["13:55 room 1 ann:a"]
}

test "an errand waits if nobody on duty has its skill" {
  expect planned(["ann"], [drilling("a", "3", "09:00", "12:00")]) == []
}

test "an errand that can be done earlier makes way for one that can't" {
  errands = [linen("a", "2", "09:00", "11:00"), linen("b", "3", "10:55", "11:01")]
  expect planned(["ann"], errands) == ["10:51 room 2 ann:a", "10:56 room 3 ann:b"]
}

test "when putting work off would leave gaps too short to use, nothing is put off" {
  errands = [
    linen("a", "1", "10:00", "10:07"),
    linen("b", "2", "10:00", "10:14"),
    linen("c", "3", "10:00", "10:21"),
    linen("d", "1", "10:10", "10:22"),
  ]
  expect planned(["ann"], errands)
    == ["10:00 room 1 ann:a", "10:05 room 2 ann:b", "10:10 room 3 ann:c", "10:15 room 1 ann:d"]
}

// Tries every set of hours at which to visit. Returns the fewest visits that serve all the windows,
// and the longest stretch without one, in hours since 08:00, that so few visits can leave.
fn best_possible(windows: [(Hour, Int)], unstaffed: [Int] = []) -> (Int, Int) {
  var outcomes = List<(Int, Int)>()
  for chosen in 0..256 {
    hours = (List.filled_by(8, hour => hour)).filter(hour => (chosen >> hour) & 1 == 1)
    if hours.any(hour => unstaffed.has(hour)) { continue }
    if not windows.all(((first, last)) => hours.any(hour => first <= hour <= last)) { continue }
    var previous = -1, longest = 0
    for hour in hours { (previous, longest) = (hour, max(longest, hour - previous)) }
    outcomes.push((hours.size, longest))
  }

  outcomes.min_by(((visits, longest)) => (visits, -longest)) else panic("every hour would do")
}

test "with short errands, no plan has fewer visits, or as few and a longer stretch" (
  hours: List<(Hour, Hour)>,
) {
  check_best(hours, margin: 0s)
}

test "with short errands and a margin, no plan has fewer visits, or as few and a longer stretch" (
  hours: List<(Hour, Hour)>,
  minutes: MarginMinutes,
) {
  check_best(hours, minutes * 1m)
}

fn check_best(hours: [(Hour, Hour)], margin: Duration) {
  // Each errand has its margin in the first ten minutes of its last hour.
  windows = hourly_windows(hours)
  errands = hourly_errands("3", windows).map(errand => Errand { ..errand, by: errand.by + margin })
  visits = plan(small_ward(margin), board_with(["ann"], errands), at("08:00"))
  var previous = 8, longest = 0
  for visit in visits {
    hour = (visit.span.start - at("00:00")) / 1h
    (previous, longest) = (hour, max(longest, hour - previous))
  }

  expect visits.sum(visit => visit.shares[0].errands.size) == errands.size
  expect (visits.size, longest) == best_possible(windows)
}

test "a visit changes hands to an earlier shift, if another errand can only join it then" {
  errands = [linen("a", "3", "09:00", "18:00"), drilling("b", "3", "09:00", "19:00")]
  shifts = [
    shift("ann", "08:30", "15:00"),
    shift("bo", "15:00", "23:00"),
    shift("cy", "08:30", "15:00"),
  ]
  expect planned([], errands, shifts) == ["14:50 room 3 ann:a cy:b"]
}

// A shift that can be left work in the first ten minutes of this hour, which counts from 09:00.
fn shift_for(staff: Str, hour: Int) -> Shift {
  Shift { staff, from: at("08:30") + hour * 1h, until: at("09:10") + hour * 1h }
}

test "across shifts, no plan has fewer visits, or as few and a longer stretch" (seed: u64) {
  var rng = random.new(seed), shifts = List<Shift>(), unstaffed = List<Int>()
  for hour in 0..8 {
    if rng.chance(0.3) {
      unstaffed.push(hour)
    } else {
      shifts.push(shift_for(["ann", "bo"][rng.below(2)], hour))
    }
  }

  windows = List.filled_by(rng.between(1, 8), _ => {
    first = Hour(rng.below(8))
    (first, min(first + rng.below(4), 7))
  })

  staffed = windows.filter(((first, last)) => {
    unstaffed.count(hour => first <= hour <= last) <= last - first
  })

  errands = hourly_errands("3", windows)
  visits = plan(small_ward(), board_with([], errands, shifts), at("08:00"))
  var previous = 8, longest = 0
  for visit in visits {
    hour = (visit.span.start - at("00:00")) / 1h
    (previous, longest) = (hour, max(longest, hour - previous))
  }

  expect visits.sum(visit => visit.shares[0].errands.size) == staffed.size
  expect (visits.size, longest) == best_possible(staffed, unstaffed)
}

test "errands that need two skills share a visit if both are ever there at once" (seed: u64) {
  var rng = random.new(seed), shifts = List<Shift>(), has_both = false
  for hour in 0..8 {
    there = ["ann", "bo", "cy", "di"].filter(_ => rng.chance(0.25))
    shifts.extend(there.map(staff => shift_for(staff, hour)))
    if there.has("di") or there.has("cy") and there.size > 1 { has_both = true }
  }

  skills = rng.sample<Str>(["aide", "aide", "repair", "repair"], 4)
  var errands = hourly_errands("3", List.filled(4, (Hour(0), 7)))
  for number, edit errand in errands { errand.skill = skills[number] }
  visits = plan(small_ward(), board_with([], errands, shifts), at("08:00"))
  expect visits.any(visit => visit.shares.sum(share => share.errands.size) == 4) == has_both
}
