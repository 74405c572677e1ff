import ./fixtures { at, drilling, linen }

fn job(errand: Errand, staff: Str) -> Job { Job { errand, staff, offer: 1, status: :accepted } }

test "one person's jobs follow each other, and two people work side by side" {
  var visit = Visit.new(1, "1", at("10:00"))
  expect visit.add(job(linen("a", "1", "09:00", "10:10"), "ann"))
  expect visit.add(job(drilling("b", "1", "10:00", "12:00"), "cy"))
  expect visit.add(job(linen("c", "1", "09:00", "12:00"), "ann"))
  expect visit.span() == Span { start: at("10:00"), end: at("10:10") }
  expect visit.turn_of(2) == Span { start: at("10:05"), end: at("10:10") }
  expect visit.noise() == :noisy

  // A third job for ann would run past the deadline of her first, and this window opens too late.
  expect not visit.add(job(linen("d", "1", "09:00", "12:00"), "ann"))
  expect not visit.add(job(linen("e", "1", "10:01", "12:00"), "bo"))
  expect visit.jobs.size == 3
}

test "a visit that's abandoned has still disturbed the room" {
  var visit = Visit.new(1, "1", at("10:00"))
  expect visit.add(job(linen("a", "1", "09:00", "12:00"), "ann"))
  expect visit.remove(1, "a", at("10:03")) is not none
  expect visit.span() == Span { start: at("10:00"), end: at("10:03") }
}

test "a visit stays within its errands' windows even if the clock is set" {
  var visit = Visit.new(1, "1", at("10:00"))
  expect visit.add(job(linen("a", "1", "09:00", "10:10"), "ann"))
  expect visit.add(job(drilling("b", "1", "09:00", "12:00"), "cy"))
  expect visit.remove(1, "b", at("11:00")) is not none
  expect visit.span() == Span { start: at("10:00"), end: at("10:10") }
  expect not visit.add(job(linen("c", "1", "09:00", "10:09"), "bo"))
}
