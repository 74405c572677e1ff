import ./errand { Errand }
import ./event { Duty, ErrandId }
import ./fixtures { at, linen, urgently }
import ./message { Message }
import ./story { ending, morning, off_duty, on_duty, on_duty_until, rota_of, shift }

// Returns the end that the event shows, if bo has two shifts that touch and comes on duty now.
fn end_given(now: Moment, until: Moment? = none) -> Moment? {
  var day = morning([], [])
  shifts = [shift("bo", "19:00", "23:00"), shift("bo", "15:00", "19:00")]
  day.deliver(at("08:00"), [rota_of(shifts + [shift("cy", "08:00", "23:30")])])
  day.deliver(now, [:on_duty(Duty { staff: "bo", until })])
  :on_duty(duty) = day.entries[day.entries.size - 1].event.value else panic("bo came on duty")
  duty.until
}

test "coming on duty during a shift, or at most an hour before it, gets that shift's end" {
  expect end_given(at("14:00") - 1us) is none
  expect end_given(at("14:00")) == at("19:00")
  expect end_given(at("18:00") - 1us) == at("19:00")
  expect end_given(at("18:00")) == at("23:00")
  expect end_given(at("23:00") - 1us) == at("23:00")
  expect end_given(at("23:00")) is none
  expect end_given(at("14:30"), until: at("18:00")) == at("18:00")
}

test "work beyond the end that a duty gets from its shift is taken back" {
  var day = morning(["ann"], [linen("a", "3", "08:00", "12:00")])
  day.deliver(at("11:40"), [rota_of([shift("ann", "08:00", "11:50")]), on_duty("ann")])
  expect ending(edit day)[1..] == [
    "11:40 withdraw a from ann: off_duty",
    "11:40 offer ann a at 11:45 in visit 2",
    "11:50 visited room 3 for a",
  ]
}

fn late_shift() -> Message { rota_of([shift("bo", "15:00", "23:00")]) }

// Returns the worker's decisions up to 23:30, if each message comes at its time.
fn decisions(script: [(Str, Message)]) -> List<Text> {
  var day = morning([], [])
  for together in script.chunks_by(line => line.0) {
    day.deliver(at(together[0].0), together.map(line => line.1))
  }

  day.deliver(at("23:30"), [])
  ending(edit day)
}

test "someone who hasn't come ten minutes into their shift is a no-show" {
  expect decisions([("08:00", late_shift())]) == ["15:10 no show by bo"]
  expect decisions([("08:00", late_shift()), ("15:11", on_duty("bo"))]) == ["15:10 no show by bo"]
  expect decisions([("08:00", late_shift()), (each("09:00", "14:50", "15:10"), on_duty("bo"))])
    == []
  expect decisions([("08:00", late_shift()), ("15:09", rota_of([]))]) == []
}

test "a shift that's listed late has its no-show then, unless it's over" {
  expect decisions([("16:00", late_shift())]) == ["16:00 no show by bo"]
  expect decisions([("16:00", late_shift()), ("16:00", on_duty("bo"))]) == []
  expect decisions([("23:00", late_shift())]) == []
}

test "any time on duty during a shift counts as turning up, even before it was listed" {
  listed = (each("14:00", "17:00"), late_shift())
  expect decisions(
    [("09:00", on_duty("bo")), ("15:01", off_duty("bo")), listed].sorted_by(x => x.0)
  ) == []
  expect decisions([("09:00", on_duty_until("bo", "15:01")), listed]) == []
  expect decisions([("08:00", late_shift()), ("15:00", on_duty("bo")), ("15:00", off_duty("bo"))])
    == []
}

test "duty that ends as a shift starts doesn't count as turning up for it" {
  expect decisions([("08:00", late_shift()), ("14:30", on_duty("bo")), ("15:00", off_duty("bo"))])
    == ["15:10 no show by bo"]
  expect decisions([
    ("08:00", late_shift()),
    ("14:30", on_duty_until("bo", "15:00")),
    ("15:05", off_duty("bo")),
  ]) == ["15:10 no show by bo"]
}

test "a shift has one no-show, however often it's listed" {
  expect decisions([
    ("08:00", late_shift()),
    ("15:20", late_shift()),
    ("15:30", rota_of([])),
    ("15:40", late_shift()),
  ]) == ["15:10 no show by bo"]
}

test "a shift to come doesn't keep the day going" {
  var day = morning(["ann"], [linen("a", "3", "08:00", "12:00")])
  day.deliver(at("08:00"), [late_shift()])
  expect ending(edit day).last() == "12:00 visited room 3 for a"
}

// Ann is on duty until 15:00 and bo is expected then. These errands arrive at 08:00.
fn change_of_shift(errands: [Errand], later: [(Str, Message)]) -> List<Text> {
  listed = rota_of([shift("ann", "08:00", "15:00"), shift("bo", "15:00", "23:00")])
  first = [listed, on_duty("ann")] + errands.map(errand => Message.errand(errand))
  decisions(first.map(each => ("08:00", each)) + later)
}

test "an errand is left for the next shift, to share a visit" {
  errands = [linen("linen", "1", "08:00", "18:00"), linen("water", "1", "16:00", "18:00")]
  expect change_of_shift(errands, [("14:50", on_duty("bo"))])
    == ["17:30 offer bo linen+water at 17:50 in visit 1", "18:00 visited room 1 for linen+water"]
}

test "a 15:00 shift can be left a visit at 15:30, but not at 15:29" {
  errands = [linen("linen", "3", "08:00", "15:34"), linen("trash", "1", "08:00", "15:35")]
  expect change_of_shift(errands, [("15:05", on_duty("bo"))]) == [
    "14:35 offer ann linen at 14:55 in visit 1",
    "15:00 visited room 3 for linen",
    "15:10 offer bo trash at 15:30 in visit 2",
    "15:35 visited room 1 for trash",
  ]
}

test "work that was left for a no-show goes to someone else, with full notice" {
  expect change_of_shift([linen("a", "3", "08:00", "15:35")], [("15:05", on_duty("di"))])
    == ["15:10 no show by bo", "15:10 offer di a at 15:30 in visit 1", "15:35 visited room 3 for a"]
}

test "an offer stands when a new rota would have let it wait" {
  var day = morning([], [linen("a", "3", "08:00", "18:00")])
  day.deliver(at("08:00"), [on_duty_until("ann", "15:00")])
  day.deliver(at("14:40"), [late_shift()])
  expect ending(edit day) == ["14:35 offer ann a at 14:55 in visit 1", "15:00 visited room 3 for a"]
}

test "someone who will leave early is only counted on for their duty, once their shift starts" {
  expect change_of_shift(
    [linen("a", "3", "08:00", "18:00")],
    [("14:50", on_duty_until("bo", "16:00"))],
  ) == ["15:35 offer bo a at 15:55 in visit 1", "16:00 visited room 3 for a"]
}

test "a visit isn't planned partly in someone's duty and partly in their shift" {
  long = Errand { ..linen("a", "3", "15:05", "16:05"), minutes: 60 }
  expect change_of_shift([long], [("14:00", on_duty_until("bo", "16:00"))])[..2]
    == ["14:45 alert a: nobody_free", "15:00 alert a: no_cover"]
}

test "an urgent errand never counts on a shift" {
  spill = Message.errand(urgently(linen("u", "3", "14:50", "16:00")))
  expect decisions([("14:00", late_shift()), ("14:50", spill), ("15:00", on_duty("bo"))]) == [
    "14:50 alert u: nobody_free",
    "15:00 offer bo u at 15:01 in visit 1",
    "15:06 visited room 3 for u",
  ]
}
