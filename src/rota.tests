import ./event { Shift }
import ./fixtures { at, linen }
import ./story { ending, morning, on_duty, rota_of, shift }

// Returns the end that the event shows, if bo has two shifts that touch and comes on duty now.
fn end_given(now: Moment, until: Moment? = none) -> Moment? {
  var day = morning([], [])
  shifts = [shift("bo", "19:00", "23:00"), shift("bo", "15:00", "19:00")]
  day.deliver(at("08:00"), [rota_of(shifts + [shift("cy", "08:00", "23:30")])])
  day.deliver(now, [:on_duty(Shift { staff: "bo", until })])
  :on_duty(duty) = day.entries[day.entries.size - 1].event.value else panic("bo came on duty")
  duty.until
}

test "coming on duty during a shift, or at most an hour before it, gets that shift's end" {
  expect end_given(at("14:00") - 1us) is none
  expect end_given(at("14:00")) == at("19:00")
  expect end_given(at("18:00") - 1us) == at("19:00")
  expect end_given(at("18:00")) == at("23:00")
  expect end_given(at("23:00") - 1us) == at("23:00")
  expect end_given(at("23:00")) is none
  expect end_given(at("14:30"), until: at("18:00")) == at("18:00")
}

test "work beyond that end is taken back" {
  var day = morning(["ann"], [linen("a", "3", "08:00", "12:00")])
  day.deliver(at("11:40"), [rota_of([shift("ann", "08:00", "11:50")]), on_duty("ann")])
  expect ending(edit day)[1..] == [
    "11:40 withdraw a from ann: off_duty",
    "11:40 offer ann a at 11:45 in visit 2",
    "11:50 visited room 3 for a",
  ]
}
