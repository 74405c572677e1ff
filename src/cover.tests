import ./event { ErrandId, Shift }
import ./fixtures { at, drilling, linen, urgently }
import ./story { decline, ending, morning, on_duty, on_duty_until, rota_of, shift }

// Returns the alerts that come at 08:00, as the errand arrives. Ann is on duty until 15:00.
fn first_alerts(shifts: [Shift], errand: Errand) -> Text {
  var day = morning([], [])
  day.deliver(at("08:00"), [rota_of(shifts), on_duty_until("ann", "15:00"), :errand(errand)])
  day.entries
    .filter_map(entry => if entry.event.value is :alert(alert) { "{alert.trouble}" } else { none })
    .join(" ")
}

test "a routine errand that nobody is coming for is reported at once, if the rota goes that far" {
  expect first_alerts([], drilling("a", "3", "08:00", "23:00")) == "no_cover"
  expect first_alerts([], drilling("a", "3", "08:00", "23:01")) == ""
  expect first_alerts([], urgently(drilling("a", "3", "12:00", "23:00"))) == ""
  expect first_alerts([shift("bo", "15:00", "23:00")], drilling("a", "3", "08:00", "23:00"))
    == "no_cover"
}

test "an errand is covered if it fits in someone's duty, or in one whole shift" {
  expect first_alerts([], linen("a", "3", "14:55", "18:00")) == ""
  expect first_alerts([], linen("a", "3", "14:56", "18:00")) == "no_cover"

  shifts = [shift("bo", "15:00", "19:00"), shift("bo", "19:00", "23:00")]
  expect first_alerts(shifts, linen("a", "3", "15:00", "15:05")) == ""
  expect first_alerts(shifts, linen("a", "3", "14:56", "15:04")) == "no_cover"
  expect first_alerts(shifts, linen("a", "3", "18:56", "19:04")) == "no_cover"
}

test "noisy work isn't covered by a shift that's all in a quiet period" {
  drill = drilling("a", "2", "08:00", "18:00")
  expect first_alerts([shift("cy", "12:51", "15:09")], drill) == "no_cover"
  expect first_alerts([shift("cy", "12:51", "15:10")], drill) == ""
  expect first_alerts([shift("cy", "12:51", "15:09")], Errand { ..drill, noise: :quiet }) == ""
}

test "no_cover isn't raised for an errand that could never be done, and holds back no other alert" {
  expect first_alerts([], Errand { ..linen("a", "3", "16:00", "18:00"), skill: "piano" })
    == "no_skill"
  expect first_alerts([], linen("a", "3", "16:00", "16:04")) == "no_time"
  expect first_alerts([], drilling("a", "2", "13:00", "15:05")) == "quiet_period"
  expect first_alerts([], drilling("a", "3", "08:00", "08:30")) == "no_cover nobody_free"
}

test "a no-show brings a no_cover alert" {
  var day = morning([], [linen("a", "3", "08:00", "18:00")])
  day.deliver(at("08:00"), [
    rota_of([shift("bo", "15:00", "23:00")]),
    on_duty_until("ann", "15:00"),
  ])
  expect ending(edit day) == [
    "15:10 no show by bo",
    "15:10 alert a: no_cover",
    "17:35 alert a: nobody_free",
    "18:00 missed a",
  ]
}

test "a no-show who comes after all is still offered the work" {
  var day = morning([], [linen("a", "3", "08:00", "18:00")])
  listed = rota_of([shift("bo", "15:00", "23:00")])
  day.deliver(at("08:00"), [listed])
  day.deliver(at("15:20"), [listed])
  day.deliver(at("15:40"), [on_duty("bo")])
  expect ending(edit day) == [
    "15:10 no show by bo",
    "15:10 alert a: no_cover",
    "17:35 offer bo a at 17:55 in visit 1",
    "18:00 visited room 3 for a",
  ]
}

test "dropping a shift brings forward what can still be done, and raises no_cover for the rest" {
  var day =
    morning([], [linen("linen", "3", "08:00", "18:00"), linen("water", "3", "16:00", "18:00")])
  day.deliver(at("08:00"), [
    rota_of([shift("bo", "15:00", "23:00")]),
    on_duty_until("ann", "15:00"),
  ])
  day.deliver(at("12:00"), [rota_of([])])
  day.deliver(at("12:30"), [:cancel(ErrandId { errand: "water" })])
  expect ending(edit day) == [
    "12:00 alert water: no_cover",
    "14:35 offer ann linen at 14:55 in visit 1",
    "15:00 visited room 3 for linen",
  ]
}

test "someone who has declined, or has other work, still counts as cover" {
  long = Errand { ..linen("a", "2", "11:00", "12:00"), minutes: 60 }
  var day = morning(["ann"], [long, linen("b", "3", "11:00", "12:00")], accepts_all: false)
  day.deliver(at("08:00"), [rota_of([])])
  day.deliver(at("10:40"), [])
  day.deliver(at("10:40"), [decline(1, "ann")])
  expect not ending(edit day).any(line => line.contains("no_cover"))
}
