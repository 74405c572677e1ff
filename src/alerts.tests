import ./fixtures { at, drilling, linen, urgently }
import ./story { decline, ending, morning, on_duty }

fn first_line(staff: [Str], errand: Errand) -> Text {
  var day = morning(staff, [errand])
  copy ending(edit day)[0]
}

test "an errand that can never be done is reported as it arrives" {
  piano = Errand { ..linen("a", "3", "09:00", "12:00"), skill: "piano" }
  expect first_line(["di"], piano) == "08:00 alert a: no_skill"
  expect first_line(["di"], linen("a", "3", "09:00", "09:04")) == "08:00 alert a: no_time"
  expect first_line(["di"], drilling("a", "2", "13:00", "15:05")) == "08:00 alert a: quiet_period"
}

test "an errand with nobody on duty is reported while there's still time to find someone" {
  var day = morning(["ann"], [drilling("a", "3", "09:00", "12:00")])
  day.deliver(at("11:40"), [on_duty("cy")])
  expect ending(edit day) == [
    "11:30 alert a: nobody_free",
    "11:40 offer cy a at 11:50 in visit 1",
    "12:00 visited room 3 for a",
  ]
}

test "noisy work is reported before the quiet period that would swallow its deadline" {
  expect first_line([], drilling("a", "2", "09:00", "14:30")) == "12:30 alert a: nobody_free"
}

test "an urgent errand is reported at once if it has nobody, or has to wait" {
  expect first_line([], urgently(linen("u", "3", "08:00", "18:00"))) == "08:00 alert u: nobody_free"

  var day = morning(["cy"], [])
  day.deliver(at("14:00"), [:errand(urgently(drilling("u", "2", "08:00", "18:00")))])
  expect ending(edit day)[1] == "14:00 alert u: delayed"
}

test "someone who doesn't answer is asked again, and the errand is missed in the end" {
  var day = morning(["ann"], [linen("a", "3", "08:00", "12:00")], accepts_all: false)
  expect ending(edit day) == [
    "11:35 offer ann a at 11:55 in visit 1",
    "11:36 no answer from ann",
    "11:36 alert a: nobody_free",
    "11:46 offer ann a at 11:55 in visit 2",
    "11:47 no answer from ann",
    "11:57 alert a: no_time",
    "12:00 missed a",
  ]
}

test "an errand that keeps being passed on is reported, even with someone left to ask" {
  errand = urgently(linen("u", "3", "08:00", "18:00"))
  var day = morning(["ann", "bo", "di"], [errand], accepts_all: false)
  day.deliver(at("08:00"), [decline(1, "ann")])
  expect ending(edit day).has("08:10 alert u: not_accepted")
}

test "an errand that could never be done is reported only once" {
  var day = morning(["di"], [drilling("a", "2", "13:00", "14:00")])
  day.deliver(at("13:55"), [])
  expect ending(edit day) == ["08:00 alert a: quiet_period", "14:00 missed a"]
}
