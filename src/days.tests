// Whole days on the example ward, with every decision that the worker makes.
import ./errand { Errand }
import ./event { ErrandId }
import ./fixtures { at, drilling, example_ward, linen, urgently }
import ./story { accept, decline, ending, morning_on, off_duty, on_duty }

test "work that someone leaves is missed if there's no time for it, and otherwise goes to another" {
  long = Errand { ..linen("a", "103", "08:00", "10:35"), minutes: 30 }
  var day = morning_on(example_ward(), ["ann"], [long, linen("b", "103", "08:00", "12:00")])
  day.deliver(at("10:10"), [on_duty("bo")])
  day.deliver(at("10:20"), [off_duty("ann")])
  expect ending(edit day) == [
    "09:40 offer ann a+b at 10:00 in visit 1",
    "10:20 withdraw a from ann: off_duty",
    "10:20 withdraw b from ann: off_duty",
    "10:20 alert a: no_time",
    "10:20 visited room 103 for ",
    "10:35 missed a",
    "11:35 offer bo b at 11:55 in visit 2",
    "12:00 visited room 103 for b",
  ]
}

test "errands that can never be done are reported at once, and missed at their deadlines" {
  errands = [
    Errand { ..linen("a", "103", "08:00", "12:00"), skill: "piano" },
    linen("b", "103", "09:00", "09:04"),
    drilling("c", "102", "13:00", "15:05"),
  ]
  var day = morning_on(example_ward(), ["ann", "cy"], errands)
  expect ending(edit day) == [
    "08:00 alert a: no_skill",
    "08:00 alert b: no_time",
    "08:00 alert c: quiet_period",
    "09:04 missed b",
    "12:00 missed a",
    "15:05 missed c",
  ]
}

test "routine noisy work comes before a neighbor's nap, and urgent noisy work waits it out" {
  errands = [drilling("rail", "102", "08:00", "14:00"), linen("linen", "102", "08:00", "14:30")]
  var day = morning_on(example_ward(), ["ann", "cy"], errands)
  day.deliver(at("14:00"), [:errand(urgently(drilling("u", "102", "08:00", "18:00")))])
  expect ending(edit day) == [
    "12:30 offer cy rail at 12:50 in visit 1",
    "12:30 offer ann linen at 12:50 in visit 1",
    "13:00 visited room 102 for rail+linen",
    "14:00 offer cy u at 15:00 in visit 2",
    "14:00 alert u: delayed",
    "15:10 visited room 102 for u",
  ]
}

test "an urgent errand that nobody answers goes round again, until someone accepts it" {
  spill = urgently(linen("u", "103", "08:00", "09:00"))
  var day = morning_on(example_ward(), ["ann", "bo"], [spill], accepts_all: false)
  day.deliver(at("08:12") + 10s, [accept(4, "bo")])
  expect ending(edit day) == [
    "08:00 offer ann u at 08:01 in visit 1",
    "08:01 no answer from ann",
    "08:01 offer bo u at 08:02 in visit 2",
    "08:02 no answer from bo",
    "08:02 alert u: nobody_free",
    "08:11 offer ann u at 08:12 in visit 3",
    "08:12 no answer from ann",
    "08:12 offer bo u at 08:13 in visit 4",
    "08:12 alert u: not_accepted",
    "08:18 visited room 103 for u",
  ]
}

test "messages that are refused leave the day's work as it was" {
  errand = linen("a", "103", "08:00", "09:00")
  var day = morning_on(example_ward(), ["ann"], [errand])
  day.deliver(at("08:01"), [:errand(errand)])
  day.deliver(at("08:02"), [:errand(linen("b", "104", "08:00", "09:00"))])
  day.deliver(at("08:03"), [:errand(linen("b", "103", "08:00", "08:03"))])
  day.deliver(at("08:04"), [:cancel(ErrandId { errand: "b" })])
  day.deliver(at("08:36"), [decline(1, "bo")])
  day.deliver(at("08:55"), [:cancel(ErrandId { errand: "a" })])
  expect ending(edit day) == [
    "08:01 refused: that id has already been used",
    "08:02 refused: there is no such room",
    "08:03 refused: the deadline has passed",
    "08:04 refused: there is no such open errand",
    "08:35 offer ann a at 08:55 in visit 1",
    "08:36 refused: that person has no such offer, or it has lapsed or been withdrawn",
    "08:55 refused: the work has already begun",
    "09:00 visited room 103 for a",
  ]
}

test "a visit that's planned early for a longer stretch of quiet is made early" {
  errands = [
    linen("a", "103", "09:00", "12:00"),
    linen("b", "103", "11:00", "19:00"),
    linen("c", "103", "17:00", "18:00"),
  ]
  var day = morning_on(example_ward(), ["ann"], errands)
  expect ending(edit day) == [
    "08:40 offer ann a at 09:00 in visit 1",
    "09:05 visited room 103 for a",
    "17:30 offer ann c+b at 17:50 in visit 2",
    "18:00 visited room 103 for c+b",
  ]
}
