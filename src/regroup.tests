import ./fixtures { at, linen, urgently }
import ./story { ending, morning }

test "an accepted visit joins an urgent one to the same room" {
  var day = morning(["ann"], [linen("a", "3", "08:00", "12:00")])
  day.deliver(at("11:40"), [:errand(urgently(linen("u", "3", "08:00", "18:00")))])
  expect ending(edit day) == [
    "11:35 offer ann a at 11:55 in visit 1",
    "11:40 offer ann u at 11:41 in visit 2",
    "11:40 withdraw a from ann: joins_urgent_visit",
    "11:40 offer ann a at 11:41 in visit 2",
    "11:51 visited room 3 for u+a",
  ]
}

test "it's left alone if only part of it could" {
  var day = morning(["ann"], [linen("a", "3", "08:00", "12:00"), linen("b", "3", "11:45", "12:00")])
  day.deliver(at("11:40"), [:errand(urgently(linen("u", "3", "08:00", "18:00")))])
  expect ending(edit day)[2..] == ["11:46 visited room 3 for u", "12:00 visited room 3 for a+b"]
}
