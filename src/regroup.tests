import ./errand { Errand }
import ./fixtures { at, linen, urgently }
import ./message { Message }
import ./story { accept, decline, ending, morning, on_duty }

test "an accepted visit joins an urgent one to the same room" {
  var day = morning(["ann"], [linen("a", "3", "08:00", "12:00")])
  day.deliver(at("11:40"), [:errand(urgently(linen("u", "3", "08:00", "18:00")))])
  expect ending(edit day) == [
    "11:35 offer ann a at 11:55 in visit 1",
    "11:40 offer ann u at 11:41 in visit 2",
    "11:40 offer ann a at 11:41 in visit 2",
    "11:40 withdraw a from ann: joins_urgent_visit",
    "11:51 visited room 3 for u+a",
  ]
}

test "an accepted visit is left alone if only part of it could join an urgent one" {
  var day = morning(["ann"], [linen("a", "3", "08:00", "12:00"), linen("b", "3", "11:45", "12:00")])
  day.deliver(at("11:40"), [:errand(urgently(linen("u", "3", "08:00", "18:00")))])
  expect ending(edit day)[2..] == ["11:46 visited room 3 for u", "12:00 visited room 3 for a+b"]
}

// Ann has accepted errand a, whose last start is 11:55, and bo accepts an urgent one in the same
// room. Any other offer has a minute to be answered, and isn't.
fn with_urgent_errand_at(now: Moment) -> List<Text> {
  var day = morning(["ann", "bo"], [linen("a", "3", "08:00", "12:00")], accepts_all: false)
  day.deliver(at("11:35"), [])
  day.deliver(at("11:35"), [accept(1, "ann")])
  day.deliver(now, [:errand(urgently(linen("u", "3", "08:00", "18:00")))])
  day.deliver(now, [accept(2, "bo")])
  ending(edit day)
}

test "an accepted visit is only offered again while there's time for a second offer" {
  expect with_urgent_errand_at(at("11:53"))[2..] == [
    "11:53 offer ann a at 11:54 in visit 2",
    "11:54 no answer from ann",
    "11:59 visited room 3 for u",
    "12:00 visited room 3 for a",
  ]
  expect with_urgent_errand_at(at("11:53") + 1us)[2..]
    == ["11:59 visited room 3 for u", "12:00 visited room 3 for a"]
}

test "an unanswered offer that can join an urgent visit is taken back at once" {
  var day = morning(["ann", "bo"], [linen("a", "3", "08:00", "12:00")], accepts_all: false)
  day.deliver(at("11:35") + 30s, [:errand(urgently(linen("u", "3", "08:00", "18:00")))])
  expect ending(edit day)[2] == "11:35 withdraw a from ann: joins_urgent_visit"
}

test "work that shares an urgent visit follows it when that's brought forward" {
  long = Errand { ..urgently(linen("t", "2", "08:00", "09:00")), minutes: 15 }
  errands = [long, urgently(linen("u", "3", "08:00", "18:00")), linen("a", "3", "08:00", "12:00")]
  var day = morning(["ann"], errands)
  day.deliver(at("08:05"), [on_duty("bo")])
  expect ending(edit day).filter(line => line.contains("room 3"))
    == ["08:16 visited room 3 for u+a"]
}

test "work that's kept while someone is asked again can still join that urgent visit" {
  errands = [linen("a", "3", "08:11", "12:00"), linen("b", "3", "17:00", "18:00")]
  var day = morning(["ann"], errands, accepts_all: false)
  long = Errand { ..urgently(linen("u", "3", "08:00", "18:00")), minutes: 15 }
  day.deliver(at("08:00"), [accept(1, "ann"), :errand(long)])
  day.deliver(at("08:00"), [decline(2, "ann")])
  day.deliver(at("08:10"), [])
  day.deliver(at("08:10"), [accept(3, "ann"), accept(4, "ann")])
  expect ending(edit day)[3..7] == [
    "08:10 offer ann u at 08:11 in visit 3",
    "08:10 offer ann a at 08:11 in visit 3",
    "08:10 withdraw a from ann: urgent_work",
    "08:31 visited room 3 for u+a",
  ]
}

// Ann has accepted errand a for 11:55, and is being asked to do it in cy's urgent visit instead.
// Returns the offers that are made when these errands then arrive.
fn offers_while_moving(errands: [Errand]) -> List<Text> {
  var day = morning(["ann", "bo", "cy"], [linen("a", "3", "08:00", "12:00")], accepts_all: false)
  repair = Errand { ..urgently(linen("u", "3", "08:00", "18:00")), skill: "repair" }
  day.deliver(at("11:35") + 10s, [accept(1, "ann")])
  day.deliver(at("11:40"), [:errand(repair)])
  day.deliver(at("11:40") + 10s, errands.map(errand => Message.errand(errand)))
  ending(edit day).filter(line => line.starts_with("11:40 offer"))[2..]
}

test "an errand doesn't join a visit whose work is all moving away" {
  expect offers_while_moving([linen("y", "3", "11:50", "18:00")]) == []
}

test "a visit that's moving away can still be joined in the search for a longer stretch" {
  errands = [
    linen("x", "3", "12:10", "14:00"),
    linen("y", "3", "11:50", "18:00"),
    linen("z", "3", "17:00", "18:00"),
  ]
  expect offers_while_moving(errands) == ["11:40 offer bo y at 11:55 in visit 1"]
}
