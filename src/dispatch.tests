import zone { Zone }
import ./errand { Errand }
import ./event { Staff }
import ./fixtures { at, drilling, linen, ward_file }
import ./story { accept, decline, ending, morning, on_duty }
import ./ward

test "errands that arrive hours apart share one visit" {
  var day = morning(["ann"], [linen("a", "3", "08:00", "12:00")])
  day.deliver(at("10:00"), [:errand(linen("b", "3", "10:00", "15:00"))])
  expect ending(edit day)
    == ["11:30 offer ann a+b at 11:50 in visit 1", "12:00 visited room 3 for a+b"]
}

test "an errand joins a visit that has already been accepted" {
  var day = morning(["ann", "cy"], [linen("a", "3", "08:00", "12:00")])
  day.deliver(at("11:45"), [:errand(linen("b", "3", "08:00", "15:00"))])
  day.deliver(at("11:46"), [:errand(Errand { ..drilling("c", "3", "08:00", "15:00"), minutes: 5 })])
  expect ending(edit day) == [
    "11:35 offer ann a at 11:55 in visit 1",
    "11:46 offer cy c at 11:55 in visit 1",
    "12:00 visited room 3 for a+c",
    "14:35 offer ann b at 14:55 in visit 2",  // It would have kept the first visit past 12:00.
    "15:00 visited room 3 for b",
  ]
}

test "an offer that's declined or ignored goes to someone else" {
  var day = morning(["ann", "bo", "di"], [linen("a", "3", "08:00", "12:00")], accepts_all: false)
  day.deliver(at("11:35"), [])
  day.deliver(at("11:35"), [decline(1, "ann")])
  day.deliver(at("11:36"), [accept(2, "bo")])
  day.deliver(at("11:36"), [accept(3, "di")])
  expect ending(edit day) == [
    "11:35 offer ann a at 11:55 in visit 1",
    "11:35 offer bo a at 11:55 in visit 2",
    "11:36 no answer from bo",
    "11:36 refused: that person has no such offer, or it has lapsed or been withdrawn",
    "11:36 offer di a at 11:55 in visit 3",
    "12:00 visited room 3 for a",
  ]
}

test "a replacement joins the rest of the crew, so the door still opens once" {
  errands = [linen("a", "3", "08:00", "12:00"), drilling("b", "3", "08:00", "12:00")]
  var day = morning(["ann", "bo", "cy"], errands, accepts_all: false)
  day.deliver(at("11:30"), [])
  day.deliver(at("11:30"), [decline(1, "ann"), accept(2, "cy")])
  day.deliver(at("11:30"), [accept(3, "bo")])
  expect ending(edit day)[2..]
    == ["11:30 offer bo a at 11:50 in visit 1", "12:00 visited room 3 for b+a"]
}

test "a visit is taken back if a new ward file puts it in a quiet period" {
  var day = morning(["cy"], [drilling("a", "2", "08:00", "12:00")])
  day.deliver(at("11:31"), [])
  changed = ward.parse(ward_file.replace("13:00", "11:55"), Zone.new_utc())
  var desk = Desk.new(changed, day.desk.board, at("11:32"))
  _ = step(edit desk, at("11:32"), (edit each) => start(edit each))
  expect desk.board.visits.map(visit => visit.start) == [at("11:45")]
}

test "nothing joins a visit that someone has left, even if the clock is set back" {
  errands = [linen("a", "3", "10:00", "10:15"), drilling("b", "3", "10:00", "10:15")]
  var day = morning(["ann", "cy"], errands)
  day.deliver(at("10:11"), [:off_duty(Staff { staff: "ann" })])
  day.deliver(at("10:00"), [on_duty("bo"), :errand(linen("c", "3", "10:00", "12:00"))])
  expect ending(edit day)[2..4]
    == ["10:15 visited room 3 for a+b", "11:35 offer bo c at 11:55 in visit 2"]
}
