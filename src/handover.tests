import ./errand { Errand }
import ./event { ErrandId, Staff }
import ./fixtures { at, linen, small_ward, urgently }
import ./lists
import ./message { Message }
import ./replay { Replay }
import ./story { accept, decline, exact_ending, morning, on_duty }

fn urgent_errand(id: Str, room: Str, by: Str, minutes: u32 = 5) -> Message {
  :errand(Errand { ..urgently(linen(id, room, "10:00", by)), minutes })
}

fn cancel(errand: Str) -> Message { :cancel(ErrandId { errand }) }

// Ann has accepted a spill for 10:13, in offer 2. At 10:11:30 bo comes on duty, and gets offer 3.
fn spill_offered_to_bo() -> Replay {
  var day = morning(["ann"], [], accepts_all: false)
  day.deliver(at("10:00"), [urgent_errand("wash", "2", "12:00", minutes: 12)])
  day.deliver(at("10:00") + 10s, [accept(1, "ann")])
  day.deliver(at("10:02"), [urgent_errand("spill", "3", "10:18")])
  day.deliver(at("10:02") + 10s, [accept(2, "ann")])
  day.deliver(at("10:11") + 30s, [on_duty("bo")])
  day
}

test "an urgent errand is done as accepted if the offer to bring it forward lapses" {
  var day = spill_offered_to_bo()
  expect exact_ending(edit day, at("10:11")) == [
    "10:11:30 offer 3: bo spill at 10:12:30",
    "10:12:30 no answer from bo",
    "10:13:00 visited for wash from 10:01:00",
    "10:18:00 visited for spill from 10:13:00",
  ]
}

test "it changes hands as the new offer is accepted" {
  var day = spill_offered_to_bo()
  day.deliver(at("10:11") + 50s, [accept(3, "bo")])
  expect exact_ending(edit day, at("10:11")) == [
    "10:11:30 offer 3: bo spill at 10:12:30",
    "10:11:50 bo accepts 3",
    "10:11:50 withdraw spill from ann: brought_forward",
    "10:13:00 visited for wash from 10:01:00",
    "10:17:30 visited for spill from 10:12:30",
  ]
}

test "the new offer stands if the holder declines" {
  var day = spill_offered_to_bo()
  day.deliver(at("10:11") + 40s, [decline(2, "ann")])
  day.deliver(at("10:11") + 50s, [accept(3, "bo")])
  expect exact_ending(edit day, at("10:11")) == [
    "10:11:30 offer 3: bo spill at 10:12:30",
    "10:11:50 bo accepts 3",
    "10:13:00 visited for wash from 10:01:00",
    "10:17:30 visited for spill from 10:12:30",
  ]
}

test "it also stands if the holder leaves" {
  var day = spill_offered_to_bo()
  day.deliver(at("10:11") + 40s, [:off_duty(Staff { staff: "ann" })])
  day.deliver(at("10:11") + 50s, [accept(3, "bo")])
  lines = exact_ending(edit day, at("10:11"))
  expect lines.has("10:11:40 withdraw spill from ann: off_duty")
  expect lines.has("10:17:30 visited for spill from 10:12:30")
}

test "a cancel withdraws both offers" {
  var day = spill_offered_to_bo()
  day.deliver(at("10:12"), [cancel("spill")])
  expect exact_ending(edit day, at("10:12")) == [
    "10:12:00 withdraw spill from ann: canceled",
    "10:12:00 withdraw spill from bo: canceled",
    "10:13:00 visited for wash from 10:01:00",
  ]
}

test "the visit lists show both offers" {
  day = spill_offered_to_bo()
  expect lists.format(small_ward(), day.desk.board, at("10:12"), none).lines()[2..] == [
    "ann    2027-03-01 10:13 to 10:18  3     accepted  linen (spill), URGENT",
    "bo     2027-03-01 10:12 to 10:17  3     offered   linen (spill), URGENT",
  ]
}

// Ann has accepted linen for 10:25, in offer 1. Then cy accepts an urgent repair in that room.
fn linen_and_repair_at(now: Moment) -> Replay {
  var day = morning(["ann", "cy"], [linen("linen", "3", "10:00", "10:30")], accepts_all: false)
  day.deliver(at("10:05") + 10s, [accept(1, "ann")])
  repair = Errand { ..urgently(linen("repair", "3", "10:00", "10:45")), skill: "repair" }
  day.deliver(now, [:errand(repair)])
  day.deliver(now + 10s, [accept(2, "cy")])
  day
}

test "a routine errand is done as accepted if the offer to join an urgent visit lapses" {
  var day = linen_and_repair_at(at("10:15"))
  expect exact_ending(edit day, at("10:15")) == [
    "10:15:00 offer 2: cy repair at 10:16:00",
    "10:15:00 offer 3: ann linen at 10:16:00",
    "10:15:10 cy accepts 2",
    "10:16:00 no answer from ann",
    "10:21:00 visited for repair from 10:16:00",
    "10:30:00 visited for linen from 10:25:00",
  ]
}

test "it joins the urgent visit as that offer is accepted" {
  var day = linen_and_repair_at(at("10:15"))
  day.deliver(at("10:15") + 20s, [accept(3, "ann")])
  expect exact_ending(edit day, at("10:15"))[3..] == [
    "10:15:20 ann accepts 3",
    "10:15:20 withdraw linen from ann: joins_urgent_visit",
    "10:21:00 visited for repair+linen from 10:16:00",
  ]
}

test "the new offer may overlap the holder's old time" {
  var day = linen_and_repair_at(at("10:22"))
  expect exact_ending(edit day, at("10:22"))[1..] == [
    "10:22:00 offer 3: ann linen at 10:23:00",
    "10:22:10 cy accepts 2",
    "10:23:00 no answer from ann",
    "10:28:00 visited for repair from 10:23:00",
    "10:30:00 visited for linen from 10:25:00",
  ]
}
