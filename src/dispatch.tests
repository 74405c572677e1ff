import random
import zone { Zone }
import ./errand { Errand }
import ./event { Entry, Offer, Staff }
import ./fixtures { at, drilling, linen, small_ward, ward_file, with_aides }
import ./message { Message }
import ./replay { Replay }
import ./story { accept, decline, ending, fully_staffed, morning, on_duty }
import ./ward { Ward }

test "errands that arrive hours apart share one visit" {
  var day = morning(["ann"], [linen("a", "3", "08:00", "12:00")])
  day.deliver(at("10:00"), [:errand(linen("b", "3", "10:00", "15:00"))])
  expect ending(edit day)
    == ["11:30 offer ann a+b at 11:50 in visit 1", "12:00 visited room 3 for a+b"]
}

test "an errand joins a visit that has already been accepted" {
  var day = morning(["ann", "cy"], [linen("a", "3", "08:00", "12:00")])
  day.deliver(at("11:45"), [:errand(linen("b", "3", "08:00", "15:00"))])
  day.deliver(at("11:46"), [:errand(Errand { ..drilling("c", "3", "08:00", "15:00"), minutes: 5 })])
  expect ending(edit day) == [
    "11:35 offer ann a at 11:55 in visit 1",
    "11:46 offer cy c at 11:55 in visit 1",
    "12:00 visited room 3 for a+c",
    "14:35 offer ann b at 14:55 in visit 2",  // It would have kept the first visit past 12:00.
    "15:00 visited room 3 for b",
  ]
}

test "an offer that's declined or ignored goes to someone else" {
  var day = morning(["ann", "bo", "di"], [linen("a", "3", "08:00", "12:00")], accepts_all: false)
  day.deliver(at("11:35"), [])
  day.deliver(at("11:35"), [decline(1, "ann")])
  day.deliver(at("11:36"), [accept(2, "bo")])
  day.deliver(at("11:36"), [accept(3, "di")])
  expect ending(edit day) == [
    "11:35 offer ann a at 11:55 in visit 1",
    "11:35 offer bo a at 11:55 in visit 2",
    "11:36 no answer from bo",
    "11:36 refused: that person has no such offer, or it has lapsed or been withdrawn",
    "11:36 offer di a at 11:55 in visit 3",
    "12:00 visited room 3 for a",
  ]
}

test "a replacement joins the rest of the crew, so the door still opens once" {
  errands = [linen("a", "3", "08:00", "12:00"), drilling("b", "3", "08:00", "12:00")]
  var day = morning(["ann", "bo", "cy"], errands, accepts_all: false)
  day.deliver(at("11:30"), [])
  day.deliver(at("11:30"), [decline(1, "ann"), accept(2, "cy")])
  day.deliver(at("11:30"), [accept(3, "bo")])
  expect ending(edit day)[2..]
    == ["11:30 offer bo a at 11:50 in visit 1", "12:00 visited room 3 for b+a"]
}

test "a visit is taken back if a new ward file puts it in a quiet period" {
  var day = morning(["cy"], [drilling("a", "2", "08:00", "12:00")])
  day.deliver(at("11:31"), [])
  changed = ward.parse(ward_file.replace("13:00", "11:55"), Zone.new_utc())
  var desk = Desk.new(changed, day.desk.board, at("11:32"))
  _ = step(edit desk, at("11:32"), (edit each) => start(edit each))
  expect desk.board.visits.map(visit => visit.start) == [at("11:45")]
}

test "nothing joins a visit that someone has left, even if the clock is set back" {
  errands = [linen("a", "3", "10:00", "10:15"), drilling("b", "3", "10:00", "10:15")]
  var day = morning(["ann", "cy"], errands)
  day.deliver(at("10:11"), [:off_duty(Staff { staff: "ann" })])
  day.deliver(at("10:00"), [on_duty("bo"), :errand(linen("c", "3", "10:00", "12:00"))])
  expect ending(edit day)[2..4]
    == ["10:15 visited room 3 for a+b", "11:35 offer bo c at 11:55 in visit 2"]
}

test "two errands don't share a visit if a third would then be missed" {
  var day = morning(
    ["ann"],
    [
      Errand { ..linen("linen", "2", "09:15", "09:45"), minutes: 10 },
      Errand { ..linen("water", "2", "09:20", "10:00"), minutes: 10 },
      Errand { ..linen("wash", "3", "09:20", "10:05"), minutes: 30 },
    ],
  )
  expect ending(edit day) == [
    "08:55 offer ann linen at 09:15 in visit 1",
    "09:05 offer ann water at 09:25 in visit 2",
    "09:15 offer ann wash at 09:35 in visit 3",
    "09:25 visited room 2 for linen",
    "09:35 visited room 2 for water",
    "10:05 visited room 3 for wash",
  ]
}

// The aides 0, 1, 2 and so on come on duty at 08:00, and the errand arrives.
fn morning_of_aides(count: Size, answer_seconds: Int, errand: Errand) -> Replay {
  ward = Ward { ..with_aides(count, small_ward()), answer_time: answer_seconds * 1s, notice: 4h }
  fully_staffed(ward, at("08:00"), [errand], accepts_all: false)
}

fn offers_in(entries: [Entry]) -> List<Offer> {
  entries.filter_map(entry => if entry.event.value is :offered(offer) { offer } else { none })
}

test "the fourth aide is asked when three haven't answered, though the first's pause is over" {
  errand = Errand { ..linen("a", "3", "08:00", "12:00"), urgent: each(true, false) }
  var day = morning_of_aides(4, answer_seconds: 300, errand)
  day.finish()
  expect offers_in(day.entries)[..4].map(offer => offer.staff) == ["0", "1", "2", "3"]
}

test "of people who are equally free, nobody is asked again before everyone has been" (seed: u64) {
  set_time_limit(120s)
  var rng = random.new(seed)
  count = rng.between(2, 14)
  errand = Errand { ..linen("a", "3", "08:00", "12:00"), urgent: rng.chance(0.5) }
  var day = morning_of_aides(count, rng.between(60, 900), errand), now = at("08:00")
  for number in 0..20 {
    now += rng.below(600) * 1s
    var messages = List<Message>()
    if rng.chance(0.1) {
      messages.push(:errand(linen("{number}", "3", "08:00", "12:00")))
    }

    if rng.chance(0.5) and day.desk.board.visits.first()?.jobs.first() is some(job) {
      messages.push(decline(job.offer, job.staff))
    }

    day.deliver(now, messages)
  }

  var state = Board.new()
  for together in day.entries.chunks_by(entry => entry.at) {
    // Someone with other work on their list may have no time for this.
    var busy = Set.of(state.visits.flat_map(visit => visit.crew()))
    busy.extend(offers_in(together).map(offer => offer.staff))
    for entry in together {
      state.apply(entry)
      :offered(offer) = entry.event.value else continue
      for id in offer.errands {
        passed = Set.of(state.tickets[id].passes.map(pass => pass.staff))
        expect not passed.has(offer.staff) or passed.union(busy).size == count
      }
    }
  }
}

// Stops the day's worker, and starts another with this ward file.
fn restart(day: Replay, source: Str, now: Moment) -> Desk {
  var desk = Desk.new(ward.parse(source, Zone.new_utc()), day.desk.board, now)
  _ = step(edit desk, now, (edit each) => start(edit each))
  desk
}

test "all of a visit that a new ward file rules out is taken back, even if that's cut off" {
  var day = morning(["cy"], ["a", "b"].map(id => drilling(id, "2", "08:00", "12:00")))
  day.deliver(at("11:21"), [])
  changed = ward_file.replace("13:00", "11:55")
  var first = restart(day, changed, at("11:22")), saved = copy day.desk.board
  for entry in first.take_entries()[..2] { saved.apply(entry) }

  var second = Desk.new(ward.parse(changed, Zone.new_utc()), saved, at("12:30"))
  start(edit second)
  catch_up(edit second)
  expect second.take_entries().count(entry => entry.event.value is :missed(_)) == 2
}

test "noisy work keeps out of a neighbor's quiet period after its room is renamed" {
  day = morning(["cy"], [drilling("a", "2", "08:00", "14:00")])
  desk = restart(day, ward_file.replace(`"2"`, `"2a"`), at("12:30"))
  expect desk.board.visits.map(visit => visit.start) == [at("12:50")]
}

test "someone who has left the ward file can still go off duty, and give back their work" {
  var day = morning(["ann"], [linen("a", "3", "08:00", "12:00")])
  day.deliver(at("11:56"), [])
  var desk = restart(day, ward_file.replace("ann", "anne"), at("11:57"))
  message.handle(edit desk, :off_duty(Staff { staff: "ann" }))
  expect desk.board.duties.is_empty() and desk.board.waiting().size == 1
}

test "an offer stands when the worker starts again with a margin" {
  var day = morning(["ann"], [linen("a", "3", "08:00", "12:00")])
  day.deliver(at("11:36"), [])
  desk = restart(day, ward_file.replace(`"staff"`, `"margin_minutes": 10, "staff"`), at("11:37"))
  expect desk.ward.margin == 10m and desk.board.visits == day.desk.board.visits
}
