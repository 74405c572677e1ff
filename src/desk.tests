import sim
import tasks
import ./event { Duty }
import ./fixtures { at, board_with, drilling, linen, small_ward }

fn morning_desk() -> Desk {
  errands = [
    linen("a", "2", "09:00", "16:00"),
    linen("b", "3", "09:00", "16:00"),
    drilling("c", "2", "09:00", "16:00"),
  ]
  var desk = Desk.new(small_ward(), board_with(["ann", "di"], errands), at("08:00"))
  desk.record(:on_duty(Duty { staff: "cy", until: at("12:00") }))
  _ = desk.offer(none, "2", at("10:00"), Share { staff: "ann", errands: ["a"] })
  desk
}

fn is_allowed(staff: Str, errand: Str, room: Str, start: Str) -> Bool {
  tasks.isolated(() => {
    var desk = morning_desk()
    _ = desk.offer(none, room, at(start), Share { staff, errands: [errand] })
    true
  }) catch _ {
    false
  }
}

test "an offer that breaks a rule is never recorded" {
  sim.allow_panics(5)
  expect is_allowed("ann", "b", "3", "10:05") and not is_allowed("ann", "b", "3", "10:04")
  expect is_allowed("di", "c", "2", "12:50") and not is_allowed("di", "c", "2", "12:51")
  expect is_allowed("cy", "c", "2", "11:50") and not is_allowed("cy", "c", "2", "11:51")
  expect not is_allowed("ann", "c", "2", "11:00")
  expect not is_allowed("bo", "b", "3", "11:00")
}

test "a withdrawn errand waits again, and its empty visit is dropped" {
  var desk = morning_desk()
  desk.withdraw(:off_duty, (job, _) => job.staff == "ann")
  expect desk.board.waiting().size == 3 and desk.board.visits.is_empty()
  expect desk.take_entries().size == 3 and desk.take_entries().is_empty()
}
