import ./event { Shift }
import ./fixtures { at, board_with, linen, small_ward }
import ./proposal { Share }
import ./story { rota_of, shift }

// Ann has been offered "a" and then "b", from 10:00 to 10:10.
fn desk_with_offer() -> Desk {
  errands = [linen("a", "3", "09:00", "12:00"), linen("b", "3", "09:00", "12:00")]
  var desk = Desk.new(small_ward(), board_with(["ann", "bo"], errands), at("09:40"))
  _ = desk.offer(none, "3", at("10:00"), Share { staff: "ann", errands: ["a", "b"] })
  desk
}

fn refusal(line: Str) -> Text {
  var desk = desk_with_offer()
  _ = desk.take_entries()
  handle_line(edit desk, line)
  [entry] = desk.take_entries() else return "none"
  if entry.event.value is :refused(refused) { refused.reason } else { "none" }
}

fn waiting(desk: Desk) -> List<Text> { desk.board.waiting().map(ticket => ticket.errand.id) }

test "a bad errand is refused, with the reason" {
  good = `{"type":"errand","id":"n","room":"1","task":"water","skill":"aide","noise":"quiet",`
    + `"from":"2027-03-01T10:00:00Z","by":"2027-03-01T11:00:00Z","minutes":5,"urgent":false}`
  expect refusal(good) == "none"
  expect refusal(good.replace(`"n"`, `"a"`)) == Problem.duplicate.reason
  expect refusal(good.replace(`"1"`, `"9"`)) == Problem.unknown_room.reason
  expect refusal(good.replace("T11", "T09")) == Problem.past_deadline.reason
  expect refusal(good.replace("T11:00", "T09:40")) == Problem.past_deadline.reason
  expect refusal(good.replace("T10", "T11")) == Problem.backward_window.reason
  expect refusal(good.replace(`by":"2027`, `by":"9999`)) == "none"
  expect refusal(good.replace(`by":"2027`, `by":"+015000`)) == Problem.off_calendar.reason
  expect refusal(good.replace(`from":"2027`, `from":"-015000`)) == Problem.off_calendar.reason
  expect refusal(good.replace(":5", ":0")).contains("minutes")
  expect refusal(good.replace("urgent", "urgnet")).contains("urgnet")
  expect refusal(good.replace(`"noise":"quiet",`, "")).contains("noise")
  expect refusal("linen please") != "none" and refusal(" ") == "none"
}

test "only the person who has an offer can answer it" {
  expect refusal(`{"type":"accept","offer":1,"staff":"ann"}`) == "none"
  expect refusal(`{"type":"accept","offer":1,"staff":"bo"}`) == Problem.unknown_offer.reason
  expect refusal(`{"type":"decline","offer":2,"staff":"ann"}`) == Problem.unknown_offer.reason
}

test "messages about unknown people and errands are refused" {
  expect refusal(`{"type":"on_duty","staff":"zed"}`) == Problem.unknown_staff.reason
  expect refusal(`{"type":"off_duty","staff":"zed"}`) == Problem.unknown_staff.reason
  expect refusal(`{"type":"cancel","errand":"z"}`) == Problem.unknown_errand.reason
  expect refusal(`{"type":"on_duty","staff":"cy","until":"2027-03-01T09:40:00Z"}`)
    == Problem.past_duty.reason
}

test "someone who leaves gives back the work that they won't finish" {
  var desk = desk_with_offer()
  handle(edit desk, :accept(Answer { offer: 1, staff: "ann" }))
  handle(edit desk, :on_duty(Duty { staff: "ann", until: at("10:05") }))
  expect waiting(desk) == ["b"]

  desk.now = at("10:04")
  handle(edit desk, :off_duty(Staff { staff: "ann" }))
  expect waiting(desk) == ["a", "b"]
}

test "work can be canceled or declined until it begins" {
  var desk = desk_with_offer()
  handle(edit desk, :accept(Answer { offer: 1, staff: "ann" }))
  desk.now = at("10:00")
  expect act(edit desk, :decline(Answer { offer: 1, staff: "ann" })) fails Problem.begun
  expect act(edit desk, :cancel(ErrandId { errand: "a" })) fails Problem.begun
  act(edit desk, :cancel(ErrandId { errand: "b" }))
  expect desk.board.tickets.keys() == ["a"]
}

fn rota_refusal(shifts: [Shift]) -> Text { refusal(json.encode(rota_of(shifts))) }

test "a bad rota is refused, for the first reason that applies" {
  (late, empty) = (shift("bo", "15:00", "23:00"), shift("bo", "16:00", "16:00"))
  expect rota_refusal([late, empty, shift("zed", "15:00", "23:00")])
    == "there is no such member of staff"
  expect rota_refusal([late, late, empty]) == "a shift ends before it starts"
  expect rota_refusal([shift("bo", "16:00", "15:00")]) == "a shift ends before it starts"
  expect rota_refusal([late, shift("cy", "10:00", "20:00"), shift("bo", "09:00", "15:01")])
    == "two of one person's shifts overlap"
  expect rota_refusal([late, shift("cy", "10:00", "20:00"), shift("bo", "09:00", "15:00")])
    == "none"
  expect rota_refusal([]) == "none"
}

type Hour = Int where 0 <= it <= 11

test "a rota is taken unless someone has two shifts in the same hour" (
  drawn: List<(Bool, Hour, Hour)>,
) {
  shifts = drawn.first_items(5).map(((is_ann, hour, length)) => {
    from = at("06:00") + hour * 1h
    Shift { staff: if is_ann { "ann" } else { "bo" }, from, until: from + (length / 3 + 1) * 1h }
  })

  is_clashing = shifts.any(one => {
    shifts.count(other => other.staff == one.staff and other.from <= one.from < other.until) > 1
  })

  expect rota_refusal(shifts) == if is_clashing { Problem.shifts_overlap.reason } else { "none" }
}

test "a rota replaces the last unless it's refused, and leaves duty and offers as they were" {
  var desk = desk_with_offer()
  before = copy desk.board
  handle(edit desk, rota_of([shift("ann", "08:00", "10:00")]))
  handle(edit desk, rota_of([shift("cy", "09:00", "23:00")]))
  handle(edit desk, rota_of([shift("di", "09:00", "23:00"), shift("zed", "09:00", "23:00")]))
  expect desk.board.rota?.shifts == [shift("cy", "09:00", "23:00")]
  expect desk.board.duties == before.duties and desk.board.visits == before.visits
}
