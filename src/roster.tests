import ./event { Duty, Entry }
import ./fixtures { at, board_with, drilling, small_ward }

test "a start has to suit everyone's bookings, their duties and the quiet periods" {
  var board = board_with(["ann"], [])
  board.apply(Entry.new(at("08:00"), :on_duty(Duty { staff: "cy", until: at("15:15") })))
  var roster = Roster.on_duty(small_ward(), board)
  roster.book(at("15:00"), [Stay { person: 0, length: 10m }])
  roster.book(at("12:45"), [Stay { person: 1, length: 10m }])

  stays = [Stay { person: 0, length: 5m }, Stay { person: 1, length: 10m }]
  starts = Starts { first: at("12:00"), last: at("16:00") }
  expect roster.find_start(small_ward(), "2", :nothing, stays, starts, :latest) == at("14:55")
  expect roster.find_start(small_ward(), "2", :neighbors_too, stays, starts, :latest) == at("12:35")

  roster.release(at("15:00"), [Stay { person: 0, length: 10m }])
  expect roster.find_start(small_ward(), "2", :neighbors_too, stays, starts, :latest) == at("15:05")
}

test "the candidates are those on duty who have the skill" {
  board = board_with(["ann", "di"], [drilling("a", "1", "09:00", "10:00")])
  roster = Roster.on_duty(small_ward(), board)
  expect roster.candidates(board.tickets["a"], at("08:00")).map(at => roster.diaries[at].name)
    == ["di"]
}
