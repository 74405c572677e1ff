import ./fixtures { at, small_ward }

fn problem(source: Str) -> Text {
  _ = parse(source, Zone.new_utc()) catch e { return e.reason }
  "none"
}

test "a quiet period covers its room and its neighbors, and no further" {
  nap = Span { start: at("14:00"), end: at("14:05") }
  expect ["1", "2", "3"].map(room => small_ward().disturbs(room, :neighbors_too, nap))
    == [true, true, false]
  expect ["1", "2", "3"].map(room => small_ward().disturbs(room, :own_room, nap))
    == [true, false, false]
}

test "only one of two neighbors has to name the other, and a neighbor's neighbor is out of earshot" {
  source = `
    {"staff": [], "rooms": [
      {"name": "a", "neighbors": ["b"], "quiet": [{"from": "22:00", "until": "06:00"}]},
      {"name": "b", "neighbors": ["c"]}, {"name": "c"}]}
    `
  parsed = parse(source, Zone.new_utc())
  night = Span { start: at("02:00"), end: at("02:05") }
  expect parsed.disturbs("b", :neighbors_too, night)
  expect not parsed.disturbs("c", :neighbors_too, night)
}

test "a mistake in the ward file is named" {
  expect problem(`{"staff": [], "rooms": [{"name": "a"}, {"name": "a"}]}`)
    == "room a is listed twice"
  expect problem(`{"staff": [], "rooms": [{"name": "a", "neighbors": ["z"]}]}`)
    == "room a has a neighbor z, which isn't a room"
  expect problem(
    `{"rooms": [], "staff": [{"name": "x", "skills": []}, {"name": "x", "skills": []}]}`
  ) == "x is listed twice"
  expect problem(`{"staff": [], "rooms": [{"name": "a", "quite": []}]}`).contains("quite")
  expect problem(`{"staff": [], "rooms": [], "answer_seconds": 31, "notice_minutes": 1}`)
    .contains("at least twice")
  expect problem(`{"staff": [], "rooms": [], "answer_seconds": 30, "notice_minutes": 1}`) == "none"

  no_length = `{"name": "a", "quiet": [{"from": "13:00", "until": "13:00"}]}`
  expect problem("\{\"staff\": [], \"rooms\": [{no_length}]}").contains("can't end at the time")
}
