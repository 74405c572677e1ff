import ./fixtures { at, small_ward }

fn problem(source: Str) -> Text {
  _ = parse(source, Zone.new_utc()) catch e { return e.reason }
  "none"
}

test "a quiet period covers its room and its neighbors, and no further" {
  nap = Span { start: at("14:00"), end: at("14:05") }
  expect ["1", "2", "3"].map(room => small_ward().disturbs(room, :neighbors_too, nap))
    == [true, true, false]
  expect ["1", "2", "3"].map(room => small_ward().disturbs(room, :own_room, nap))
    == [true, false, false]
}

test "only one of two neighbors has to name the other, and a neighbor's neighbor is out of earshot" {
  source = `
    {"staff": [], "rooms": [
      {"name": "a", "neighbors": ["b"], "quiet": [{"from": "22:00", "until": "06:00"}]},
      {"name": "b", "neighbors": ["c"]}, {"name": "c"}]}
    `
  parsed = parse(source, Zone.new_utc())
  night = Span { start: at("02:00"), end: at("02:05") }
  expect parsed.disturbs("b", :neighbors_too, night)
  expect not parsed.disturbs("c", :neighbors_too, night)
}

test "a mistake in the ward file is named" {
  expect problem(`{"staff": [], "rooms": [{"name": "a"}, {"name": "a"}]}`)
    == "room a is listed twice"
  expect problem(`{"staff": [], "rooms": [{"name": "a", "neighbors": ["z"]}]}`)
    == "room a has a neighbor z, which isn't a room"
  expect problem(
    `{"rooms": [], "staff": [{"name": "x", "skills": []}, {"name": "x", "skills": []}]}`
  ) == "x is listed twice"
  expect problem(`{"staff": [], "rooms": [{"name": "a", "quite": []}]}`).contains("quite")
  expect problem(`{"staff": [], "rooms": [], "answer_seconds": 31, "notice_minutes": 1}`)
    .contains("at least twice")
  expect problem(`{"staff": [], "rooms": [], "answer_seconds": 30, "notice_minutes": 1}`) == "none"

  no_length = `{"name": "a", "quiet": [{"from": "13:00", "until": "13:00"}]}`
  expect problem("\{\"staff\": [], \"rooms\": [{no_length}]}").contains("can't end at the time")
}

fn with_margin(value: Str) -> Text {
  "\{\"staff\": [], \"rooms\": [], \"margin_minutes\": {value}}"
}

test "the margin is a whole number of minutes from 0 to 240, and 0 if it's left out" {
  expect small_ward().margin == 0s
  expect parse(with_margin("0"), Zone.new_utc()).margin == 0s
  expect parse(with_margin("240"), Zone.new_utc()).margin == 4h
  expect problem(with_margin(each("241", "-1", "1.5", `"30"`, "null", "true")))
    .contains("margin_minutes")
}
