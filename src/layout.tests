// Wards for generated days. A layout is the audit's own picture of a ward: it finds the quiet
// periods by reading the wall clock, and shares none of the worker's logic.
import json { Json }
import random { Rng }
import time { TimeOfDay }
import zone { Zone }
import ./ward { Ward }

data Period { from: TimeOfDay, until: TimeOfDay }
pub data Room { name: Text, neighbors: List<Text> = [], quiet: List<Period> = [] }
data Person { name: Text, skills: List<Text> }

data WardFile {
  rooms: List<Room>,
  staff: List<Person>,
  answer_seconds: Int,
  notice_minutes: Int,
  margin_minutes: Int,
}

WardFile is Json

pub data Layout {
  rooms: List<Room>,
  skills: Map<Text, List<Text>>,
  clock: Zone,
  answer_time: Duration,
  notice: Duration,
  margin: Duration = 0s,
  // When the day begins. It's on a whole minute.
  start: Moment,
}

// No errand of a generated day is due later than this after its start.
pub const horizon = 16h

fn moment(text: Str) -> Moment { time.parse(text) else panic("{text} isn't a time") }

fn hour(number: Int) -> TimeOfDay { TimeOfDay.of(number, 0, 0) else panic("that's an hour") }

// The ward in fixtures.tests, a little before room 1's quiet period.
pub fn Layout.small() -> Layout {
  Layout {
    rooms: [
      Room { name: "1", quiet: [Period { from: hour(13), until: hour(15) }] },
      Room { name: "2", neighbors: ["1"] },
      Room { name: "3" },
    ],
    skills: Map.of_pairs([
      ("ann", ["aide"]),
      ("bo", ["aide"]),
      ("cy", ["repair"]),
      ("di", ["aide", "repair"]),
    ]),
    clock: Zone.new_utc(),
    answer_time: 1m,
    notice: 20m,
    start: moment("2027-03-01T12:00:00Z"),
  }
}

// A zone, and a moment at which its clocks change or its date does.
table Night         | rule: Str                              | turn: Str {
  utc               | "UTC0"                                 | "2027-03-02T00:00:00Z"
  nepal             | "<+0545>-5:45"                         | "2027-03-01T18:15:00Z"
  berlin_forward    | "CET-1CEST,M3.5.0,M10.5.0/3"           | "2027-03-28T01:00:00Z"
  berlin_back       | "CET-1CEST,M3.5.0,M10.5.0/3"           | "2027-10-31T01:00:00Z"
  midnight_skipped  | "<-04>4<-03>,M9.1.6/24,M4.1.6/24"      | "2027-09-05T04:00:00Z"
  midnight_repeated | "<-04>4<-03>,M9.1.6/24,M4.1.6/24"      | "2027-04-04T03:00:00Z"
  half_hour_back    | "<+1030>-10:30<+11>-11,M10.1.0,M4.1.0" | "2027-04-03T15:00:00Z"
}

// Returns a ward whose day starts shortly before one of those moments, and whose quiet periods
// crowd around it.
pub fn Layout.generate(edit rng: Rng) -> Layout {
  night = Night.all[rng.below(Night.all.size)]
  var layout = Layout {
    ..Layout.small(),
    clock: zone.parse_posix(night.rule) else panic("that's a rule"),
    start: moment(night.turn) - rng.below(90) * 1m,
  }

  layout.rearrange(edit rng)
  layout
}

// Changes all that the ward file says, apart from the names.
pub fn Layout.rearrange(edit self, edit rng: Rng) {
  first = @clock.to_local(@start).time
  for edit room in @rooms {
    room.neighbors = rng.sample<Text>(["1", "2", "3"], rng.below(2))
    room.quiet.clear()
    for _ in 0..rng.below(3) {
      from = first.plus(rng.between(-60, 200) * 1m)
      length = rng.between(1, if rng.chance(0.2) { 480 } else { 45 }) * 1m
      room.quiet.push(Period { from, until: from.plus(length) })
    }
  }

  for _, edit skills in @skills {
    skills = rng.sample<Text>(["aide", "repair"], rng.between(1, 2))
  }

  @answer_time = rng.between(1, 150) * 1s
  @notice = rng.between(5, 40) * 1m
}

// Most are small enough for some of a generated day's errands to have them.
pub fn some_margin(edit rng: Rng) -> Duration {
  rng.between(1, if rng.chance(0.1) { 240 } else { 45 }) * 1m
}

pub fn Layout.rename_room(edit self, name: Str) {
  for edit room in @rooms {
    if room.name == name { room.name = "{name}a" }
    room.neighbors = room.neighbors.map(other => if other == name { "{name}a" } else { other })
  }
}

// Writes the ward file, and has the worker read it.
pub fn Layout.ward(self) -> Ward {
  file = WardFile {
    rooms: @rooms,
    staff: @skills.map((name, skills) => Person { name, skills }),
    answer_seconds: @answer_time / 1s,
    notice_minutes: @notice / 1m,
    margin_minutes: @margin / 1m,
  }

  ward.parse(json.encode(file), @clock) catch e { panic("the ward is invalid: {e.reason}") }
}

// Returns when each stretch starts and ends in which this room or a neighbor is to be quiet. A
// room that isn't in the file could be any of them.
pub fn Layout.hushed(self, name: Str) -> List<(Moment, Moment)> {
  own = @rooms.first_where(room => room.name == name)
  periods = @rooms
    .filter(room => {
      room.name == name or room.neighbors.has(name) or (own?.neighbors.has(room.name) else true)
    })
    .flat_map(room => room.quiet)

  var stretches = List<(Moment, Moment)>()
  for minutes in 0..horizon / 1m {
    at = @start + minutes * 1m
    shown = @clock.to_local(at).time
    is_quiet = periods.any(period => {
      Period { from, until } = period
      from <= shown < until or until < from <= shown or shown < until < from
    })

    if not is_quiet { continue }
    if stretches.last()?.1 != at { stretches.push((at, at)) }
    stretches[stretches.size - 1].1 = at + 1m
  }

  stretches
}

test "each night's clocks change, or else its date does, when the table says" {
  night = each(Night.all)
  clock = zone.parse_posix(night.rule) else panic("that's a rule")
  turn = moment(night.turn)
  expect clock.next_change(turn - 1s) == turn or clock.to_local(turn).time == hour(0)
}
