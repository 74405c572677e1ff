// What the ward file says: the rooms, their quiet periods, the staff and their skills.
import json { Json }
import zone { Zone }
import ./quiet { Period }
import ./span { Side, Span, Starts }

pub type Name = Text where not it.is_blank(), "can't be blank"

data RoomEntry { name: Name, neighbors: List<Name> = [], quiet: List<Period> = [] }

pub data Person { name: Name, skills: List<Name> }

type Count = u32 where it >= 1
type MarginMinutes = Int where 0 <= it <= 240

// With less notice, a visit couldn't be reassigned, and a step that ran a moment late would miss
// it.
data WardFile {
  rooms: List<RoomEntry>,
  staff: List<Person>,
  answer_seconds: Count = 60,
  notice_minutes: Count = 20,
  margin_minutes: MarginMinutes = 0,
}
  where Int(answer_seconds) * 2 <= Int(notice_minutes) * 60,
    "the notice has to be at least twice the time to answer"

pub Person is Json
WardFile is Json

// `nearby` has the room's own quiet periods, and those of its neighbors.
pub data Room { own: List<Period>, nearby: List<Period> }

pub data Ward {
  rooms: Map<Text, Room>,
  // Stands in for a room that has left the ward file since its errand arrived.
  unlisted: Room,
  staff: List<Person>,
  clock: Zone,
  // How long someone has to answer an offer.
  answer_time: Duration,
  // How long before a visit it's offered. Until then, it can still move to take in more errands.
  notice: Duration,
  // How long before a routine errand's deadline its visit is planned to end.
  margin: Duration,
} where 0s < answer_time <= notice

pub data InvalidWard { reason: Text }

pub fn parse(source: [u8], take clock: Zone) -> Ward {
  file = json.decode_strict<WardFile>(source) catch e { fail InvalidWard { reason: "{e}" } }
  var names = Set<Text>()
  for person in file.staff {
    if not names.add(person.name) { fail InvalidWard { reason: "{person.name} is listed twice" } }
  }

  Ward {
    rooms: link_rooms(file.rooms),
    unlisted: unlisted_room(file.rooms),
    staff: file.staff,
    clock,
    answer_time: Int(file.answer_seconds) * 1s,
    notice: Int(file.notice_minutes) * 1m,
    margin: file.margin_minutes * 1m,
  }
}

// Whether this is a quiet period of the room or of a neighbor. Sound goes both ways, so two rooms
// are neighbors if either of them says so.
spec fn RoomEntry.is_near(self, period: Period, entries: [RoomEntry]) -> Bool {
  any other in entries {
    other.quiet.has(period)
      and (@name == other.name or @neighbors.has(other.name) or other.neighbors.has(@name))
  }
}

fn link_rooms(entries: [RoomEntry]) -> Map<Text, Room> {
  // Each room has its own quiet periods, and nearby it has its neighbors' too, and no others.
  claim if succeeds {
    every entry in entries {
      result.get(entry.name) is some(room)
        and room.own == entry.quiet
        and every period: Period { room.nearby.has(period) == entry.is_near(period, entries) }
    }
  }

  var rooms = Map<Text, Room>()
  for entry in entries {
    if rooms.has(entry.name) {
      fail InvalidWard { reason: "room {entry.name} is listed twice" }
    }

    if entry.neighbors.first_where(name => entries.all(other => other.name != name)) is some(name) {
      fail InvalidWard { reason: "room {entry.name} has a neighbor {name}, which isn't a room" }
    }

    rooms[entry.name] = Room { own: entry.quiet, nearby: periods_near(entry, entries) }
  }

  rooms
}

// It may have been renamed to any of the rooms, so it has all their quiet periods.
fn unlisted_room(entries: [RoomEntry]) -> Room {
  claim result.own == result.nearby
  claim every period: Period {
    result.nearby.has(period) == entries.any(entry => entry.quiet.has(period))
  }

  var periods = List<Period>()
  for entry in entries {
    for period in entry.quiet { _ = periods.push_unique(period) }
  }

  Room { own: periods, nearby: periods }
}

fn periods_near(room: RoomEntry, entries: [RoomEntry]) -> List<Period> {
  claim every period: Period { result.has(period) == room.is_near(period, entries) }

  var periods = List<Period>()
  for other in entries {
    if other.name == room.name or room.neighbors.has(other.name) or other.neighbors.has(room.name) {
      for period in other.quiet { _ = periods.push_unique(period) }
    }
  }

  periods
}

pub fn Ward.person(self, name: Str) -> read Person? {
  @staff.first_where(person => person.name == name)
}

// A visit that's offered now can't start until its staff have had their time to answer.
pub fn Ward.earliest_start(self, now: Moment) -> Moment { now + @answer_time }

// Which of the quiet periods around a room some work keeps out of.
pub type Respect = nothing | own_room | neighbors_too

fn Ward.periods(self, room_name: Str, respect: Respect) -> [Period] {
  room = @rooms.get(room_name) else @unlisted
  match respect {
    :nothing => []
    :own_room => room.own
    :neighbors_too => room.nearby
  }
}

// Whether work in this room is outside every quiet period that it has to respect, throughout.
pub spec fn Ward.keeps_quiet(self, room_name: Str, respect: Respect, work: Span) -> Bool {
  room = @rooms.get(room_name) else @unlisted
  match respect {
    :nothing => true
    :own_room => quiet.keeps_out(room.own, @clock, work)
    :neighbors_too => quiet.keeps_out(room.nearby, @clock, work)
  }
}

pub fn Ward.disturbs(self, room: Str, respect: Respect, work: Span) -> Bool {
  claim if work.is_on_calendar() { result == not @keeps_quiet(room, respect, work) }

  quiet.find_clash(@periods(room, respect), @clock, work) is not none
}

// Returns the earliest or latest start at which work in this room keeps out of quiet periods.
pub fn Ward.find_start(
  self,
  room: Str,
  respect: Respect,
  starts: Starts,
  length: Duration,
  side: Side,
) -> Moment? {
  claim if result is some(start) and starts.is_on_calendar(length) {
    starts.has(start) and @keeps_quiet(room, respect, Span.of(start, length))
  }

  claim every time: Moment {
    if starts.is_on_calendar(length)
        and starts.has(time)
        and @keeps_quiet(room, respect, Span.of(time, length)) {
      if result is some(start) {
        side.favors(start, time)
      } else {
        not quiet.is_searched(starts, side, time)
      }
    }
  }

  if respect is :nothing { return starts.at(side) }
  quiet.find_start(@periods(room, respect), @clock, starts, length, side)
}

pub fn Ward.format_time(self, time: Moment) -> Text { @clock.format("%Y-%m-%d %H:%M", time) }

// The end's date is left out if it's the same as the start's.
pub fn Ward.format_span(self, span: Span) -> Text {
  is_one_day = @clock.to_local(span.start).date == @clock.to_local(span.end).date
  end = if is_one_day { @clock.format("%H:%M", span.end) } else { @format_time(span.end) }
  "{@format_time(span.start)} to {end}"
}
