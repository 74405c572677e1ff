// A small ward, and shorthand for the tests that use it.
import time
import zone { Zone }
import ./board { Board }
import ./errand { Errand }
import ./event { Duty, Entry, Rota, Shift }
import ./ward { Person, Ward }

// Room 1 has a nap after lunch, and room 2 is next to it. Room 3 is far from both.
pub const ward_file = `
  {
    "rooms": [
      {"name": "1", "quiet": [{"from": "13:00", "until": "15:00"}]},
      {"name": "2", "neighbors": ["1"]},
      {"name": "3"}
    ],
    "staff": [
      {"name": "ann", "skills": ["aide"]},
      {"name": "bo", "skills": ["aide"]},
      {"name": "cy", "skills": ["repair"]},
      {"name": "di", "skills": ["aide", "repair"]}
    ]
  }
  `

pub fn small_ward(margin: Duration = 0s) -> Ward { ward_of(ward_file, margin) }

const example_file: Str = embed "../examples/ward.json"

// Its rooms 101 to 103 are all quiet at night, and 101 after lunch too. Bo can also clean.
pub fn example_ward(margin: Duration = 0s) -> Ward { ward_of(example_file, margin) }

fn ward_of(source: Str, margin: Duration) -> Ward {
  parsed = ward.parse(source, Zone.new_utc()) catch e { panic("the ward is invalid: {e.reason}") }

  Ward { ..parsed, margin }
}

pub type MarginMinutes = Int where 1 <= it <= 240

// Replaces the ward's staff by aides who are called 0, 1, 2 and so on.
pub fn with_aides(count: Size, ward: Ward) -> Ward {
  Ward {
    ..ward,
    staff: List.filled_by(count, number => Person { name: "{number}", skills: ["aide"] }),
  }
}

// Reads a time such as "09:30", on the day that the tests take place.
pub fn at(clock: Str) -> Moment {
  time.parse("2027-03-01T{clock}:00Z") else panic("{clock} isn't a time")
}

// A quiet errand of five minutes, for an aide.
pub fn linen(id: Str, room: Str, from: Str, by: Str) -> Errand {
  Errand { id, room, task: "linen", skill: "aide", noise: :quiet, from: at(from), by: at(by) }
}

// A noisy errand of ten minutes, for someone who does repairs.
pub fn drilling(id: Str, room: Str, from: Str, by: Str) -> Errand {
  Errand { ..linen(id, room, from, by), task: "drill", skill: "repair", noise: :noisy, minutes: 10 }
}

pub fn urgently(errand: Errand) -> Errand { Errand { ..errand, urgent: true } }

pub fn lasting(minutes: u32, errand: Errand) -> Errand { Errand { ..errand, minutes } }

pub fn tomorrow(errand: Errand) -> Errand {
  Errand { ..errand, from: errand.from.map(from => from + 24h), by: errand.by + 24h }
}

// Hour 0 is at 09:00.
pub type Hour = Int where 0 <= it <= 7

// Returns the first and last hours of up to eight windows, from generated starts and widths.
pub fn hourly_windows(hours: [(Hour, Hour)]) -> List<(Hour, Int)> {
  hours.first_items(8).map(((first, width)) => (first, min(first + width / 2, 7)))
}

// Returns an errand of one minute for each window, which is due ten minutes into its last hour.
pub fn hourly_errands(room: Str, windows: [(Hour, Int)]) -> List<Errand> {
  List.filled_by(windows.size, number => Errand {
    ..linen("{number}", room, "09:00", "09:10"),
    from: at("09:00") + windows[number].0 * 1h,
    by: at("09:10") + windows[number].1 * 1h,
    minutes: 1,
  })
}

// Returns a board on which these people came on duty at 08:00, and these errands arrived. Any
// `shifts` are its rota.
pub fn board_with(staff: [Str], errands: [Errand], shifts: [Shift] = []) -> Board {
  var board = Board.new()
  if not shifts.is_empty() {
    board.apply(Entry.new(at("08:00"), :rota(Rota { until: at("23:00"), shifts })))
  }

  for name in staff {
    board.apply(Entry.new(at("08:00"), :on_duty(Duty { staff: name })))
  }

  for errand in errands { board.apply(Entry.new(at("08:00"), :received(errand))) }
  board
}

pub fn clock_time(moment: Moment) -> Text { zone.format("%H:%M", moment) }
