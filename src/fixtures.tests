// A small ward, and shorthand for the tests that use it.
import time
import zone { Zone }
import ./ward { Ward }

// Room 1 has a nap after lunch, and room 2 is next to it. Room 3 is far from both.
pub const ward_file = `
  {
    "rooms": [
      {"name": "1", "quiet": [{"from": "13:00", "until": "15:00"}]},
      {"name": "2", "neighbors": ["1"]},
      {"name": "3"}
    ],
    "staff": [
      {"name": "ann", "skills": ["aide"]},
      {"name": "bo", "skills": ["aide"]},
      {"name": "cy", "skills": ["repair"]},
      {"name": "di", "skills": ["aide", "repair"]}
    ]
  }
  `

pub fn small_ward() -> Ward {
  ward.parse(ward_file, Zone.new_utc()) catch e { panic("the ward is invalid: {e.reason}") }
}

// Reads a time such as "09:30", on the day that the tests take place.
pub fn at(clock: Str) -> Moment {
  time.parse("2027-03-01T{clock}:00Z") else panic("{clock} isn't a time")
}
