// One thing that needs doing in a room.
import json { Json }
import ./span { Span, is_on_calendar }
import ./ward { Name, Respect, Ward }

pub type Noise = quiet | noisy
pub type Minutes = u32 where it >= 1

pub data Errand {
  id: Name,
  room: Name,
  task: Text,
  skill: Name,
  noise: Noise,
  from: Moment? = none,  // With none, it can start at any time.
  by: Moment,
  minutes: Minutes = 5,
  urgent: Bool = false,
}

pub Errand is Json

pub fn Errand.length(self) -> Duration { Int(@minutes) * 1m }

// Returns the part of the errand's window that lies at or after `earliest`.
pub fn Errand.window_from(self, earliest: Moment) -> Span {
  Span { start: max(@from else earliest, earliest), end: @by }
}

// Whether a visit, from start to end, falls within the errand's window.
pub spec fn Errand.allows(self, visit: Span) -> Bool {
  (@from else visit.start) <= visit.start and visit.end <= @by
}

pub table Noise.respect(self) -> Respect {
  :quiet => :nothing
  :noisy => :neighbors_too
}

// Whether the errand could be done at this time, if there were someone to do it.
pub spec fn Errand.fits(self, ward: Ward, start: Moment) -> Bool {
  work = Span.of(start, @length())
  @allows(work) and (@noise is :quiet or ward.keeps_quiet(@room, :neighbors_too, work))
}

// Returns the last start, at or after `earliest`, that its window and the quiet periods allow.
pub fn Errand.last_start(self, ward: Ward, earliest: Moment) -> Moment? {
  spec is_in_range =
    is_on_calendar(earliest) and is_on_calendar(@from else earliest) and is_on_calendar(@by)
  claim if is_in_range and result is some(start) { earliest <= start and @fits(ward, start) }

  // There's none later, and it only gives up if there's none in the window's last three days.
  claim every time: Moment {
    if is_in_range and earliest <= time and @fits(ward, time) {
      if result is some(start) { time <= start } else { @by - @length() - time > 72h }
    }
  }

  starts = @window_from(earliest).starts_for(@length())
  ward.find_start(@room, @noise.respect(), starts, @length(), :latest)
}
