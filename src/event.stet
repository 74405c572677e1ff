// What the worker decides and learns. Each event is one line of JSON, both in the journal and on
// standard output, and the events alone are enough to rebuild the worker's state.
import format
import json { Json }
import ./errand { Errand }

pub type Event =
  | started
  | on_duty(Duty)
  | off_duty(Staff)
  | received(Errand)
  | offered(Offer)
  | accepted(Answer)
  | declined(Answer)
  | lapsed(Answer)
  | withdrawn(Withdrawal)
  | canceled(ErrandId)
  | visited(Opening)
  | alert(Alert)
  | missed(ErrandId)
  | refused(Refusal)
  | rota(Rota)
  | no_show(Shift)

// Someone is at work, and can be offered errands.
pub data Duty { staff: Text, until: Moment? = none }

pub data Staff { staff: Text }
pub data ErrandId { errand: Text }
pub data Answer { offer: Int, staff: Text }

// Every shift up to `until`. It says who should come, and puts nobody on duty.
pub data Rota { until: Moment, shifts: List<Shift> }
pub data Shift { staff: Text, from: Moment, until: Moment }

// One person's share of a visit. `end` is when that person will have finished.
pub data Offer {
  offer: Int,
  staff: Text,
  visit: Int,
  room: Text,
  start: Moment,
  end: Moment,
  errands: List<Text>,
  answer_by: Moment,
}

pub type Cause =
  | urgent_work
  | brought_forward
  | joins_urgent_visit
  | off_duty
  | ward_changed
  | canceled

pub data Withdrawal { offer: Int, staff: Text, errand: Text, cause: Cause }

pub data Opening { visit: Int, room: Text, start: Moment, end: Moment, errands: List<Text> }

pub type Trouble =
  | no_skill
  | no_time
  | quiet_period
  | nobody_free
  | not_accepted
  | delayed
  | no_cover

pub data Alert { errand: Text, room: Text, by: Moment, trouble: Trouble }

pub data Refusal { reason: Text, input: Text }

pub data Entry { at: Moment, event: format.Flat<Event> }

pub Event is Json { tag = :member("type") }
pub Entry is Json { is_saved = true }

pub fn Entry.new(at: Moment, take event: Event) -> Entry { Entry { at, event: format.Flat(event) } }

pub fn to_lines(entries: [Entry]) -> Text {
  entries.map(entry => "{json.encode(entry)}\n").join("")
}
