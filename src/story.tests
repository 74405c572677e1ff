// Helpers for tests that tell the story of a morning on the small ward.
import zone
import ./errand { Errand }
import ./event { Answer, Duty, Entry, Rota, Shift, Staff }
import ./fixtures { at, board_with, clock_time, small_ward }
import ./message { Message }
import ./planner
import ./replay { Replay }
import ./ward { Ward }

// These people come on duty at 08:00, and these errands arrive.
pub fn morning(
  staff: [Str],
  errands: [Errand],
  accepts_all: Bool = true,
  margin: Duration = 0s,
) -> Replay {
  morning_on(small_ward(margin), staff, errands, accepts_all)
}

pub fn morning_on(
  take ward: Ward,
  staff: [Str],
  errands: [Errand],
  accepts_all: Bool = true,
) -> Replay {
  var day = Replay.new(ward, at("08:00"), accepts_all)
  arrivals = staff.map(name => on_duty(name)) + errands.map(errand => Message.errand(errand))
  day.deliver(at("08:00"), arrivals)
  day
}

// All of the ward's staff come on duty at this time, and these errands arrive.
pub fn fully_staffed(
  ward: Ward,
  start: Moment,
  errands: [Errand] = [],
  accepts_all: Bool = true,
) -> Replay {
  var day = Replay.new(ward, start, accepts_all)
  arrivals = ward.staff.map(person => on_duty(person.name))
  day.deliver(start, arrivals + errands.map(errand => Message.errand(errand)))
  day
}

// Describes each visit in the plan that's made at 08:00.
pub fn planned(
  staff: [Str],
  errands: [Errand],
  shifts: [Shift] = [],
  margin: Duration = 0s,
) -> List<Text> {
  planner.plan(small_ward(margin), board_with(staff, errands, shifts), at("08:00")).map(visit => {
    shares = visit.shares.map(share => "{share.staff}:{share.errands.join("+")}")
    "{clock_time(visit.span.start)} room {visit.room} {shares.join(" ")}"
  })
}

pub fn on_duty(staff: Str) -> Message { :on_duty(Duty { staff }) }
pub fn on_duty_until(staff: Str, end: Str) -> Message { :on_duty(Duty { staff, until: at(end) }) }
pub fn off_duty(staff: Str) -> Message { :off_duty(Staff { staff }) }
pub fn accept(offer: Int, staff: Str) -> Message { :accept(Answer { offer, staff }) }
pub fn decline(offer: Int, staff: Str) -> Message { :decline(Answer { offer, staff }) }

pub fn shift(staff: Str, from: Str, until: Str) -> Shift {
  Shift { staff, from: at(from), until: at(until) }
}

// A rota that lists every shift up to 23:00.
pub fn rota_of(shifts: [Shift]) -> Message { :rota(Rota { until: at("23:00"), shifts }) }

// Runs the day to its end, and returns a line for each of the worker's decisions.
pub fn ending(edit day: Replay) -> List<Text> {
  day.finish()
  day.entries.filter_map(entry => "{clock_time(entry.at)} {try describe(entry)}")
}

// Just its lines for the visits that were made.
pub fn visited_lines(edit day: Replay) -> List<Text> {
  ending(edit day).filter(line => line.contains("visited"))
}

// Like `ending`, to the second and with the acceptances, from `since` on.
pub fn exact_ending(edit day: Replay, since: Moment) -> List<Text> {
  day.finish()
  day.entries.filter(entry => entry.at >= since).filter_map(entry => {
    line = match entry.event.value {
      :offered(offer) =>
        "offer {offer.offer}: {offer.staff} {offer.errands.join("+")} at {exact_time(offer.start)}"
      :accepted(answer) => "{answer.staff} accepts {answer.offer}"
      :visited(opening) =>
        "visited for {opening.errands.join("+")} from {exact_time(opening.start)}"
      else => try describe(entry)
    }

    "{exact_time(entry.at)} {line}"
  })
}

fn exact_time(moment: Moment) -> Text { zone.format("%H:%M:%S", moment) }

fn describe(entry: Entry) -> Text? {
  match entry.event.value {
    :offered(offer) => {
      "offer {offer.staff} {offer.errands.join("+")} at {clock_time(offer.start)} in visit {offer.visit}"
    }
    :lapsed(answer) => "no answer from {answer.staff}"
    :withdrawn(job) => "withdraw {job.errand} from {job.staff}: {job.cause}"
    :visited(opening) => "visited room {opening.room} for {opening.errands.join("+")}"
    :alert(alert) => "alert {alert.errand}: {alert.trouble}"
    :missed(target) => "missed {target.errand}"
    :refused(refusal) => "refused: {refusal.reason}"
    :no_show(absent) => "no show by {absent.staff}"
    :started | :on_duty(_) | :off_duty(_) | :received(_) => none
    :accepted(_) | :declined(_) | :canceled(_) | :rota(_) => none
  }
}
