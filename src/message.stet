// What the worker is told, one line of JSON at a time, and what it does about each message.
import json { Json }
import ./desk { Desk }
import ./errand { Errand }
import ./event { Answer, Duty, ErrandId, Refusal, Rota, Staff }
import ./handover
import ./rota
import ./span { is_on_calendar }

pub type Message =
  | errand(Errand)
  | cancel(ErrandId)
  | on_duty(Duty)
  | off_duty(Staff)
  | accept(Answer)
  | decline(Answer)
  | rota(Rota)

pub Message is Json { tag = :member("type") }

table Problem     | reason: Str {
  duplicate       | "that id has already been used"
  unknown_room    | "there is no such room"
  backward_window | "the window ends before it starts"
  off_calendar    | "the window starts or ends thousands of years away"
  past_deadline   | "the deadline has passed"
  unknown_errand  | "there is no such open errand"
  unknown_staff   | "there is no such member of staff"
  past_duty       | "the shift has already ended"
  unknown_offer   | "that person has no such offer, or it has lapsed or been withdrawn"
  begun           | "the work has already begun"
  backward_shift  | "a shift ends before it starts"
  shifts_overlap  | "two of one person's shifts overlap"
}

// How much of a refused line is quoted back.
const quoted_bytes = 300

pub fn handle_line(edit desk: Desk, line: [u8]) {
  if line.trim().is_empty() { return }
  message = json.decode_strict<Message>(line) catch e { return refuse(edit desk, "{e}", line) }
  handle(edit desk, message)
}

// Acts on a message, or else records why it was refused and changes nothing.
pub fn handle(edit desk: Desk, message: Message) {
  act(edit desk, message) catch problem { refuse(edit desk, problem.reason, json.encode(message)) }
}

// Whether it's the rota that the worker already has.
pub fn is_repeat(desk: Desk, message: Message) -> Bool {
  message is :rota(listed) and desk.board.rota is some(known) and known.value == listed
}

pub fn is_repeat_line(desk: Desk, line: [u8]) -> Bool {
  message = json.decode_strict<Message>(line) catch _ { return false }
  is_repeat(desk, message)
}

fn refuse(edit desk: Desk, reason: Str, input: [u8]) {
  quoted = input.first_items(quoted_bytes).trim_partial_char().utf8_lossy()
  desk.record(:refused(Refusal { reason, input: quoted }))
}

fn act(edit desk: Desk, message: Message) {
  match message {
    :errand(errand) => receive(edit desk, errand)
    :cancel(target) => cancel(edit desk, target.errand)
    :on_duty(duty) => {
      if desk.ward.person(duty.staff) is none { fail Problem.unknown_staff }
      until = duty.until else rota.end_of_shift(desk.board, duty.staff, desk.now)
      if until is some(end) {
        if end <= desk.now { fail Problem.past_duty }
        release_after(edit desk, duty.staff, end)
      }

      desk.record(:on_duty(Duty { ..duty, until }))
    }
    :off_duty(person) => {
      // They may have left the ward file since they came on duty.
      is_known = desk.ward.person(person.staff) is not none or desk.board.duties.has(person.staff)
      if not is_known { fail Problem.unknown_staff }
      release_after(edit desk, person.staff, desk.now)
      desk.record(:off_duty(person))
    }
    :accept(answer) => {
      // A message that came with this one may have overtaken the offer.
      handover.withdraw_overtaken(edit desk, offer => offer == answer.offer)
      if desk.board.visit_offered(answer) is none { fail Problem.unknown_offer }
      desk.record(:accepted(answer))
      desk.record_pending()
    }
    :decline(answer) => {
      visit = desk.board.visit_offered(answer) else fail Problem.unknown_offer
      if visit.has_begun(desk.now) { fail Problem.begun }
      desk.record(:declined(answer))
    }
    :rota(listed) => replace_rota(edit desk, listed)
  }
}

fn receive(edit desk: Desk, errand: Errand) {
  if desk.board.used_ids.has(errand.id) { fail Problem.duplicate }
  if not desk.ward.rooms.has(errand.room) { fail Problem.unknown_room }
  if errand.by <= desk.now { fail Problem.past_deadline }
  if errand.from is some(from) and errand.by <= from { fail Problem.backward_window }
  if not is_on_calendar(errand.from else errand.by) or not is_on_calendar(errand.by) {
    fail Problem.off_calendar
  }

  desk.record(:received(errand))
}

fn cancel(edit desk: Desk, id: Str) {
  if not desk.board.tickets.has(id) { fail Problem.unknown_errand }
  for visit in desk.board.visits {
    for at, job in visit.jobs {
      if job.errand.id == id and visit.turn_of(at).start <= desk.now { fail Problem.begun }
    }
  }

  desk.withdraw(:canceled, (job, _) => job.errand.id == id)
  desk.record(:canceled(ErrandId { errand: id }))
}

fn replace_rota(edit desk: Desk, listed: Rota) {
  if listed.shifts.any(shift => desk.ward.person(shift.staff) is none) {
    fail Problem.unknown_staff
  }

  if listed.shifts.any(shift => shift.until <= shift.from) { fail Problem.backward_shift }
  shifts = listed.shifts.sorted_by(shift => (shift.staff[..], shift.from))
  for at in 1..shifts.size {
    (earlier, later) = (shifts[at - 1], shifts[at])
    if earlier.staff == later.staff and later.from < earlier.until { fail Problem.shifts_overlap }
  }

  desk.record(:rota(listed))
}

// Takes back the jobs that this person won't have finished when they leave.
fn release_after(edit desk: Desk, staff: Str, leaving: Moment) {
  desk.withdraw(:off_duty, (job, turn) => job.staff == staff and turn.end > leaving)
}
