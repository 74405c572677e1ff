// The state of the ward: who is on duty, which errands are open and which visits are booked. It
// only changes by applying an event.
part withdrawals, old_journals

import ./errand { Errand }
import ./event { Answer, Duty, Entry, Event, Offer, Rota, Shift, Trouble, Withdrawal }
import ./span { Span }
import ./visit { Job, Status, Visit }

// Someone has declined an errand or not answered in time, this many times, and last did so `at`.
pub data Pass { staff: Text, at: Moment, count: Int }

// An errand that isn't yet done, missed or canceled.
pub data Ticket {
  errand: Errand,
  after_visit: Int?,  // the last visit to its room that had been booked when it arrived
  passes: List<Pass> = [],
  troubles: List<Trouble> = [],  // those that have been reported since it was last accepted
}

pub type Board {
  pub readonly tickets: Map<Text, Ticket> = Map(),  // in order of arrival
  pub readonly visits: List<Visit> = [],
  pub readonly duties: Map<Text, Duty> = Map(),
  pub readonly rota: Frozen<Rota>? = none,
  pub readonly no_shows: Set<Shift> = Set(),
  pub readonly used_ids: Set<Text> = Set(),
  pub readonly last_offer: Int = 0,
  pub readonly last_visit: Int = 0,
  pub readonly pending: List<Pending> = [],  // in the order in which they're to be recorded
  // The time of the first event, and when each room's door last closed.
  began: Moment? = none,
  closed_at: Map<Text, Moment> = Map(),
  last_started: Moment? = none,           // only for old_journals.stet
  last_visit_to: Map<Text, Int> = Map(),  // by room
  // The last moment that each person was on duty, as of when they last came or went.
  last_on_duty: Map<Text, Moment> = Map(),
}
  claim every id, ticket in @tickets { ticket.errand.id == id and @used_ids.has(id) }
  // Whatever is booked is an open errand, just as it was received, and is for that visit's room.
  claim every visit in @visits {
    every job in visit.jobs {
      @tickets.get(job.errand.id) is some(ticket)
        and ticket.errand == job.errand
        and job.errand.room == visit.room
    }
  }
  // An errand may be on offer while someone holds it, but it's never held twice.
  claim every id: Text { holders(@visits, id) <= 1 }

spec fn holders(visits: [Visit], id: Str) -> Int { visits.sum(visit => visit.holders(id)) }

type Stage = unknown | open | closed

spec fn Board.stage(self, id: Str) -> Stage {
  if @tickets.has(id) { :open } else if @used_ids.has(id) { :closed } else { :unknown }
}

// Whether the event tells whoever reads it that this errand is over.
spec fn closes(event: Event, id: Str) -> Bool {
  event is :canceled(target) | :missed(target) and target.errand == id
    or event is :visited(opening) and opening.errands.has(id)
}

// The event doesn't follow from those before it.
pub data Inconsistent {}

pub fn Board.new() -> Board { Board {} }

// Whether the errand shares a visit with no urgent work.
pub fn Board.is_apart(self, errand: Str) -> Bool {
  @visits.all(visit => not visit.has(errand) or visit.jobs.all(job => not job.errand.urgent))
}

// Whether nothing that bears on urgent work has changed, except that visits may have ended.
pub spec fn Board.spares_urgent(self, was: Board, now: Moment) -> Bool {
  identical(@duties, was.duties)
    and every id, ticket in @tickets {
      was.tickets.get(id) is some(earlier)
        and earlier.errand == ticket.errand
        and earlier.passes == ticket.passes
    }
    and every visit in was.visits {
      visit.jobs.all(job => not job.errand.urgent)
        or (any later in @visits { later.extends(visit) })
        or every at, job in visit.jobs {
          visit.turn(at).end <= now and not @tickets.has(job.errand.id)
        }
    }
}

// Whether it's an event of the kind that routine work brings about.
pub spec fn Board.is_harmless(self, event: Event) -> Bool {
  event is :offered(_) | :alert(_) | :visited(_)
    or event is :withdrawn(job) and job.cause is :joins_urgent_visit and @is_apart(job.errand)
}

// Whether the errand is closed, has an offer, or has been reported since it was last accepted.
pub spec fn Board.is_seen_to(self, errand: Str) -> Bool {
  ticket = @tickets.get(errand) else return true
  @is_booked(errand) or ticket.is_reported()
}

// The early warning doesn't count, since it mustn't take the place of another alert.
pub spec fn Ticket.is_reported(self) -> Bool { @troubles.any(trouble => trouble is not :no_cover) }

// Whether every errand that was seen to still is, and no other has opened or changed.
pub spec fn Board.neglects_no_more(self, was: Board) -> Bool {
  every id, ticket in @tickets {
    was.tickets.get(id) is some(earlier)
      and earlier.errand == ticket.errand
      and (@is_seen_to(id) or not was.is_seen_to(id))
  }
}

pub fn Board.apply(edit self, entry: Entry) {
  // An errand is received once, and stays open until an event says that it's over, which is for
  // good. So none is lost, and none is closed twice.
  claim if succeeds {
    every id: Text {
      change = ((old self).stage(id), @stage(id))
      if entry.event.value is :received(errand) and errand.id == id {
        change == (:unknown, :open) and @tickets[id].errand == errand
      } else if closes(entry.event.value, id) {
        change == (:open, :closed)
      } else {
        change.0 == change.1 and @tickets.get(id)?.errand == (old @tickets).get(id)?.errand
      }
    }
  }

  claim if succeeds and entry.event.value is :offered(offer) {
    @visit(offer.visit) is some(visit) and is_booked_in(offer, visit)
  }

  // An errand only counts as reported once there has been an alert about it.
  claim if succeeds {
    every id, ticket in @tickets {
      not ticket.is_reported()
        or (old @tickets).get(id) is some(earlier) and earlier.is_reported()
        or entry.event.value is :alert(alert)
          and alert.errand == id
          and alert.trouble is not :no_cover
    }
  }

  claim if succeeds and entry.event.value is :alert(alert) and alert.trouble is not :no_cover {
    @is_seen_to(alert.errand)
  }

  claim if succeeds and entry.event.value is :alert(_) | :visited(_) { @neglects_no_more(old self) }

  // A rota puts nobody on or off duty, and leaves every offer as it was. So does a no-show.
  claim if entry.event.value is :rota(_) | :no_show(_) {
    identical(@duties, old @duties) and identical(@visits, old @visits)
  }

  // Routine work leaves urgent work as it was.
  claim if succeeds and (old self).is_harmless(entry.event.value) {
    @spares_urgent(old self, entry.at)
  }

  claim if succeeds and entry.event.value is :withdrawn(job) and job.cause is :joins_urgent_visit {
    every id: Text {
      if (old self).is_apart(id) { @is_apart(id) }
    }
  }

  if @began is none { @began = entry.at }
  if entry.event.value is not :withdrawn(_) { @forget_unrecorded_drops() }
  match entry.event.value {
    :started => @last_started = entry.at
    :refused(_) => {}
    :on_duty(duty) => {
      @duties[duty.staff] = duty
      @last_on_duty[duty.staff] = entry.at
    }
    :off_duty(person) => {
      if @last_seen(person.staff, entry.at - 1us) is some(time) {
        @last_on_duty[person.staff] = time
      }

      _ = @duties.swap_remove(person.staff)
    }
    :rota(listed) => @rota = Frozen.of(listed)
    :no_show(shift) => if not @no_shows.add(shift) { fail Inconsistent {} }
    :received(errand) => {
      if not @used_ids.add(errand.id) { fail Inconsistent {} }
      @tickets[errand.id] = Ticket { errand, after_visit: @last_visit_to.get(errand.room) }
    }
    :offered(offer) => @book(offer)
    :accepted(answer) => {
      jobs = @jobs_in(answer)
      for job in reverse jobs {
        @accept(answer.offer, job.errand.id, entry.at)
        @ticket(job.errand.id).troubles.clear()
      }

      for job in jobs {
        if job.errand.urgent and not job.is_accepted() { @push_aside(job.errand.id, entry.at) }
      }
    }
    :declined(answer) | :lapsed(answer) => for job in reverse @jobs_in(answer) {
      @vacate(answer.offer, job.errand.id, entry.at)
      note_pass(edit @ticket(job.errand.id).passes, answer.staff, entry.at)
    }
    :withdrawn(job) => @withdraw(job, entry.at)
    :canceled(closed) | :missed(closed) => {
      if @visit_with(closed.errand) is not none { fail Inconsistent {} }
      @close([closed.errand])
    }
    :visited(opening) => {
      at = @visits.find_where(visit => visit.id == opening.visit) else fail Inconsistent {}
      if @visits[at].jobs.map(job => job.errand.id) != opening.errands { fail Inconsistent {} }
      if @visits[at].span() != Span { start: opening.start, end: opening.end }
          or entry.at < opening.end {
        fail Inconsistent {}
      }

      _ = @visits.remove(at)
      if opening.errands.any(id => @visit_with(id) is not none) { fail Inconsistent {} }
      @close(opening.errands)
      @closed_at[opening.room] = opening.end
    }
    :alert(alert) => @ticket(alert.errand).troubles.push(alert.trouble)
  }
}

fn Board.ticket(self, id: Str) -> edit Ticket fails Inconsistent {
  @tickets.get(id) else fail Inconsistent {}
}

// Whether the visit is the one that the offer describes, and gives that person all its errands.
pub spec fn is_booked_in(offer: Offer, visit: Visit) -> Bool {
  (visit.id, visit.start) == (offer.visit, offer.start)
    and visit.stay_of(offer.staff).end == offer.end
    and every id in offer.errands {
      visit.jobs.any(job => job.errand.id == id and job.staff == offer.staff)
    }
}

fn Board.book(edit self, offer: Offer) {
  claim identical(@duties, old @duties)
    and identical(@tickets, old @tickets)
    and identical(@used_ids, old @used_ids)
  claim every at, visit in old @visits { at < @visits.size and @visits[at].extends(visit) }
  claim if succeeds {
    @visit(offer.visit) is some(visit) and is_booked_in(offer, visit)
  }

  if offer.offer <= @last_offer or offer.errands.is_empty() { fail Inconsistent {} }
  @last_offer = offer.offer
  if offer.visit > @last_visit {
    @last_visit = offer.visit
    @last_visit_to[offer.room] = offer.visit
    @visits.push(Visit.new(offer.visit, offer.room, offer.start))
  }

  at = @visits.find_where(visit => visit.id == offer.visit) else fail Inconsistent {}
  if @visits[at].start != offer.start { fail Inconsistent {} }
  for done, id in offer.errands {
    invariant every booked in offer.errands[..done] {
      @visits[at].jobs.any(job => job.errand.id == booked and job.staff == offer.staff)
    }

    // Only an offer to bring urgent work forward can come before the last one is withdrawn.
    errand = @ticket(id).errand
    if @on_offer(id) is some(last) and (last.job.offer == offer.offer or not errand.urgent) {
      fail Inconsistent {}
    }

    status: Status = :offered(offer.answer_by)
    @add_job(at, Job { errand, staff: offer.staff, offer: offer.offer, status })
  }

  if @visits[at].stay_of(offer.staff).end != offer.end { fail Inconsistent {} }
}

fn Board.add_job(edit self, at: Size, take job: Job) {
  if @ticket(job.errand.id).errand != job.errand
      or job.errand.room != @visits[at].room
      or job.is_accepted() and @holder(job.errand.id) is not none {
    fail Inconsistent {}
  }

  if not @visits[at].add(job) { fail Inconsistent {} }
}

// The errand changes hands by this one event, so that no crash can leave it with two holders.
fn Board.accept(edit self, offer: Int, errand: Str, now: Moment) {
  claim identical(@tickets, old @tickets) and identical(@used_ids, old @used_ids)

  if @holder(errand) is some(Booking { job, .. }) {
    if job.offer == offer { return }
    @hand_over(job, now)
  }

  if @holder(errand) is not none { fail Inconsistent {} }
  @visits[@find_visit(offer, errand)].accept(offer, errand)
}

// Releases a job. If its time has been promised to a move, the person's later jobs can't move up
// into it, and so keep their own times, as a visit that starts later.
fn Board.vacate(edit self, offer: Int, errand: Str, now: Moment) {
  visit = @visits[@find_visit(offer, errand)]
  at = visit.jobs.find_where(job => job.is_for(offer, errand)) else fail Inconsistent {}
  (staff, turn) = (visit.jobs[at].staff, visit.turn_of(at))
  later = visit.jobs[at + 1..].filter(job => job.staff == staff)
  @release(offer, errand, now)
  if later.is_empty() or not @is_busy_outside(visit.id, staff, turn) { return }

  for job in later { @release(job.offer, job.errand.id, now) }
  var id = visit.id
  if @visit(id) is not none {
    @last_visit += 1
    id = @last_visit
  }

  @visits.push(Visit.new(id, visit.room, turn.end))
  for job in later { @add_job(@visits.size - 1, job) }
}

fn Board.release(edit self, offer: Int, errand: Str, now: Moment) {
  claim every visit in old @visits { visit.has(errand) or @visits.has(visit) }
  claim every id: Text {
    if (old self).is_apart(id) { @is_apart(id) }
  }

  at = @find_visit(offer, errand)
  _ = @visits[at].remove(offer, errand, now)
  if @visits[at].jobs.is_empty() and @visits[at].cut_at is none { _ = @visits.remove(at) }
}

fn Board.find_visit(self, offer: Int, errand: Str) -> Size {
  @visits.find_where(visit => visit.jobs.any(job => job.is_for(offer, errand)))
    else fail Inconsistent {}
}

fn Board.close(edit self, errands: [Text]) {
  proved require every visit in @visits {
    every job in visit.jobs { not errands.has(job.errand.id) }
  }

  if not errands.all(id => @tickets.has(id)) { fail Inconsistent {} }
  @tickets.retain((id, _) => not errands.has(id))
}

fn Board.jobs_in(self, answer: Answer) -> List<Job> {
  visit = @visit_offered(answer) else fail Inconsistent {}
  visit.jobs.filter(job => job.offer == answer.offer)
}

pub fn Board.visit(self, id: Int) -> read Visit? { @visits.first_where(visit => visit.id == id) }

pub fn Board.visit_with(self, errand: Str) -> read Visit? {
  @visits.first_where(visit => visit.has(errand))
}

// A job, and when it would be done.
pub data Booking { job: Job, turn: Span }

pub fn Board.bookings(self, errand: Str) -> List<Booking> {
  claim every visit in @visits {
    every at, job in visit.jobs {
      if job.errand.id == errand { result.has(Booking { job, turn: visit.turn(at) }) }
    }
  }

  claim every booking in result {
    booking.job.errand.id == errand and any visit in @visits {
      any at, job in visit.jobs { job == booking.job and visit.turn(at) == booking.turn }
    }
  }

  var found = List<Booking>()
  for visit in @visits {
    for at, job in visit.jobs {
      if job.errand.id == errand { found.push(Booking { job, turn: visit.turn_of(at) }) }
    }
  }

  found
}

// Returns the errand's accepted job.
pub fn Board.holder(self, errand: Str) -> Booking? {
  claim if result is none { holders(@visits, errand) == 0 }

  @bookings(errand).first_where(booking => booking.job.is_accepted())
}

// Returns its unanswered one. If it has a holder too, this is an offer to move it.
pub fn Board.on_offer(self, errand: Str) -> Booking? {
  @bookings(errand).first_where(booking => not booking.job.is_accepted())
}

// Whether the job will be withdrawn if an offer that's out is accepted.
pub fn Board.is_moving(self, job: Job) -> Bool {
  job.is_accepted() and @on_offer(job.errand.id) is not none
}

// Whether it's an urgent errand that this person has passed on before. They then keep the routine
// work that they've accepted, unless they accept this too.
pub fn Board.is_asked_again(self, errand: Errand, staff: Str) -> Bool {
  errand.urgent and @tickets[errand.id].passes_by(staff) > 0
}

// Whether some visit other than this one needs the person during this time.
pub fn Board.is_busy_outside(self, visit: Int, staff: Str, during: Span) -> Bool {
  @visits.any(other => other.id != visit and other.keeps_busy(staff, during))
}

// Returns the visit that an offer is for, if that offer was made to this person and still stands.
pub fn Board.visit_offered(self, answer: Answer) -> read Visit? {
  @visits.first_where(visit => {
    visit.jobs.any(job => job.offer == answer.offer and job.staff == answer.staff)
  })
}

pub spec fn Board.is_booked(self, errand: Str) -> Bool {
  any visit in @visits {
    any job in visit.jobs { job.errand.id == errand }
  }
}

// Returns the open errands that are in no visit.
pub fn Board.waiting(self) -> List<read Ticket> {
  claim every id, ticket in @tickets { @is_booked(id) or result.has(ticket) }
  claim every ticket in result {
    @tickets.get(ticket.errand.id) == ticket and not @is_booked(ticket.errand.id)
  }

  booked = @booked_ids()
  var waiting = List<read Ticket>()
  for id, ticket in @tickets {
    if not booked.has(id) { waiting.push(ticket) }
  }

  waiting
}

fn Board.booked_ids(self) -> Set<Text> {
  claim every id: Text { result.has(id) == @is_booked(id) }

  var booked = Set<Text>()
  for visit in @visits {
    for job in visit.jobs { booked.add(job.errand.id) }
  }

  booked
}

pub fn Board.is_on_duty(self, staff: Str, work: Span) -> Bool {
  @duties.get(staff) is some(duty) and work.end <= (duty.until else work.end)
}

// Returns the last moment at which the person was on duty, if nothing changes until `now`. A duty
// doesn't include its end.
pub fn Board.last_seen(self, staff: Str, now: Moment) -> Moment? {
  known = try @last_on_duty.get(staff)
  duty = @duties.get(staff) else return known
  max(known, if duty.until is some(end) and end <= now { end - 1us } else { now })
}

// Whether there's nothing left to see to, apart from any shifts to come.
pub fn Board.is_idle(self) -> Bool { @tickets.is_empty() and @visits.is_empty() }

pub fn Board.listed_shifts(self) -> [Shift] {
  if @rota is some(listed) { listed.shifts } else { [] }
}

// Returns when the room's present stretch of quiet began, as far as the worker knows.
pub fn Board.quiet_since(self, room: Str) -> Moment? { @closed_at.get(room) else @began }

// How long someone who has passed on an errand isn't asked about it again.
const pause = 10m

pub fn Pass.ends(self) -> Moment { @at + pause }

fn note_pass(edit passes: List<Pass>, staff: Str, at: Moment) {
  if edit passes.first_where(pass => pass.staff == staff) is some(pass) {
    (pass.at, pass.count) = (at, pass.count + 1)
  } else {
    passes.push(Pass { staff, at, count: 1 })
  }
}

pub fn Ticket.may_ask(self, staff: Str, now: Moment) -> Bool {
  not @passes.any(pass => pass.staff == staff and now < pass.ends())
}

pub fn Ticket.passes_by(self, staff: Str) -> Int {
  @passes.first_where(pass => pass.staff == staff)?.count else 0
}
