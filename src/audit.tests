// Checks the rules in NOTES.md against a day's events. It's written from the spec, and shares none
// of the worker's logic.
import ./errand { Errand }
import ./event {
  Alert, Answer, Entry, ErrandId, Event, Offer, Opening, Rota, Shift, Trouble, Withdrawal,
}
import ./layout { Layout }

data Work {
  errand: Errand,
  staff: Text,
  offer: Int,
  visit: Int,
  door: Moment,  // when the visit starts
  answer_by: Moment,
  is_accepted: Bool = false,
  // When its person was sent away from that visit, if they were. They never get to this work.
  left_at: Moment? = none,
}

data Duty { staff: Text, start: Moment, end: Moment }

type Audit {
  ward: Layout,
  hushed: Map<Text, List<(Moment, Moment)>>,
  started_at: Moment,
  open: Map<Text, Errand> = Map(),
  work: List<Work> = [],
  last_visit: Int = 0,
  // What the next events have to say, since work has just changed hands.
  handed_over: List<Withdrawal> = [],
  // And then these, in any order, since someone has accepted an urgent errand in their place.
  pushed_aside: List<Withdrawal> = [],
  pushed_aside_at: Map<Text, Moment> = Map(),  // by errand
  leaves_at: Map<Text, Moment> = Map(),
  duties: List<Duty> = [],  // all that there have been
  rota: Rota = Rota { until: Moment.epoch(), shifts: [] },
  listed_at: Moment = Moment.epoch(),
  no_shows: List<Shift> = [],
  paused_until: Map<(Text, Text), Moment> = Map(),  // by errand and person
  // The urgent errands that are being moved, and the latest that each may now start.
  owed: Map<Text, Moment> = Map(),
  cut_at: Map<Int, Moment> = Map(),          // when someone was last called out of each visit
  passed_by: Map<Text, List<Text>> = Map(),  // who has passed on each errand, once for each time
  reported: Set<(Text, Trouble)> = Set(),    // since the errand was last accepted
}

fn opens(errand: Errand) -> Moment { errand.from else Moment.epoch() }

fn takes(errand: Errand) -> Duration { Int(errand.minutes) * 1m }

fn Audit.has_skill(self, staff: Str, errand: Errand) -> Bool {
  @ward.skills[staff].has(errand.skill)
}

fn Audit.is_paused(self, errand: Str, staff: Str, now: Moment) -> Bool {
  now < (@paused_until.get((errand, staff)) else now)
}

// Returns the stretches that this errand has to keep out of.
fn Audit.hushed_for(self, errand: Errand) -> [(Moment, Moment)] {
  if errand.noise is :noisy { @hushed[errand.room] } else { [] }
}

fn touches(stretches: [(Moment, Moment)], start: Moment, end: Moment) -> Bool {
  stretches.any(((from, to)) => from < end and start < to)
}

// Returns the first start, from `since` on, at which the errand touches none of the obstacles. That
// can only be the first of all, or the end of an obstacle.
fn first_start(errand: Errand, since: Moment, obstacles: [(Moment, Moment)]) -> Moment? {
  earliest = max(since, opens(errand))
  (obstacles.map(obstacle => obstacle.1) + [earliest])
    .filter(start => {
      end = start + takes(errand)
      earliest <= start and end <= errand.by and not touches(obstacles, start, end)
    })
    .min()
}

// And the last can only be the last of all, or end as an obstacle starts.
fn last_start(errand: Errand, since: Moment, obstacles: [(Moment, Moment)]) -> Moment? {
  (obstacles.map(obstacle => obstacle.0) + [errand.by])
    .filter_map(end => {
      start = end - takes(errand)
      if first_start(errand, max(start, since), obstacles) == start { start } else { none }
    })
    .max()
}

// Expects the entries to cover the day until its last errand has closed.
pub fn check_rules(ward: Layout, entries: [Entry]) {
  var audit = Audit { ward, hushed: hushed_rooms(ward), started_at: ward.start }
  audit.follow(entries, entries.size)
  audit.check_all_closed()
}

// The first `saved` of a day's entries outlasted a crash, and a new run on `new_ward` added `rest`.
pub fn check_restart(ward: Layout, entries: [Entry], saved: Size, new_ward: Layout, rest: [Entry]) {
  var audit = Audit { ward, hushed: hushed_rooms(ward), started_at: ward.start }
  audit.follow(entries, saved)
  (audit.ward, audit.hushed, audit.started_at) = (new_ward, hushed_rooms(new_ward), rest[0].at)
  audit.owed.clear()
  audit.follow(rest, rest.size)
  audit.check_all_closed()
}

fn hushed_rooms(ward: Layout) -> Map<Text, List<(Moment, Moment)>> {
  Map.of(Layout.small().rooms, room => (room.name, ward.hushed(room.name)))
}

fn Audit.follow(edit self, entries: [Entry], count: Size) {
  var is_in_run = false  // of withdrawals
  for index, entry in entries[..count] {
    if not @handed_over.is_empty() {
      expect entry.event.value == :withdrawn(@handed_over.remove(0))
    } else if not @pushed_aside.is_empty() {
      expect @pushed_aside.any(job => entry.event.value == :withdrawn(job))
      @pushed_aside.retain(job => entry.event.value != :withdrawn(job))
    } else {
      if not is_in_run { @check_withdrawals(entries[index..]) }
      is_in_run = entry.event.value is :withdrawn(_)
      @note(entry)
    }

    next = entries.get(index + 1)?.at else (entry.at + forever)
    if next != entry.at { @check_lull(entry.at, next) }
  }
}

fn Audit.check_all_closed(self) {
  expect @open.is_empty() and @work.is_empty() and @cut_at.is_empty()
}

// What falls due while the worker is stopped has to happen as soon as it starts.
fn Audit.is_on_time(self, due: Moment, now: Moment) -> Bool { now == max(due, @started_at) }

// Checks a time in which there are no events, so that the worker can't pass by sleeping.
fn Audit.check_lull(self, now: Moment, next: Moment) {
  expect @owed.is_empty() and @handed_over.is_empty() and @pushed_aside.is_empty()
  for at, work in @work {
    expect work.is_accepted or next <= work.answer_by and not @is_moot(at)
    expect work.left_at is none
  }

  @check_visits()
  @check_no_shows(now, next)
  @check_urgent(now)
  for _, end in @paused_until {
    if now < end < next { @check_urgent(end) }
  }

  for id, errand in @open {
    match @find_work(id) {
      some(at) => @check_offer_is_reported(at, now)
      none => @check_wait_is_reported(errand, now, next)
    }
  }
}

fn Audit.note(edit self, entry: Entry) {
  now = entry.at
  match entry.event.value {
    :started | :refused(_) => {}
    :on_duty(duty) => {
      expect duty.until is not none or not @rota.shifts.any(listed => {
        listed.staff == duty.staff and listed.from <= now + 1h and now < listed.until
      })

      @leaves_at[duty.staff] = duty.until else (now + forever)
      @end_duty(duty.staff, now)
      @duties.push(Duty { staff: duty.staff, start: now, end: @leaves_at[duty.staff] })
    }
    :off_duty(person) => {
      @leaves_at[person.staff] = now
      @end_duty(person.staff, now)
    }
    :rota(listed) => (@rota, @listed_at) = (listed, now)
    :no_show(shift) => {
      expect @rota.shifts.has(shift) and @is_expected(shift, now)
      expect @is_on_time(max(shift.from + 10m, @listed_at), now)
      @no_shows.push(shift)
    }
    :received(errand) => {
      expect errand.by <= @ward.start + layout.horizon
      @open[errand.id] = errand
      @passed_by[errand.id] = []
    }
    :offered(offer) => @note_offer(offer, now)
    :accepted(answer) => @note_acceptance(answer, now)
    :declined(answer) => expect now < @note_pass(answer, now).door
    :lapsed(answer) => {
      work = @note_pass(answer, now)
      expect not work.is_accepted and @is_on_time(work.answer_by, now)
    }
    :withdrawn(job) => @note_withdrawal(job, now)
    :canceled(target) =>
      expect @open.swap_remove(target.errand) is not none and @find_work(target.errand) is none
    :alert(alert) => {
      @check_alert_is_true(alert, now)
      expect @reported.add((alert.errand, alert.trouble))
    }
    :missed(target) => {
      errand = @open.swap_remove(target.errand) else panic("it was open")
      expect @is_on_time(errand.by, now) and @find_work(errand.id) is none
      expect errand.by <= @started_at
        or Trouble.all.any(
          trouble => trouble is not :no_cover and @reported.has((errand.id, trouble))
        )
    }
    :visited(opening) => @note_visit(opening, now)
  }
}

fn Audit.end_duty(edit self, staff: Str, now: Moment) {
  for edit duty in @duties {
    if duty.staff == staff { duty.end = min(duty.end, now) }
  }
}

fn Audit.is_expected(self, shift: Shift, now: Moment) -> Bool {
  has_come = shift.from <= now and @duties.any(duty => {
    duty.staff == shift.staff and (shift.from <= duty.start or shift.from < duty.end)
  })

  now < shift.until and not has_come and not @no_shows.has(shift)
}

// No no-show falls due before the next event, if the day has one.
fn Audit.check_no_shows(self, now: Moment, next: Moment) {
  for shift in @rota.shifts {
    due = max(shift.from + 10m, now)
    if @is_expected(shift, due) { expect now < due and (next <= due or next == now + forever) }
  }
}

// Whether the errand is one for `no_cover`, if it has no offer.
fn Audit.lacks_cover(self, errand: Errand, now: Moment) -> Bool {
  chances = @leaves_at.map((staff, end) => Shift { staff, from: now, until: end })
    + @rota.shifts.filter(shift => @is_expected(shift, now))
  not errand.urgent
    and errand.by <= @rota.until
    and @why_never(errand, now) is none
    and not chances.any(chance => {
      obstacles = @hushed_for(errand) + [(chance.until, now + forever)]
      @has_skill(chance.staff, errand)
        and first_start(errand, max(chance.from, now + @ward.answer_time), obstacles) is not none
    })
}

fn Audit.note_offer(edit self, offer: Offer, now: Moment) {
  expect offer.answer_by == now + @ward.answer_time and offer.answer_by <= offer.start
  @last_visit = max(@last_visit, offer.visit)
  (first, start) = (@open[offer.errands[0]], @start_of(offer))
  if first.urgent and not @in_the_way(offer.staff, start, start + takes(first)).is_empty() {
    expect not @could_spare(offer, now)
  }

  for id in offer.errands {
    errand = @open[id]
    expect errand.room == offer.room
    expect errand.urgent or @work.all(work => work.errand.id != id or work.is_accepted)
    expect not @is_paused(id, offer.staff, now)
    is_move = offer.errands.any(other => @find_held(other) is not none)
    expect errand.urgent or is_move or offer.start <= now + @ward.notice

    // Accepted routine work only moves to join an urgent visit.
    if not errand.urgent and @find_held(id) is not none {
      expect @work.any(work => work.visit == offer.visit and work.errand.urgent)
    }

    @work.push(Work {
      errand,
      staff: offer.staff,
      offer: offer.offer,
      visit: offer.visit,
      door: offer.start,
      answer_by: offer.answer_by,
    })

    if @owed.swap_remove(id) is some(latest) { expect @turn(@work.size - 1).0 <= latest }
  }

  expect offer.end == @turn(@work.size - 1).1
  for at, work in @work { expect work.offer != offer.offer or not @is_moot(at) }
}

// Whether it's an offer of work that its holder starts before the answer is due, or of urgent work
// that's booked as soon elsewhere, or that would leave someone with two things to do.
fn Audit.is_moot(self, at: Size) -> Bool {
  work = @work[at]
  if work.is_accepted { return false }
  for index, other in @work {
    if index == at or other.errand.id != work.errand.id { continue }
    start = @turn(index).0
    if other.is_accepted and start < work.answer_by { return true }
    if work.errand.urgent and start <= @turn(at).0 { return true }
  }

  @is_double_booked(at)
}

// An offer may only overlap the person's other work if accepting it would do away with that work.
fn Audit.is_double_booked(self, at: Size) -> Bool {
  (work, (start, end)) = (@work[at], @turn(at))
  for index, other in @work {
    if other.staff != work.staff or other.visit == work.visit { continue }
    if @would_end(work, other) or @would_end(other, work) { continue }
    if touches([@turn(index)], start, end) { return true }
  }

  false
}

fn Audit.would_end(self, offered: Work, earlier: Work) -> Bool {
  if offered.is_accepted or offered.offer <= earlier.offer { return false }
  @work.any(work => work.offer == offered.offer and work.errand.id == earlier.errand.id)
    or @is_asked_again(offered.errand, offered.staff)
      and earlier.is_accepted
      and not earlier.errand.urgent
}

fn Audit.is_asked_again(self, errand: Errand, staff: Str) -> Bool {
  errand.urgent and @passed_by[errand.id].has(staff)
}

// Returns the person's routine work at this time, and what they have behind it in the same visit.
fn Audit.in_the_way(self, staff: Str, start: Moment, end: Moment) -> List<Work> {
  var found = List<Work>()
  for at, work in @work {
    if work.staff != staff or work.errand.urgent { continue }
    if touches([@turn(at)], start, end) or found.any(ahead => ahead.visit == work.visit) {
      found.push(work)
    }
  }

  found
}

// Whoever held these errands gives them up now, before starting on them, and has to be told next.
fn Audit.note_acceptance(edit self, answer: Answer, now: Moment) {
  var given_up = List<Work>()
  for at, work in @work {
    if work.offer != answer.offer or work.is_accepted { continue }
    expect now < work.answer_by

    // If its holder dropped it by an answer that came with this one, no alert could come between.
    if @pushed_aside_at.get(work.errand.id) != now { @check_offer_is_reported(at, now) }
    held = @find_held(work.errand.id) else continue
    expect now < @turn(held).0
    given_up.push(@work[held])
  }

  for work in given_up {
    if work.door <= now { @cut_at[work.visit] = now }
    @handed_over.push(Withdrawal {
      offer: work.offer,
      staff: work.staff,
      errand: work.errand.id,
      cause: if work.errand.urgent { :brought_forward } else { :joins_urgent_visit },
    })
  }

  @give_up(given_up)
  for work in @work.filter(work => work.offer == answer.offer and not work.is_accepted) {
    if not work.errand.urgent { continue }
    (start, end) = @turn(@work.find(work) else panic("it's booked"))
    for routine in @in_the_way(work.staff, start, end) { @push_aside(routine, now) }
  }

  for edit work in @work {
    if work.offer != answer.offer { continue }
    work.is_accepted = true
    for trouble in Trouble.all { @reported.swap_remove((work.errand.id, trouble)) }
  }
}

fn Audit.push_aside(edit self, work: Work, now: Moment) {
  @work.retain(other => other != work)
  @pushed_aside_at[work.errand.id] = now
  if work.door <= now { @cut_at[work.visit] = now }
  @pushed_aside.push(Withdrawal {
    offer: work.offer,
    staff: work.staff,
    errand: work.errand.id,
    cause: :urgent_work,
  })
}

fn Audit.note_withdrawal(edit self, job: Withdrawal, now: Moment) {
  at = @find_withdrawn(job)
  work = @work[at]
  left_at = work.left_at else now
  if job.cause is :off_duty | :ward_changed or job.cause is :urgent_work and work.is_accepted {
    for edit later in @work[at..] {
      if (later.visit, later.staff) == (work.visit, work.staff) { later.left_at = left_at }
    }
  }

  if job.cause is :brought_forward { @give_up([work]) } else { _ = @work.remove(at) }
  if work.is_accepted and work.door <= left_at { @cut_at[work.visit] = left_at }
}

// The person's later work in that visit moves up, unless they have something else to do then. If
// so, it keeps its time, as a visit of its own.
fn Audit.give_up(edit self, jobs: [Work]) {
  for job in reverse jobs {
    at = @work.find_where(work => (work.offer, work.errand.id) == (job.offer, job.errand.id))
      else panic("it was booked")
    (start, end) = @turn(at)
    gone = @work.remove(at)
    var is_busy = false, later = List<Size>()
    for index, work in @work {
      if work.staff != gone.staff { continue }
      if work.visit != gone.visit and touches([@turn(index)], start, end) { is_busy = true }
      if work.visit == gone.visit and index >= at { later.push(index) }
    }

    if not is_busy or later.is_empty() { continue }
    is_all = @work.count(work => work.visit == gone.visit) == later.size
    if not is_all or @cut_at.has(gone.visit) { @last_visit += 1 }
    visit = if is_all and not @cut_at.has(gone.visit) { gone.visit } else { @last_visit }
    for index in later { (@work[index].visit, @work[index].door) = (visit, end) }
  }
}

// Returns some of the work that was passed on.
fn Audit.note_pass(edit self, answer: Answer, now: Moment) -> Work {
  passed = @work.filter(work => work.offer == answer.offer)
  for work in passed {
    expect work.staff == answer.staff
    @paused_until[(work.errand.id, answer.staff)] = now + 10m
    @passed_by[work.errand.id].push(answer.staff)
  }

  @give_up(passed)
  passed[0]
}

fn Audit.note_visit(edit self, opening: Opening, now: Moment) {
  var ends = List<Moment>(), errands = List<Text>()
  if @cut_at.swap_remove(opening.visit) is some(time) { ends.push(time) }
  for at, work in @work {
    if work.visit != opening.visit { continue }
    expect work.left_at is none
    expect work.is_accepted and @open.swap_remove(work.errand.id) is not none
    expect (opening.room, opening.start) == (work.errand.room, work.door)
    expect opens(work.errand) <= opening.start and opening.end <= work.errand.by
    ends.push(@turn(at).1)
    errands.push(work.errand.id)
  }

  expect opening.errands == errands and opening.end == ends.max()
  expect @is_on_time(opening.end, now)
  @work.retain(work => work.visit != opening.visit)
  expect errands.all(id => @find_work(id) is none)
}

// Checks the withdrawals that these entries begin with, before any of them moves other work up.
fn Audit.check_withdrawals(edit self, entries: [Entry]) {
  count = entries.find_where(entry => entry.event.value is not :withdrawn(_)) else entries.size
  for entry in entries[..count] {
    :withdrawn(job) = entry.event.value else panic("it was counted")
    (now, at) = (entry.at, @find_withdrawn(job))
    (work, (start, end)) = (@work[at], @turn(at))

    // This one was checked with those before it, and then lost in a crash.
    if work.left_at is not none { continue }

    // Work that's finished would be done twice. But an unanswered offer that was overtaken just
    // before a crash is taken back at the next start, however late that is.
    expect now < end or now == @started_at and @is_moot(at)
    expect (job.offer, job.staff) == (work.offer, work.staff)

    // Accepted work isn't given up for a tidier plan, or if it's urgent, for another errand.
    if work.is_accepted {
      expect job.cause is :canceled | :off_duty | :ward_changed
        or job.cause is :urgent_work and not work.errand.urgent
    }

    if job.cause is :brought_forward | :joins_urgent_visit and @is_moot(at) { continue }
    next = entries[count].event.value
    match job.cause {
      :canceled => expect now < start and next == :canceled(ErrandId { errand: job.errand })
      :off_duty => expect leaves_before(next, work.staff, end)
      :urgent_work => {
        expect next is :offered(offer)
          and @open[offer.errands[0]].urgent
          and offer.staff == work.staff
          and offer.start < end
          and work.door < offer.end
          and (work.errand.urgent or not @could_spare(offer, now))
          and not (work.is_accepted and @is_asked_again(@open[offer.errands[0]], work.staff))
      }
      :brought_forward => expect work.errand.urgent
      :joins_urgent_visit => expect @may_join_urgent_visit(work, now)
      :ward_changed => expect now == @started_at and now < work.door and @is_ruled_out(work.visit)
    }

    is_held = @find_held(job.errand) is not none
    if work.errand.urgent and not is_held and job.cause is :brought_forward | :urgent_work {
      @owed[job.errand] = if job.cause is :brought_forward { start - 1us } else { start }
    }
  }
}

// Whether someone else could take this urgent offer just as soon, without dropping any work or
// holding up another urgent errand, and without having passed on it more often.
fn Audit.could_spare(self, offer: Offer, now: Moment) -> Bool {
  errand = @open[offer.errands[0]]
  passed_by = @passed_by[errand.id]
  start = @start_of(offer)

  // If it's being brought forward, the work behind it moves up into its old time.
  var moved = copy self
  moved.work.retain(work => work.errand.id != errand.id)
  @leaves_at.any((staff, _) => {
    moved.soonest(errand, staff, now, _ => true) is some(time)
      and time <= start
      and passed_by.count(name => name == staff) <= passed_by.count(name => name == offer.staff)
      and not @open.any((id, other) => {
        other.urgent
          and id != errand.id
          and @find_work(id) is none
          and @soonest(other, staff, now, each => each.urgent) is some(theirs)
          and touches([(theirs, theirs + takes(other))], start, start + takes(errand))
      })
  })
}

// Returns when its first errand would start. Other work may come along behind that.
fn Audit.start_of(self, offer: Offer) -> Moment {
  var start = offer.end
  for id in offer.errands { start -= takes(@open[id]) }
  start
}

fn leaves_before(event: Event, staff: Str, end: Moment) -> Bool {
  event is :off_duty(person) and person.staff == staff
    or event is :on_duty(duty) and duty.staff == staff and (duty.until else end) < end
}

// There has to be an urgent visit for it to join, and time for a second offer if the first lapses.
fn Audit.may_join_urgent_visit(self, work: Work, now: Moment) -> Bool {
  errand = work.errand
  not errand.urgent
    and now < work.door
    and first_start(errand, now + @ward.answer_time * 2, @hushed_for(errand)) is not none
    and @work.any(other => {
      other.errand.urgent
        and other.errand.room == errand.room
        and first_start(errand, other.door, @hushed_for(errand)) == other.door
    })
}

fn Audit.find_work(self, errand: Str) -> Size? {
  @work.find_where(work => work.errand.id == errand)
}

fn Audit.find_held(self, errand: Str) -> Size? {
  @work.find_where(work => work.errand.id == errand and work.is_accepted)
}

fn Audit.find_withdrawn(self, job: Withdrawal) -> Size {
  @work.find_where(work => work.errand.id == job.errand and work.offer == job.offer)
    else panic("it was booked")
}

// Returns when a piece of work starts and ends.
fn Audit.turn(self, index: Int) -> (Moment, Moment) {
  work = @work[index]
  var start = work.door
  for earlier in @work[..index] {
    if earlier.visit == work.visit and earlier.staff == work.staff {
      start += takes(earlier.errand)
    }
  }

  (start, start + takes(work.errand))
}

// Whether someone on the visit lacks a skill, or it's noisy at any time in a quiet period.
fn Audit.is_ruled_out(self, visit: Int) -> Bool {
  var end = Moment.epoch()
  for at, work in @work {
    if work.visit == visit { end = max(end, @turn(at).1) }
  }

  @work.filter(work => work.visit == visit).any(work => {
    not @has_skill(work.staff, work.errand) or touches(@hushed_for(work.errand), work.door, end)
  })
}

fn Audit.check_visits(self) {
  turns = List.filled_by(@work.size, index => @turn(index))
  for index, work in @work {
    end = turns[index].1

    // A visit that began before this run has been checked against the ward file of its own.
    expect work.door <= @started_at or not @is_ruled_out(work.visit)
    expect opens(work.errand) <= work.door and end <= @leaves_at[work.staff]
    expect not @is_double_booked(index)
    for other_index, other in @work {
      if other.visit == work.visit {
        expect other.door == work.door and turns[other_index].1 <= work.errand.by
      }
    }
  }
}

// Returns the soonest that this person could start the errand, if they had no work but what
// `is_fixed` picks.
fn Audit.soonest(
  self,
  errand: Errand,
  staff: Str,
  now: Moment,
  is_fixed: fn(Errand) -> Bool,
) -> Moment? {
  if not @has_skill(staff, errand) or @is_paused(errand.id, staff, now) { return none }
  var obstacles = @hushed_for(errand) + [(try @leaves_at.get(staff), now + forever)]
  for index, work in @work {
    if work.staff == staff and work.errand.id != errand.id and is_fixed(work.errand) {
      obstacles.push(@turn(index))
    }
  }

  first_start(errand, now + @ward.answer_time, obstacles)
}

// Nobody could start an urgent errand sooner, even if there were no routine work at all.
fn Audit.check_urgent(self, now: Moment) {
  for id, errand in @open {
    if not errand.urgent { continue }
    var planned = errand.by
    for at, work in @work {
      if work.errand.id == id { planned = min(planned, @turn(at).0) }
    }

    for staff, _ in @leaves_at {
      expect planned <= (@soonest(errand, staff, now, other => other.urgent) else planned)
    }
  }
}

// Returns why the errand can never be done, whoever comes on duty.
fn Audit.why_never(self, errand: Errand, now: Moment) -> Trouble? {
  since = now + @ward.answer_time
  if not @ward.skills.any((staff, _) => @has_skill(staff, errand)) { return :no_skill }
  if first_start(errand, since, []) is none { return :no_time }
  if first_start(errand, since, @hushed_for(errand)) is none { :quiet_period } else { none }
}

// Returns when an errand that could still be done is to be reported, if it has nobody.
fn Audit.alert_time(self, errand: Errand, now: Moment) -> Moment {
  if errand.urgent { return opens(errand) - @ward.notice }
  last = last_start(errand, now + @ward.answer_time, @hushed_for(errand)) else panic("it fits")
  last - @ward.notice
}

// Returns what's wrong with a piece of work that's on offer.
fn Audit.trouble_with(self, at: Size, now: Moment) -> Trouble? {
  errand = @work[at].errand
  if @find_held(errand.id) is not none { return none }
  if @passed_by[errand.id].size >= 3 { return :not_accepted }
  has_to_wait = @turn(at).0 > max(opens(errand), now + @ward.answer_time)
  if errand.urgent and has_to_wait { :delayed } else { none }
}

fn Audit.check_offer_is_reported(self, at: Size, now: Moment) {
  if @trouble_with(at, now) is some(trouble) {
    expect @reported.has((@work[at].errand.id, trouble))
  }
}

// The errand has no offer from `now` until `next`, and no alert comes in between.
fn Audit.check_wait_is_reported(self, errand: Errand, now: Moment, next: Moment) {
  has = Trouble.all.filter(trouble => @reported.has((errand.id, trouble)))
  expect has.has(:no_cover) or not @lacks_cover(errand, now)
  match @why_never(errand, now) {
    some(:no_time) => expect has.has(:no_time) or has.has(:quiet_period)
    some(trouble) => expect has.has(trouble)
    none => expect has.has(:nobody_free) or next <= @alert_time(errand, now)
  }
}

fn Audit.check_alert_is_true(self, alert: Alert, now: Moment) {
  errand = @open[alert.errand]
  expect (alert.room, alert.by) == (errand.room, errand.by) and now < errand.by
  expect @find_held(errand.id) is none
  if @find_work(errand.id) is some(at) {
    expect @trouble_with(at, now) == alert.trouble
    return
  }

  if alert.trouble is :no_cover {
    expect @lacks_cover(errand, now)
    return
  }

  expect alert.trouble == (@why_never(errand, now) else :nobody_free)
  if alert.trouble is not :nobody_free { return }
  expect @alert_time(errand, now) <= now
  for staff, _ in @leaves_at {
    start = @soonest(errand, staff, now, _ => true) else continue

    // Someone may only look free, if they're being kept for a visit that's yet to be offered.
    expect start + takes(errand) > now + @ward.notice
    expect @open.any((id, other) => {
      id != errand.id
        and @find_work(id) is none
        and @soonest(other, staff, now, _ => true) is not none
    })
  }
}
