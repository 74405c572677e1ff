// One opening of a door. Everyone on the visit goes in at its start, and each works through their
// own jobs in order, so the visit ends when the busiest of them does.
import ./errand { Errand, Noise }
import ./event { Cause, Withdrawal }
import ./span { Span }

pub type Status = offered(answer_by: Moment) | accepted

// An errand, and the person whom it's been offered to.
pub data Job { errand: Errand, staff: Text, offer: Int, status: Status }

pub fn Job.is_accepted(self) -> Bool { @status is :accepted }

pub fn Job.is_for(self, offer: Int, errand: Str) -> Bool {
  @offer == offer and @errand.id == errand
}

pub fn Job.withdrawal(self, cause: Cause) -> Withdrawal {
  Withdrawal { offer: @offer, staff: @staff, errand: @errand.id, cause }
}

// Urgent work only moves to be done sooner, and routine work to join an urgent visit.
pub fn Job.withdrawal_for_move(self) -> Withdrawal {
  @withdrawal(if @errand.urgent { :brought_forward } else { :joins_urgent_visit })
}

pub type Visit {
  pub readonly id: Int,
  pub readonly room: Text,
  pub readonly start: Moment,
  pub readonly jobs: List<Job> = [],
  // When a job was last taken away after the door had opened. The room was disturbed until then,
  // even if no jobs are left.
  pub readonly cut_at: Moment? = none,
}
  // The visit starts after every errand's window has opened, and everyone on it has finished by
  // every errand's deadline.
  claim every job in @jobs {
    if job.errand.from is some(from) { from <= @start }
  }
  claim every job in @jobs {
    every other in @jobs {
      is_done_by(@start, workload(@jobs, other.staff), job.errand.by)
    }
  }
  // So has anyone who was called away.
  claim every job in @jobs { (@cut_at else @start) <= job.errand.by }

spec fn is_done_by(start: Moment, minutes: Int, deadline: Moment) -> Bool {
  minutes * 60_000_000 <= (deadline - start).micros()
}

spec fn workload(jobs: [Job], staff: Str) -> Int {
  jobs.sum(job => if job.staff == staff { Int(job.errand.minutes) } else { 0 })
}

fn minutes_of(jobs: [Job], staff: Str) -> Int {
  claim result == workload(jobs, staff)

  jobs.sum(job => if job.staff == staff { Int(job.errand.minutes) } else { 0 })
}

fn minutes_until(start: Moment, end: Moment) -> Int { (end - start).micros().floor_div(60_000_000) }

pub fn Visit.new(id: Int, room: Str, start: Moment) -> Visit { Visit { id, room, start } }

// Adds a job after that person's others. Returns false, and changes nothing, if the visit would
// then be outside any errand's window.
pub fn Visit.add(edit self, take job: Job) -> Bool {
  claim @jobs == if result { old @jobs + [old job] } else { old @jobs }
  claim @extends(old self)

  if job.errand.from is some(from) and from > @start { return false }
  if @cut_at is some(time) and time > job.errand.by { return false }
  stay = minutes_of(@jobs, job.staff) + Int(job.errand.minutes)
  limit = minutes_until(@start, job.errand.by)
  if stay > limit or @jobs.any(other => stay > minutes_until(@start, other.errand.by)) {
    return false
  }

  if @crew().any(staff => minutes_of(@jobs, staff) > limit) { return false }

  @jobs.push(job)
  true
}

// Takes away an errand's job, and returns it. That person's later jobs move up.
pub fn Visit.remove(edit self, offer: Int, errand: Str, now: Moment) -> Job? {
  at = try @jobs.find_where(job => job.is_for(offer, errand))
  if @has_begun(now) and @jobs[at].status is :accepted { @cut_at = min(now, @span().end) }
  @jobs.remove(at)
}

pub fn Visit.accept(edit self, offer: Int, errand: Str) {
  if edit @jobs.first_where(job => job.is_for(offer, errand)) is some(job) {
    job.status = :accepted
  }
}

pub spec fn Visit.holders(self, errand: Str) -> Int {
  @jobs.count(job => job.errand.id == errand and job.is_accepted())
}

// Whether it has all of the other visit's jobs, at the same times.
pub spec fn Visit.extends(self, other: Visit) -> Bool {
  every at, job in other.jobs { @jobs.get(at) == job and @turn(at) == other.turn(at) }
}

pub fn Visit.has(self, errand: Str) -> Bool { @jobs.any(job => job.errand.id == errand) }

pub fn Visit.has_begun(self, now: Moment) -> Bool { @start <= now }

pub fn Visit.noise(self) -> Noise {
  if @jobs.any(job => job.errand.noise is :noisy) { :noisy } else { :quiet }
}

pub fn Visit.crew(self) -> List<Text> {
  claim every job in @jobs { result.has(job.staff) }
  claim every staff in result { @jobs.any(job => job.staff == staff) }

  var crew = List<Text>()
  for job in @jobs { _ = crew.push_unique(job.staff) }
  crew
}

// Returns the time that one person spends in the room.
pub fn Visit.stay_of(self, staff: Str) -> Span {
  claim every job in @jobs { job.errand.allows(result) }
  claim result.start == @start
  claim if @jobs.any(job => job.staff == staff) {
    result.length().micros() == workload(@jobs, staff) * 60_000_000
  }

  Span { start: @start, end: @start + minutes_of(@jobs, staff) * 1m }
}

pub fn Visit.keeps_busy(self, staff: Str, during: Span) -> Bool {
  claim result == (@jobs.any(job => job.staff == staff) and @stay_of(staff).overlaps(during))

  stay = @stay_of(staff)
  stay.length() > 0s and stay.overlaps(during)
}

// Returns the jobs that the person would have to drop, to be somewhere else at this time: those
// that they wouldn't have finished by then.
pub fn Visit.in_the_way(self, staff: Str, during: Span) -> List<Job> {
  if not @keeps_busy(staff, during) { return [] }
  var jobs = List<Job>()
  for at, job in @jobs {
    if job.staff == staff and @turn_of(at).end > during.start { jobs.push(job) }
  }

  jobs
}

// A job is done after that person's earlier ones. The limit is far beyond the last Moment, and only
// keeps the number within an Int.
pub spec fn Visit.turn(self, at: Size) -> Span {
  job = @jobs.get(at) else return Span.of(@start, 0s)
  Span.of(@start + max(0, min(workload(@jobs[..at], job.staff), 1 << 40)) * 1m, job.errand.length())
}

// Returns the time at which the job at this position is done.
pub fn Visit.turn_of(self, at: Size) -> Span {
  claim result == @turn(at)

  start = @start + minutes_of(@jobs[..at], @jobs[at].staff) * 1m
  Span { start, end: start + @jobs[at].errand.length() }
}

// Returns the time from when the door opens until the last person leaves.
pub fn Visit.span(self) -> Span {
  claim result.start == @start
  claim every job in @jobs { job.errand.allows(result) }

  // It doesn't get there by being too short.
  claim every job in @jobs { is_done_by(@start, workload(@jobs, job.staff), result.end) }
  claim every at in 0..@jobs.size { @turn(at).end <= result.end }

  var end = @cut_at else @start
  for staff in @crew() { end = max(end, @stay_of(staff).end) }
  Span { start: @start, end }
}
