// Takes jobs off the board by `withdrawn` events. One event can cost people several jobs, and the
// worker may be cut off before it has recorded them all. So the board notes the rest as pending at
// once, and a restart can finish the step.
part of board

// A withdrawal that's still to be recorded.
pub data Pending { job: Withdrawal, reason: Reason }

pub type Reason =
  // An offer to move it has been accepted, and the job is already off the board.
  | handed_over
  // Its person was sent away at this time, and will never get to it. It's booked until its event.
  | dropped(at: Moment)

// The holder gives up this job, since an offer to move it has been accepted. They're told first.
fn Board.hand_over(edit self, job: Job, now: Moment) {
  @pending.insert(0, Pending { job: job.withdrawal_for_move(), reason: :handed_over })
  @vacate(job.offer, job.errand.id, now)
}

// Someone who was asked again has kept their routine work until now, when they accept this errand.
fn Board.push_aside(edit self, errand: Str, now: Moment) {
  Booking { job, turn } = @holder(errand) else fail Inconsistent {}
  for visit in @visits {
    if visit.has(errand) { continue }
    for kept in visit.in_the_way(job.staff, turn) {
      _ = @pending.push_unique(Pending {
        job: kept.withdrawal(:urgent_work),
        reason: :dropped(now),
      })
    }
  }
}

fn Board.withdraw(edit self, job: Withdrawal, now: Moment) {
  claim if job.cause is not :brought_forward {
    every visit in old @visits { visit.has(job.errand) or @visits.has(visit) }
  }

  claim every id: Text {
    if job.cause is not :brought_forward and (old self).is_apart(id) { @is_apart(id) }
  }

  if @pending.find_where(each => each.job == job) is some(at) { return @finish_pending(at) }
  if job.cause is :brought_forward {
    return @vacate(job.offer, job.errand, @overtaken_at(job, now))
  }

  @drop_later_jobs(job, now)
  @release(job.offer, job.errand, now)
}

// A dropped job goes as of when its person was sent away, however late that's recorded.
fn Board.finish_pending(edit self, at: Size) {
  Pending { job, reason } = @pending.remove(at)
  match reason {
    :handed_over => {}
    :dropped(time) => @release(job.offer, job.errand, time)
  }
}

// Someone who is sent away drops the rest of that visit too. That's noted at the first job, so that
// no crash can leave the others to move up into time that has passed.
fn Board.drop_later_jobs(edit self, first: Withdrawal, now: Moment) {
  jobs = @visits[@find_visit(first.offer, first.errand)].jobs
  at = jobs.find_where(job => job.is_for(first.offer, first.errand)) else fail Inconsistent {}
  is_sent_away = first.cause is :off_duty | :ward_changed
    or first.cause is :urgent_work and jobs[at].is_accepted()
  if not is_sent_away { return }
  for later in jobs[at + 1..].filter(job => job.staff == first.staff) {
    @pending.push(Pending { job: later.withdrawal(first.cause), reason: :dropped(now) })
  }
}
