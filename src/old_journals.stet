// What the board allows for only so that journals from earlier versions still open. None of it is a
// rule of today's worker.
part of board

// Today, pending withdrawals are recorded before any other event. An earlier version that was cut
// off went on without those of dropped jobs, which then stayed booked and could be `visited`.
fn Board.forget_unrecorded_drops(edit self) {
  @pending.retain(each => each.reason is not :dropped(_))
}

// Returns the time as of which a `brought_forward` that isn't pending counts. Today that's always
// of an unanswered offer whose door hasn't opened, so any time before its visit would do, and the
// start of the run that made it is one. Earlier versions could count the door as opened:
// - They withdrew accepted work before its new offer, which counts from now.
// - After a crash, they withdrew an overtaken offer after `started`, which counts from that.
fn Board.overtaken_at(self, job: Withdrawal, now: Moment) -> Moment {
  if @holder(job.errand)?.job.offer == job.offer { now } else { min(@last_started else now, now) }
}
