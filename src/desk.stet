// Where decisions are written down. Each one becomes an event, which is applied to the board at
// once and kept for the journal.
import ./board { Board, is_booked_in }
import ./event { Cause, Entry, Event, Offer, Withdrawal }
import ./promptness
import ./proposal { Proposal, Share }
import ./safety
import ./span { Span }
import ./visit { Job, Status, Visit }
import ./ward { Ward }

pub type Desk {
  pub readonly ward: Frozen<Ward>,
  pub readonly board: Board,
  pub now: Moment,
  pub plan: List<Proposal> = [],  // the last for the routine errands, which isn't saved
  unsaved: List<Entry> = [],
}

pub fn Desk.new(take ward: Ward, take board: Board, now: Moment) -> Desk {
  Desk { ward: Frozen.of(ward), board, now }
}

pub spec fn Desk.delays_nothing(self) -> Bool { promptness.is_none_delayed(@ward, @board, @now) }

pub fn Desk.record(edit self, take event: Event) {
  claim if (old self).delays_nothing() and (old @board).is_harmless(old event) { @delays_nothing() }
  claim if old event is :withdrawn(job) and job.cause is :joins_urgent_visit {
    every id: Text {
      if (old @board).is_apart(id) { @board.is_apart(id) }
    }
  }

  claim if old event is :alert(alert) and alert.trouble is not :no_cover {
    @board.is_seen_to(alert.errand)
  }

  claim if old event is :alert(_) | :visited(_) { @board.neglects_no_more(old @board) }
  claim @unsaved == old @unsaved + [Entry.new(@now, old event)]

  // An offer only gets this far if its visit is booked as it says, and keeps the rules.
  claim if old event is :offered(offer) {
    @board.visit(offer.visit) is some(visit)
      and is_booked_in(offer, visit)
      and (not visit.span().is_on_calendar() or safety.is_safe(@ward, @board, visit))
  }

  entry = Entry.new(@now, event)
  @board.apply(entry) catch _ { panic("a decision follows from the board") }
  proof promptness.none_becomes_delayed(@ward, old @board, @board, @now)

  // Every offer passes through here, so none that breaks a rule can be saved or sent.
  if entry.event.value is :offered(offer) {
    visit = @board.visit(offer.visit) else panic("the offer has just been booked")
    if safety.find_fault(@ward, @board, visit) is some(fault) { panic("an unsafe offer: {fault}") }
  }

  @unsaved.push(entry)
}

// Returns the events since the last call.
pub fn Desk.take_entries(edit self) -> List<Entry> { replace(edit @unsaved, []) }

// Offers someone a share of a booked visit, or with none, of a new one. Returns the visit's id.
pub fn Desk.offer(edit self, visit: Int?, room: Str, start: Moment, share: Share) -> Int {
  claim if (old self).delays_nothing() { @delays_nothing() }

  id = visit else (@board.last_visit + 1)
  var end = @board.visit(id)?.stay_of(share.staff).end else start
  for errand in share.errands { end += @board.tickets[errand].errand.length() }

  @record(:offered(Offer {
    offer: @board.last_offer + 1,
    staff: share.staff,
    visit: id,
    room,
    start,
    end,
    errands: share.errands,
    answer_by: @now + @ward.answer_time,
  }))

  id
}

// Whether the visit would keep the rules with this share added to it.
pub fn Desk.can_offer(self, take visit: Visit, share: Share) -> Bool {
  status: Status = :offered(@now + @ward.answer_time)
  for id in share.errands {
    errand = @board.tickets[id].errand
    if not visit.add(Job { errand, staff: share.staff, offer: @board.last_offer + 1, status }) {
      return false
    }
  }

  safety.find_fault(@ward, @board, visit) is none
}

// Takes back each job that `should_go` picks, given the job and when it would be done.
pub fn Desk.withdraw(edit self, cause: Cause, should_go: fn(Job, Span) -> Bool) {
  var found = List<Withdrawal>()
  for visit in @board.visits {
    for at, job in visit.jobs {
      if should_go(job, visit.turn_of(at)) { found.push(job.withdrawal(cause)) }
    }
  }

  for withdrawal in found { @record(:withdrawn(withdrawal)) }
}

// Tells people of the jobs that they've just handed over or dropped.
pub fn Desk.record_pending(edit self) {
  while @board.pending.first()?.job is some(job) { @record(:withdrawn(job)) }
}
