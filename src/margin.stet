// Time in hand. A visit is planned to end the ward's margin before the deadline of each of its
// routine errands, and an errand that can't have that starts as early as it can.
import ./errand { Errand }
import ./span { Side, Starts }
import ./ward { Ward }

// How many errands lack their margin, and in all, how long after it begins their own work ends.
// Lower is better.
pub data Shortfall { errands: Int = 0, lateness: Duration = 0s }

pub Shortfall is Ordered

pub fn Shortfall.add(edit self, other: Shortfall) {
  @errands += other.errands
  @lateness += other.lateness
}

// Returns the shortfall of one routine errand, whose own work is `done` at that time.
pub fn shortfall(ward: Ward, by: Moment, done: Moment, visit_end: Moment) -> Shortfall {
  aim = by - ward.margin
  if visit_end <= aim { Shortfall {} } else { Shortfall { errands: 1, lateness: done - aim } }
}

// Whether the errand has its margin if its visit ends at `end`, but not if that's put back to
// `later`.
pub fn is_lost(ward: Ward, errand: Errand, end: Moment, later: Moment) -> Bool {
  not errand.urgent and end <= errand.by - ward.margin < later
}

// Has `find` look from this side among the starts at which a visit of this length would end by
// `aim`. If none will do, it looks for the earliest of all.
pub fn search<T>(
  starts: Starts,
  length: Duration,
  aim: Moment,
  side: Side,
  find: fn(Starts, Side) -> T?,
) -> T? {
  last = aim - length
  if starts.last <= last { return find(starts, side) }
  find(Starts { ..starts, last }, side) else find(starts, :earliest)
}
