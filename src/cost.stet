// How good a plan is, or one room's part of it.
import ./draft { Draft }
import ./margin { Shortfall }
import ./span
import ./ward { Ward }

// A plan's first three priorities, in order. Lower is better.
pub data Cost {
  unplaced: Int = 0,  // the errands that aren't done
  wakings: Int = 0,   // the visits in their rooms' own quiet periods
  shortfall: Shortfall = Shortfall {},
}

pub Cost is Ordered

pub fn Cost.of(drafts: [Draft], ward: Ward) -> Cost {
  var cost = Cost {}
  cost.add(drafts, ward)
  cost
}

pub fn Cost.add(edit self, drafts: [Draft], ward: Ward) {
  for draft in drafts {
    if draft.wakes(ward) { @wakings += 1 }
    if not draft.is_short(ward) { continue }
    for each in draft.shortfalls(ward) { @shortfall.add(each) }
  }
}

// Returns just the part that matters more than any margin.
pub fn Cost.harm(self) -> Cost { Cost { ..self, shortfall: Shortfall {} } }

// Whether none of its parts is higher than the other's.
fn Cost.is_within(self, other: Cost) -> Bool {
  @unplaced <= other.unplaced and @wakings <= other.wakings and @shortfall <= other.shortfall
}

// What a room's drafts have to gain, for them to replace those that it has.
pub type Gain =
  | lower_cost
  | fewer_wakings
  | longer_stretch(since: Moment)  // This is the last priority, so nothing is given up for it.

pub fn Gain.is_made(self, trial: [Draft], present: [Draft], ward: Ward) -> Bool {
  match self {
    :lower_cost => Cost.of(trial, ward) < Cost.of(present, ward)
    :fewer_wakings => Cost.of(trial, ward).wakings < Cost.of(present, ward).wakings
    :longer_stretch(since) => trial.size <= present.size
      and longest_quiet(trial, since) > longest_quiet(present, since)
      and Cost.of(trial, ward).is_within(Cost.of(present, ward))
  }
}

// `since` is when the room's door last closed.
pub fn longest_quiet(drafts: [Draft], since: Moment) -> Duration {
  spans = drafts.map(draft => draft.span()).sorted_by(each => each.start)
  span.gaps(since, spans).map(gap => gap.length()).max() else 0s
}
