// How good a plan is, or one room's part of it.
import ./draft { Draft }
import ./margin { Shortfall }
import ./ward { Ward }

// A plan's first three priorities, in order. Lower is better.
pub data Cost {
  unplaced: Int = 0,  // the errands that aren't done
  wakings: Int = 0,   // the visits in their rooms' own quiet periods
  shortfall: Shortfall = Shortfall {},
}

pub Cost is Ordered

pub fn Cost.of(drafts: [Draft], ward: Ward) -> Cost {
  var cost = Cost {}
  cost.add(drafts, ward)
  cost
}

pub fn Cost.add(edit self, drafts: [Draft], ward: Ward) {
  for draft in drafts {
    if draft.wakes(ward) { @wakings += 1 }
    if not draft.is_short(ward) { continue }
    for each in draft.shortfalls(ward) { @shortfall.add(each) }
  }
}

// Returns just the part that matters more than any margin.
pub fn Cost.harm(self) -> Cost { Cost { ..self, shortfall: Shortfall {} } }

// Whether none of its parts is higher than the other's.
pub fn Cost.is_within(self, other: Cost) -> Bool {
  @unplaced <= other.unplaced and @wakings <= other.wakings and @shortfall <= other.shortfall
}
