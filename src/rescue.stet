// Second tries at the whole plan. Putting one errand off can take the only time at which another
// could have been done, woken nobody or had its margin.
import ./brief { Brief }
import ./draft { Draft }
import ./margin
import ./plain { Slot }
import ./sketch { Sketch }
import ./ward { Ward }

// Tries again with the crowded-out errands first, and then with nothing put off until every errand
// has its place.
pub fn try_other_orders(edit sketch: Sketch, brief: Brief) {
  if not sketch.unplaced.any(task => brief.booked.has_time_for(task, brief.ward)) { return }

  crowded_out = Set.of(sketch.unplaced.map(task => task.id))
  reordered = brief.attempt(brief.tasks.sorted_by(task => not crowded_out.has(task.id)), :latest)
  if reordered.unplaced.size < sketch.unplaced.size { sketch = reordered }
  if sketch.unplaced.is_empty() { return }

  var early = brief.attempt(brief.tasks, :earliest)
  if early.unplaced.size < sketch.unplaced.size {
    early.put_off(brief.ward)
    sketch = early
  }
}

// It has to do as much as a plain plan in order of deadline. And what the last plan put off mustn't
// be lost, just because that plan can't be found again.
pub fn match_plain_errands(edit sketch: Sketch, brief: Brief) {
  if sketch.unplaced.is_empty() { return }
  by_deadline = plain.plan(copy brief.booked.roster, brief.by_deadline(), brief.ward)
  as_before = plain.plan(copy brief.booked.roster, brief.as_last_planned(), brief.ward)
  slots = if as_before.size > by_deadline.size { as_before } else { by_deadline }
  keep_up(edit sketch, slots, :as_many_errands, brief)
}

// Wins back the sleep, the margins and the errands that those two plain plans have, when they keep
// out of the quiet periods.
pub fn match_plain_cost(edit sketch: Sketch, brief: Brief) {
  ward = brief.ward
  could_gain = sketch.may_wake_needlessly(ward)
    or ward.margin > 0s and sketch.cost(ward) > brief.booked.cost(ward)
  if not could_gain { return }
  for order in [brief.by_deadline(), brief.as_last_planned()] {
    slots = plain.plan(copy brief.booked.roster, order, ward, spares_sleep: true)
    keep_up(edit sketch, slots, :none_worse_off, brief)
  }
}

// Errands may only fit around a quiet period in another order.
pub fn search_for_sleep(edit sketch: Sketch, brief: Brief) {
  if not sketch.may_wake_needlessly(brief.ward) { return }
  slots = plain.plan_waking_nobody(copy brief.booked.roster, brief.tasks, brief.ward)
  keep_up(edit sketch, slots, :none_worse_off, brief)
}

// How a sketch is to compare with a plain plan.
type Goal =
  | as_many_errands  // This is rule 8 of NOTES.md, so it's met whatever else that costs.
  | none_worse_off   // For this, the sketch is only replaced by one that costs less.

// Each round plans everything again, so after this many, all of the plain plan's slots are kept.
const max_rounds = 3

// Plans again until the goal is met. Only the errands that have been left behind keep their slots
// of the plain plan, so the rest can share as they did.
fn keep_up(edit sketch: Sketch, slots: Map<Text, Slot>, goal: Goal, brief: Brief) {
  ward = brief.ward
  var kept = Map<Text, Slot>(), behind = left_behind(sketch, slots, goal, brief)
  for round in 0..=max_rounds {
    if behind.is_empty() { return }
    for id in behind { kept[id] = slots[id] }

    var trial = copy brief.booked
    trial.place_keeping(brief.tasks, if round < max_rounds { kept } else { slots }, ward)
    behind = left_behind(trial, slots, goal, brief)
    if goal is :as_many_errands or trial.cost(ward) < sketch.cost(ward) { sketch = trial }
  }
}

// Returns the errands that need their slots, or none once the goal is met.
fn left_behind(sketch: Sketch, slots: Map<Text, Slot>, goal: Goal, brief: Brief) -> List<Text> {
  if goal is :as_many_errands and brief.tasks.size - sketch.unplaced.size >= slots.size {
    return []
  }

  var found = sketch.unplaced.map(task => task.id)
  if goal is :none_worse_off { found.append(worse_off(sketch, slots, brief.ward)) }
  found.filter(id => slots.has(id))
}

// Returns the placed errands that would be better off in their slots. The rest of their visits
// count too, since one of those may have had to join for want of its own.
fn worse_off(sketch: Sketch, slots: Map<Text, Slot>, ward: Ward) -> List<Text> {
  var found = List<Text>()
  for _, drafts in sketch.rooms {
    for draft in drafts {
      if is_behind(draft, slots, ward) { found.extend(draft.picks.map(pick => pick.task.id)) }
    }
  }

  found
}

fn is_behind(draft: Draft, slots: Map<Text, Slot>, ward: Ward) -> Bool {
  if draft.wakes_for_picks(ward) and draft.picks.all(pick => {
    slots.get(pick.task.id) is some(slot) and not slot.wakes(draft.room, ward)
  }) {
    return true
  }

  if not draft.is_short(ward) { return false }
  shortfalls = draft.shortfalls(ward).last_items(draft.picks.size)
  for at, pick in draft.picks {
    slot = slots.get(pick.task.id) else continue
    if slot.wakes(draft.room, ward) and not draft.wakes(ward) { continue }
    end = slot.span().end
    if margin.shortfall(ward, pick.task.by, end, end) < shortfalls[at] { return true }
  }

  false
}
