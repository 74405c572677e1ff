// Wins back margins. Putting one errand off can take the only time at which another could have had
// its margin, just as it can crowd one out altogether.
import ./draft { Draft, Task }
import ./margin
import ./plain { Slot }
import ./planner { max_rounds }
import ./sketch { Sketch }
import ./span { Span }
import ./ward { Ward }

// Plans again while any errand would have more time in hand in its slot of a plain plan, which it
// then keeps. The sketch is only replaced by a better one.
pub fn keep_up(
  edit sketch: Sketch,
  slots: Map<Text, Slot>,
  booked: Sketch,
  tasks: [Frozen<Task>],
  ward: Ward,
) {
  var kept = Map<Text, Slot>(), behind = left_behind(sketch, slots, ward)
  for round in 0..=max_rounds {
    if behind.is_empty() { return }
    for id in behind { kept[id] = slots[id] }

    var trial = copy booked
    trial.place_keeping(tasks, if round < max_rounds { kept } else { slots }, ward)
    behind = left_behind(trial, slots, ward)
    if trial.cost(ward) < sketch.cost(ward) { sketch = trial }
  }
}

// Returns the errands that would be better off in their slots. The rest of their visits count too,
// since one of those may have had to join for want of its own.
fn left_behind(sketch: Sketch, slots: Map<Text, Slot>, ward: Ward) -> List<Text> {
  var found = sketch.unplaced.map(task => task.id)
  for _, drafts in sketch.rooms {
    for draft in drafts {
      if is_behind(draft, slots, ward) { found.extend(draft.picks.map(pick => pick.task.id)) }
    }
  }

  found.filter(id => slots.has(id))
}

fn is_behind(draft: Draft, slots: Map<Text, Slot>, ward: Ward) -> Bool {
  if not draft.is_short(ward) { return false }
  shortfalls = draft.shortfalls(ward).last_items(draft.picks.size)
  for at, pick in draft.picks {
    slot = slots.get(pick.task.id) else continue
    work = Span.of(slot.start, slot.stay.length)
    if ward.disturbs(draft.room, :own_room, work) and not draft.wakes(ward) { continue }
    if margin.shortfall(ward, pick.task.by, work.end, work.end) < shortfalls[at] { return true }
  }

  false
}
