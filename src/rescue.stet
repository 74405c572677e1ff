// Wins back margins and sleep. Putting one errand off can take the only time at which another could
// have had its margin or woken nobody, just as it can crowd one out altogether.
import ./cost { Cost }
import ./draft { Draft, Task }
import ./margin
import ./plain { Slot }
import ./planner { max_rounds }
import ./sketch { Sketch }
import ./ward { Ward }

// Plans again while any errand would be better off in its slot of a plain plan, which it then
// keeps. The sketch is only replaced by a better one.
pub fn keep_up(
  edit sketch: Sketch,
  slots: Map<Text, Slot>,
  booked: Sketch,
  tasks: [Frozen<Task>],
  ward: Ward,
) {
  var kept = Map<Text, Slot>(), behind = left_behind(sketch, slots, ward)
  for round in 0..=max_rounds {
    if behind.is_empty() { return }
    for id in behind { kept[id] = slots[id] }

    var trial = copy booked
    trial.place_keeping(tasks, if round < max_rounds { kept } else { slots }, ward)
    behind = left_behind(trial, slots, ward)
    if trial.cost(ward) < sketch.cost(ward) { sketch = trial }
  }
}

// Returns the errands that would be better off in their slots. The rest of their visits count too,
// since one of those may have had to join for want of its own.
fn left_behind(sketch: Sketch, slots: Map<Text, Slot>, ward: Ward) -> List<Text> {
  var found = sketch.unplaced.map(task => task.id)
  for _, drafts in sketch.rooms {
    for draft in drafts {
      if is_behind(draft, slots, ward) { found.extend(draft.picks.map(pick => pick.task.id)) }
    }
  }

  found.filter(id => slots.has(id))
}

fn is_behind(draft: Draft, slots: Map<Text, Slot>, ward: Ward) -> Bool {
  if draft.wakes_for_picks(ward) and draft.picks.all(pick => {
    slots.get(pick.task.id) is some(slot) and not slot.wakes(draft.room, ward)
  }) {
    return true
  }

  if not draft.is_short(ward) { return false }
  shortfalls = draft.shortfalls(ward).last_items(draft.picks.size)
  for at, pick in draft.picks {
    slot = slots.get(pick.task.id) else continue
    if slot.wakes(draft.room, ward) and not draft.wakes(ward) { continue }
    end = slot.span().end
    if margin.shortfall(ward, pick.task.by, end, end) < shortfalls[at] { return true }
  }

  false
}

// Gives margins to a sketch that was made without any, one visit at a time, wherever that loses no
// errand and wakes nobody. One visit's move can make room for another's, so it goes round again.
pub fn tighten(edit sketch: Sketch, booked: Sketch, tasks: [Frozen<Task>], ward: Ward) {
  by_id = Map.of(tasks, task => (task.id, task))
  in_order = tasks.sorted_by(task => task.aim)
  for _ in 0..max_rounds {
    var has_improved = false
    for task in in_order {
      if replan_visit(edit sketch, booked, task, by_id, ward) { has_improved = true }
    }

    if not has_improved { return }
  }
}

// Places a visit's errands again, if it lacks a margin and this task is its first. Returns whether
// that was better.
fn replan_visit(
  edit sketch: Sketch,
  booked: Sketch,
  first: Task,
  by_id: Map<Text, Frozen<Task>>,
  ward: Ward,
) -> Bool {
  drafts = sketch.rooms[first.room]
  if not drafts.any(each => begins_with(each, first) and each.is_short(ward)) { return false }

  unplanned = sketch.unplan_where(first.room, booked, each => begins_with(each, first))

  // They may only be better off if they don't keep another visit going, as into the quiet period.
  for is_pinned in [false, true] {
    is_adopted = sketch.replan(unplanned, :lower_cost, ward, (edit trial, tasks) => {
      if is_pinned { trial.pin() }
      trial.place_all(tasks.map(task => by_id[task.id]).sorted_by(task => task.aim), ward)
    })

    if is_adopted { return true }
  }

  false
}

// Plans each room of such a sketch afresh, with its margins and around the others, if that's better
// for it. So a room that has to do without doesn't take the rest with it.
pub fn replan_rooms(
  edit sketch: Sketch,
  booked: Sketch,
  tasks: [Frozen<Task>],
  ward: Ward,
  polish: fn(edit Sketch, Str),
) {
  for room, own in tasks.sorted_by(task => task.aim).group_by(task => task.room) {
    if Cost.of(sketch.rooms[room], ward) == Cost {} { continue }
    unplanned = sketch.unplan_where(room, booked, _ => true)
    _ = sketch.replan(unplanned, :lower_cost, ward, (edit trial, placed) => {
      ids = Set.of(placed.map(task => task.id))
      trial.place_all(own.filter(task => ids.has(task.id)), ward)
      if trial.unplaced.is_empty() { polish(edit trial, room) }
    })
  }
}

fn begins_with(visit: Draft, task: Task) -> Bool { visit.picks.first()?.task.id == task.id }
