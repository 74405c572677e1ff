// Gives margins back to a sketch that was made without any, wherever that loses no errand and wakes
// nobody.
import ./brief { Brief }
import ./cost { Cost }
import ./draft { Draft, Task }
import ./sketch { Sketch }

// One visit's move can make room for another's, so they're all tried up to this many times.
const max_passes = 3

pub fn visit_by_visit(edit sketch: Sketch, brief: Brief) {
  by_id = Map.of(brief.tasks, task => (task.id, task))
  for _ in 0..max_passes {
    var has_improved = false
    for task in brief.tasks {
      if replan_visit(edit sketch, task, by_id, brief) { has_improved = true }
    }

    if not has_improved { return }
  }
}

// Places a visit's errands again, if it lacks a margin and this task is its first. Returns whether
// that was better. `by_id` has the tasks with their margins, which the sketch's own lack.
fn replan_visit(
  edit sketch: Sketch,
  first: Task,
  by_id: Map<Text, Frozen<Task>>,
  brief: Brief,
) -> Bool {
  ward = brief.ward
  if not sketch.rooms[first.room].any(each => begins_with(each, first) and each.is_short(ward)) {
    return false
  }

  unplanned = sketch.unplan_where(first.room, brief.booked, each => begins_with(each, first))

  // They may only be better off if they don't keep another visit going, as into the quiet period.
  for is_pinned in [false, true] {
    is_adopted = sketch.replan(unplanned, :lower_cost, ward, (edit trial, tasks) => {
      if is_pinned { trial.pin() }
      trial.place_all(tasks.map(task => by_id[task.id]).sorted_by(task => task.aim), ward)
    })

    if is_adopted { return true }
  }

  false
}

fn begins_with(visit: Draft, task: Task) -> Bool { visit.picks.first()?.task.id == task.id }

// Plans each room afresh, with its margins and around the others, if that's better for it. So a
// room that has to do without doesn't take the rest with it.
pub fn room_by_room(edit sketch: Sketch, brief: Brief, polish: fn(edit Sketch, Str)) {
  ward = brief.ward
  for room, own in brief.tasks.group_by(task => task.room) {
    if Cost.of(sketch.rooms[room], ward) == Cost {} { continue }
    unplanned = sketch.unplan_where(room, brief.booked, _ => true)
    _ = sketch.replan(unplanned, :lower_cost, ward, (edit trial, placed) => {
      ids = Set.of(placed.map(task => task.id))
      trial.place_all(own.filter(task => ids.has(task.id)), ward)
      if trial.unplaced.is_empty() { polish(edit trial, room) }
    })
  }
}
