// Plans a room again, in another order, if that means fewer visits in its own quiet period.
import ./cost { Cost }
import ./draft { Task }
import ./planner { Proposal }
import ./sketch { Sketch }
import ./ward { Ward }

// `booked` has just the booked visits, and `last` is the plan before this one.
pub fn protect(edit sketch: Sketch, room: Str, booked: Sketch, last: [Proposal], ward: Ward) {
  waking = sketch.rooms[room].filter(draft => draft.wakes(ward))
  if waking.size < 2 { return }

  // In order of deadline, an errand that's confined to the quiet period can join one that isn't,
  // and so miss a visit that it could have shared with another that is.
  if waking.any(draft => draft.picks.any(pick => not pick.task.is_confined(ward))) {
    try_order(edit sketch, room, ward, tasks => {
      tasks.sorted_by(task => (not task.is_confined(ward), task.aim))
    })
  }

  // Errands may have let their chance go by, to share a visit that only one crew can make.
  before = last.filter(visit => visit.room == room)
  if before.count(visit => ward.disturbs(room, :own_room, visit.span))
      < waking.count(draft => not draft.picks.is_empty()) {
    staff = sketch.roster
    try_order(edit sketch, room, ward, tasks => {
      known = planner.as_planned(before, tasks, staff)
      known + tasks.filter(task => known.all(other => other.id != task.id))
    })
  }

  // An errand may be keeping a booked visit going into the quiet period, when it could share
  // another that's there.
  if waking.any(draft => draft.booked is not none and not draft.picks.is_empty()) {
    var (blank, tasks) = sketch.unplan_where(room, booked, _ => true)
    blank.pin()
    in_order = tasks.sorted_by(task => (not task.is_confined(ward), task.aim))
    try_placing(edit sketch, room, blank, in_order, ward)
  }
}

fn try_order(
  edit sketch: Sketch,
  room: Str,
  ward: Ward,
  arrange: fn([Frozen<Task>]) -> List<Frozen<Task>>,
) {
  (blank, tasks) = sketch.unplan(room)
  try_placing(edit sketch, room, blank, arrange(tasks), ward)
}

fn try_placing(
  edit sketch: Sketch,
  room: Str,
  take trial: Sketch,
  tasks: [Frozen<Task>],
  ward: Ward,
) {
  for task in tasks { trial.place(task, ward, :latest) }
  if trial.unplaced.is_empty()
      and Cost.of(trial.rooms[room], ward).harm() < Cost.of(sketch.rooms[room], ward).harm() {
    sketch.adopt(room, trial)
  }
}
