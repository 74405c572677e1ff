// Plans a room again, in another order, if that means fewer visits in its own quiet period.
import ./brief { Brief, as_planned }
import ./draft { Task }
import ./sketch { Sketch }
import ./ward { Ward }

pub fn protect(edit sketch: Sketch, room: Str, brief: Brief) {
  ward = brief.ward
  waking = sketch.rooms[room].filter(draft => draft.wakes(ward))
  if waking.size < 2 { return }

  // In order of deadline, an errand that's confined to the quiet period can join one that isn't,
  // and so miss a visit that it could have shared with another that is.
  if waking.any(draft => draft.picks.any(pick => not pick.task.is_confined(ward))) {
    _ = sketch.replan(sketch.unplan(room), :fewer_wakings, ward, (edit trial, tasks) => {
      trial.place_all(confined_first(tasks, ward), ward)
    })
  }

  // Errands may have let their chance go by, to share a visit that only one crew can make.
  before = brief.last.filter(visit => visit.room == room)
  if before.count(visit => ward.disturbs(room, :own_room, visit.span))
      < waking.count(draft => not draft.picks.is_empty()) {
    _ = sketch.replan(sketch.unplan(room), :fewer_wakings, ward, (edit trial, tasks) => {
      known = as_planned(before, tasks, trial.roster)
      trial.place_all(known + tasks.filter(task => known.all(other => other.id != task.id)), ward)
    })
  }

  // An errand may be keeping a booked visit going into the quiet period, when it could share
  // another that's there.
  if waking.any(draft => draft.booked is not none and not draft.picks.is_empty()) {
    unplanned = sketch.unplan_where(room, brief.booked, _ => true)
    _ = sketch.replan(unplanned, :fewer_wakings, ward, (edit trial, tasks) => {
      trial.pin()
      trial.place_all(confined_first(tasks, ward), ward)
    })
  }
}

fn confined_first(tasks: [Frozen<Task>], ward: Ward) -> List<Frozen<Task>> {
  tasks.sorted_by(task => (not task.is_confined(ward), task.aim))
}
