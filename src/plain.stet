// Plain plans, in which each errand has a visit of its own, as early as someone can go. They're a
// measure of how much can be done, and a place to fall back on for an errand that's crowded out.
import ./draft { Task }
import ./roster { Roster, Stay }
import ./ward { Ward }

pub data Slot { start: Moment, stay: Stay }

// Takes the tasks in the order given, and returns a slot for each that fits, by id. Of people who
// could go equally soon, it sends the first in the ward file.
pub fn plan(take staff: Roster, tasks: [Frozen<Task>], ward: Ward) -> Map<Text, Slot> {
  var slots = Map<Text, Slot>()
  for task in tasks {
    slot = task.people
        .filter_map(person => first_slot(staff, person, task, ward))
        .min_by(slot => slot.start)
      else continue
    staff.book(slot.start, [slot.stay])
    slots[task.id] = slot
  }

  slots
}

fn first_slot(staff: Roster, person: Size, task: Task, ward: Ward) -> Slot? {
  stay = Stay { person, length: task.length }
  starts = task.window.starts_for(task.length)
  start = try staff.find_start(ward, task.room, task.noise.respect(), [stay], starts, :earliest)
  Slot { start, stay }
}
