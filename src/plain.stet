// Plain plans, in which each errand has a visit of its own, as early as someone can go. They're a
// measure of how much can be done, and a place to fall back on for an errand that's crowded out.
import ./draft { Task }
import ./roster { Roster, Stay }
import ./span { Span }
import ./ward { Respect, Ward }

pub data Slot { start: Moment, stay: Stay }

pub fn Slot.span(self) -> Span { Span.of(@start, @stay.length) }

pub fn Slot.wakes(self, room: Str, ward: Ward) -> Bool { ward.disturbs(room, :own_room, @span()) }

// Takes the tasks in the order given, and returns a slot for each that fits, by id. Of people who
// could go equally soon, it sends the first in the ward file. With `spares_sleep`, each keeps out
// of its room's own quiet periods if it can.
pub fn plan(
  take staff: Roster,
  tasks: [Frozen<Task>],
  ward: Ward,
  spares_sleep: Bool = false,
) -> Map<Text, Slot> {
  var slots = Map<Text, Slot>()
  for task in tasks {
    respect = task.noise.respect()
    preferred: Respect = if spares_sleep and respect is :nothing { :own_room } else { respect }
    var found = first_slot(staff, task, preferred, ward)
    if found is none and preferred != respect { found = first_slot(staff, task, respect, ward) }
    slot = found else continue
    staff.book(slot.start, [slot.stay])
    slots[task.id] = slot
  }

  slots
}

fn first_slot(staff: Roster, task: Task, respect: Respect, ward: Ward) -> Slot? {
  starts = task.window.starts_for(task.length)
  task.people
    .filter_map(person => {
      stay = Stay { person, length: task.length }
      Slot {
        start: try staff.find_start(ward, task.room, respect, [stay], starts, :earliest),
        stay,
      }
    })
    .min_by(slot => slot.start)
}
