// Plain plans, in which each errand has a visit of its own, as early as someone can go. They're a
// measure of how much can be done, and a place to fall back on for an errand that's crowded out.
import ./draft { Task }
import ./roster { Roster, Stay }
import ./span { Span }
import ./ward { Respect, Ward }

// When a plain plan has an errand done, and by whom.
pub data Slot { start: Moment, stay: Stay }

pub fn Slot.span(self) -> Span { Span.of(@start, @stay.length) }

pub fn Slot.wakes(self, room: Str, ward: Ward) -> Bool { ward.disturbs(room, :own_room, @span()) }

// Takes the tasks in the order given, and returns a slot for each that fits, by id. Of people who
// could go equally soon, it sends the first in the ward file. With `spares_sleep`, each keeps out
// of its room's own quiet periods if it can.
pub fn plan(
  take staff: Roster,
  tasks: [Frozen<Task>],
  ward: Ward,
  spares_sleep: Bool = false,
) -> Map<Text, Slot> {
  var slots = Map<Text, Slot>()
  for task in tasks {
    respect = task.noise.respect()
    preferred = if spares_sleep { waking_nobody(task) } else { respect }
    var found = first_slot(staff, task, preferred, ward)
    if found is none and preferred != respect { found = first_slot(staff, task, respect, ward) }
    slot = found else continue
    staff.book(slot.start, [slot.stay])
    slots[task.id] = slot
  }

  slots
}

// A search tries every order of this many tasks, and a plan that needs too many searches is given
// up. Nothing else, not even an urgent errand, is handled meanwhile.
const search_size = 5
const max_searches = 8

// Returns a slot outside the quiet periods for each task that it can. They go in order of their
// last chance of that, and one that doesn't fit is tried in every order with those just before it.
pub fn plan_waking_nobody(
  take staff: Roster,
  tasks: [Frozen<Task>],
  ward: Ward,
) -> Map<Text, Slot> {
  by_last_chance = tasks
    .filter_map(task => (try task.last_harmless_start(ward) + task.length, task))
    .sorted_by(((end, _)) => end)
  var slots = Map<Text, Slot>(), placed = List<Frozen<Task>>(), searches = 0
  for (_, task) in by_last_chance {
    if not fit_all(edit staff, edit slots, [task], ward) {
      if searches == max_searches { return Map() }
      searches += 1
      var trial = copy staff
      rivals = placed.last_items(search_size - 1)
      for rival in rivals { trial.release(slots[rival.id].start, [slots[rival.id].stay]) }
      if not fit_all(edit trial, edit slots, rivals + [task], ward) { continue }
      staff = trial
    }

    placed.push(task)
  }

  slots
}

// Books them all outside the quiet periods, in the first order that fits. If none does, it changes
// nothing, and returns false.
fn fit_all(
  edit staff: Roster,
  edit slots: Map<Text, Slot>,
  tasks: [Frozen<Task>],
  ward: Ward,
) -> Bool {
  firsts = tasks.filter_map(task => first_slot(staff, task, waking_nobody(task), ward))
  if firsts.size < tasks.size { return false }
  for at, slot in firsts {
    staff.book(slot.start, [slot.stay])
    if fit_all(edit staff, edit slots, tasks[..at] + tasks[at + 1..], ward) {
      slots[tasks[at].id] = slot
      return true
    }

    staff.release(slot.start, [slot.stay])
  }

  tasks.is_empty()
}

fn waking_nobody(task: Task) -> Respect {
  if task.noise is :noisy { :neighbors_too } else { :own_room }
}

fn first_slot(staff: Roster, task: Task, respect: Respect, ward: Ward) -> Slot? {
  starts = task.window.starts_for(task.length)
  task.people
    .filter_map(person => {
      stay = Stay { person, length: task.length }
      Slot {
        start: try staff.find_start(ward, task.room, respect, [stay], starts, :earliest),
        stay,
      }
    })
    .min_by(slot => slot.start)
}
