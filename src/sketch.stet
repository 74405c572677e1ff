// One attempt at a plan: the booked visits, and drafts for the routine errands placed so far.
import ./board { Board }
import ./draft { Draft, Task }
import ./roster { Roster }
import ./span { Side }
import ./ward { Ward }

// Every draft's stays are booked in the roster.
pub type Sketch {
  pub readonly roster: Roster,
  pub readonly rooms: Map<Text, List<Draft>> = Map(),
  pub readonly unplaced: List<Frozen<Task>> = [],
}

pub fn Sketch.of_booked(ward: Ward, board: Board) -> Sketch {
  var sketch = Sketch { roster: Roster.on_duty(ward, board) }
  for visit in board.visits { sketch.insert(Draft.of_visit(visit, sketch.roster)) }
  sketch
}

fn Sketch.insert(edit self, take draft: Draft) {
  @roster.book(draft.start, draft.stays)
  @rooms.get_or_insert(draft.room, []).push(draft)
}

// Has the task share a visit if it can, and otherwise gives it one of its own.
pub fn Sketch.place(edit self, task: Frozen<Task>, ward: Ward, side: Side) {
  for edit draft in @rooms.get_or_insert(task.room, []) {
    if join(edit draft, task, ward, edit @roster, side) { return }
  }

  var alone = Draft.for_task(task)
  if alone.try_add(task, ward, @roster, side) { @insert(alone) } else { @unplaced.push(task) }
}

pub fn Sketch.has_time_for(self, task: Frozen<Task>, ward: Ward) -> Bool {
  var alone = Draft.for_task(task)
  alone.try_add(task, ward, @roster, :earliest)
}

// Tries to add a task to a draft whose stays are booked, and keeps them booked.
fn join(edit draft: Draft, task: Frozen<Task>, ward: Ward, edit staff: Roster, side: Side) -> Bool {
  if not draft.window.overlaps(task.window) { return false }
  staff.release(draft.start, draft.stays)
  has_joined = draft.try_add(task, ward, staff, side)
  staff.book(draft.start, draft.stays)
  has_joined
}
