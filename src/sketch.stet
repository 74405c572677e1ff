// One attempt at a plan: the booked visits, and drafts for the routine errands placed so far.
import ./board { Board }
import ./draft { Draft, Task }
import ./plain { Slot }
import ./relief
import ./roster { Roster }
import ./span { Side }
import ./ward { Ward }

// Every draft's stays are booked in the roster.
pub type Sketch {
  pub readonly roster: Roster,
  pub readonly rooms: Map<Text, List<Draft>> = Map(),
  pub readonly unplaced: List<Frozen<Task>> = [],
}

pub fn Sketch.of_booked(ward: Ward, board: Board, now: Moment) -> Sketch {
  var sketch = Sketch { roster: Roster.with_expected(ward, board, now) }
  for visit in board.visits {
    var draft = Draft.of_visit(visit, sketch.roster)

    // Joining a visit whose work is all moving away would keep its door opening.
    if visit.jobs.all(job => board.is_moving(job)) { draft.window.end = visit.start }
    sketch.insert(draft)
  }

  sketch
}

fn Sketch.insert(edit self, take draft: Draft) {
  @roster.book(draft.start, draft.stays)
  @rooms.get_or_insert(draft.room, []).push(draft)
}

// Has the task share a visit if it can, and otherwise gives it one of its own. It only takes a
// visit into the room's quiet period if neither can be done without that.
pub fn Sketch.place(edit self, task: Frozen<Task>, ward: Ward, side: Side) {
  if @try_place(task, ward, side, may_wake: false) { return }
  could_wake = task.noise is :quiet and ward.disturbs(task.room, :own_room, task.window)
  if not could_wake or not @try_place(task, ward, side, may_wake: true) { @unplaced.push(task) }
}

// A draft that has taken in a task, and the position of the one that it would replace, if any.
data Choice { draft: Draft, at: Size? }

fn Sketch.try_place(edit self, task: Frozen<Task>, ward: Ward, side: Side, may_wake: Bool) -> Bool {
  var best = @find_join(task, ward, may_wake, (draft, staff) => {
    draft.with_task(task, ward, staff, side, may_wake)
  })

  if best is none and @roster.counts_on_shifts() {
    best = @find_join(task, ward, may_wake, (draft, staff) => {
      relief.with_task(draft, task, ward, staff, side, may_wake)
    })
  }

  if best is none
      and Draft.for_task(task).with_task(task, ward, @roster, side, may_wake) is some(alone) {
    best = Choice { draft: alone, at: none }
  }

  @settle(best else return false)
  true
}

fn Sketch.settle(edit self, take choice: Choice) {
  at = choice.at else return @insert(choice.draft)
  edit draft = @rooms[choice.draft.room][at]
  @roster.release(draft.start, draft.stays)
  draft = take choice.draft
  @roster.book(draft.start, draft.stays)
}

// Places the tasks in order, each as late as it can be. One that has a slot in `kept` is sure of a
// place, since nothing else is given that time before its turn.
pub fn Sketch.place_keeping(edit self, tasks: [Frozen<Task>], kept: Map<Text, Slot>, ward: Ward) {
  for _, slot in kept { @roster.book(slot.start, [slot.stay]) }
  for task in tasks {
    if kept.get(task.id) is some(slot) { @roster.release(slot.start, [slot.stay]) }
    @place(task, ward, :latest)
  }
}

// Moves each new visit as late as the others leave room for, beginning with the last.
pub fn Sketch.put_off(edit self, ward: Ward) {
  var order = List<(Moment, Text, Size)>()
  for room, drafts in @rooms {
    for at, draft in drafts {
      if draft.booked is none { order.push((draft.start, room, at)) }
    }
  }

  for (_, room, at) in reverse order.sorted() {
    edit draft = @rooms[room][at]
    @roster.release(draft.start, draft.stays)
    draft.put_off(ward, @roster)
    @roster.book(draft.start, draft.stays)
  }
}

pub fn Sketch.has_time_for(self, task: Frozen<Task>, ward: Ward) -> Bool {
  Draft.for_task(task).with_task(task, ward, @roster, :earliest, may_wake: true) is not none
}

// Tries `add` on each of the drafts that the task might join, with that draft's stays not booked.
fn Sketch.find_join(
  edit self,
  task: Task,
  ward: Ward,
  may_wake: Bool,
  add: fn(Draft, Roster) -> Draft?,
) -> Choice? {
  for at, draft in @rooms.get_or_insert(task.room, []) {
    // The first try has had all that a disturbing visit can offer.
    if not draft.window.overlaps(task.window) or may_wake and draft.is_disturbing(ward) { continue }
    @roster.release(draft.start, draft.stays)
    joined = add(draft, @roster)
    @roster.book(draft.start, draft.stays)
    if take joined is some(larger) { return Choice { draft: larger, at } }
  }

  none
}

// Returns a sketch of just this room, with its new visits taken out again, and their tasks.
pub fn Sketch.unplan(self, room: Str) -> (Sketch, List<Frozen<Task>>) {
  var part = Sketch { roster: @roster }, tasks = List<Frozen<Task>>()
  for draft in @rooms[room] {
    part.roster.release(draft.start, draft.stays)
    if draft.booked is none {
      tasks.extend(draft.picks.map(pick => pick.task))
    } else {
      part.insert(draft)
    }
  }

  (part, tasks)
}

// Keeps the drafts so far from moving or growing longer.
pub fn Sketch.pin(edit self) {
  for _, edit drafts in @rooms {
    for edit draft in drafts { draft.window = draft.span() }
  }
}

// Puts back a room that came from `unplan`, and has been planned again.
pub fn Sketch.adopt(edit self, room: Str, part: Sketch) {
  @roster = part.roster
  @rooms[room] = part.rooms[room]
}
