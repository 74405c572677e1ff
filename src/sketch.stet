// One attempt at a plan: the booked visits, and drafts for the routine errands placed so far.
import ./board { Board }
import ./cost { Cost, Gain }
import ./draft { Draft, Loss, Task }
import ./plain { Slot }
import ./relief
import ./roster { Roster }
import ./span { Side }
import ./ward { Ward }

// Every draft's stays are booked in the roster.
pub type Sketch {
  pub readonly roster: Roster,
  pub readonly rooms: Map<Text, List<Draft>> = Map(),
  pub readonly unplaced: List<Frozen<Task>> = [],
}

pub fn Sketch.of_booked(ward: Ward, board: Board, now: Moment) -> Sketch {
  var sketch = Sketch { roster: Roster.with_expected(ward, board, now) }
  for visit in board.visits { sketch.insert(Draft.of_visit(visit, board, sketch.roster)) }
  sketch
}

pub fn Sketch.cost(self, ward: Ward) -> Cost {
  var cost = Cost { unplaced: @unplaced.size }
  for _, drafts in @rooms { cost.add(drafts, ward) }
  cost
}

// Whether a patient is woken only for errands that could each be done at another time.
pub fn Sketch.may_wake_needlessly(self, ward: Ward) -> Bool {
  @rooms.any((_, drafts) => drafts.any(each => {
    each.wakes_for_picks(ward) and each.picks.all(pick => not pick.task.is_confined(ward))
  }))
}

fn Sketch.insert(edit self, take draft: Draft) {
  @roster.book(draft.start, draft.stays)
  @rooms.get_or_insert(draft.room, []).push(draft)
}

// Has the task share a visit if it can, unless one of its own is better for margins. It only takes
// a visit into the room's quiet period if neither can be done without that.
pub fn Sketch.place(edit self, task: Frozen<Task>, ward: Ward, side: Side) {
  if @try_place(task, ward, side, may_wake: false) { return }
  could_wake = task.noise is :quiet and ward.disturbs(task.room, :own_room, task.window)
  if not could_wake or not @try_place(task, ward, side, may_wake: true) { @unplaced.push(task) }
}

// Places the tasks in order.
pub fn Sketch.place_all(edit self, tasks: [Frozen<Task>], ward: Ward, side: Side = :latest) {
  for task in tasks { @place(task, ward, side) }
}

// A draft that has taken in a task, and the position of the one that it would replace, if any.
data Choice { draft: Draft, at: Size?, loss: Loss }

fn is_ideal(choice: Choice?) -> Bool { choice?.loss == Loss {} }

// Of equals, the first is kept.
fn keep_better(edit best: Choice?, take choice: Choice) {
  if best is none or best is some(rival) and choice.loss < rival.loss { best = choice }
}

fn Sketch.try_place(edit self, task: Frozen<Task>, ward: Ward, side: Side, may_wake: Bool) -> Bool {
  var best: Choice? = none
  @try_joins(edit best, task, ward, may_wake, (draft, staff) => {
    draft.with_task(task, ward, staff, side, may_wake)
  })

  if not is_ideal(best) and @roster.counts_on_shifts() {
    @try_joins(edit best, task, ward, may_wake, (draft, staff) => {
      relief.with_task(draft, task, ward, staff, side, may_wake)
    })
  }

  if not is_ideal(best) {
    empty = Draft.for_task(task)
    if empty.with_task(task, ward, @roster, side, may_wake) is some(alone) {
      keep_better(edit best, Choice { draft: alone, at: none, loss: alone.loss_since(empty, ward) })
    }
  }

  @settle(best else return false)
  true
}

fn Sketch.settle(edit self, take choice: Choice) {
  at = choice.at else return @insert(choice.draft)
  edit draft = @rooms[choice.draft.room][at]
  @roster.release(draft.start, draft.stays)
  draft = take choice.draft
  @roster.book(draft.start, draft.stays)
}

// Places the tasks in order, each as late as it can be. One that has a slot in `kept` is sure of a
// place, since nothing else is given that time before its turn.
pub fn Sketch.place_keeping(edit self, tasks: [Frozen<Task>], kept: Map<Text, Slot>, ward: Ward) {
  for _, slot in kept { @roster.book(slot.start, [slot.stay]) }
  for task in tasks {
    if kept.get(task.id) is some(slot) { @roster.release(slot.start, [slot.stay]) }
    @place(task, ward, :latest)
  }
}

// Moves each new visit as late as its margins and the others allow, beginning with the last.
pub fn Sketch.put_off(edit self, ward: Ward) {
  var order = List<(Moment, Text, Size)>()
  for room, drafts in @rooms {
    for at, draft in drafts {
      if draft.booked is none { order.push((draft.start, room, at)) }
    }
  }

  for (_, room, at) in reverse order.sorted() {
    edit draft = @rooms[room][at]
    @roster.release(draft.start, draft.stays)
    draft.put_off(ward, @roster)
    @roster.book(draft.start, draft.stays)
  }
}

pub fn Sketch.has_time_for(self, task: Frozen<Task>, ward: Ward) -> Bool {
  Draft.for_task(task).with_task(task, ward, @roster, :earliest, may_wake: true) is not none
}

// Tries `add` on each of the drafts that the task might join, with that draft's stays not booked,
// until `best` is ideal.
fn Sketch.try_joins(
  edit self,
  edit best: Choice?,
  task: Task,
  ward: Ward,
  may_wake: Bool,
  add: fn(Draft, Roster) -> Draft?,
) {
  for at, draft in @rooms.get_or_insert(task.room, []) {
    // The first try has had all that a disturbing visit can offer.
    if not draft.has_room_for(task) or may_wake and draft.is_disturbing(ward) { continue }
    @roster.release(draft.start, draft.stays)
    joined = add(draft, @roster)
    @roster.book(draft.start, draft.stays)
    larger = joined else continue
    loss = larger.loss_since(draft, ward)
    keep_better(edit best, Choice { draft: larger, at, loss })
    if is_ideal(best) { return }
  }
}

// Keeps the drafts so far from moving or growing longer.
pub fn Sketch.pin(edit self) {
  for _, edit drafts in @rooms {
    for edit draft in drafts { draft.pin() }
  }
}

// One room of a sketch, with these tasks taken out to be placed again around the other rooms' work.
pub type Unplanned { room: Text, rest: Sketch, pub readonly tasks: List<Frozen<Task>> }

// Takes out the room's new visits.
pub fn Sketch.unplan(self, room: Str) -> Unplanned {
  @unplan_where(room, self, draft => draft.booked is none)
}

// The same for the drafts that `should_go` picks. One that's booked goes back to how it is in
// `booked`, without what was to join it.
pub fn Sketch.unplan_where(
  self,
  room: Str,
  booked: Sketch,
  should_go: fn(Draft) -> Bool,
) -> Unplanned {
  var rest = Sketch { roster: @roster }, tasks = List<Frozen<Task>>()
  for draft in @rooms[room] {
    rest.roster.release(draft.start, draft.stays)
    if not should_go(draft) {
      rest.insert(draft)
      continue
    }

    tasks.extend(draft.picks.map(pick => pick.task))
    id = draft.booked else continue
    rest.insert(booked.rooms[room].first_where(each => each.booked == id) else panic("it's booked"))
  }

  Unplanned { room, rest, tasks }
}

// Has `place` put the tasks back, and adopts the room's new drafts if they have them all and make
// this gain. Returns whether it did. No other room may have changed since.
pub fn Sketch.replan(
  edit self,
  take unplanned: Unplanned,
  gain: Gain,
  ward: Ward,
  place: fn(edit Sketch, [Frozen<Task>]),
) -> Bool {
  var Unplanned { room, rest: trial, tasks } = take unplanned
  if tasks.is_empty() { return false }
  place(edit trial, tasks)
  if not trial.unplaced.is_empty() or not gain.is_made(trial.rooms[room], @rooms[room], ward) {
    return false
  }

  @roster = take trial.roster
  swap(edit @rooms[room], edit trial.rooms[room])
  true
}
