// Lengthens a room's longest stretch of quiet, without adding a visit.
//
// Any stretch splits the room's errands by deadline. Those that are due first come before it, and
// should be done as early as they can be, and the rest as late. So this tries the splits.
import ./brief { Brief }
import ./cost { longest_quiet }
import ./draft { Task }
import ./sketch { Sketch }
import ./span { Span }

// Each try plans the whole room again, so a crowded room only gets its most promising ones. Nothing
// else, not even an urgent errand, is handled meanwhile.
const max_tries = 8

// The first `count` tasks come before a stretch, which can't be longer than `at_most`.
data Split { count: Size, at_most: Duration }

fn splits(tasks: [Frozen<Task>], earliest: Moment) -> List<Split> {
  var found = List<Split>(), done = earliest
  for count in 1..tasks.size {
    (before, after) = (tasks[count - 1], tasks[count])
    done = max(done, max(before.window.start, earliest) + before.length)
    found.push(Split { count, at_most: after.aim - after.length - done })
  }

  found.sorted_by(split => -split.at_most)
}

pub fn lengthen(edit sketch: Sketch, room: Str, brief: Brief) {
  if sketch.rooms[room].count(draft => draft.booked is none) < 2 { return }
  unplanned = sketch.unplan(room)
  tasks = unplanned.tasks.sorted_by(task => task.aim)

  // Going early is a bet that no more errands will come. If some have come since a visit that left
  // others waiting, the bet is off, or each new one would open the door for the same stretch.
  if tasks.any(task => task.after_visit != tasks[0].after_visit) { return }

  // A visit that's brought forward still gets full notice, so that there's time to reassign it.
  ward = brief.ward
  earliest = brief.now + ward.notice
  since = brief.board.quiet_since(room) else brief.now
  for split in splits(tasks, earliest).first_items(max_tries) {
    if split.at_most <= longest_quiet(sketch.rooms[room], since) { break }
    _ = sketch.replan(unplanned, :longer_stretch(since), ward, (edit trial, _) => {
      trial.place_all(tasks[..split.count].map(task => not_before(task, earliest)), ward, :earliest)
      trial.pin()  // Otherwise the rest would join those visits, and push them later again.
      trial.place_all(tasks[split.count..], ward)
    })
  }
}

fn not_before(task: Task, earliest: Moment) -> Frozen<Task> {
  Frozen.of(Task {
    ..task,
    window: Span { ..task.window, start: max(task.window.start, earliest) },
  })
}
