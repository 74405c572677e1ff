// What a plan is made from, which stays the same through all of the planner's tries.
import ./board { Board }
import ./draft { Task }
import ./errand { Errand }
import ./proposal { Proposal }
import ./roster { Roster }
import ./sketch { Sketch }
import ./span { Side, Span }
import ./ward { Ward }

pub data Brief {
  ward: read Ward,
  board: read Board,
  now: Moment,
  last: [Proposal],              // the plan before this one, if that's known
  booked: read Sketch,           // just the booked visits
  arrivals: List<Frozen<Task>>,  // the waiting routine errands, in order of arrival
  tasks: List<Frozen<Task>>,     // the same, in order of when they should end
}

pub fn Brief.new(ward: Ward, board: Board, now: Moment, last: [Proposal], booked: Sketch) -> Brief {
  arrivals = waiting_tasks(ward, board, booked.roster, now)
  Brief { ward, board, now, last, booked, tasks: arrivals.sorted_by(task => task.aim), arrivals }
}

pub fn Brief.by_deadline(self) -> List<Frozen<Task>> { @arrivals.sorted_by(task => task.by) }

pub fn Brief.as_last_planned(self) -> List<Frozen<Task>> {
  as_planned(@last, @tasks, @booked.roster)
}

// Places the tasks in this order, around the booked visits.
pub fn Brief.attempt(self, order: [Frozen<Task>], side: Side) -> Sketch {
  var sketch = copy @booked
  sketch.place_all(order, @ward, side)
  sketch
}

fn waiting_tasks(ward: Ward, board: Board, staff: Roster, now: Moment) -> List<Frozen<Task>> {
  earliest = ward.earliest_start(now)
  var tasks = List<Frozen<Task>>()
  for ticket in board.waiting() {
    errand = ticket.errand
    people = staff.candidates(ticket, now)
    if errand.urgent or people.is_empty() { continue }

    // A quiet period can make the real deadline much earlier than the stated one.
    last_start = errand.last_start(ward, earliest) else continue
    window = Span { ..errand.window_from(earliest), end: last_start + errand.length() }
    passed =
      Map.of_pairs(ticket.passes.filter_map(pass => (try staff.find(pass.staff), pass.count)))
    tasks.push(Frozen.of(Task {
      id: errand.id,
      room: errand.room,
      skill: errand.skill,
      window,
      by: errand.by,
      aim: aim_of(errand, window, ward),
      length: errand.length(),
      noise: errand.noise,
      people: people.filter(person => staff.diaries[person].is_there(window, errand.length())),
      passed,
      after_visit: ticket.after_visit,
    }))
  }

  tasks
}

// Returns the last end in the window that leaves the errand its margin. If there's none, it's when
// the margin begins.
fn aim_of(errand: Errand, window: Span, ward: Ward) -> Moment {
  by = errand.by - ward.margin
  if window.end <= by { return window.end }
  last_start = Errand { ..errand, by }.last_start(ward, window.start) else return by
  last_start + errand.length()
}

// Returns the tasks that these proposals have, in their order, and each for just the same person.
pub fn as_planned(visits: [Proposal], tasks: [Frozen<Task>], staff: Roster) -> List<Frozen<Task>> {
  by_id = Map.of(tasks, task => (task.id, task))
  var found = List<Frozen<Task>>()
  for visit in visits {
    for share in visit.shares {
      for id in share.errands {
        task = by_id.get(id) else continue
        people = task.people.filter(person => staff.diaries[person].name == share.staff)
        found.push(Frozen.of(Task { ..task, people }))
      }
    }
  }

  found
}
