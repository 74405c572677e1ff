// Gathers the waiting routine errands into visits. Getting them done comes first, then keeping out
// of each room's own quiet periods, then margins, then fewer visits, and then a longer stretch of
// quiet. A plan is only a proposal, and is made afresh whenever anything changes. Booked visits are
// never moved.
//
// The errand that's due first is put off as long as it can be, and the others in its room join it
// if their windows allow. That gives the fewest visits when staff are plentiful and errands are
// short, and leaves the most time for further errands to arrive. Then a room's first visits may
// be brought forward, for the sake of a longer stretch of quiet after them.
import ./board { Board }
import ./draft { Task }
import ./errand { Errand }
import ./plain { Slot }
import ./rescue
import ./roster { Roster }
import ./sketch { Sketch }
import ./sleep
import ./span { Side, Span }
import ./stretch
import ./ward { Ward }

// The errands that one person would do, in order.
pub data Share { staff: Text, errands: List<Text> }

// A new visit, or more work for the booked visit with this id.
pub data Proposal { visit: Int?, room: Text, span: Span, shares: List<Share> }

// Returns proposals in order of time. An errand that can't be staffed is in none of them. `last` is
// the plan before this one, if that's known.
pub fn plan(ward: Ward, board: Board, now: Moment, last: [Proposal] = []) -> List<Proposal> {
  booked = Sketch.of_booked(ward, board, now)
  var sketch = arrange(booked, ward, board, now, last)

  // Aiming early can take the time that another errand needs, to be done at all or without waking
  // the patient. If a plan with no margin shows that, it's used, with what margins it has room for.
  if ward.margin > 0s and sketch.cost(ward).harm() > booked.cost(ward).harm() {
    var safer = arrange(booked, Ward { ..ward, margin: 0s }, board, now, last)
    if safer.cost(ward).harm() < sketch.cost(ward).harm() {
      tasks = waiting_tasks(ward, board, booked.roster, now)
      rescue.tighten(edit safer, booked, tasks, ward)
      rescue.replan_rooms(edit safer, booked, tasks, ward, (edit trial, room) => {
        polish(edit trial, room, booked, ward, board, now, last)
      })

      sketch = safer
    }
  }

  proposals(sketch)
}

fn arrange(booked: Sketch, ward: Ward, board: Board, now: Moment, last: [Proposal]) -> Sketch {
  waiting = waiting_tasks(ward, board, booked.roster, now)
  tasks = waiting.sorted_by(task => task.aim)
  var sketch = best_attempt(booked, tasks, ward)

  // It has to do as much as a plain plan in order of deadline. And what the last plan put off
  // mustn't be lost, just because that plan can't be found again.
  if not sketch.unplaced.is_empty() {
    by_deadline = plain.plan(booked.roster, waiting.sorted_by(task => task.by), ward)
    as_before = plain.plan(booked.roster, as_planned(last, tasks, booked.roster), ward)
    slots = if as_before.size > by_deadline.size { as_before } else { by_deadline }
    keep_up(edit sketch, slots, booked, tasks, ward)
  }

  // The same goes for sleep, for margins, and for whatever aiming early has crowded out.
  if sketch.may_wake_needlessly(ward)
      or ward.margin > 0s and sketch.cost(ward) > booked.cost(ward) {
    for order in [waiting.sorted_by(task => task.by), as_planned(last, tasks, booked.roster)] {
      slots = plain.plan(copy booked.roster, order, ward, spares_sleep: true)
      rescue.keep_up(edit sketch, slots, booked, tasks, ward)
    }
  }

  // Errands may only fit around a quiet period in another order.
  if sketch.may_wake_needlessly(ward) {
    slots = plain.plan_waking_nobody(copy booked.roster, tasks, ward)
    rescue.keep_up(edit sketch, slots, booked, tasks, ward)
  }

  for room in sketch.rooms.keys() { polish(edit sketch, room, booked, ward, board, now, last) }
  sketch
}

// Improves one room's visits, around those of the others.
fn polish(
  edit sketch: Sketch,
  room: Str,
  booked: Sketch,
  ward: Ward,
  board: Board,
  now: Moment,
  last: [Proposal],
) {
  sleep.protect(edit sketch, room, booked, last, ward)

  // A visit that's brought forward still gets full notice, so that there's time to reassign it.
  stretch.lengthen(edit sketch, room, board.quiet_since(room) else now, now + ward.notice, ward)
}

// Returns them in order of arrival.
fn waiting_tasks(ward: Ward, board: Board, staff: Roster, now: Moment) -> List<Frozen<Task>> {
  earliest = ward.earliest_start(now)
  var tasks = List<Frozen<Task>>()
  for ticket in board.waiting() {
    errand = ticket.errand
    people = staff.candidates(ticket, now)
    if errand.urgent or people.is_empty() { continue }

    // A quiet period can make the real deadline much earlier than the stated one.
    last_start = errand.last_start(ward, earliest) else continue
    window = Span { ..errand.window_from(earliest), end: last_start + errand.length() }
    passed =
      Map.of_pairs(ticket.passes.filter_map(pass => (try staff.find(pass.staff), pass.count)))
    tasks.push(Frozen.of(Task {
      id: errand.id,
      room: errand.room,
      skill: errand.skill,
      window,
      by: errand.by,
      aim: aim_of(errand, window, ward),
      length: errand.length(),
      noise: errand.noise,
      people: people.filter(person => staff.diaries[person].is_there(window, errand.length())),
      passed,
      after_visit: ticket.after_visit,
    }))
  }

  tasks
}

// Returns the last end in the window that leaves the errand its margin. If there's none, it's when
// the margin begins.
fn aim_of(errand: Errand, window: Span, ward: Ward) -> Moment {
  by = errand.by - ward.margin
  if window.end <= by { return window.end }
  last_start = Errand { ..errand, by }.last_start(ward, window.start) else return by
  last_start + errand.length()
}

// Returns the tasks that these proposals have, in their order, and each for just the same person.
pub fn as_planned(visits: [Proposal], tasks: [Frozen<Task>], staff: Roster) -> List<Frozen<Task>> {
  by_id = Map.of(tasks, task => (task.id, task))
  var found = List<Frozen<Task>>()
  for visit in visits {
    for share in visit.shares {
      for id in share.errands {
        task = by_id.get(id) else continue
        people = task.people.filter(person => staff.diaries[person].name == share.staff)
        found.push(Frozen.of(Task { ..task, people }))
      }
    }
  }

  found
}

// Putting work off can crowd out an errand that could have been done. Getting it done matters more
// than quiet, so this tries again with the crowded-out errands first, and then with nothing put
// off until every errand has its place.
fn best_attempt(booked: Sketch, tasks: [Frozen<Task>], ward: Ward) -> Sketch {
  var best = attempt(booked, tasks, ward, :latest)
  if not best.unplaced.any(task => booked.has_time_for(task, ward)) { return best }

  crowded_out = Set.of(best.unplaced.map(task => task.id))
  reordered = tasks.sorted_by(task => not crowded_out.has(task.id))
  second = attempt(booked, reordered, ward, :latest)
  if second.unplaced.size < best.unplaced.size { best = second }
  if best.unplaced.is_empty() { return best }

  var third = attempt(booked, tasks, ward, :earliest)
  if third.unplaced.size < best.unplaced.size {
    third.put_off(ward)
    best = third
  }

  best
}

// Each round plans everything again, so after this many, all of the plain plan's slots are kept.
pub const max_rounds = 3

// Plans again, if need be, until the sketch does as many errands as a plain plan with these slots.
// Only those that have been crowded out keep their slots, so the rest can share as they did.
fn keep_up(
  edit sketch: Sketch,
  slots: Map<Text, Slot>,
  booked: Sketch,
  tasks: [Frozen<Task>],
  ward: Ward,
) {
  var kept = Map<Text, Slot>()
  for round in 0..=max_rounds {
    if tasks.size - sketch.unplaced.size >= slots.size { return }
    for task in sketch.unplaced {
      if slots.get(task.id) is some(slot) { kept[task.id] = slot }
    }

    sketch = copy booked
    sketch.place_keeping(tasks, if round < max_rounds { kept } else { slots }, ward)
  }
}

fn attempt(booked: Sketch, tasks: [Frozen<Task>], ward: Ward, side: Side) -> Sketch {
  var sketch = copy booked
  sketch.place_all(tasks, ward, side)
  sketch
}

fn proposals(sketch: Sketch) -> List<Proposal> {
  var found = List<Proposal>()
  for room, drafts in sketch.rooms {
    for draft in drafts {
      if draft.picks.is_empty() { continue }
      var shares = List<Share>()
      for person, picks in draft.picks.group_by(pick => pick.person) {
        staff = sketch.roster.diaries[person].name
        shares.push(Share { staff, errands: picks.map(pick => pick.task.id) })
      }

      found.push(Proposal { visit: draft.booked, room, span: draft.span(), shares })
    }
  }

  found.sorted_by(proposal => proposal.span.start)
}
