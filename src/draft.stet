// A visit that's still being put together. Its time and its crew can change as errands join it.
import ./board { Board }
import ./errand { Noise }
import ./margin { Shortfall }
import ./roster { Roster, Stay }
import ./span { Side, Span, Starts }
import ./visit { Visit }
import ./ward { Respect, Ward }

// A routine errand that's waiting for a visit. `window` is what's left of its own, which a quiet
// period may end before its deadline, `by`. `people` are those who could be asked.
pub data Task {
  id: Text,
  room: Text,
  skill: Text,
  window: Span,
  by: Moment,
  aim: Moment,  // when it should end, to have its margin
  length: Duration,
  noise: Noise,
  people: List<Size>,
  passed: Map<Size, Int>,  // how often each person has passed on it, if they have
  after_visit: Int?,       // as on its ticket
}

pub fn Task.passes_by(self, person: Size) -> Int { @passed.get(person) else 0 }

// Returns its last start that's outside the room's own quiet periods.
pub fn Task.last_harmless_start(self, ward: Ward) -> Moment? {
  ward.find_start(@room, :own_room, @window.starts_for(@length), @length, :latest)
}

// Whether it can only be done in one of those.
pub fn Task.is_confined(self, ward: Ward) -> Bool { @last_harmless_start(ward) is none }

pub data Pick { task: Frozen<Task>, person: Size }

// A routine errand's deadline, and when its own work would end.
pub data Turn { by: Moment, done: Moment }

pub data Draft {
  room: Text,
  start: Moment,
  window: Span,         // where the windows of all its errands overlap
  due: Moment? = none,  // the first deadline of its routine errands
  noise: Noise = :quiet,
  stays: List<Stay> = [],
  picks: List<Pick> = [],
  // The booked visit that `picks` are to be added to, if any. Its start and its jobs can't change.
  booked: Int? = none,
  booked_turns: List<Turn> = [],
  is_urgent: Bool = false,
  is_closed: Bool = false,  // whether nothing may join it
}

// Returns an empty draft, for this task to join.
pub fn Draft.for_task(task: Task) -> Draft {
  Draft { room: task.room, start: task.window.start, window: task.window }
}

pub fn Draft.of_visit(visit: Visit, board: Board, staff: Roster) -> Draft {
  var window = Span { start: visit.start, end: visit.jobs.first()?.errand.by else visit.start }
  for job in visit.jobs { window.end = min(window.end, job.errand.by) }

  // Someone who has gone off duty may have finished their part of a visit that's still under way.
  var stays = List<Stay>()
  for name in visit.crew() {
    stays.push(Stay {
      person: staff.find(name) else continue,
      length: visit.stay_of(name).length(),
    })
  }

  // If the clock is set back, such a visit can seem not to have begun.
  has_been_left = stays.size < visit.crew().size or visit.cut_at is not none

  // Joining a visit whose work is all moving away would keep its door opening.
  is_moving = visit.jobs.all(job => board.is_moving(job))

  var turns = List<Turn>()
  for at, job in visit.jobs {
    if not job.errand.urgent {
      turns.push(Turn { by: job.errand.by, done: visit.turn_of(at).end })
    }
  }

  Draft {
    room: visit.room,
    start: visit.start,
    window,
    due: turns.map(turn => turn.by).min(),
    noise: visit.noise(),
    stays,
    booked: visit.id,
    booked_turns: turns,
    is_urgent: visit.jobs.any(job => job.errand.urgent),
    is_closed: has_been_left or is_moving,
  }
}

// Keeps it from moving or growing longer. Work that fits in its time may then join it, even if it
// was closed.
pub fn Draft.pin(edit self) { (@window, @is_closed) = (@span(), false) }

// Whether it's worth trying to add the task.
pub fn Draft.has_room_for(self, task: Task) -> Bool {
  @window.intersection(task.window).length() >= task.length and not @is_closed
}

pub fn Draft.span(self) -> Span { Span { start: @start, end: @start + roster.longest(@stays) } }

pub fn Draft.wakes(self, ward: Ward) -> Bool {
  not @stays.is_empty() and ward.disturbs(@room, :own_room, @span())
}

// Whether it's a routine visit that only wakes the patient for its picks, and not for what's
// booked.
pub fn Draft.wakes_for_picks(self, ward: Ward) -> Bool {
  if @is_urgent or @picks.is_empty() or not @wakes(ward) { return false }
  end = @booked_turns.map(turn => turn.done).max() else return true
  not ward.disturbs(@room, :own_room, Span { start: @start, end })
}

// Whether the patient is disturbed anyway, so that errands may join it even in the quiet period.
pub fn Draft.is_disturbing(self, ward: Ward) -> Bool { @is_urgent or @wakes(ward) }

// Whether it leaves any of its routine errands short of their margin.
pub fn Draft.is_short(self, ward: Ward) -> Bool {
  @due is some(by) and @span().end > by - ward.margin
}

// Returns one for each routine errand, in the order in which they joined.
pub fn Draft.shortfalls(self, ward: Ward) -> List<Shortfall> {
  end = @span().end
  var found = @booked_turns.map(turn => margin.shortfall(ward, turn.by, turn.done, end))

  // Each person's picks are the last of their stay.
  var left = copy @stays
  for pick in reverse @picks {
    edit stay = left.first_where(each => each.person == pick.person) else panic("they have a stay")
    found.push(margin.shortfall(ward, pick.task.by, @start + stay.length, end))
    stay.length -= pick.task.length
  }

  found[@booked_turns.size..].reverse()
  found
}

// What it costs in margins to take in a task: how many other errands lose theirs, or lack it and
// start later, and then the task's own shortfall. Lower is better.
pub data Loss { others: Int = 0, own: Shortfall = Shortfall {} }

pub Loss is Ordered

// `smaller` is this draft without its last task.
pub fn Draft.loss_since(self, smaller: Draft, ward: Ward) -> Loss {
  if not @is_short(ward) { return Loss {} }
  after = @shortfalls(ward)
  var loss = Loss { own: after[after.size - 1] }
  for at, before in smaller.shortfalls(ward) {
    if after[at] > before { loss.others += 1 }
  }

  loss
}

// Returns the first deadline of its routine errands, if this task joins them.
pub fn Draft.due_with(self, task: Task) -> Moment { min(@due else task.by, task.by) }

// One way to take in a task: `person` does it, and perhaps all of the draft's other tasks too.
// `passes` is how often, in all, people have passed on the tasks that this would give them.
data Crew { person: Size, does_all: Bool, stays: List<Stay>, passes: Int }

data Fit { crew: Crew, start: Moment, is_in_quiet_period: Bool, loss: Loss }

// Returns the draft with the task added, at the best time and with the best crew that can be found.
// `staff` mustn't have this draft's own stays booked. With `may_wake`, it ignores the room's own
// quiet period. Without, it won't take a routine visit into that.
pub fn Draft.with_task(
  self,
  task: Frozen<Task>,
  ward: Ward,
  staff: Roster,
  side: Side,
  may_wake: Bool,
) -> Draft? {
  window = @window.intersection(task.window)
  if window.length() < max(task.length, roster.longest(@stays)) { return none }
  respects = @respects(task, ward, may_wake)
  aim = @due_with(task) - ward.margin

  var fits = List<Fit>()
  for crew in @crews_with(task) {
    length = roster.longest(crew.stays)
    var starts = window.starts_for(length)
    if @booked is not none { starts.last = min(starts.last, @start) }
    for respect in respects {
      start = margin.search(starts, length, aim, side, (among, from) => {
        staff.find_start(ward, @room, respect, crew.stays, among, from)
      }) else continue

      loss = if start + length <= aim {
        Loss {}
      } else {
        @with_crew(task, crew, start).loss_since(self, ward)
      }

      fits.push(Fit { crew, start, is_in_quiet_period: respect is :nothing, loss })
      break
    }
  }

  best = try fits.min_by(fit => fit.rank(staff, side))
  @with_crew(task, best.crew, best.start)
}

fn Draft.with_crew(self, task: Frozen<Task>, crew: Crew, start: Moment) -> Draft {
  var picks = copy @picks
  if crew.does_all {
    for edit pick in picks { pick.person = crew.person }
  }

  picks.push(Pick { task, person: crew.person })
  @grown(task, start, crew.stays, picks)
}

// Returns the draft with the task added. `stays` and `picks` have to include it.
pub fn Draft.grown(
  self,
  task: Task,
  start: Moment,
  take stays: List<Stay>,
  take picks: List<Pick>,
) -> Draft {
  window = @window.intersection(task.window)
  Draft { ..self, start, window, due: @due_with(task), noise: @noise_with(task), stays, picks }
}

fn Draft.noise_with(self, task: Task) -> Noise {
  if task.noise is :noisy { :noisy } else { @noise }
}

// Returns the quiet periods to keep out of as a task joins, in the order in which to try them.
pub fn Draft.respects(self, task: Task, ward: Ward, may_wake: Bool) -> List<Respect> {
  noise = @noise_with(task)
  if may_wake { [noise.respect()] } else { preferences(noise, @is_disturbing(ward)) }
}

// Moves it to the last start that suits its crew and its margins. Its stays mustn't be booked in
// `staff`. If it would gain less than the notice, it stays, since a crowded plan needs what slack
// it has.
pub fn Draft.put_off(edit self, ward: Ward, staff: Roster) {
  length = roster.longest(@stays)
  starts = Starts { first: @start, last: @window.end - length }
  aim = (@due else panic("a new visit has a routine errand")) - ward.margin
  for respect in preferences(@noise, @wakes(ward)) {
    start = margin.search(starts, length, aim, :latest, (among, from) => {
      staff.find_start(ward, @room, respect, @stays, among, from)
    }) else continue

    if start - @start >= ward.notice { @start = start }
    return
  }
}

// Quiet work may be done in the room's own quiet period, but only if no other time will do.
fn preferences(noise: Noise, may_wake: Bool) -> List<Respect> {
  match noise {
    :noisy => [:neighbors_too]
    :quiet if may_wake => [:own_room, :nothing]
    :quiet => [:own_room]
  }
}

fn Draft.crews_with(self, task: Task) -> List<Crew> {
  var crews = List<Crew>()
  passes_so_far = @picks.sum(pick => pick.task.passes_by(pick.person))
  for person in task.people {
    var stays = copy @stays
    if edit stays.first_where(stay => stay.person == person) is some(stay) {
      stay.length += task.length
    } else {
      stays.push(Stay { person, length: task.length })
    }

    is_alone = stays.size == 1
    passes = task.passes_by(person)
    crews.push(Crew { person, does_all: false, stays, passes: passes + passes_so_far })
    if is_alone or @booked is not none { continue }
    if @picks.all(pick => pick.task.people.has(person)) {
      var length = task.length
      for stay in @stays { length += stay.length }
      crews.push(Crew {
        person,
        does_all: true,
        stays: [Stay { person, length }],
        passes: passes + @picks.sum(pick => pick.task.passes_by(person)),
      })
    }
  }

  crews
}

// How good a fit is, with what matters most first. Lower is better.
data Rank {
  is_in_quiet_period: Bool,
  loss: Loss,
  passes: Int,  // so that an errand gets past people who don't answer
  people: Int,
  distance: Duration,  // which is less, the nearer it starts to the side that's wanted
  // Last of all, versatile and busy people are kept free.
  skills: Int,
  bookings: Int,
}

Rank is Ordered

fn Fit.rank(self, staff: Roster, side: Side) -> Rank {
  diary = staff.diaries[@crew.person]
  distance = match side {
    :earliest => @start - Moment.epoch()
    :latest => Moment.epoch() - @start
  }

  Rank {
    is_in_quiet_period: @is_in_quiet_period,
    loss: @loss,
    passes: @crew.passes,
    people: @crew.stays.size,
    distance,
    skills: diary.skills.size,
    bookings: diary.busy.size,
  }
}
