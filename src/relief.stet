// Hands a draft to another shift, so that one more errand can join it. People on duty can always go
// sooner, but someone who is expected can't, so the first crew may never meet the new errand's.
import ./draft { Draft, Pick, Task }
import ./margin
import ./roster { Roster, Stay }
import ./span { Side, Starts }
import ./ward { Respect, Ward }

// The tasks that need one skill, and the people who could do them all.
data Role { tasks: List<Frozen<Task>>, people: List<Size>, length: Duration }

// Like Draft.with_task, but it chooses the whole crew again, with one person for each skill.
pub fn with_task(
  visit: Draft,
  task: Frozen<Task>,
  ward: Ward,
  staff: Roster,
  side: Side,
  may_wake: Bool,
) -> Draft? {
  // With one skill, Draft.with_task has already tried everyone.
  if visit.booked is not none or visit.picks.all(pick => pick.task.skill == task.skill) {
    return none
  }

  tasks = visit.picks.map(pick => pick.task) + [task]
  roles = tasks.group_by(each => each.skill).map((_, alike) => role_of(alike))
  length = roles.map(role => role.length).max() else panic("it has a task")
  starts = visit.window.intersection(task.window).starts_for(length)
  aim = visit.due_with(task) - ward.margin
  for respect in visit.respects(task, ward, may_wake) {
    (start, stays) = margin.search(starts, length, aim, side, (among, from) => {
      find_crew(roles, visit.room, respect, among, from, ward, staff)
    }) else continue

    picks = tasks.map(each => {
      at = roles.find_where(role => role.tasks[0].skill == each.skill) else panic("it has a role")
      Pick { task: each, person: stays[at].person }
    })

    return visit.grown(task, start, stays, picks)
  }

  none
}

fn role_of(tasks: [Frozen<Task>]) -> Role {
  var length = 0s
  for task in tasks { length += task.length }
  people = tasks[0].people.filter(person => tasks.all(task => task.people.has(person)))
  Role { tasks, people, length }
}

// Returns a start, and a stay for each role. Each in turn pushes the start along to when someone
// could fill it, until none has to.
fn find_crew(
  roles: [Role],
  room: Str,
  respect: Respect,
  starts: Starts,
  side: Side,
  ward: Ward,
  staff: Roster,
) -> (Moment, List<Stay>)? {
  var left = starts
  loop {
    tried = try left.at(side)
    var stays = List<Stay>()
    for role in roles {
      (start, stay) = try role.people
        .filter(person => stays.all(other => other.person != person))
        .filter_map(person => {
          own = Stay { person, length: role.length }
          (try staff.find_start(ward, room, respect, [own], left, side), own)
        })
        .min_by(((time, own)) => {
          diary = staff.diaries[own.person]
          passes = role.tasks.sum(task => task.passes_by(own.person))
          (max(time - tried, tried - time), passes, diary.skills.size, diary.busy.size)
        })

      left.narrow_to(start, side)
      stays.push(stay)
    }

    if left.at(side) == tried { return (tried, stays) }
  }
}
