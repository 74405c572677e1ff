// Gathers the waiting routine errands into visits. Getting them done comes first, then keeping out
// of each room's own quiet periods, then margins, then fewer visits, and then a longer stretch of
// quiet. A plan is only a proposal, and is made afresh whenever anything changes. Booked visits are
// never moved.
//
// The errand that's due first is put off as long as it can be, and the others in its room join it
// if their windows allow. That gives the fewest visits when staff are plentiful and errands are
// short, and leaves the most time for further errands to arrive. Then a room's first visits may
// be brought forward, for the sake of a longer stretch of quiet after them.
//
// When that isn't good enough, there are second tries. `arrange` has them in the order in which
// they're made, and `plan` has the last resort. None of their modules imports this one.
import ./board { Board }
import ./brief { Brief }
import ./proposal { Proposal, Share }
import ./regain
import ./rescue
import ./sketch { Sketch }
import ./sleep
import ./stretch
import ./ward { Ward }

// Returns proposals in order of time. An errand that can't be staffed is in none of them. `last` is
// the plan before this one, if that's known.
pub fn plan(ward: Ward, board: Board, now: Moment, last: [Proposal] = []) -> List<Proposal> {
  booked = Sketch.of_booked(ward, board, now)
  brief = Brief.new(ward, board, now, last, booked)
  var sketch = arrange(brief)
  if ward.margin > 0s { try_without_margin(edit sketch, brief) }
  proposals(sketch)
}

// The tries follow the plan's priorities, and each does nothing unless the sketch needs it.
fn arrange(brief: Brief) -> Sketch {
  var sketch = brief.attempt(brief.tasks, :latest)

  // For errands that have been crowded out.
  rescue.try_other_orders(edit sketch, brief)
  rescue.match_plain_errands(edit sketch, brief)

  // For sleep and margins, across the ward.
  rescue.match_plain_cost(edit sketch, brief)
  rescue.search_for_sleep(edit sketch, brief)

  for room in sketch.rooms.keys() { polish(edit sketch, room, brief) }
  sketch
}

// Improves one room's visits, around those of the others.
fn polish(edit sketch: Sketch, room: Str, brief: Brief) {
  sleep.protect(edit sketch, room, brief)
  stretch.lengthen(edit sketch, room, brief)
}

// Aiming early can take the time that another errand needs, to be done at all or without waking the
// patient. If a plan with no margin shows that, it's used, with what margins it has room for.
fn try_without_margin(edit sketch: Sketch, brief: Brief) {
  ward = brief.ward
  harm = sketch.cost(ward).harm()
  if harm <= brief.booked.cost(ward).harm() { return }

  no_margin = Ward { ..ward, margin: 0s }
  var safer = arrange(Brief.new(no_margin, brief.board, brief.now, brief.last, brief.booked))
  if safer.cost(ward).harm() >= harm { return }

  regain.visit_by_visit(edit safer, brief)
  regain.room_by_room(edit safer, brief, (edit trial, room) => polish(edit trial, room, brief))
  sketch = safer
}

fn proposals(sketch: Sketch) -> List<Proposal> {
  var found = List<Proposal>()
  for room, drafts in sketch.rooms {
    for draft in drafts {
      if draft.picks.is_empty() { continue }
      var shares = List<Share>()
      for person, picks in draft.picks.group_by(pick => pick.person) {
        staff = sketch.roster.diaries[person].name
        shares.push(Share { staff, errands: picks.map(pick => pick.task.id) })
      }

      found.push(Proposal { visit: draft.booked, room, span: draft.span(), shares })
    }
  }

  found.sorted_by(proposal => proposal.span.start)
}
