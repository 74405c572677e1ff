// Each person's list of visits, and the errands that nobody has.
import unicode
import ./board { Board }
import ./desk { Desk }
import ./dispatch
import ./errand { Errand }
import ./planner
import ./span { Span }
import ./ward { Ward }

// A planned stop hasn't been offered yet, and may still move or go to someone else.
type Stage = accepted | offered | planned

data Stop { staff: Text, visit: Int?, room: Text, start: Moment, stage: Stage, errand: Text }

fn stops(ward: Ward, state: Board, now: Moment) -> List<Stop> {
  var found = List<Stop>()
  for visit in state.visits {
    for job in visit.jobs {
      stage: Stage = if job.status is :accepted { :accepted } else { :offered }
      found.push(Stop {
        staff: job.staff,
        visit: visit.id,
        room: visit.room,
        start: visit.start,
        stage,
        errand: job.errand.id,
      })
    }
  }

  for proposal in planner.plan(ward, state, now) {
    for share in proposal.shares {
      for errand in share.errands {
        found.push(Stop {
          staff: share.staff,
          visit: proposal.visit,
          room: proposal.room,
          start: proposal.span.start,
          stage: :planned,
          errand,
        })
      }
    }
  }

  found.sorted_by(stop => (stop.staff[..], stop.start))
}

fn describe(errand: Errand) -> Text {
  var text = "{errand.task} ({errand.id})"
  if errand.noise is :noisy { text.add(", noisy") }
  if errand.urgent { text.add(", URGENT") }
  text
}

// With `only`, it has just that person's list.
pub fn format(ward: Ward, recorded: Board, now: Moment, only: Str?) -> Text {
  var desk = Desk.new(ward, recorded, now)
  dispatch.finish_step(edit desk)
  state = desk.board
  all = stops(ward, state, now)
  var rows: List<List<Text>> = [["Staff", "Visit", "Room", "Status", "Errand"]]
  for stay in all.chunks_by(stop => (stop.staff[..], stop.start, stop.visit)) {
    first = stay[0]
    if only is some(name) and first.staff != name { continue }
    var span = Span { start: first.start, end: first.start }
    for stop in stay { span.end += state.tickets[stop.errand].errand.length() }
    for at, stop in stay {
      var row: List<Text> = if at == 0 {
        [stop.staff, ward.format_span(span), stop.room]
      } else {
        ["", "", ""]
      }

      row.extend([copy stop.stage.name, describe(state.tickets[stop.errand].errand)])
      rows.push(row)
    }
  }

  covered = Set.of(all.map(stop => stop.errand))
  for id, ticket in state.tickets {
    if only is not none or covered.has(id) { continue }
    errand = ticket.errand
    rows.push(["-", "by {ward.format_time(errand.by)}", errand.room, "UNSTAFFED", describe(errand)])
  }

  unicode.format_table(rows, [])
}
