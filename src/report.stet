// Each room's interruptions and longest stretch of quiet.
import unicode
import ./board { Board }
import ./event { Entry }
import ./span { Span }
import ./ward { Ward }

data Room { visits: List<Span> = [], errands: Int = 0, missed: Int = 0 }

// It's given the events in order, and keeps what falls after `from`.
pub type Tally { from: Moment?, board: Board, rooms: Map<Text, Room> }

// With no `from`, the report starts at the first event.
pub fn Tally.new(ward: Ward, from: Moment?) -> Tally {
  Tally { from, board: Board.new(), rooms: Map.of(ward.rooms.keys(), name => (name, Room {})) }
}

pub fn Tally.add(edit self, entry: Entry) {
  from = @from else entry.at
  @from = from
  if entry.event.value is :visited(opening) and opening.end > from {
    edit room = @rooms.get_or_insert(opening.room, Room {})
    room.visits.push(Span { start: opening.start, end: opening.end })
    room.errands += opening.errands.size
  }

  if entry.event.value is :missed(target) and entry.at > from {
    ticket = @board.tickets.get(target.errand) else fail board.Inconsistent {}
    @rooms.get_or_insert(ticket.errand.room, Room {}).missed += 1
  }

  @board.apply(entry)
}

// Returns the earliest of the longest stretches in `period` that no visit touches.
fn longest_quiet(visits: [Span], period: Span) -> Span? {
  closing = Span { start: period.end, end: period.end }
  gaps = span.gaps(period.start, (visits + [closing]).sorted_by(visit => visit.start))
  gaps.min_by(gap => -gap.length())
}

// No event after `to` may have been added.
pub fn Tally.format(self, ward: Ward, to: Moment) -> Text {
  period = Span { start: @from else to, end: to }
  var rows: List<List<Text>> = [
    ["Room", "Errands done", "Missed", "Interruptions", "Longest quiet"],
  ]
  for name, room in @rooms {
    var visits = copy room.visits
    for visit in @board.visits {
      is_under_way = visit.span().overlaps(period)
        and (visit.cut_at is not none or visit.jobs.any(job => job.status is :accepted))
      if visit.room == name and is_under_way { visits.push(visit.span()) }
    }

    visits.retain(visit => visit.start < to)

    // Visits that start together go through the door together.
    openings = Set.of(visits.map(visit => visit.start)).size
    var row: List<Text> = [name, "{room.errands}", "{room.missed}", "{openings}"]
    row.extend(match longest_quiet(visits, period) {
      some(quiet) => [hours_and_minutes(quiet.length()), ward.format_span(quiet)]
      none => [hours_and_minutes(0s), ""]
    })

    rows.push(row)
  }

  body = unicode.format_table(rows, [:left, :right, :right, :right, :right])
  "{ward.format_span(period)}\n\n{body}"
}

fn hours_and_minutes(length: Duration) -> Text {
  minutes = length / 1m
  "{minutes / 60}h {(minutes % 60).zero_pad(2)}m"
}
