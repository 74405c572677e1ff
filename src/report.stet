// Each room's interruptions and longest stretch of quiet.
import unicode
import ./board { Board }
import ./desk { Desk }
import ./dispatch
import ./event { Entry }
import ./span { Span }
import ./ward { Ward }

data Room { visits: List<Span> = [], errands: Int = 0, missed: Int = 0 }

// It's given every event in order, and keeps what happened between `from` and `to`. That goes by
// the times of the work, since the worker records it a moment later, or much later if it's stopped.
pub type Tally {
  from: Moment?,
  to: Moment?,
  began: Moment? = none,  // the time of the first event
  board: Board,
  rooms: Map<Text, Room>,
}

pub fn Tally.new(ward: Ward, from: Moment?, to: Moment?) -> Tally {
  Tally { from, to, board: Board.new(), rooms: Map.of(ward.rooms.keys(), name => (name, Room {})) }
}

pub fn Tally.add(edit self, entry: Entry) {
  if @began is none { @began = entry.at }
  if entry.event.value is :visited(opening) {
    @room(opening.room).visits.push(Span { start: opening.start, end: opening.end })
    if @covers(opening.end) { @room(opening.room).errands += opening.errands.size }
  }

  if entry.event.value is :missed(target) {
    errand = (@board.tickets.get(target.errand) else fail board.Inconsistent {}).errand
    if @covers(errand.by) { @room(errand.room).missed += 1 }
  }

  @board.apply(entry)
}

// Whether something that ended at this time ended in the period.
fn Tally.covers(self, end: Moment) -> Bool {
  not (@from is some(from) and end <= from) and end <= (@to else end)
}

fn Tally.room(edit self, name: Str) -> edit Room { @rooms.get_or_insert(name, Room {}) }

fn Tally.period(self, now: Moment) -> Span {
  // It's all that was asked for that the journal can speak for, so no other time is called quiet.
  claim result.start <= result.end
  claim every time: Moment {
    (result.start <= time < result.end)
      == ((@began else now) <= time < now and (@from else time) <= time < (@to else now))
  }

  began = @began else now
  end = min(@to else now, now)
  Span { start: min(max(@from else began, began), end), end }
}

// Adds what has happened by `now` and hasn't been recorded yet, and the visits that are still open.
fn Tally.catch_up(edit self, ward: Ward, now: Moment) {
  var desk = Desk.new(ward, @board, now)
  dispatch.finish_step(edit desk)
  dispatch.catch_up(edit desk)
  for entry in desk.take_entries() {
    @add(entry) catch _ { panic("it follows from the board") }
  }

  for visit in desk.board.visits { @room(visit.room).visits.push(visit.span()) }
}

// Returns the earliest of the longest stretches in `period` that no visit touches.
fn longest_quiet(visits: [Span], period: Span) -> Span? {
  closing = Span { start: period.end, end: period.end }
  gaps = span.gaps(period.start, (visits + [closing]).sorted_by(visit => visit.start))
  gaps.min_by(gap => -gap.length())
}

// `now` is the time that the journal describes.
pub fn Tally.format(take self, ward: Ward, now: Moment) -> Text {
  @catch_up(ward, now)
  period = @period(now)
  var rows: List<List<Text>> = [
    ["Room", "Errands done", "Missed", "Interruptions", "Longest quiet"],
  ]
  for name, room in @rooms {
    visits = room.visits.filter(visit => visit.overlaps(period))

    // Visits that start together go through the door together.
    openings = Set.of(visits.map(visit => visit.start)).size
    var row: List<Text> = [name, "{room.errands}", "{room.missed}", "{openings}"]
    row.extend(match longest_quiet(visits, period) {
      some(quiet) => [hours_and_minutes(quiet.length()), ward.format_span(quiet)]
      none => [hours_and_minutes(0s), ""]
    })

    rows.push(row)
  }

  body = unicode.format_table(rows, [:left, :right, :right, :right, :right])
  "{ward.format_span(period)}\n\n{body}"
}

fn hours_and_minutes(length: Duration) -> Text {
  minutes = length / 1m
  "{minutes / 60}h {(minutes % 60).zero_pad(2)}m"
}
