// Runs the worker on a clock of its own, so that a whole day can be tried in a moment.
import format
import json { Json }
import ./board { Board }
import ./desk { Desk }
import ./dispatch
import ./event { Answer, Entry }
import ./message { Message }
import ./ward { Ward }

pub type Replay {
  pub readonly desk: Desk,
  pub readonly entries: List<Entry> = [],
  pub readonly next_step: Moment? = none,
  accepts_all: Bool,
}

// With `accepts_all`, the staff accept each offer as soon as it's made.
pub fn Replay.new(take ward: Ward, start: Moment, accepts_all: Bool) -> Replay {
  var desk = Desk.new(ward, Board.new(), start)
  dispatch.start(edit desk)
  Replay { desk, accepts_all }
}

// Lets time pass until `now`, and then delivers these messages together.
pub fn Replay.deliver(edit self, now: Moment, messages: [Message]) {
  while @next_step is some(time) and time < now { @step(time, []) }
  @step(now, messages)
}

// Lets time pass until just before `end`, or with none until no errand is open, and hands over the
// entries as they come.
fn Replay.print_until<E>(edit self, end: Moment?, print: fn([Entry]) fails E) {
  loop {
    print(replace(edit @entries, []))
    time = @next_step else return
    is_done = if end is some(limit) { limit <= time } else { @desk.board.is_idle() }
    if is_done { return }
    @step(time, [])
  }
}

// Lets time pass until no errand is open.
pub fn Replay.finish(edit self) {
  while @next_step is some(time) and not @desk.board.is_idle() { @step(time, []) }
}

fn Replay.step(edit self, now: Moment, messages: [Message]) {
  only_repeats = not messages.is_empty() and messages.all(each => message.is_repeat(@desk, each))
  @next_step = dispatch.wake(edit @desk, now, @next_step, only_repeats, (edit desk) => {
    for each in messages { message.handle(edit desk, each) }
  })

  entries = @desk.take_entries()
  @entries.extend(entries)
  if not @accepts_all { return }
  for entry in entries {
    if entry.event.value is :offered(offer) {
      message.handle(edit @desk, :accept(Answer { offer: offer.offer, staff: offer.staff }))
    }
  }

  answers = @desk.take_entries()
  @entries.extend(answers)

  // Work that has changed hands leaves someone free, so the worker has more to decide.
  if answers.any(entry => entry.event.value is :withdrawn(_)) { @step(now, []) }
}

pub data ScriptLine { at: Moment, message: format.Flat<Message> }

ScriptLine is Json

pub data BadScript { line: Int, reason: Text }

// Each line of a script is a message, with the time that it arrives.
pub fn parse_script(script: [u8]) -> List<ScriptLine> {
  var lines = List<ScriptLine>()
  for index, text in script.split('\n').list() {
    if text.trim().is_empty() { continue }
    line = json.decode_strict<ScriptLine>(text) catch e {
      fail BadScript { line: index + 1, reason: "{e}" }
    }

    if lines.last() is some(previous) and line.at < previous.at {
      fail BadScript { line: index + 1, reason: "it's earlier than the line before" }
    }

    lines.push(line)
  }

  lines
}

// Prints the events, up to when the last errand closes.
pub fn run_script<E>(
  take ward: Ward,
  lines: [ScriptLine],
  accepts_all: Bool,
  print: fn([Entry]) fails E,
) {
  var day = Replay.new(ward, lines.first()?.at else return, accepts_all)
  for together in lines.chunks_by(line => line.at) {
    day.print_until(together[0].at, print)
    day.deliver(together[0].at, together.map(line => line.message.value))
  }

  day.print_until(none, print)
}
