// The live worker. Three tasks run at once, so that none can hold up another: one reads messages,
// one makes decisions as messages arrive and timers run out, and one prints them.
//
// It needs no handler for signals, since it can be stopped at any point and started again.
import clock
import io
import queue { Queue, Request, Response }
import tasks
import ./desk { Desk }
import ./dispatch
import ./journal { Journal }
import ./message
import ./ward { Ward }

pub data AlreadyRunning {}

// Lines that arrive together are planned together, up to this many.
const batch_size = 1024

// Lines of input that haven't been handled yet.
shared port Inbox = Queue<List<u8>> { handle }

// The journal's latest size, if the printer hasn't seen it yet.
shared port Saved = Queue<Size> { handle }

fn inbox(take request: Request<List<u8>>) -> Response<List<u8>> { Inbox.handle(request) }
fn saved(take request: Request<Size>) -> Response<Size> { Saved.handle(request) }

// Runs until the input has ended and no errand is open, so that alerts go out even if the sender
// has gone.
pub fn run(take ward: Ward, folder: Path) {
  var log = Journal.open(folder) catch io.Error { reason: :busy, .. } { fail AlreadyRunning {} }
  printed = journal.load_printed(folder)
  var desk = Desk.new(ward, log.recover(printed), Clock.now())
  dispatch.start(edit desk)

  with Inbox = Queue<List<u8>>.new(batch_size), Saved = Queue<Size>.new(1) {
    _ = tasks.all(
      () => decide(edit desk, edit log),
      () => read_messages(),
      () => print_events(folder, printed),
    )
  }
}

fn read_messages() {
  var input = io.stdin()
  while input.read_line() is some(line) {
    if not queue.put(inbox, line) { return }
  }

  queue.close(inbox)
}

fn decide(edit desk: Desk, edit log: Journal) {
  var lines = List<List<u8>>(), has_input = true, next_step: Moment? = none
  while not tasks.is_canceled() {
    only_repeats = not lines.is_empty() and lines.all(line => message.is_repeat_line(desk, line))
    next_step = dispatch.wake(edit desk, Clock.now(), next_step, only_repeats, (edit each) => {
      for line in lines { message.handle_line(edit each, line) }
    })

    publish(edit desk, edit log)
    if not has_input and desk.board.is_idle() { break }

    lines.clear()
    if not has_input {
      sleep_until(next_step)
      continue
    }

    match take tasks.race(() => queue.pop_many(inbox, batch_size), () => sleep_until(next_step)).0 {
      :ok(arrived) => lines = arrived
      :done => has_input = false
      :not_yet => {}
    }
  }

  queue.close(saved)
}

fn publish(edit desk: Desk, edit log: Journal) {
  entries = desk.take_entries()
  if entries.is_empty() { return }
  size = log.save(entries)

  // The new size replaces any that's waiting, so a slow reader never holds up a decision.
  _ = queue.drain(saved)
  if not queue.try_put(saved, size) { panic("the queue has just been emptied") }
}

fn sleep_until(time: Moment?) {
  if time is some(due) {
    _ = clock.sleep_until(due, check_every: 5s)
  } else {
    _ = tasks.sleep(forever)
  }
}

// Copies the journal to standard output. After a crash, the last events may be printed again, but
// none is left out.
fn print_events(folder: Path, already_printed: Size) {
  file = io.open(journal.file_in(folder))
  var printed = already_printed
  while queue.pop(saved) is :ok(size) {
    file.read_with(at: printed, max_bytes: size - printed, chunk => io.write_stdout(chunk))
    journal.save_printed(folder, size)
    printed = size
  }
}
