// The worker's folder. journal.jsonl has every event, and `printed` says how many of its bytes have
// gone to standard output. An event is only printed once it's safely on the disk.
import io
import json
import ./board { Board }
import ./event { Entry }

pub data Damaged { file: Text, reason: Text }

pub fn file_in(folder: Path) -> Path { "{folder}/journal.jsonl" }

// How far a journal could be read. `end` is where its last good line ends.
pub data Reading { end: Size, problem: Text? }

// Passes each entry to `take_entry`, up to the first line that isn't one. A last line without its
// newline is still being written, or never will be, and isn't a problem.
pub fn read_entries(file: io.File, take_entry: fn(Entry) fails board.Inconsistent) -> Reading {
  var reader = file.reader(), end: Size = 0, number = 0
  while reader.read_until('\n') is some(line) and reader.position() > end + line.size {
    number += 1
    entry = json.decode_saved<Entry>(line) catch e {
      return Reading { end, problem: "line {number}: {e}" }
    }

    take_entry(entry) catch _ {
      fail Damaged { file: file.name, reason: "line {number} doesn't follow from those before it" }
    }

    end += line.size + 1
  }

  Reading { end, problem: none }
}

// While it's open, no other worker can use the folder.
pub type Journal { log: io.Appender }

pub fn Journal.open(folder: Path) -> Journal {
  io.make_folders(folder)
  path = file_in(folder)
  log = io.open_appender(path, wait: 0s)
  if log.size <= load_printed(folder) { return Journal { log } }

  // If the last run ended as a sync failed, what it hadn't printed may read back and yet not be on
  // the disk. No later sync would mend that, but a fresh copy does.
  io.save_with(path, add => log.file.read_with(chunk => add(chunk)))
  Journal { log: io.open_appender(path, wait: 0s) }
}

// Rebuilds the board. A crash can leave anything after the last sync, so a bad line is cut off if
// nobody has been told of it. One that has been printed can't be taken back.
pub fn Journal.recover(edit self, printed: Size) -> Board {
  var state = Board.new()
  reading = read_entries(@log.file, entry => state.apply(entry))
  if reading.end < printed {
    reason = reading.problem else "it has less than has been printed from it"
    fail Damaged { file: @log.file.name, reason }
  }

  if reading.end < @log.size {
    Log.line(
      "dropped {@log.size - reading.end} bytes that were being written when the last run ended"
    )
    @log.cut_to(reading.end)
  }

  state
}

// Returns the journal's new size, once the entries are on the disk.
pub fn Journal.save(edit self, entries: [Entry]) -> Size {
  @log.add(event.to_lines(entries))
  @log.sync()
  @log.size
}

pub fn load_printed(folder: Path) -> Size {
  path: Path = "{folder}/printed"
  text = io.read_text(path) catch io.Error { reason: :missing, .. } { return 0 }
  if text.trim().to_int() is some(number) and Size.of(number) is some(size) { return size }
  fail Damaged { file: "{path.display()}", reason: "it isn't a number of bytes" }
}

pub fn save_printed(folder: Path, size: Size) { io.save("{folder}/printed", "{size}\n") }

// Passes on the entries of a journal that a worker may be adding to, as far as the time `until`.
// `source` is a worker's folder, or a file of events. Returns the time that the result describes,
// which by default is now for a folder, and the last event's for a file.
pub fn read_history(
  source: Path,
  until: Moment?,
  take_entry: fn(Entry) fails board.Inconsistent,
) -> Moment {
  is_live = io.stat(source)?.kind == :folder
  file = io.open(if is_live { file_in(source) } else { source })
  var last: Moment? = none, is_past = false
  reading = read_entries(file, entry => {
    // If the clock was ever set back, the entries aren't in order of time, and none can be skipped.
    if until is some(limit) and entry.at > limit { is_past = true }
    if is_past { return }
    last = entry.at
    take_entry(entry)
  })

  if reading.problem is some(reason) { fail Damaged { file: file.name, reason } }
  until else (if is_live { Clock.now() } else { last else Clock.now() })
}
