// The command line of `doors`, which gathers a ward's errands into shared room visits.
import cli
import io
import system
import zone
import ./board { Board }
import ./event
import ./journal
import ./lists
import ./replay
import ./report
import ./ward { Ward }
import ./worker

// Gathers a ward's errands into shared room visits.
type Command =
  // take messages on standard input, and print offers and alerts
  | run(ward: cli.File, folder: cli.File)
  // try a day's messages, without waiting
  | replay(ward: cli.File, script: cli.File, ReplayOptions)
  // print each person's list of visits
  | visits(ward: cli.File, journal: cli.File, VisitsOptions)
  // print each room's interruptions and longest quiet stretch
  | report(ward: cli.File, journal: cli.File, ReportOptions)

data VisitsOptions {
  staff: Text?,  // print only this person's list
  at: Moment?,   // print the lists as they stood at this time
}

data ReportOptions {
  from: Moment?,  // start here, and not at the first event
  to: Moment?,    // end here
}
  where not (from is some(start) and to is some(end) and end <= start),
    "--from has to be before --to"

data ReplayOptions {
  accept_all: Bool,  // have staff accept every offer
}

Command is cli.Cli
VisitsOptions is cli.Cli { staff as "--staff NAME", at as "--at TIME" }
ReportOptions is cli.Cli { from as "--from TIME", to as "--to TIME" }
ReplayOptions is cli.Cli

// A file that the user named has a mistake in it.
data BadInput { message: Text }

fn load_ward(file: cli.File) -> Ward {
  clock = zone.local(system.time_zone()) catch e { fail BadInput { message: "{e}" } }
  source = io.read(file.path())
  ward.parse(source, clock) catch e { fail BadInput { message: "{file.text()}: {e.reason}" } }
}

fn print_replay(take rules: Ward, script: cli.File, options: ReplayOptions) {
  source = io.read(script.path())
  lines = replay.parse_script(source) catch e {
    fail BadInput { message: "{script.text()}: line {e.line}: {e.reason}" }
  }

  replay.run_script(rules, lines, options.accept_all, entries => {
    io.write_stdout(event.to_lines(entries))
  })
}

fn print_visits(rules: Ward, source: cli.File, options: VisitsOptions) {
  if options.staff is some(name) and rules.person(name) is none {
    fail BadInput { message: "{name} isn't on the ward's staff" }
  }

  var state = Board.new()
  now = journal.read_history(source.path(), options.at, entry => state.apply(entry))
  io.write_stdout(lists.format(rules, state, now, options.staff))
}

fn print_report(rules: Ward, source: cli.File, options: ReportOptions) {
  var tally = report.Tally.new(rules, options.from, options.to)
  now = journal.read_history(source.path(), none, entry => tally.add(entry))
  if options.from is some(from) and from > now {
    fail BadInput { message: "--from is after the end of the journal" }
  }

  io.write_stdout(tally.format(rules, now))
}

fn run(command: Command) {
  match command {
    :run(ward_file, folder) => worker.run(load_ward(ward_file), folder.path())
    :visits(ward_file, source, options) => print_visits(load_ward(ward_file), source, options)
    :report(ward_file, source, options) => print_report(load_ward(ward_file), source, options)
    :replay(ward_file, script, options) => print_replay(load_ward(ward_file), script, options)
  }
}

fn main() -> u8 {
  command = cli.read<Command>("doors") catch e { return cli.report(e) }
  run(command) catch failure {
    return match failure {
      BadInput(e) => io.report(2, "doors: {system.unquoted_line(e.message)}")
      journal.Damaged(e) =>
        io.report(1, "doors: {e.file} is damaged: {system.unquoted_line(e.reason)}")
      worker.AlreadyRunning(_) => io.report(1, "doors: another worker is using that folder")
      io.Error(e) => io.report(1, "doors: {e}")
    }
  }

  0
}
