// These tests run the live worker on a simulated machine, whose clock starts just after 09:00.
import json
import random
import tasks
import server/scenarios {
  CommandResult, HostProcess, power_loss, read_file, run_command, set_disk_fault, start_command,
  wait, write_file,
}
import ./errand { Errand }
import ./event { Entry }
import ./fixtures { at, linen, ward_file }
import ./main
import ./story { rota_of, shift }

fn with_ward(scene: fn()) {
  files = [("ward.json", ward_file.bytes)]
  scenarios.run(main.main, autostart: false, settings: ["TZ=UTC"], files: files, scene)
}

fn start_worker() -> HostProcess { start_command("run ward.json state") }

fn send(worker: HostProcess, lines: [Str]) {
  worker.type_text(lines.map(line => "{line}\n").join(""))
  wait(1s)
}

fn errand(id: Str, room: Str, by: Str, urgent: Bool = false) -> Text {
  `{"type":"errand","task":"linen","skill":"aide","noise":"quiet",`
    + "\"id\":\"{id}\",\"room\":\"{room}\",\"by\":\"2027-03-01T{by}:00Z\",\"urgent\":{urgent}}"
}

fn on_duty(staff: Str) -> Text { "\{\"type\":\"on_duty\",\"staff\":\"{staff}\"}" }

fn accept(offer: Int, staff: Str) -> Text {
  "\{\"type\":\"accept\",\"offer\":{offer},\"staff\":\"{staff}\"}"
}

// Returns the type of each event in some output.
fn types(output: Str) -> Text {
  output.lines().map(line => line.split('"').get(3) else "?").join(" ")
}

fn saved_journal() -> Text { read_file("state/journal.jsonl") else "" }

test "an ignored offer is reassigned with no further input, and the visit is made" with scenarios {
  with_ward(() => {
    worker = start_worker()
    send(worker, [on_duty("ann"), on_duty("bo"), errand("u", "3", "09:30", urgent: true)])
    wait(1m)
    send(worker, ["nonsense", accept(2, "bo")])
    worker.close_input()
    expect worker.wait_for_exit(10m) == 0
    expect types(worker.stdout())
      == "started on_duty on_duty received offered lapsed offered refused accepted visited"
    expect worker.stdout() == saved_journal()
  })
}

test "an alert still goes out after the input has ended" with scenarios {
  with_ward(() => {
    worker = start_worker()
    send(worker, [errand("a", "3", "09:30")])
    worker.close_input()
    wait(5m)
    expect types(worker.stdout()) == "started received alert"
    expect worker.wait_for_exit(1h) == 0 and types(worker.stdout()).ends_with("missed")
  })
}

test "people who answer at the same time each get only their own offer" with scenarios {
  with_ward(() => {
    worker = start_worker()
    send(worker, [on_duty("ann"), on_duty("bo")])
    send(worker, [errand("u", "2", "09:30", urgent: true), errand("v", "3", "09:30", urgent: true)])
    answers = [accept(1, "ann"), accept(1, "bo"), accept(2, "ann"), accept(2, "bo")]
    _ = simulate(only: [], () => tasks.map(answers, answer => send(worker, [answer])))
    wait(7m)
    printed = types(worker.stdout())
    expect ["accepted", "refused", "visited"].map(word => printed.count(word)) == [2, 2, 2]
  })
}

test "a second worker can't use the same folder" with scenarios {
  with_ward(() => {
    send(start_worker(), [])
    expect run_command("run ward.json state")
      == CommandResult { exit_code: 1, stderr: "doors: another worker is using that folder\n" }
  })
}

test "an offer outlasts a kill, and an errand that's sent again isn't done twice" with scenarios {
  with_ward(() => {
    first = start_worker()
    send(first, [on_duty("ann"), errand("u", "3", "09:30", urgent: true)])
    first.signal(:kill)
    _ = first.wait_for_exit(1s)
    write_file("state/journal.jsonl", saved_journal() + `{"type":"acce`)

    second = start_worker()
    send(second, [errand("u", "3", "09:30", urgent: true), accept(1, "ann")])
    wait(7m)
    expect types(second.stdout()) == "started refused accepted visited"
    expect first.stdout() + second.stdout() == saved_journal()
  })
}

test "whatever fails, what was printed is kept, and what was kept is printed" with scenarios {
  with_ward(() => {
    input = "{errand("a", "3", "09:02")}\n{errand("b", "2", "09:02")}\n"
    first = simulate(() => run_command("run ward.json state", input: input))
    second = run_command("run ward.json state", input: input)
    expect second.exit_code == 0

    kept = saved_journal()
    expect kept.starts_with(first.stdout) and kept.ends_with(second.stdout)
    expect first.stdout.size + second.stdout.size >= kept.size
    expect types(kept).count("received") == types(kept).count("missed")
  })
}

test "a power cut loses nothing, though an earlier run was killed as a sync failed" with scenarios {
  with_ward(() => {
    faults = "error(Disk.sync_yielding, 2, failed(other)), crash(Disk.truncate_and_reopen, 1), "
      + "late_power_loss(after_failed_sync, 1)"
    input = "{errand("a", "3", "09:02")}\n"
    _ = simulate(replay: faults, () => run_command("run ward.json state", input: input))
    second = run_command("run ward.json state", input: input)
    expect second.exit_code == 0 and saved_journal().ends_with(second.stdout)
  })
}

// Leaves a stopped worker's folder in which ann holds errand v, and bo has offer 3 to do it sooner.
fn stop_with_a_move_on_offer() {
  worker = start_worker()
  send(worker, [on_duty("ann"), errand("u", "2", "09:30", urgent: true)])
  send(worker, [errand("v", "3", "09:30", urgent: true)])
  send(worker, [accept(1, "ann"), accept(2, "ann")])
  send(worker, [on_duty("bo")])
  worker.signal(:kill)
  _ = worker.wait_for_exit(1s)
}

test "a handover is finished if the journal ends just after the acceptance" with scenarios {
  with_ward(() => {
    stop_with_a_move_on_offer()
    accepted = `{"type":"accepted","at":"2027-03-01T09:00:05.000Z","offer":3,"staff":"bo"}`
    write_file("state/journal.jsonl", "{saved_journal()}{accepted}\n")
    wait(1h)
    expect run_command("report ward.json state").stdout.lines()[5].words().list()[..4]
      == ["3", "1", "0", "1"]
    expect types(run_command("run ward.json state").stdout)
      == "accepted withdrawn started visited visited"
  })
}

test "whatever fails as an errand changes hands, it's done once" with scenarios {
  with_ward(() => {
    stop_with_a_move_on_offer()
    _ = simulate(() => run_command("run ward.json state", input: "{accept(3, "bo")}\n"))
    expect run_command("run ward.json state").exit_code == 0
    kept = types(saved_journal())
    expect kept.count("visited") == 2 and saved_journal().count(`"errands":["v"]}`) == 1
    expect kept.count("accepted withdrawn") == kept.count("accepted") - 2
  })
}

// Ann has accepted a from 10:00 and then b from 10:30, and leaves at 10:20. Returns the journal as
// far as the first of the two `withdrawn` events.
fn cut_between_withdrawals() -> Text {
  long = Errand { ..linen("a", "3", "08:00", "10:35"), minutes: 30 }
  var day = story.morning(["ann"], [long, linen("b", "3", "08:00", "12:00")])
  day.deliver(at("10:20"), [story.off_duty("ann")])
  first = day.entries.find_where(entry => entry.event.value is :withdrawn(_)) else panic("she left")
  event.to_lines(day.entries[..first + 1])
}

test "an errand that nobody began stays open if the journal ends between two withdrawals"
    with scenarios {
  with_ward(() => {
    cut = cut_between_withdrawals()
    write_file("state/journal.jsonl", cut)
    wait(90m)
    expect run_command("report ward.json state/journal.jsonl").stdout.lines()[5]
      == "3                0       0              1         2h 00m  2027-03-01 08:00 to 10:00"
    expect run_command("visits ward.json state").stdout.contains("11:55 to 12:00  3     planned")

    worker = start_worker()
    send(worker, [])
    added = worker.stdout().trim_prefix(cut)
    expect types(added) == "withdrawn started visited alert"
    expect added.contains(`"errand":"b","cause":"off_duty"`)
    expect added.contains(`"end":"2027-03-01T10:20:00.000Z","errands":[]`)
  })
}

test "the worker stops, and prints nothing more, if it can't save" with scenarios {
  with_ward(() => {
    worker = start_worker()
    send(worker, [])
    set_disk_fault(:full)
    send(worker, [errand("a", "3", "12:00")])
    expect worker.wait_for_exit(1s) == 1 and types(worker.stdout()) == "started"
  })
}

test "the worker stops if nobody can hear it, and a new one says what was missed" with scenarios {
  with_ward(() => {
    first = start_worker()
    send(first, [])
    first.close_output()
    send(first, [errand("a", "3", "09:20")])
    expect first.wait_for_exit(1s) == 1

    second = start_worker()
    send(second, [])
    expect types(second.stdout()) == "received alert started"
  })
}

test "damage to what has been printed is reported, and not cut off" with scenarios {
  with_ward(() => {
    expect run_command("run ward.json state", input: "{on_duty("ann")}\n").exit_code == 0
    damaged = saved_journal().replace("on_duty", "on_duxy")
    write_file("state/journal.jsonl", damaged)
    result = run_command("run ward.json state")
    expect result.exit_code == 1 and result.stderr.contains("is damaged: line 2")
    expect saved_journal() == damaged
  })
}

test "lists and reports can be read while the worker runs" with scenarios {
  with_ward(() => {
    worker = start_worker()
    send(worker, [on_duty("ann"), errand("a", "3", "12:00")])
    wait(30m)
    expect run_command("visits ward.json state").stdout.contains("11:55 to 12:00  3     planned")
    expect run_command("report ward.json state").stdout.starts_with("2027-03-01 09:00 to 09:30\n")
  })
}

test "an event that lacks only its newline wasn't saved, and spoils none after it" with scenarios {
  with_ward(() => {
    expect run_command("run ward.json state").exit_code == 0
    torn = `{"type":"on_duty","at":"2027-03-01T09:00:00.000Z","staff":"bo"}`
    write_file("state/journal.jsonl", saved_journal() + torn)
    expect run_command("run ward.json state", input: "{on_duty("ann")}\n").exit_code == 0
    expect types(saved_journal()) == "started started on_duty"
      and not saved_journal().contains("bo")
  })
}

test "a no-show needs no input, and a shift to come doesn't keep the worker going" with scenarios {
  with_ward(() => {
    worker = start_worker()
    send(worker, [
      json.encode(rota_of([shift("ann", "09:00", "15:00"), shift("bo", "15:00", "23:00")])),
    ])
    wait(10m)
    expect types(worker.stdout()) == "started rota no_show"
    worker.close_input()
    expect worker.wait_for_exit(1s) == 0
  })
}

test "a rota that's sent again is repeated, and nothing else comes of it" with scenarios {
  with_ward(() => {
    (worker, listed) = (start_worker(), json.encode(rota_of([])))
    send(worker, [listed, errand("a", "3", "09:20")])

    // By now a step would add a `no_time` alert.
    wait(16m)
    send(worker, [listed])
    wait(5m)
    expect types(worker.stdout()) == "started rota received alert alert rota missed"
  })
}

test "a restart forgets neither the rota nor who has turned up" with scenarios {
  with_ward(() => {
    listed = json.encode(rota_of([
      shift("ann", "09:00", "15:00"),
      shift("bo", "08:00", "15:00"),
      shift("cy", "09:30", "15:00"),
      shift("di", "09:20", "09:50"),
    ]))

    input = "{listed}\n{on_duty("ann")}\n{json.encode(story.off_duty("ann"))}\n"
    expect run_command("run ward.json state", input: input).exit_code == 0
    expect types(saved_journal()).count("no_show") == 1

    // Only cy's is news, since di's shift was over before the worker started again.
    wait(1h)
    second = run_command("run ward.json state", input: "{listed}\n{on_duty("cy")}\n").stdout
    expect types(second) == "started no_show rota on_duty"
    expect second.lines()[1].contains(`"staff":"cy"`)
    expect second.lines()[3].contains(`"until":"2027-03-01T15:00:00.000Z"`)
  })
}

fn minute(number: Int) -> Moment { at("09:00") + number * 1m }

// Works out room 3's errands done, errands missed and interruptions from the whole journal.
fn true_counts(from: Moment, to: Moment) -> Text {
  var due = Map<Text, Moment>(), done = 0, missed = 0, openings = Set<Moment>()
  for line in saved_journal().lines() {
    event = json.decode_saved<Entry>(line).event.value
    if event is :received(task) { due[task.id] = task.by }
    if event is :missed(target) and from < due[target.errand] <= to { missed += 1 }
    :visited(visit) = event else continue
    if from < visit.end <= to { done += visit.errands.size }
    if from < visit.end and visit.start < to { openings.add(visit.start) }
  }

  "{done} {missed} {openings.size}"
}

test "a report says what happened in its period, whenever the worker was stopped" (seed: u64)
    with scenarios {
  set_time_limit(120s)
  with_ward(() => {
    var rng = random.new(seed)
    worker = start_worker()
    send(worker, [on_duty("ann"), on_duty("bo")])
    for number in 0..rng.between(1, 6) {
      by = "09:{rng.between(4, 11) * 5}"
      send(worker, [errand("{number}", "3", by, urgent: rng.chance(0.3))])
      wait(rng.below(4) * 50s)
      for offer in 1..8 {
        if rng.chance(0.7) { send(worker, [accept(offer, "ann"), accept(offer, "bo")]) }
      }
    }

    worker.signal(:kill)
    wait(1h)
    first = rng.between(1, 40)
    (from, to) = (minute(first), minute(rng.between(first + 1, 60)))
    command = "report ward.json state --from {from} --to {to}"
    while_stopped = run_command(command).stdout
    expect run_command("run ward.json state").exit_code == 0
    expect run_command(command).stdout == while_stopped
    expect while_stopped.lines()[5].words().list()[1..4].join(" ") == true_counts(from, to)
  })
}

test "a report doesn't count as quiet the time before the first run, or still to come"
    with scenarios {
  with_ward(() => {
    send(start_worker(), [])
    wait(30m)
    report = run_command("report ward.json state --from {at("00:00")} --to {at("23:00")}").stdout
    expect report.lines()[5].ends_with("  0h 30m  2027-03-01 09:00 to 09:30")
  })
}
