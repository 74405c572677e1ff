// These tests run the real main on a simulated machine.
import server/scenarios { CommandResult, run_command, write_file }

const example_ward: Str = embed "../examples/ward.json"
const example_day: Str = embed "../examples/day.jsonl"
const example_rota: Str = embed "../examples/rota.jsonl"

fn with_tool(scene: fn()) {
  files: [(Str, Str)] = [("ward.json", example_ward), ("day.jsonl", example_day)]
  scenarios.run(
    main,
    autostart: false,
    settings: ["TZ=UTC"],
    files: files.map(x => (x.0, x.1.bytes)),
    scene,
  )
}

test "the example day takes three door openings" with scenarios {
  with_tool(() => {
    replayed = run_command("replay ward.json day.jsonl --accept-all")
    expect replayed.exit_code == 0 and replayed.stdout.count(`"type":"visited"`) == 3
    expect replayed.stdout.contains(`"errands":["spill-103","water-103","trash-103"]`)
  })
}

test "a mistake in a file is reported with its place" with scenarios {
  with_tool(() => {
    write_file("late.jsonl", example_day.replace("T08:10", "T07:10"))
    expect run_command("replay ward.json late.jsonl") == CommandResult {
      exit_code: 2,
      stderr: "doors: late.jsonl: line 5: it's earlier than the line before\n",
    }

    write_file("twice.json", example_ward.replace("\"bo\"", "\"ann\""))
    expect run_command("replay twice.json day.jsonl")
      == CommandResult { exit_code: 2, stderr: "doors: twice.json: ann is listed twice\n" }
    expect run_command("replay x day.jsonl")
      == CommandResult { exit_code: 1, stderr: "doors: \"x\": no such file or folder\n" }
  })
}

fn replay_example() {
  write_file("day.journal", run_command("replay ward.json day.jsonl --accept-all").stdout)
}

test "the report gives each room's interruptions and longest quiet stretch" with scenarios {
  with_tool(() => {
    replay_example()
    expect run_command("report ward.json day.journal").stdout == """
      2027-03-01 08:00 to 18:00

      Room  Errands done  Missed  Interruptions  Longest quiet
      101              3       1              1         7h 00m  2027-03-01 11:00 to 18:00
      102              2       0              1         5h 00m  2027-03-01 13:00 to 18:00
      103              3       0              1         6h 24m  2027-03-01 11:36 to 18:00

      """
  })
}

test "a report on part of a day counts the visits at its edges" with scenarios {
  with_tool(() => {
    replay_example()
    period = "--from 2027-03-01T10:50:00Z --to 2027-03-01T11:30:00Z"
    expect run_command("report ward.json day.journal {period}").stdout.lines()[3..] == [
      "101              3       0              1         0h 30m  2027-03-01 11:00 to 11:30",
      "102              0       0              0         0h 40m  2027-03-01 10:50 to 11:30",
      "103              0       0              1         0h 31m  2027-03-01 10:50 to 11:21",
    ]
    expect run_command("report ward.json day.journal --from 2027-03-02T00:00:00Z").exit_code == 2
    expect run_command("report ward.json day.jsonl").stderr.contains("is damaged: line 4")
  })
}

test "visit lists show what's booked, what's planned and what has nobody" with scenarios {
  with_tool(() => {
    replay_example()
    expect run_command("visits ward.json day.journal --at 2027-03-01T10:30:00Z").stdout == """
      Staff  Visit                      Room  Status    Errand
      ann    2027-03-01 12:45 to 12:50  102   planned   linen (linen-102)
      bo     2027-03-01 10:45 to 11:00  101   accepted  water (water-101)
                                              accepted  linen (linen-101)
                                              accepted  trash (trash-101)
      bo     2027-03-01 13:50 to 14:00  103   planned   water (water-103)
                                              planned   trash (trash-103)
      cy     2027-03-01 12:45 to 13:00  102   planned   repair the bed rail (rail-102), noisy

      """

    one = run_command("visits ward.json day.journal --at 2027-03-01T10:30:00Z --staff ann")
    expect one.stdout.lines().size == 2
    expect run_command("visits ward.json day.journal --staff zed").exit_code == 2
    expect run_command("visits ward.json day.journal --at 2027-03-01T17:00:00Z").stdout.lines()[1]
      == "-      by 2027-03-01 18:00  101   UNSTAFFED  change a bulb (lamp-101)"
  })
}

test "quiet periods follow the time zone that TZ sets" with scenarios {
  script = `{"at":"2027-03-01T08:00:00Z","type":"on_duty","staff":"cy"}`
    + "\n"
    + `{"at":"2027-03-01T08:00:00Z","type":"errand","id":"a","room":"102","task":"drill",`
    + `"skill":"repair","noise":"noisy","by":"2027-03-01T15:00:00Z"}`
  files = [("ward.json", example_ward.bytes), ("day.jsonl", script.bytes)]

  // The night starts at 22:00 on this clock, which is 12:00 UTC.
  scenarios.run(main, autostart: false, settings: ["TZ=<+10>-10"], files: files, () => {
    expect run_command("replay ward.json day.jsonl --accept-all").stdout
      .contains(`"start":"2027-03-01T11:55:00.000Z","end":"2027-03-01T12:00:00.000Z"`)
  })
}

test "a report counts what ends just as its period does, and not just as it starts" with scenarios {
  with_tool(() => {
    replay_example()
    until = run_command("report ward.json day.journal --to 2027-03-01T11:00:00Z")
    expect until.stdout.lines()[3].words().list()[..4] == ["101", "3", "0", "1"]
    since = run_command("report ward.json day.journal --from 2027-03-01T11:00:00Z")
    expect since.stdout.lines()[3].words().list()[..4] == ["101", "0", "1", "0"]
    period = "--from 2027-03-01T18:00:00Z --to 2027-03-01T19:00:00Z"
    late = run_command("report ward.json day.journal {period}")
    expect late.stdout.lines()[3].words().list()[..4] == ["101", "0", "0", "0"]
  })
}

// Returns the errands done, the errands missed and the interruptions, in room 101.
fn counts(options: Str) -> Text {
  report = run_command("report ward.json day.journal {options}").stdout
  report.lines()[3].words().list()[1..4].join(" ")
}

test "work counts in the period when it ended, though the worker recorded it later" with scenarios {
  with_tool(() => {
    journal = run_command("replay ward.json day.jsonl --accept-all").stdout
    late = journal.replace(`"at":"2027-03-01T11:00:00.000Z"`, `"at":"2027-03-01T11:00:00.002Z"`)
    expect late != journal
    write_file("day.journal", late)
    expect counts("--to 2027-03-01T11:00:00Z") == "3 0 1"
    expect counts("--from 2027-03-01T11:00:00Z") == "0 1 0"
  })
}

test "work that's left for a shift is listed under that person, until they're overdue"
    with scenarios {
  with_tool(() => {
    write_file("rota.jsonl", example_rota)
    journal = run_command("replay ward.json rota.jsonl --accept-all").stdout.lines()
    expect journal[1]
      == `{"type":"rota","at":"2027-03-01T08:00:00.000Z","until":"2027-03-01T23:00:00.000Z",`
        + `"shifts":[{"staff":"ann","from":"2027-03-01T08:00:00.000Z",`
        + `"until":"2027-03-01T15:00:00.000Z"},{"staff":"bo","from":"2027-03-01T15:00:00.000Z",`
        + `"until":"2027-03-01T23:00:00.000Z"}]}`

    write_file("morning.journal", "{journal[..5].join("\n")}\n")
    expect run_command("visits ward.json morning.journal").stdout == """
      Staff  Visit                      Room  Status   Errand
      bo     2027-03-01 17:50 to 18:00  101   planned  linen (linen)
                                              planned  water (water)

      """

    late = run_command("visits ward.json morning.journal --at 2027-03-01T15:10:00Z")
    expect late.stdout.count("UNSTAFFED") == 2
  })
}

fn set_margin(minutes: Int) {
  write_file(
    "ward.json",
    example_ward.replace(`"staff"`, "\"margin_minutes\": {minutes}, \"staff\""),
  )
}

test "a new margin moves what's planned, and not what has been offered" with scenarios {
  with_tool(() => {
    now = `"at":"2027-03-01T08:00:00Z"`
    errand = `"type":"errand","skill":"aide","noise":"quiet"`
    write_file(
      "day.jsonl",
      """
        \{{now},"type":"on_duty","staff":"ann"}
        \{{now},{errand},"id":"linen","task":"linen","room":"102","by":"2027-03-01T10:00:00Z"}
        \{{now},{errand},"id":"water","task":"water","room":"101","by":"2027-03-01T18:00:00Z"}
        """,
    )
    replay_example()
    set_margin(30)
    expect run_command("visits ward.json day.journal --at 2027-03-01T09:35:00Z").stdout == """
      Staff  Visit                      Room  Status    Errand
      ann    2027-03-01 09:55 to 10:00  102   accepted  linen (linen)
      ann    2027-03-01 17:25 to 17:30  101   planned   water (water)

      """

    set_margin(241)
    expect run_command("replay ward.json day.jsonl --accept-all") == CommandResult {
      exit_code: 2,
      stderr: "doors: ward.json: \"margin_minutes\": must be 0 to 240\n",
    }
  })
}

// Ann leaves at 10:20, partway through errand a. It's missed, and bo does b at 11:55.
fn replay_abandoned_visit() {
  errand = `"at":"2027-03-01T08:00:00Z","type":"errand","room":"103","skill":"aide","noise":"quiet"`
  write_file(
    "day.jsonl",
    """
      \{"at":"2027-03-01T08:00:00Z","type":"on_duty","staff":"ann"}
      \{{errand},"id":"a","task":"a","by":"2027-03-01T10:35:00Z","minutes":30}
      \{{errand},"id":"b","task":"b","by":"2027-03-01T12:00:00Z"}
      \{"at":"2027-03-01T10:10:00Z","type":"on_duty","staff":"bo"}
      \{"at":"2027-03-01T10:20:00Z","type":"off_duty","staff":"ann"}
      """,
  )
  replay_example()
}

test "a report counts an abandoned visit as an interruption, with no errand done" with scenarios {
  with_tool(() => {
    replay_abandoned_visit()
    period = "--from 2027-03-01T10:10:00Z --to 2027-03-01T11:58:00Z"
    expect run_command("report ward.json day.journal {period}").stdout == """
      2027-03-01 10:10 to 11:58

      Room  Errands done  Missed  Interruptions  Longest quiet
      101              0       0              0         1h 48m  2027-03-01 10:10 to 11:58
      102              0       0              0         1h 48m  2027-03-01 10:10 to 11:58
      103              0       1              2         1h 35m  2027-03-01 10:20 to 11:55

      """
  })
}

test "visit lists show abandoned work as planned again, or as having nobody" with scenarios {
  with_tool(() => {
    replay_abandoned_visit()
    expect run_command("visits ward.json day.journal --at 2027-03-01T10:30:00Z").stdout == """
      Staff  Visit                      Room  Status     Errand
      bo     2027-03-01 11:55 to 12:00  103   planned    b (b)
      -      by 2027-03-01 10:35        103   UNSTAFFED  a (a)

      """
  })
}
