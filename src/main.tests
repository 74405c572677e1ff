// These tests run the real main on a simulated machine.
import server/scenarios { CommandResult, run_command, write_file }

const example_ward: Str = embed "../examples/ward.json"
const example_day: Str = embed "../examples/day.jsonl"

fn with_tool(scene: fn()) {
  files: [(Str, Str)] = [("ward.json", example_ward), ("day.jsonl", example_day)]
  scenarios.run(
    main,
    autostart: false,
    settings: ["TZ=UTC"],
    files: files.map(x => (x.0, x.1.bytes)),
    scene,
  )
}

test "the example day takes three door openings" with scenarios {
  with_tool(() => {
    replayed = run_command("replay ward.json day.jsonl --accept-all")
    expect replayed.exit_code == 0 and replayed.stdout.count(`"type":"visited"`) == 3
    expect replayed.stdout.contains(`"errands":["spill-103","water-103","trash-103"]`)
  })
}

test "a mistake in a file is reported with its place" with scenarios {
  with_tool(() => {
    write_file("late.jsonl", example_day.replace("T08:10", "T07:10"))
    expect run_command("replay ward.json late.jsonl") == CommandResult {
      exit_code: 2,
      stderr: "doors: late.jsonl: line 5: it's earlier than the line before\n",
    }

    write_file("twice.json", example_ward.replace("\"bo\"", "\"ann\""))
    expect run_command("replay twice.json day.jsonl")
      == CommandResult { exit_code: 2, stderr: "doors: twice.json: ann is listed twice\n" }
    expect run_command("replay x day.jsonl")
      == CommandResult { exit_code: 1, stderr: "doors: \"x\": no such file or folder\n" }
  })
}
