// These tests run the real main on a simulated machine.
import server/scenarios { CommandResult, run_command, write_file }

const example_agreement: Str = embed "../example/agreement.json"
const example_history: Str = embed "../example/history.csv"
const example_report: Str = embed "../example/report.txt"

fn with_example(scene: fn()) {
  scenarios.run(
    main,
    autostart: false,
    files: [("a.json", example_agreement), ("h.csv", example_history)],
    scene,
  )
}

fn failure(exit_code: u8, message: Str) -> CommandResult {
  CommandResult { exit_code, stderr: "consortium: {message}\n" }
}

test "the example's report" with scenarios {
  with_example(() => {
    expect run_command("a.json h.csv --on 2026-09-01") == CommandResult { stdout: example_report }
  })
}

test "the report as JSON" with scenarios {
  with_example(() => {
    printed = json.parse(run_command("a.json h.csv --on 2026-09-01 --json").stdout)
    coral = printed.at("members").item(2)
    expect coral.at("standing").text() == "votes_suspended"
    expect coral.at("to_cure").json() == "120841.64"
  })
}

test "without a date, the report is for today" with scenarios {
  with_example(() => {
    expect run_command("a.json h.csv").stdout
      .starts_with("Members at the end of {time.date(Clock.now())}\n")
  })
}

test "a refused entry is reported by its line" with scenarios {
  with_example(() => {
    write_file("h.csv", example_history + "2026-02-10,notice,Boreal,,,,votes,\n")
    expect run_command("a.json h.csv --on 2026-09-01")
      == failure(1, "history: line 22: Boreal has nothing overdue on that day")
  })
}

test "a wrong or missing file, and a wrong date" with scenarios {
  with_example(() => {
    write_file("short.json", example_agreement.replace("0.4", "0.3"))
    expect run_command("short.json h.csv")
      == failure(1, `agreement: "members": must have shares that add up to exactly 1`)
    expect run_command("a.json a.json")
      == failure(1, "history: the header has no column named date")
    expect run_command("a.json x") == failure(2, `"x": no such file or folder`)
    expect run_command("a.json h.csv --on 2026-02-30").exit_code == 2
  })
}
