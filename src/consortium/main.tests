// These tests run the real main on a simulated machine.
import server/scenarios { CommandResult, run_command, write_file }

const example_agreement: Str = embed "../../example/agreement.json"
const example_history: Str = embed "../../example/history.csv"
const example_report: Str = embed "../../example/report.txt"

fn with_example(scene: fn()) {
  scenarios.run(
    main,
    autostart: false,
    files: [("a.json", example_agreement), ("h.csv", example_history)],
    scene,
  )
}

fn failure(exit_code: u8, message: Str) -> CommandResult {
  CommandResult { exit_code, stderr: "consortium: {message}\n" }
}

test "the example's report" with scenarios {
  with_example(() => {
    expect run_command("a.json h.csv --on 2026-09-01") == CommandResult { stdout: example_report }
  })
}

test "the report as JSON" with scenarios {
  with_example(() => {
    printed = json.parse(run_command("a.json h.csv --on 2026-09-01 --json").stdout)
    coral = printed.at("members").item(2)
    expect coral.at("standing").text() == "votes_suspended"
    expect coral.at("to_cure").json() == "120841.64"
  })
}

test "without a date, the report is for today" with scenarios {
  with_example(() => {
    expect run_command("a.json h.csv").stdout
      .starts_with("Members at the end of {time.date(Clock.now())}\n")
  })
}

test "a report before any default has only the members" with scenarios {
  with_example(() => {
    write_file("h.csv", example_history + "2026-01-29,payment,Delta,120000.05,,,,\n")
    expect run_command("a.json h.csv --on 2026-01-30").stdout.lines() == [
      "Members at the end of 2026-01-30",
      "Member    Standing  Cable  Ownership    Vote  To cure    Upcoming  Credit",
      "Atlantic  good      yes          0.4  40.00%     0.00        0.00    0.00",
      "Boreal    good      yes         0.25  25.00%     0.00  250,000.00    0.00",
      "Coral     good      yes         0.15  15.00%     0.00  150,000.00    0.00",
      "Delta     good      yes         0.12  12.00%     0.00        0.00    0.05",
      "Eastlink  good      yes         0.08   8.00%     0.00   80,000.00    0.00",
    ]
  })
}

test "a refused entry is reported by its line, with the reason" with scenarios {
  (row, reason) = each(
    ("2026-02-10,notice,Boreal,,,,votes,", "Boreal has nothing overdue on that day"),
    ("2026-02-10,payment,Fjord,1,,,,", `the agreement has no member named "Fjord"`),
    ("2026-02-10,call,,1,2026-02-09,,,", "a call can't be due before it's made"),
    ("2026-02-10,cover,Delta,1,,Delta,,", "a member can't cover its own default"),
    ("2026-08-11,cover,Delta,20000.01,,Coral,,", "only 20000.00 is overdue and uncovered"),
    ("2026-08-11,cover,Eastlink,1,,Coral,,", "Eastlink has already forfeited its share"),
    (
      "2026-02-10,notice,Delta,,,,votes,",
      "that stage's notice has already been served in this default",
    ),
    (
      "2026-02-10,notice,Delta,,,,forfeiture,",
      "notice of suspension of use has to be served first",
    ),
    (
      "2026-02-10,call,,9000000000000,2026-03-01,,,",
      "calls can't add up to more than 9000000000000.00",
    ),
    (
      "2026-02-10,payment,Boreal,9000000000000.01,,,,",
      "a member can't pay more than 9000000000000.00 ahead",
    ),
    ("9999-12-01,notice,Coral,,,,forfeiture,", "the sanction would start after the year 9999"),
  )

  with_example(() => {
    write_file("h.csv", example_history + "{row}\n")
    expect run_command("a.json h.csv --on 9999-12-31") == failure(1, "history: line 22: {reason}")
  })
}

test "a wrong or missing file, and a wrong date" with scenarios {
  with_example(() => {
    write_file("short.json", example_agreement.replace("0.4", "0.3"))
    expect run_command("short.json h.csv")
      == failure(1, `agreement: "members": must have shares that add up to exactly 1`)
    expect run_command("a.json a.json")
      == failure(1, "history: the header has no column named date")
    expect run_command("a.json x") == failure(2, `"x": no such file or folder`)
    expect run_command("a.json h.csv --on 2026-02-30").exit_code == 2
  })
}

test "a damaged file gives a report or a reason, and never a crash" (position: u16, byte: u8?)
    with scenarios {
  (name, sample) = each(("a.json", example_agreement), ("h.csv", example_history))
  var damaged = copy sample.bytes
  at = Int(position) % damaged.size
  if byte is some(wrong) { damaged[at] = wrong } else { damaged.truncate(at) }
  with_example(() => {
    write_file(name, damaged)
    result = run_command("a.json h.csv --on 9999-12-31")
    if result.exit_code == 0 {
      expect result.stdout.starts_with("Members at the end of") and result.stderr == ""
    } else {
      expect result.exit_code == if damaged.utf8() is none { 2 } else { 1 }
      expect result.stdout == "" and result.stderr.starts_with("consortium: ")
    }
  })
}
