// The command: reads an agreement and a history, replays them, and prints the report.
import cli
import consortium { Agreement, Report }
import io
import json
import system
import time { Date }
import ./history_csv
import ./report_text

// Reports each member's votes, use of the cable and ownership, and what cures its default.
data Options {
  agreement: cli.File,  // the members and notice periods, as JSON
  history: cli.File,    // the calls, payments, cover and notices, as CSV
  on: Date?,            // report at the end of this day, and not today's in UTC
  json: Bool,           // print JSON
}

Options is cli.Cli {
  agreement as "AGREEMENT", history as "HISTORY", on as "--on DATE"
}

// A file was read, but what it says is wrong.
data Invalid { message: Text }

fn replay_files(options: Options) -> Report {
  agreement_text = io.read_text(options.agreement.path())
  history_text = io.read_text(options.history.path())
  terms = Agreement.from_json(agreement_text) catch e { fail Invalid { message: "agreement: {e}" } }
  sheet = history_csv.read(history_text) catch e { fail Invalid { message: "history: {e}" } }

  today = options.on else time.date(Clock.now())
  consortium.replay(terms, sheet.entries, today) catch refused {
    fail Invalid { message: "history: line {sheet.lines[refused.index]}: {refused.problem}" }
  }
}

fn main() -> u8 {
  options = cli.read<Options>("consortium") catch e { return cli.report(e) }
  found = replay_files(options) catch e {
    return match e {
      Invalid(invalid) => io.report(1, "consortium: {system.unquoted_line(invalid.message)}")
      io.Error(reason) => io.report(2, "consortium: {reason}")
    }
  }

  output = if options.json {
    json.pretty(json.encode(found)) + "\n"
  } else {
    report_text.render(found)
  }

  io.write_stdout(output) catch e { return io.report(3, "consortium: output was lost: {e}") }
  0
}
