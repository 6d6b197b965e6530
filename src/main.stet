// Reads the registry's rules and one filing, and prints what the library makes of them.
import cli
import io
import json { Json }
import system
import ./filing { Filing }
import ./report
import ./rules { Rules }
import ./screening

// Screens each decision that a tax appeal challenges.
data Options {
  rules: cli.File,           // the registry's procedural rules, as JSON
  filing: cli.FileOrDash,    // the filing, as JSON, or - for standard input
  output: Output = :report,  // the full report, only the list of defects, or JSON
}

type Output = report | defects | json

Options is cli.Cli { rules as "RULES", filing as "FILING", output as "--print" }

// Each case holds the message for the user.
type Failure = bad_input(Text) | write_failed(Text)

// Unknown names are refused, since a misspelled one would silently drop a rule or some evidence.
fn load<T: Json + Owned>(what: Str, path: Path?) -> T {
  source = io.reader_or_stdin(path).read_all() catch e { fail Failure.bad_input("{e}") }
  json.decode_strict<T>(source) catch e {
    // The error's own text hides a Map's keys, but the clerk needs to know which notice is meant.
    place = if e.path.is_empty() { "" } else { ", at {e.path}" }
    fail Failure.bad_input("in the {what}{place}: {e.reason}")
  }
}

fn run(options: Options) {
  registry_rules = load<Rules>("rules", options.rules.path())
  appeal = load<Filing>("filing", options.filing.path())
  result = screening.screen(registry_rules, appeal)
  output = match options.output {
    :report => report.full(appeal.record, result)
    :defects => report.defect_list(result)
    :json => json.pretty(json.encode(result)) + "\n"
  }

  io.with_stdout(add => add(output)) catch e {
    fail Failure.write_failed("the output is incomplete: {e.text()}")
  }
}

fn report_error(exit_code: u8, message: Str) -> u8 {
  io.report(exit_code, "admissibility: {system.unquoted_line(message)}")
}

fn main() -> u8 {
  options = cli.read<Options>("admissibility") catch e { return cli.report(e) }
  run(options) catch failure {
    return match failure {
      :bad_input(message) => report_error(2, message)
      :write_failed(message) => report_error(3, message)
    }
  }

  0
}
