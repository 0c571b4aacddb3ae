import cli
import io
import system
import ./check_report
import ./findings
import ./input { BadInput }
import ./layout_report
import ./measure
import ./notation
import ./platform { Platform }
import ./schema

// Finds the fields of a game's saved data that would differ between two platforms.
type Command =
  // compare the saved records on two platforms, and exit with 1 if they'd be misread
  | check(records: cli.File, platform_a: cli.File, platform_b: cli.File)
  // print the layouts of the saved records, or of the named ones, and of all they hold
  | layout(records: cli.File, platform: cli.File, names: List<Text>)

Command is cli.Cli

// What a command prints, and how it exits.
data Outcome { output: Text, exit_code: u8 }

// An input file that can't be read or has a mistake. The message says where.
data Refusal { message: Text }

const exit_check_failed: u8 = 1
const exit_refused: u8 = 2
const exit_output_lost: u8 = 3

fn refusal(file: cli.File, mistake: BadInput) -> Refusal {
  place = if mistake.line is some(line) { "{file.text()}:{line}" } else { "{file.text()}" }
  Refusal { message: "{place}: {mistake.message}" }
}

// Comments in old game code are often in another encoding. Anywhere else, a byte that isn't ASCII
// is a mistake that the parser reports.
fn read_source(file: cli.File) -> Text {
  bytes = io.read(file.path()) catch e { fail Refusal { message: e.unquoted() } }
  bytes.utf8_lossy()
}

fn read_platform(file: cli.File) -> Platform {
  platform.parse(read_source(file)) catch BadInput(e) { fail refusal(file, e) }
}

fn run_check(records: cli.File, take a: Platform, take b: Platform) -> Outcome {
  claim if succeeds {
    any measure.compare(_, _, _) returned compared {
      (any schema.of_saved(_) returned saved { identical(compared.schema, saved) })
        and identical(compared.a.platform, old a)
        and identical(compared.b.platform, old b)
        and result.exit_code == if findings.reads_the_same(compared) { 0 } else { 1 }
    }
  }

  comparison = measure.compare(
    schema.of_saved(notation.parse(read_source(records))),
    a,
    b,
  ) catch BadInput(e) {
    fail refusal(records, e)
  }

  found = findings.examine(comparison)
  Outcome {
    output: check_report.render(comparison, found),
    exit_code: if found.passes() { 0 } else { exit_check_failed },
  }
}

fn run_layout(records: cli.File, take rules: Platform, names: [Text]) -> Outcome {
  output = {
    declarations = notation.parse(read_source(records))
    chosen = if names.is_empty() {
      schema.of_saved(declarations)
    } else {
      schema.of_roots(declarations, names)
    }

    layout_report.render(chosen, measure.measure(chosen, rules))
  } catch BadInput(e) {
    fail refusal(records, e)
  }

  Outcome { output, exit_code: 0 }
}

fn run(command: Command) -> Outcome {
  match command {
    :check(records, a, b) => run_check(records, read_platform(a), read_platform(b))
    :layout(records, rules, names) => run_layout(records, read_platform(rules), names)
  }
}

fn main() -> u8 {
  command = cli.read<Command>("savecheck") catch e { return cli.report(e) }
  outcome = run(command) catch e {
    return io.report(exit_refused, "savecheck: {system.unquoted_line(e.message)}")
  }

  io.with_stdout(add => add(outcome.output)) catch e {
    return io.report(exit_output_lost, "savecheck: the output is incomplete: {e}")
  }

  outcome.exit_code
}
