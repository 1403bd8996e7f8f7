// The command. It exits with 0 if every view finished, 1 if any didn't, and 2 if the arguments or
// the office's file can't be used.
import cli
import io
import system
import ./office { Office }
import ./office_file
import ./report { Report }
import ./simulation
import ./timeline
import ./units

type TimeLimit = Duration where 0s <= it <= units.max_time, "must be from 0s to 365d"

// Simulates an office's workstations sharing its renders.
data Options {
  office: cli.FileOrDash,      // the office's file, or - for standard input
  seed: Int = 1,               // choose which messages the network loses, repeats and delays
  until: TimeLimit = 7 * 24h,  // stop after this much simulated time
  verbose: Bool,               // also show transfers, cleared files and renders
}

Options is cli.Cli {
  office as "OFFICE", until as "--until TIME", verbose as "-v --verbose"
}

type Unusable { message: Text }

fn read_office(source: cli.FileOrDash) -> Office {
  bytes = io.reader_or_stdin(source.path()).read_all() catch e { fail Unusable { message: "{e}" } }
  text = bytes.utf8() else fail Unusable { message: "the office's file isn't UTF-8" }
  office_file.parse(text) catch e {
    fail Unusable { message: "line {e.line_number}: {e.message}" }
  }
}

fn main() -> u8 {
  options = cli.read<Options>("renders") catch e { return cli.report(e) }
  plan = read_office(options.office) catch e {
    return io.report(2, "renders: {system.unquoted_line(e.message)}")
  }

  var results = Report(plan)
  ending = simulation.run(plan, options.seed, options.until, (at, event) => {
    results.add(event)
    var line = timeline.describe_decision(plan, event)
    if line is none and options.verbose { line = timeline.describe_detail(plan, event) }
    if line is some(words) { Console.print("{units.format_clock(at)}  {words}") }
  })

  Console.print("\n{results.text(plan, ending)}")
  if results.is_complete() { 0 } else { 1 }
}
