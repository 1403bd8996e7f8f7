// These tests run the real main on a simulated machine.
import server/scenarios { CommandResult, run_command }

const small_office = """
  file tower@1 size=1GB
  machine home disk=9GB link=80Mbps has=tower@1
  machine spare disk=9GB link=80Mbps
  view a needs=tower@1 takes=1m limit=1h
  view b needs=tower@1 takes=1m limit=1h
  view c needs=tower@1 takes=1m limit=1h
  """

fn with_tool(scene: fn()) {
  scenarios.run(main, autostart: false, files: [("office", small_office)], scene)
}

// Runs the command on an office, which is both its standard input and the file `office`.
fn expect_result(input: Str, arguments: Str, expected: CommandResult) {
  scenarios.run(main, autostart: false, files: [("office", input)], () => {
    expect run_command(arguments, input: input) == expected
  })
}

pub fn expect_report(input: Str, stdout: Str, arguments: Str = "-", exit_code: Int = 0) {
  expect_result(input, arguments, CommandResult { exit_code, stdout })
}

pub fn expect_refusal(input: Str, stderr: Str) {
  expect_result(input, "-", CommandResult { exit_code: 2, stderr })
}

test "the report gives each reason, finish time and count of bytes" with scenarios {
  expected = """
    0:00:00  a goes to home: its files are already there
    0:00:00  b waits for home: it should start there in 1m, while copying 1 GB to spare would take 1m40s
    0:00:00  c goes to spare: copying 1 GB (1m40s) is no slower than waiting for home (2m)
    0:01:00  a is done: home finished it at 0:01:00
    0:01:00  b goes to home: its files are already there
    0:02:00  b is done: home finished it at 0:02:00
    0:02:40  c is done: spare finished it at 0:02:40

    View  Machine  Started  Finished   Bytes copied
    a     home     0:00:00   0:01:00              0
    b     home     0:01:00   0:02:00              0
    c     spare    0:01:40   0:02:40  1,000,000,000

    Finished 3 of 3 views by 0:02:40.
    Copied 1,000,000,000 bytes (1 GB), and sent 1 GB to do so.
    The network lost 0 of 374 messages.

    """

  with_tool(() => {
    expect run_command("office") == CommandResult { stdout: expected }
    expect run_command("-", input: small_office) == CommandResult { stdout: expected }
  })
}

test "--verbose adds the workstations' steps" with scenarios {
  with_tool(() => {
    lines = run_command("office --verbose").stdout.lines().map(line => "{line}")
    expect lines.has("0:00:00    spare is told to copy tower@1 from home")
    expect lines.has("0:01:40    spare has all of tower@1")
    expect lines.has("0:01:40    spare starts c")
  })
}

test "each unfinished view is explained, and makes the exit code 1" with scenarios {
  input = """
    {small_office}
    file tower@2 size=1GB
    file city@1 size=10GB
    view d needs=tower@2 takes=1m limit=0s
    view e needs=city@1 takes=1m limit=0s
    """

  with_tool(() => {
    result = run_command("- --until 150s", input: input)
    expect result.exit_code == 1
    expect result.stdout.contains("0:00:00  d waits for tower@2: no machine within reach has it\n")
    expect result.stdout.contains("""
      c didn't finish: the run was stopped at 0:02:30.
      d didn't finish: no remaining machine has tower@2.
      e didn't finish: no machine has room for its files.
      Finished 2 of 5 views by 0:02:00.
      """)
  })
}

test "an empty office has nothing to do" with scenarios {
  with_tool(() => {
    result = run_command("-")
    expect result.exit_code == 0 and result.stdout.contains("Finished 0 of 0 views.\n")
  })
}

test "input that can't be used makes the exit code 2" with scenarios {
  with_tool(() => {
    expect run_command("x")
      == CommandResult { exit_code: 2, stderr: "renders: \"x\": no such file or folder\n" }
    expect run_command("-", input: "\nfile a@1")
      == CommandResult { exit_code: 2, stderr: "renders: line 2: size= is missing\n" }
    expect run_command("-", input: [0xff])
      == CommandResult { exit_code: 2, stderr: "renders: the office's file isn't UTF-8\n" }
    expect run_command("office --until 400d").exit_code == 2
  })
}

const example: [u8] = embed "../examples/paulista.office"
const example_report: [u8] = embed "../examples/paulista.report"

test "the example gives the report that's kept beside it" with scenarios {
  with_tool(() => {
    expect run_command("-", input: example) == CommandResult { stdout: example_report.utf8_lossy() }
  })
}

test "--seed chooses what the network does, and is 1 by default" with scenarios {
  with_tool(() => {
    expect run_command("- --seed 1", input: example).stdout == example_report.utf8_lossy()
    other = run_command("- --seed 2", input: example)
    expect other.exit_code == 0 and other.stdout != example_report.utf8_lossy()
  })
}
