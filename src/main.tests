// Tests of the command itself, which run the real main on a simulated machine. The tests in
// reports/ run it in the same way, with a file for each subject.
import server/scenarios { CommandResult, run_command }

const small_office = """
  file tower@1 size=1GB
  machine home disk=9GB link=80Mbps has=tower@1
  machine spare disk=9GB link=80Mbps
  view a needs=tower@1 takes=1m limit=1h
  view b needs=tower@1 takes=1m limit=1h
  view c needs=tower@1 takes=1m limit=1h
  """

fn with_tool(scene: fn()) {
  scenarios.run(main, autostart: false, files: [("office", small_office)], scene)
}

// Runs the command on an office, which is both its standard input and the file `office`.
fn expect_result(input: Str, arguments: Str, expected: CommandResult) {
  scenarios.run(main, autostart: false, files: [("office", input)], () => {
    expect run_command(arguments, input: input) == expected
  })
}

pub fn expect_report(input: Str, stdout: Str, arguments: Str = "-", exit_code: Int = 0) {
  expect_result(input, arguments, CommandResult { exit_code, stdout })
}

pub fn expect_refusal(input: Str, stderr: Str) {
  expect_result(input, "-", CommandResult { exit_code: 2, stderr })
}

test "the report gives each reason, finish time and count of bytes" with scenarios {
  expected = """
    0:00:00  a goes to home: its files are already there
    0:00:00  b waits for home: it should start there in 1m, while copying 1 GB to spare would take 1m40s
    0:00:00  c goes to spare: copying 1 GB (1m40s) is no slower than waiting for home (2m)
    0:01:00  a is done: home finished it at 0:01:00
    0:01:00  b goes to home: its files are already there
    0:02:00  b is done: home finished it at 0:02:00
    0:02:40  c is done: spare finished it at 0:02:40

    View  Machine  Started  Finished   Bytes copied
    a     home     0:00:00   0:01:00              0
    b     home     0:01:00   0:02:00              0
    c     spare    0:01:40   0:02:40  1,000,000,000

    Finished 3 of 3 views by 0:02:40.
    Copied 1,000,000,000 bytes (1 GB), and sent 1 GB to do so.
    The network lost 0 of 374 messages.

    """

  with_tool(() => {
    expect run_command("office") == CommandResult { stdout: expected }
    expect run_command("-", input: small_office) == CommandResult { stdout: expected }
  })
}

test "--verbose adds the workstations' steps" with scenarios {
  with_tool(() => {
    lines = run_command("office --verbose").stdout.lines().map(line => "{line}")
    expect lines.has("0:00:00    spare is told to copy tower@1 from home")
    expect lines.has("0:01:40    spare has all of tower@1")
    expect lines.has("0:01:40    spare starts c")
  })
}

test "each unfinished view is explained, and makes the exit code 1" with scenarios {
  input = """
    {small_office}
    file tower@2 size=1GB
    file city@1 size=10GB
    view d needs=tower@2 takes=1m limit=0s
    view e needs=city@1 takes=1m limit=0s
    """

  with_tool(() => {
    result = run_command("- --until 150s", input: input)
    expect result.exit_code == 1
    expect result.stdout.contains("0:00:00  d waits for tower@2: no machine within reach has it\n")
    expect result.stdout.contains("""
      c didn't finish: the run was stopped at 0:02:30.
      d didn't finish: no remaining machine has tower@2.
      e didn't finish: no machine has room for its files.
      Finished 2 of 5 views by 0:02:00.
      """)
  })
}

test "an empty office has nothing to do" with scenarios {
  with_tool(() => {
    result = run_command("-")
    expect result.exit_code == 0 and result.stdout.contains("Finished 0 of 0 views.\n")
  })
}

test "input that can't be used makes the exit code 2" with scenarios {
  with_tool(() => {
    expect run_command("x")
      == CommandResult { exit_code: 2, stderr: "renders: \"x\": no such file or folder\n" }
    expect run_command("-", input: "\nfile a@1")
      == CommandResult { exit_code: 2, stderr: "renders: line 2: size= is missing\n" }
    expect run_command("-", input: [0xff])
      == CommandResult { exit_code: 2, stderr: "renders: the office's file isn't UTF-8\n" }
    expect run_command("office --until 400d").exit_code == 2
  })
}

const example: [u8] = embed "../examples/paulista.office"
const example_report: [u8] = embed "../examples/paulista.report"

test "the example gives the report that's kept beside it" with scenarios {
  with_tool(() => {
    expect run_command("-", input: example) == CommandResult { stdout: example_report.utf8_lossy() }
  })
}

test "--seed chooses what the network does, and is 1 by default" with scenarios {
  with_tool(() => {
    expect run_command("- --seed 1", input: example).stdout == example_report.utf8_lossy()
    other = run_command("- --seed 2", input: example)
    expect other.exit_code == 0 and other.stdout != example_report.utf8_lossy()
  })
}

test "only a file's exact version will do, and only a disk with room for it" with scenarios {
  input = """
    # Only cedro has the newer tower, and no machine has the newest.
    file torre@7 size=1GB
    file torre@8 size=1GB
    file torre@9 size=1GB
    file city@1 size=20GB
    machine ipe disk=10GB link=100Mbps has=torre@7
    machine cedro disk=10GB link=100Mbps has=torre@8
    view hall needs=torre@8 takes=10m1s limit=1h
    view roof needs=torre@8 takes=61s limit=1h  # torre@7 won't do
    view draft needs=torre@9 takes=1m limit=1h
    view aerial needs=city@1 takes=1m limit=1h
    """

  expected = """
    0:00:00  hall goes to cedro: its files are already there
    0:00:00  roof goes to ipe: copying 1 GB (1m20s) is no slower than waiting for cedro (10m1s)
    0:02:21  roof is done: ipe finished it at 0:02:21
    0:02:21  draft waits for torre@9: no machine within reach has it
    0:10:01  hall is done: cedro finished it at 0:10:01

    View    Machine  Started  Finished   Bytes copied
    hall    cedro    0:00:00   0:10:01              0
    roof    ipe      0:01:20   0:02:21  1,000,000,000
    draft   -              -         -              0
    aerial  -              -         -              0

    draft didn't finish: no remaining machine has torre@9.
    aerial didn't finish: no machine has room for its files.
    Finished 2 of 4 views by 0:10:01.
    Copied 1,000,000,000 bytes (1 GB), and sent 1 GB to do so.
    The network lost 0 of 773 messages.

    """

  expect_report(input, expected, exit_code: 1)
}

test "--until stops the run, even during a render" with scenarios {
  input = """
    file torre@1 size=1GB
    machine ipe disk=10GB link=100Mbps has=torre@1
    view hall needs=torre@1 takes=61s limit=1h
    view roof needs=torre@1 takes=10m limit=1h
    """

  expected = """
    0:00:00  hall goes to ipe: its files are already there
    0:01:01  hall is done: ipe finished it at 0:01:01
    0:01:01  roof goes to ipe: its files are already there

    View  Machine  Started  Finished  Bytes copied
    hall  ipe      0:00:00   0:01:01             0
    roof  -              -         -             0

    roof didn't finish: the run was stopped at 0:05:00.
    Finished 1 of 2 views by 0:01:01.
    Copied 0 bytes (0 B), and sent 0 B to do so.
    The network lost 0 of 156 messages.

    """

  expect_report(input, expected, arguments: "- --until 5m", exit_code: 1)
}

test "a given seed always gives the same report" with scenarios {
  input = """
    file torre@1 size=1GB
    machine ipe disk=10GB link=100Mbps has=torre@1
    machine cedro disk=10GB link=100Mbps
    view hall needs=torre@1 takes=5m1s limit=0s
    view roof needs=torre@1 takes=61s limit=0s
    network loss=20% duplicates=10% delay=1ms..50ms
    """

  expected = """
    0:00:00  hall goes to ipe: its files are already there
    0:00:00  roof goes to cedro: its waiting limit has passed, so it accepts copying 1 GB (1m20s)
    0:03:21  roof is done: cedro finished it at 0:03:21
    0:05:01  hall is done: ipe finished it at 0:05:01

    View  Machine  Started  Finished   Bytes copied
    hall  ipe      0:00:00   0:05:01              0
    roof  cedro    0:02:20   0:03:21  1,000,000,000

    Finished 2 of 2 views by 0:05:01.
    Copied 1,000,000,000 bytes (1 GB), and sent 1.25 GB to do so.
    The network lost 93 of 535 messages.

    """

  expect_report(input, expected, arguments: "office --seed 2")
}
