// These tests run the real main on a simulated machine.
import server/scenarios { CommandResult, run_command }

const small_office = """
  file tower@1 size=1GB
  machine home disk=9GB link=80Mbps has=tower@1
  machine spare disk=9GB link=80Mbps
  view a needs=tower@1 takes=1m limit=1h
  view b needs=tower@1 takes=1m limit=1h
  view c needs=tower@1 takes=1m limit=1h
  """

fn with_tool(scene: fn()) {
  scenarios.run(main, autostart: false, files: [("office", small_office)], scene)
}

test "the report gives each reason, finish time and count of bytes" with scenarios {
  expected = """
    0:00:00  a goes to home: its files are already there
    0:00:00  b waits for home: it should start there in 1m, while copying 1 GB to spare would take 1m40s
    0:00:00  c goes to spare: copying 1 GB (1m40s) is no slower than waiting for home (2m)
    0:01:00  a is done: home finished it at 0:01:00
    0:01:00  b goes to home: its files are already there
    0:02:00  b is done: home finished it at 0:02:00
    0:02:40  c is done: spare finished it at 0:02:40

    View  Machine  Started  Finished   Bytes copied
    a     home     0:00:00   0:01:00              0
    b     home     0:01:00   0:02:00              0
    c     spare    0:01:40   0:02:40  1,000,000,000

    Finished 3 of 3 views by 0:02:40.
    Copied 1,000,000,000 bytes (1 GB), and sent 1 GB to do so.
    The network lost 0 of 374 messages.

    """

  with_tool(() => {
    expect run_command("office") == CommandResult { stdout: expected }
    expect run_command("-", input: small_office) == CommandResult { stdout: expected }
  })
}

test "--verbose adds the workstations' steps" with scenarios {
  with_tool(() => {
    lines = run_command("office --verbose").stdout.lines().map(line => "{line}")
    expect lines.has("0:00:00    spare is told to copy tower@1 from home")
    expect lines.has("0:01:40    spare has all of tower@1")
    expect lines.has("0:01:40    spare starts c")
  })
}

test "each unfinished view is explained, and makes the exit code 1" with scenarios {
  input = """
    {small_office}
    file tower@2 size=1GB
    file city@1 size=10GB
    view d needs=tower@2 takes=1m limit=0s
    view e needs=city@1 takes=1m limit=0s
    """

  with_tool(() => {
    result = run_command("- --until 150s", input: input)
    expect result.exit_code == 1
    expect result.stdout.contains("0:00:00  d waits for tower@2: no machine within reach has it\n")
    expect result.stdout.contains("""
      c didn't finish: the run was stopped at 0:02:30.
      d didn't finish: no remaining machine has tower@2.
      e didn't finish: no machine has room for its files.
      Finished 2 of 5 views by 0:02:00.
      """)
  })
}

test "an empty office has nothing to do" with scenarios {
  with_tool(() => {
    result = run_command("-")
    expect result.exit_code == 0 and result.stdout.contains("Finished 0 of 0 views.\n")
  })
}

test "input that can't be used makes the exit code 2" with scenarios {
  with_tool(() => {
    expect run_command("x")
      == CommandResult { exit_code: 2, stderr: "renders: \"x\": no such file or folder\n" }
    expect run_command("-", input: "\nfile a@1")
      == CommandResult { exit_code: 2, stderr: "renders: line 2: size= is missing\n" }
    expect run_command("-", input: [0xff])
      == CommandResult { exit_code: 2, stderr: "renders: the office's file isn't UTF-8\n" }
    expect run_command("office --until 400d").exit_code == 2
  })
}

const example: [u8] = embed "../examples/paulista.office"
const example_report: [u8] = embed "../examples/paulista.report"

test "the example gives the report that's kept beside it" with scenarios {
  with_tool(() => {
    expect run_command("-", input: example) == CommandResult { stdout: example_report.utf8_lossy() }
  })
}

test "--seed chooses what the network does, and is 1 by default" with scenarios {
  with_tool(() => {
    expect run_command("- --seed 1", input: example).stdout == example_report.utf8_lossy()
    other = run_command("- --seed 2", input: example)
    expect other.exit_code == 0 and other.stdout != example_report.utf8_lossy()
  })
}

const two_projects = """
  file torre@1 size=10GB
  file museu@1 size=10GB
  machine ipe disk=90GB link=100Mbps has=torre@1
  machine cedro disk=90GB link=100Mbps has=museu@1
  """

fn expect_report(input: Str, stdout: Str) {
  with_tool(() => {
    expect run_command("-", input: input) == CommandResult { stdout }
  })
}

test "a view doesn't copy onto the machine that a later view is ready to use" with scenarios {
  input = """
    {two_projects}
    view torre1 needs=torre@1 takes=20m limit=1h
    view torre2 needs=torre@1 takes=20m limit=1h
    view museu1 needs=museu@1 takes=20m limit=1h
    view museu2 needs=museu@1 takes=20m limit=1h
    """

  expected = """
    0:00:00  torre1 goes to ipe: its files are already there
    0:00:00  museu1 goes to cedro: its files are already there
    0:20:00  torre1 is done: ipe finished it at 0:20:00
    0:20:00  torre2 goes to ipe: its files are already there
    0:20:00  museu1 is done: cedro finished it at 0:20:00
    0:20:00  museu2 goes to cedro: its files are already there
    0:40:00  torre2 is done: ipe finished it at 0:40:00
    0:40:00  museu2 is done: cedro finished it at 0:40:00

    View    Machine  Started  Finished  Bytes copied
    torre1  ipe      0:00:00   0:20:00             0
    torre2  ipe      0:20:00   0:40:00             0
    museu1  cedro    0:00:00   0:20:00             0
    museu2  cedro    0:20:00   0:40:00             0

    Finished 4 of 4 views by 0:40:00.
    Copied 0 bytes (0 B), and sent 0 B to do so.
    The network lost 0 of 2,414 messages.

    """

  expect_report(input, expected)
}

test "a view that has lost its machine copies to one that no other view is ready to use"
    with scenarios {
  input = """
    {two_projects}
    machine spare disk=90GB link=100Mbps
    view torre1 needs=torre@1 takes=20m limit=1h
    view torre2 needs=torre@1 takes=10m limit=1h
    view museu1 needs=museu@1 takes=25m limit=1h
    """

  expected = """
    0:00:00  torre1 goes to ipe: its files are already there
    0:00:00  museu1 goes to cedro: its files are already there
    0:00:00  torre2 goes to spare: copying 10 GB (13m20s) is no slower than waiting for ipe (20m)
    0:20:00  torre1 is done: ipe finished it at 0:20:00
    0:23:21  torre2 is done: spare finished it at 0:23:21
    0:25:00  museu1 is done: cedro finished it at 0:25:00

    View    Machine  Started  Finished    Bytes copied
    torre1  ipe      0:00:00   0:20:00               0
    torre2  spare    0:13:21   0:23:21  10,000,000,000
    museu1  cedro    0:00:00   0:25:00               0

    Finished 3 of 3 views by 0:25:00.
    Copied 10,000,000,000 bytes (10 GB), and sent 10 GB to do so.
    The network lost 0 of 3,866 messages.

    """

  expect_report(input, expected)
}

test "a view that has lost its machine may wait for it, once the ready views have chosen"
    with scenarios {
  input = """
    {two_projects}
    machine spare disk=90GB link=10Mbps
    view torre1 needs=torre@1 takes=20m limit=1h at=5m
    view torre2 needs=torre@1 takes=10m limit=1h at=5m
    view museu1 needs=museu@1 takes=25m limit=1h at=5m
    """

  expected = """
    0:05:00  torre1 goes to ipe: its files are already there
    0:05:00  museu1 goes to cedro: its files are already there
    0:05:00  torre2 waits for ipe: it should start there in 20m, while copying 10 GB to spare would take 2h13m20s
    0:25:00  torre1 is done: ipe finished it at 0:25:00
    0:25:00  torre2 goes to ipe: its files are already there
    0:30:00  museu1 is done: cedro finished it at 0:30:00
    0:35:00  torre2 is done: ipe finished it at 0:35:00

    View    Machine  Started  Finished  Bytes copied
    torre1  ipe      0:05:00   0:25:00             0
    torre2  ipe      0:25:00   0:35:00             0
    museu1  cedro    0:05:00   0:30:00             0

    Finished 3 of 3 views by 0:35:00.
    Copied 0 bytes (0 B), and sent 0 B to do so.
    The network lost 0 of 3,164 messages.

    """

  expect_report(input, expected)
}

test "among views whose limits passed together, those that are ready go first" with scenarios {
  input = """
    {two_projects}
    view torre1 needs=torre@1 takes=20m limit=0s
    view torre2 needs=torre@1 takes=10m limit=0s
    view museu1 needs=museu@1 takes=15m limit=0s
    view museu2 needs=museu@1 takes=10m limit=0s
    """

  expected = """
    0:00:00  torre1 goes to ipe: its files are already there
    0:00:00  museu1 goes to cedro: its files are already there
    0:15:00  museu1 is done: cedro finished it at 0:15:00
    0:15:00  museu2 goes to cedro: its files are already there
    0:20:00  torre1 is done: ipe finished it at 0:20:00
    0:20:00  torre2 goes to ipe: its files are already there
    0:25:00  museu2 is done: cedro finished it at 0:25:00
    0:30:00  torre2 is done: ipe finished it at 0:30:00

    View    Machine  Started  Finished  Bytes copied
    torre1  ipe      0:00:00   0:20:00             0
    torre2  ipe      0:20:00   0:30:00             0
    museu1  cedro    0:00:00   0:15:00             0
    museu2  cedro    0:15:00   0:25:00             0

    Finished 4 of 4 views by 0:30:00.
    Copied 0 bytes (0 B), and sent 0 B to do so.
    The network lost 0 of 1,814 messages.

    """

  expect_report(input, expected)
}

test "a view that has lost its machine to an overdue view no longer counts as ready"
    with scenarios {
  input = """
    {two_projects}
    view torre1 needs=torre@1 takes=20m limit=0s
    view torre2 needs=torre@1 takes=10m limit=1h
    view museu1 needs=museu@1 takes=25m limit=1h
    """

  expected = """
    0:00:00  torre1 goes to ipe: its files are already there
    0:00:00  museu1 goes to cedro: its files are already there
    0:20:00  torre1 is done: ipe finished it at 0:20:00
    0:20:00  torre2 goes to ipe: its files are already there
    0:25:00  museu1 is done: cedro finished it at 0:25:00
    0:30:00  torre2 is done: ipe finished it at 0:30:00

    View    Machine  Started  Finished  Bytes copied
    torre1  ipe      0:00:00   0:20:00             0
    torre2  ipe      0:20:00   0:30:00             0
    museu1  cedro    0:00:00   0:25:00             0

    Finished 3 of 3 views by 0:30:00.
    Copied 0 bytes (0 B), and sent 0 B to do so.
    The network lost 0 of 1,813 messages.

    """

  expect_report(input, expected)
}

test "an overdue view takes the machine that a view within its limit is ready to use"
    with scenarios {
  input = """
    {two_projects}
    view torre1 needs=torre@1 takes=20m limit=0s
    view torre2 needs=torre@1 takes=10m limit=0s
    view museu1 needs=museu@1 takes=25m limit=1h
    """

  expected = """
    0:00:00  torre1 goes to ipe: its files are already there
    0:00:00  torre2 goes to cedro: its waiting limit has passed, so it accepts copying 10 GB (13m20s)
    0:20:00  torre1 is done: ipe finished it at 0:20:00
    0:20:00  museu1 waits for cedro: it should start there in 3m22s, while copying 10 GB to ipe would take 13m20s
    0:23:21  torre2 is done: cedro finished it at 0:23:21
    0:23:21  museu1 goes to cedro: its files are already there
    0:48:21  museu1 is done: cedro finished it at 0:48:21

    View    Machine  Started  Finished    Bytes copied
    torre1  ipe      0:00:00   0:20:00               0
    torre2  cedro    0:13:21   0:23:21  10,000,000,000
    museu1  cedro    0:23:21   0:48:21               0

    Finished 3 of 3 views by 0:48:21.
    Copied 10,000,000,000 bytes (10 GB), and sent 10 GB to do so.
    The network lost 0 of 4,514 messages.

    """

  expect_report(input, expected)
}

test "a longer overdue view takes the machine that another overdue view is ready to use"
    with scenarios {
  input = """
    {two_projects}
    view torre1 needs=torre@1 takes=45m limit=1h
    view museu1 needs=museu@1 takes=15m limit=1h
    view museu2 needs=museu@1 takes=10m limit=2m
    view torre2 needs=torre@1 takes=10m limit=1m
    """

  expected = """
    0:00:00  torre1 goes to ipe: its files are already there
    0:00:00  museu1 goes to cedro: its files are already there
    0:15:00  museu1 is done: cedro finished it at 0:15:00
    0:15:00  torre2 goes to cedro: its waiting limit has passed, so it accepts copying 10 GB (13m20s)
    0:38:21  torre2 is done: cedro finished it at 0:38:21
    0:38:21  museu2 goes to cedro: its files are already there
    0:45:00  torre1 is done: ipe finished it at 0:45:00
    0:48:21  museu2 is done: cedro finished it at 0:48:21

    View    Machine  Started  Finished    Bytes copied
    torre1  ipe      0:00:00   0:45:00               0
    museu1  cedro    0:00:00   0:15:00               0
    museu2  cedro    0:38:21   0:48:21               0
    torre2  cedro    0:28:21   0:38:21  10,000,000,000

    Finished 4 of 4 views by 0:48:21.
    Copied 10,000,000,000 bytes (10 GB), and sent 10 GB to do so.
    The network lost 0 of 4,516 messages.

    """

  expect_report(input, expected)
}
