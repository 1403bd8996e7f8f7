// Whole reports that show the order in which queued views choose their machines.
import server/scenarios
import ../main { expect_report }

const two_projects = """
  file torre@1 size=10GB
  file museu@1 size=10GB
  machine ipe disk=90GB link=100Mbps has=torre@1
  machine cedro disk=90GB link=100Mbps has=museu@1
  """

test "a view doesn't copy onto the machine that a later view is ready to use" with scenarios {
  input = """
    {two_projects}
    view torre1 needs=torre@1 takes=20m limit=1h
    view torre2 needs=torre@1 takes=20m limit=1h
    view museu1 needs=museu@1 takes=20m limit=1h
    view museu2 needs=museu@1 takes=20m limit=1h
    """

  expected = """
    0:00:00  torre1 goes to ipe: its files are already there
    0:00:00  museu1 goes to cedro: its files are already there
    0:20:00  torre1 is done: ipe finished it at 0:20:00
    0:20:00  torre2 goes to ipe: its files are already there
    0:20:00  museu1 is done: cedro finished it at 0:20:00
    0:20:00  museu2 goes to cedro: its files are already there
    0:40:00  torre2 is done: ipe finished it at 0:40:00
    0:40:00  museu2 is done: cedro finished it at 0:40:00

    View    Machine  Started  Finished  Bytes copied
    torre1  ipe      0:00:00   0:20:00             0
    torre2  ipe      0:20:00   0:40:00             0
    museu1  cedro    0:00:00   0:20:00             0
    museu2  cedro    0:20:00   0:40:00             0

    Finished 4 of 4 views by 0:40:00.
    Copied 0 bytes (0 B), and sent 0 B to do so.
    The network lost 0 of 2,414 messages.

    """

  expect_report(input, expected)
}

test "a view that has lost its machine copies to one that no other view is ready to use"
    with scenarios {
  input = """
    {two_projects}
    machine spare disk=90GB link=100Mbps
    view torre1 needs=torre@1 takes=20m limit=1h
    view torre2 needs=torre@1 takes=10m limit=1h
    view museu1 needs=museu@1 takes=25m limit=1h
    """

  expected = """
    0:00:00  torre1 goes to ipe: its files are already there
    0:00:00  museu1 goes to cedro: its files are already there
    0:00:00  torre2 goes to spare: copying 10 GB (13m20s) is no slower than waiting for ipe (20m)
    0:20:00  torre1 is done: ipe finished it at 0:20:00
    0:23:21  torre2 is done: spare finished it at 0:23:21
    0:25:00  museu1 is done: cedro finished it at 0:25:00

    View    Machine  Started  Finished    Bytes copied
    torre1  ipe      0:00:00   0:20:00               0
    torre2  spare    0:13:21   0:23:21  10,000,000,000
    museu1  cedro    0:00:00   0:25:00               0

    Finished 3 of 3 views by 0:25:00.
    Copied 10,000,000,000 bytes (10 GB), and sent 10 GB to do so.
    The network lost 0 of 3,866 messages.

    """

  expect_report(input, expected)
}

test "a view that has lost its machine may wait for it, once the ready views have chosen"
    with scenarios {
  input = """
    {two_projects}
    machine spare disk=90GB link=10Mbps
    view torre1 needs=torre@1 takes=20m limit=1h at=5m
    view torre2 needs=torre@1 takes=10m limit=1h at=5m
    view museu1 needs=museu@1 takes=25m limit=1h at=5m
    """

  expected = """
    0:05:00  torre1 goes to ipe: its files are already there
    0:05:00  museu1 goes to cedro: its files are already there
    0:05:00  torre2 waits for ipe: it should start there in 20m, while copying 10 GB to spare would take 2h13m20s
    0:25:00  torre1 is done: ipe finished it at 0:25:00
    0:25:00  torre2 goes to ipe: its files are already there
    0:30:00  museu1 is done: cedro finished it at 0:30:00
    0:35:00  torre2 is done: ipe finished it at 0:35:00

    View    Machine  Started  Finished  Bytes copied
    torre1  ipe      0:05:00   0:25:00             0
    torre2  ipe      0:25:00   0:35:00             0
    museu1  cedro    0:05:00   0:30:00             0

    Finished 3 of 3 views by 0:35:00.
    Copied 0 bytes (0 B), and sent 0 B to do so.
    The network lost 0 of 3,164 messages.

    """

  expect_report(input, expected)
}

test "among views whose limits passed together, those that are ready go first" with scenarios {
  input = """
    {two_projects}
    view torre1 needs=torre@1 takes=20m limit=0s
    view torre2 needs=torre@1 takes=10m limit=0s
    view museu1 needs=museu@1 takes=15m limit=0s
    view museu2 needs=museu@1 takes=10m limit=0s
    """

  expected = """
    0:00:00  torre1 goes to ipe: its files are already there
    0:00:00  museu1 goes to cedro: its files are already there
    0:15:00  museu1 is done: cedro finished it at 0:15:00
    0:15:00  museu2 goes to cedro: its files are already there
    0:20:00  torre1 is done: ipe finished it at 0:20:00
    0:20:00  torre2 goes to ipe: its files are already there
    0:25:00  museu2 is done: cedro finished it at 0:25:00
    0:30:00  torre2 is done: ipe finished it at 0:30:00

    View    Machine  Started  Finished  Bytes copied
    torre1  ipe      0:00:00   0:20:00             0
    torre2  ipe      0:20:00   0:30:00             0
    museu1  cedro    0:00:00   0:15:00             0
    museu2  cedro    0:15:00   0:25:00             0

    Finished 4 of 4 views by 0:30:00.
    Copied 0 bytes (0 B), and sent 0 B to do so.
    The network lost 0 of 1,814 messages.

    """

  expect_report(input, expected)
}

test "a view that has lost its machine to an overdue view no longer counts as ready"
    with scenarios {
  input = """
    {two_projects}
    view torre1 needs=torre@1 takes=20m limit=0s
    view torre2 needs=torre@1 takes=10m limit=1h
    view museu1 needs=museu@1 takes=25m limit=1h
    """

  expected = """
    0:00:00  torre1 goes to ipe: its files are already there
    0:00:00  museu1 goes to cedro: its files are already there
    0:20:00  torre1 is done: ipe finished it at 0:20:00
    0:20:00  torre2 goes to ipe: its files are already there
    0:25:00  museu1 is done: cedro finished it at 0:25:00
    0:30:00  torre2 is done: ipe finished it at 0:30:00

    View    Machine  Started  Finished  Bytes copied
    torre1  ipe      0:00:00   0:20:00             0
    torre2  ipe      0:20:00   0:30:00             0
    museu1  cedro    0:00:00   0:25:00             0

    Finished 3 of 3 views by 0:30:00.
    Copied 0 bytes (0 B), and sent 0 B to do so.
    The network lost 0 of 1,813 messages.

    """

  expect_report(input, expected)
}

test "an overdue view takes the machine that a view within its limit is ready to use"
    with scenarios {
  input = """
    {two_projects}
    view torre1 needs=torre@1 takes=20m limit=0s
    view torre2 needs=torre@1 takes=10m limit=0s
    view museu1 needs=museu@1 takes=25m limit=1h
    """

  expected = """
    0:00:00  torre1 goes to ipe: its files are already there
    0:00:00  torre2 goes to cedro: its waiting limit has passed, so it accepts copying 10 GB (13m20s)
    0:20:00  torre1 is done: ipe finished it at 0:20:00
    0:20:00  museu1 waits for cedro: it should start there in 3m22s, while copying 10 GB to ipe would take 13m20s
    0:23:21  torre2 is done: cedro finished it at 0:23:21
    0:23:21  museu1 goes to cedro: its files are already there
    0:48:21  museu1 is done: cedro finished it at 0:48:21

    View    Machine  Started  Finished    Bytes copied
    torre1  ipe      0:00:00   0:20:00               0
    torre2  cedro    0:13:21   0:23:21  10,000,000,000
    museu1  cedro    0:23:21   0:48:21               0

    Finished 3 of 3 views by 0:48:21.
    Copied 10,000,000,000 bytes (10 GB), and sent 10 GB to do so.
    The network lost 0 of 4,514 messages.

    """

  expect_report(input, expected)
}

test "a longer overdue view takes the machine that another overdue view is ready to use"
    with scenarios {
  input = """
    {two_projects}
    view torre1 needs=torre@1 takes=45m limit=1h
    view museu1 needs=museu@1 takes=15m limit=1h
    view museu2 needs=museu@1 takes=10m limit=2m
    view torre2 needs=torre@1 takes=10m limit=1m
    """

  expected = """
    0:00:00  torre1 goes to ipe: its files are already there
    0:00:00  museu1 goes to cedro: its files are already there
    0:15:00  museu1 is done: cedro finished it at 0:15:00
    0:15:00  torre2 goes to cedro: its waiting limit has passed, so it accepts copying 10 GB (13m20s)
    0:38:21  torre2 is done: cedro finished it at 0:38:21
    0:38:21  museu2 goes to cedro: its files are already there
    0:45:00  torre1 is done: ipe finished it at 0:45:00
    0:48:21  museu2 is done: cedro finished it at 0:48:21

    View    Machine  Started  Finished    Bytes copied
    torre1  ipe      0:00:00   0:45:00               0
    museu1  cedro    0:00:00   0:15:00               0
    museu2  cedro    0:38:21   0:48:21               0
    torre2  cedro    0:28:21   0:38:21  10,000,000,000

    Finished 4 of 4 views by 0:48:21.
    Copied 10,000,000,000 bytes (10 GB), and sent 10 GB to do so.
    The network lost 0 of 4,516 messages.

    """

  expect_report(input, expected)
}
