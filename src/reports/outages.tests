// Whole reports that give each reason for taking a view off a machine.
import server/scenarios
import ../main { expect_report }

test "a view is taken off a machine that restarts, and off one that goes silent" with scenarios {
  input = """
    file torre@1 size=1GB
    file museu@1 size=5GB
    machine ipe disk=1GB link=100Mbps has=torre@1
    machine cedro disk=10GB link=100Mbps has=museu@1
    view hall needs=torre@1 takes=5m1s limit=1h
    view garden needs=museu@1 takes=5m limit=1h
    off ipe at=61s for=5s
    off cedro at=2m1s
    """

  expected = """
    0:00:00  hall goes to ipe: its files are already there
    0:00:00  garden goes to cedro: its files are already there
    0:01:01  (ipe is switched off)
    0:01:06  (ipe is switched on)
    0:01:06  hall is taken off ipe: the machine restarted and lost its work
    0:01:06  hall goes to ipe: its files are already there
    0:02:01  (cedro is switched off)
    0:02:20  cedro has gone silent
    0:02:20  garden is taken off cedro: the machine may be gone
    0:06:07  hall is done: ipe finished it at 0:06:07

    View    Machine  Started  Finished  Bytes copied
    hall    ipe      0:01:06   0:06:07             0
    garden  -              -         -             0

    garden didn't finish: every machine with room for its files is gone.
    Finished 1 of 2 views by 0:06:07.
    Copied 0 bytes (0 B), and sent 0 B to do so.
    The network lost 0 of 253 messages.

    """

  expect_report(input, expected, exit_code: 1)
}

test "a view is taken off the later of two machines that are working on it" with scenarios {
  input = """
    file torre@1 size=1GB
    machine ipe disk=10GB link=100Mbps has=torre@1
    machine cedro disk=10GB link=100Mbps has=torre@1
    view hall needs=torre@1 takes=5m1s limit=1h
    unplug ipe at=61s for=2m
    """

  expected = """
    0:00:00  hall goes to ipe: its files are already there
    0:00:00    ipe starts hall
    0:01:01  (ipe is unplugged)
    0:01:20  ipe has gone silent
    0:01:20  hall is taken off ipe: the machine may be gone
    0:01:20  hall goes to cedro: its files are already there
    0:01:20    cedro starts hall
    0:03:01  (ipe is plugged in)
    0:03:02  ipe is heard from again
    0:03:02  hall is taken off cedro: ipe is working on it too, and should finish first
    0:03:02    cedro drops hall
    0:05:01    ipe finishes hall
    0:05:01  hall is done: ipe finished it at 0:05:01

    View  Machine  Started  Finished  Bytes copied
    hall  ipe      0:00:00   0:05:01             0

    Finished 1 of 1 view by 0:05:01.
    Copied 0 bytes (0 B), and sent 0 B to do so.
    The network lost 60 of 310 messages.

    """

  expect_report(input, expected, arguments: "office --verbose")
}

test "a view is taken off a machine that has no source, and later resumes its copy" with scenarios {
  input = """
    file torre@1 size=1.5GB
    machine ipe disk=10GB link=100Mbps has=torre@1
    machine cedro disk=10GB link=100Mbps
    view long needs=torre@1 takes=20m1s limit=0s
    view roof needs=torre@1 takes=61s limit=0s
    unplug ipe at=60500ms for=5m
    """

  expected = """
    0:00:00  long goes to ipe: its files are already there
    0:00:00  roof goes to cedro: its waiting limit has passed, so it accepts copying 1.5 GB (2m)
    0:01:00  (ipe is unplugged)
    0:01:20  ipe has gone silent
    0:01:20  long is taken off ipe: the machine may be gone
    0:01:20  roof is taken off cedro: no machine within reach has torre@1
    0:01:20  long waits for torre@1: no machine within reach has it
    0:01:20  roof waits for torre@1: no machine within reach has it
    0:06:00  (ipe is plugged in)
    0:06:02  ipe is heard from again
    0:06:02  roof goes to cedro: its waiting limit has passed, so it accepts copying 750 MB (1m)
    0:08:03  roof is done: cedro finished it at 0:08:03
    0:20:01  long is done: ipe finished it at 0:20:01

    View  Machine  Started  Finished   Bytes copied
    long  ipe      0:00:00   0:20:01              0
    roof  cedro    0:07:02   0:08:03  1,500,000,000

    Finished 2 of 2 views by 0:20:01.
    Copied 1,500,000,000 bytes (1.5 GB), and sent 1.51 GB to do so.
    The network lost 166 of 1,473 messages.

    """

  expect_report(input, expected)
}

test "a view is taken off a machine that comes back without it" with scenarios {
  input = """
    file torre@1 size=1GB
    machine ipe disk=10GB link=100Mbps has=torre@1
    view hall needs=torre@1 takes=61s limit=1h at=1m
    unplug ipe at=55s for=2m
    """

  expected = """
    0:00:55  (ipe is unplugged)
    0:01:00  hall goes to ipe: its files are already there
    0:01:14  ipe has gone silent
    0:01:14  hall is taken off ipe: the machine may be gone
    0:02:55  (ipe is plugged in)
    0:02:56  ipe is heard from again
    0:02:56  hall is taken off ipe: the machine came back without it
    0:02:56  hall goes to ipe: its files are already there
    0:03:57  hall is done: ipe finished it at 0:03:57

    View  Machine  Started  Finished  Bytes copied
    hall  ipe      0:02:56   0:03:57             0

    Finished 1 of 1 view by 0:03:57.
    Copied 0 bytes (0 B), and sent 0 B to do so.
    The network lost 61 of 124 messages.

    """

  expect_report(input, expected)
}
