// Whole reports of offices that have `clean` lines.
import server/scenarios
import ../main { expect_refusal, expect_report }

test "a cleaning clears a copy, and a later view copies it again" with scenarios {
  input = """
    file torre@1 size=1500MB
    machine ipe disk=10GB link=100Mbps has=torre@1
    machine cedro disk=10GB link=100Mbps
    view long needs=torre@1 takes=20m1s limit=0s
    view one needs=torre@1 takes=61s limit=0s
    view two needs=torre@1 takes=61s limit=0s at=10m
    clean cedro at=5m
    """

  expected = """
    0:00:00  long goes to ipe: its files are already there
    0:00:00  one goes to cedro: its waiting limit has passed, so it accepts copying 1.5 GB (2m)
    0:00:00    cedro is told to copy torre@1 from ipe
    0:00:00    ipe starts long
    0:02:00    cedro has all of torre@1
    0:02:00    cedro starts one
    0:03:01    cedro finishes one
    0:03:01  one is done: cedro finished it at 0:03:01
    0:05:00  (cedro is cleaned, which frees 1.5 GB)
    0:05:00    cedro clears torre@1
    0:10:00  two goes to cedro: its waiting limit has passed, so it accepts copying 1.5 GB (2m)
    0:10:00    cedro is told to copy torre@1 from ipe
    0:12:00    cedro has all of torre@1
    0:12:00    cedro starts two
    0:13:01    cedro finishes two
    0:13:01  two is done: cedro finished it at 0:13:01
    0:20:01    ipe finishes long
    0:20:01  long is done: ipe finished it at 0:20:01

    View  Machine  Started  Finished   Bytes copied
    long  ipe      0:00:00   0:20:01              0
    one   cedro    0:02:00   0:03:01  1,500,000,000
    two   cedro    0:12:00   0:13:01  1,500,000,000

    Finished 3 of 3 views by 0:20:01.
    Copied 3,000,000,000 bytes (3 GB), and sent 3 GB to do so.
    The network lost 0 of 1,698 messages.

    """

  expect_report(input, expected, arguments: "- -v")
}

test "a cleaning clears the partial copy that a move left behind" with scenarios {
  input = """
    file torre@1 size=1500MB
    machine ipe disk=10GB link=100Mbps has=torre@1
    machine spare disk=10GB link=10Mbps
    view one needs=torre@1 takes=301s limit=0s
    view roof needs=torre@1 takes=301s limit=0s
    moves saving=2m
    clean spare at=7m
    """

  expected = """
    0:00:00  one goes to ipe: its files are already there
    0:00:00  roof goes to spare: its waiting limit has passed, so it accepts copying 1.5 GB (20m)
    0:05:01  one is done: ipe finished it at 0:05:01
    0:05:01  roof moves from spare to ipe: its files are already there, while copying 1.13 GB more to spare would take 15m1s
    0:07:00  (spare is cleaned, which frees 375 MB)
    0:10:02  roof is done: ipe finished it at 0:10:02

    View  Machine  Started  Finished  Bytes copied
    one   ipe      0:00:00   0:05:01             0
    roof  ipe      0:05:01   0:10:02   375,000,000

    Finished 2 of 2 views by 0:10:02.
    Copied 375,000,000 bytes (375 MB), and sent 376.25 MB to do so.
    Made 1 move, which left 375 MB behind.
    The network lost 0 of 1,217 messages.

    """

  expect_report(input, expected)
}

test "a cleaning clears even a file's last copy" with scenarios {
  input = """
    file torre@1 size=1500MB
    file museu@1 size=750MB
    machine archive disk=1500MB link=100Mbps has=torre@1
    machine ipe disk=750MB link=100Mbps has=museu@1
    machine cedro disk=10GB link=100Mbps
    view long needs=museu@1 takes=20m1s limit=0s
    view one needs=torre@1,museu@1 takes=61s limit=0s
    view two needs=torre@1 takes=61s limit=0s at=10m
    off archive at=5m
    clean cedro at=8m
    """

  expected = """
    0:00:00  long goes to ipe: its files are already there
    0:00:00  one goes to cedro: its waiting limit has passed, so it accepts copying 2.25 GB (3m)
    0:04:01  one is done: cedro finished it at 0:04:01
    0:05:00  (archive is switched off)
    0:05:18  archive has gone silent
    0:08:00  (cedro is cleaned, which frees 2.25 GB)
    0:10:00  two waits for torre@1: no machine within reach has it
    0:20:01  long is done: ipe finished it at 0:20:01

    View  Machine  Started  Finished   Bytes copied
    long  ipe      0:00:00   0:20:01              0
    one   cedro    0:03:00   0:04:01  2,250,000,000
    two   -              -         -              0

    two didn't finish: no remaining machine has torre@1.
    Finished 2 of 3 views by 0:20:01.
    Copied 2,250,000,000 bytes (2.25 GB), and sent 2.25 GB to do so.
    The network lost 0 of 1,726 messages.

    """

  expect_report(input, expected, exit_code: 1)
}

test "cleanings go by their times, leave originals, and aren't waited for" with scenarios {
  input = """
    file torre@1 size=1500MB
    machine ipe disk=10GB link=100Mbps has=torre@1
    file museu@1 size=750MB
    machine cedro disk=10GB link=100Mbps has=museu@1
    view long needs=torre@1 takes=20m1s limit=0s
    view one needs=torre@1 takes=61s limit=0s
    view hall needs=museu@1 takes=301s limit=0s at=4m
    view garden needs=museu@1 takes=61s limit=0s at=15m
    clean cedro at=12m
    clean cedro at=6m
    clean ipe at=1h
    """

  expected = """
    0:00:00  long goes to ipe: its files are already there
    0:00:00  one goes to cedro: its waiting limit has passed, so it accepts copying 1.5 GB (2m)
    0:03:01  one is done: cedro finished it at 0:03:01
    0:04:00  hall goes to cedro: its files are already there
    0:06:00  (cedro is cleaned, which frees 1.5 GB)
    0:09:01  hall is done: cedro finished it at 0:09:01
    0:12:00  (cedro is cleaned, which frees 0 B)
    0:15:00  garden goes to cedro: its files are already there
    0:16:01  garden is done: cedro finished it at 0:16:01
    0:20:01  long is done: ipe finished it at 0:20:01

    View    Machine  Started  Finished   Bytes copied
    long    ipe      0:00:00   0:20:01              0
    one     cedro    0:02:00   0:03:01  1,500,000,000
    hall    cedro    0:04:00   0:09:01              0
    garden  cedro    0:15:00   0:16:01              0

    Finished 4 of 4 views by 0:20:01.
    Copied 1,500,000,000 bytes (1.5 GB), and sent 1.5 GB to do so.
    The network lost 0 of 1,461 messages.

    """

  expect_report(input, expected)
}

test "a machine that's switched off at that instant misses its cleaning" with scenarios {
  input = """
    file torre@1 size=1500MB
    machine ipe disk=10GB link=100Mbps has=torre@1
    machine cedro disk=10GB link=100Mbps
    view long needs=torre@1 takes=20m1s limit=0s
    view one needs=torre@1 takes=61s limit=0s
    view two needs=torre@1 takes=61s limit=0s at=10m
    clean cedro at=5m
    off cedro at=5m for=2m
    """

  expected = """
    0:00:00  long goes to ipe: its files are already there
    0:00:00  one goes to cedro: its waiting limit has passed, so it accepts copying 1.5 GB (2m)
    0:03:01  one is done: cedro finished it at 0:03:01
    0:05:00  (cedro is switched off)
    0:05:00  (cedro is off, and misses its cleaning)
    0:05:19  cedro has gone silent
    0:07:00  (cedro is switched on)
    0:07:00  cedro is heard from again
    0:10:00  two goes to cedro: its files are already there
    0:11:01  two is done: cedro finished it at 0:11:01
    0:20:01  long is done: ipe finished it at 0:20:01

    View  Machine  Started  Finished   Bytes copied
    long  ipe      0:00:00   0:20:01              0
    one   cedro    0:02:00   0:03:01  1,500,000,000
    two   cedro    0:10:00   0:11:01              0

    Finished 3 of 3 views by 0:20:01.
    Copied 1,500,000,000 bytes (1.5 GB), and sent 1.5 GB to do so.
    The network lost 0 of 1,399 messages.

    """

  expect_report(input, expected)
}

test "an unplugged machine is cleaned too" with scenarios {
  input = """
    file torre@1 size=1500MB
    machine ipe disk=10GB link=100Mbps has=torre@1
    machine cedro disk=10GB link=100Mbps
    view long needs=torre@1 takes=20m1s limit=0s
    view one needs=torre@1 takes=61s limit=0s
    view two needs=torre@1 takes=61s limit=0s at=10m
    unplug cedro at=5m for=2m
    clean cedro at=6m
    """

  expected = """
    0:00:00  long goes to ipe: its files are already there
    0:00:00  one goes to cedro: its waiting limit has passed, so it accepts copying 1.5 GB (2m)
    0:03:01  one is done: cedro finished it at 0:03:01
    0:05:00  (cedro is unplugged)
    0:05:19  cedro has gone silent
    0:06:00  (cedro is cleaned, which frees 1.5 GB)
    0:07:00  (cedro is plugged in)
    0:07:01  cedro is heard from again
    0:10:00  two goes to cedro: its waiting limit has passed, so it accepts copying 1.5 GB (2m)
    0:13:01  two is done: cedro finished it at 0:13:01
    0:20:01  long is done: ipe finished it at 0:20:01

    View  Machine  Started  Finished   Bytes copied
    long  ipe      0:00:00   0:20:01              0
    one   cedro    0:02:00   0:03:01  1,500,000,000
    two   cedro    0:12:00   0:13:01  1,500,000,000

    Finished 3 of 3 views by 0:20:01.
    Copied 3,000,000,000 bytes (3 GB), and sent 3 GB to do so.
    The network lost 60 of 1,698 messages.

    """

  expect_report(input, expected)
}

test "a view isn't told that its files are on a machine that has just been cleaned" with scenarios {
  input = """
    file a@1 size=1500MB
    machine ipe disk=10GB link=1Gbps has=a@1
    machine cedro disk=10GB link=10Mbps
    machine jatoba disk=10GB link=1Gbps
    view long needs=a@1 takes=2h limit=0s
    off jatoba at=0s for=25m
    view one needs=a@1 takes=5m limit=0s at=1m
    clean cedro at=30m
    view two needs=a@1 takes=5m limit=0s at=30m
    """

  expected = """
    0:00:00  (jatoba is switched off)
    0:00:00  long goes to ipe: its files are already there
    0:00:20  jatoba has gone silent
    0:01:00  one goes to cedro: its waiting limit has passed, so it accepts copying 1.5 GB (20m)
    0:25:00  (jatoba is switched on)
    0:25:00  jatoba is heard from again
    0:26:02  one is done: cedro finished it at 0:26:02
    0:30:00  (cedro is cleaned, which frees 1.5 GB)
    0:30:00  two goes to jatoba: its waiting limit has passed, so it accepts copying 1.5 GB (12s)
    0:35:12  two is done: jatoba finished it at 0:35:12
    2:00:00  long is done: ipe finished it at 2:00:00

    View  Machine  Started  Finished   Bytes copied
    long  ipe      0:00:00   2:00:00              0
    one   cedro    0:21:02   0:26:02  1,500,000,000
    two   jatoba   0:30:12   0:35:12  1,500,000,000

    Finished 3 of 3 views by 2:00:00.
    Copied 3,000,000,000 bytes (3 GB), and sent 3 GB to do so.
    The network lost 0 of 12,491 messages.

    """

  expect_report(input, expected)
}

test "a copy that outlasts a cleaning counts again once its machine is heard from" with scenarios {
  input = """
    file a@1 size=1GB
    machine ipe disk=10GB link=100Mbps has=a@1
    machine cedro disk=10GB link=100Mbps
    view long needs=a@1 takes=2h limit=0s
    view one needs=a@1 takes=10m limit=0s
    clean cedro at=5m
    view two needs=a@1 takes=5m limit=0s at=20m
    """

  expected = """
    0:00:00  long goes to ipe: its files are already there
    0:00:00  one goes to cedro: its waiting limit has passed, so it accepts copying 1 GB (1m20s)
    0:05:00  (cedro is cleaned, which frees 0 B)
    0:11:20  one is done: cedro finished it at 0:11:20
    0:20:00  two goes to cedro: its files are already there
    0:25:00  two is done: cedro finished it at 0:25:00
    2:00:00  long is done: ipe finished it at 2:00:00

    View  Machine  Started  Finished   Bytes copied
    long  ipe      0:00:00   2:00:00              0
    one   cedro    0:01:20   0:11:20  1,000,000,000
    two   cedro    0:20:00   0:25:00              0

    Finished 3 of 3 views by 2:00:00.
    Copied 1,000,000,000 bytes (1 GB), and sent 1 GB to do so.
    The network lost 0 of 7,374 messages.

    """

  expect_report(input, expected)
}

test "a cleaning of a machine that's listed later is refused" with scenarios {
  input = """
    file torre@1 size=1500MB
    machine ipe disk=10GB link=100Mbps has=torre@1
    clean ipe at=1h
    clean cedro at=1h
    machine cedro disk=10GB link=100Mbps
    """

  expect_refusal(input, "renders: line 4: no earlier line lists the machine cedro\n")
}
