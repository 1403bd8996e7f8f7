// Whole reports of offices that have a `moves` line.
import server/scenarios
import ../main { expect_refusal, expect_report }

test "a view moves if it saves just as much as the office asks" with scenarios {
  input = """
    file torre@1 size=1.5GB
    machine ipe disk=90GB link=1Gbps has=torre@1
    machine spare disk=90GB link=10Mbps
    view hall needs=torre@1 takes=5m1s limit=2m
    view roof needs=torre@1 takes=10m limit=2m
    moves saving=15m1s
    """

  expected = """
    0:00:00  hall goes to ipe: its files are already there
    0:00:00  roof goes to spare: copying 1.5 GB (20m), as waiting for ipe (5m1s) would outlast its limit
    0:05:01  hall is done: ipe finished it at 0:05:01
    0:05:01  roof moves from spare to ipe: its files are already there, while copying 1.13 GB more to spare would take 15m1s
    0:15:01  roof is done: ipe finished it at 0:15:01

    View  Machine  Started  Finished  Bytes copied
    hall  ipe      0:00:00   0:05:01             0
    roof  ipe      0:05:01   0:15:01   375,000,000

    Finished 2 of 2 views by 0:15:01.
    Copied 375,000,000 bytes (375 MB), and sent 376.25 MB to do so.
    Made 1 move, which left 375 MB behind.
    The network lost 0 of 1,516 messages.

    """

  expect_report(input, expected)
}

test "a view stays if it would save a second too little" with scenarios {
  input = """
    file torre@1 size=1.5GB
    machine ipe disk=90GB link=1Gbps has=torre@1
    machine spare disk=90GB link=10Mbps
    view hall needs=torre@1 takes=5m1s limit=2m
    view roof needs=torre@1 takes=10m limit=2m
    moves saving=15m2s
    """

  expected = """
    0:00:00  hall goes to ipe: its files are already there
    0:00:00  roof goes to spare: copying 1.5 GB (20m), as waiting for ipe (5m1s) would outlast its limit
    0:05:01  hall is done: ipe finished it at 0:05:01
    0:30:02  roof is done: spare finished it at 0:30:02

    View  Machine  Started  Finished   Bytes copied
    hall  ipe      0:00:00   0:05:01              0
    roof  spare    0:20:02   0:30:02  1,500,000,000

    Finished 2 of 2 views by 0:30:02.
    Copied 1,500,000,000 bytes (1.5 GB), and sent 1.5 GB to do so.
    Made 0 moves, which left 0 B behind.
    The network lost 0 of 4,214 messages.

    """

  expect_report(input, expected)
}

test "the view that saves most moves first, and another moves to the machine that it left"
    with scenarios {
  input = """
    moves saving=2m
    file torre@1 size=1.5GB
    file museu@1 size=60GB
    file casa@1 size=1MB
    file loja@1 size=1MB
    machine ipe disk=90GB link=1Gbps has=torre@1,museu@1
    machine cedro disk=90GB link=1Gbps has=casa@1
    machine mid disk=90GB link=100Mbps has=loja@1
    machine spare disk=90GB link=10Mbps
    view long needs=torre@1 takes=1h limit=0s
    view casa needs=casa@1 takes=5m1s limit=0s
    view loja needs=loja@1 takes=31s limit=0s
    view torre needs=torre@1 takes=10m limit=0s
    view museu needs=museu@1 takes=10m limit=0s
    """

  expected = """
    0:00:00  long goes to ipe: its files are already there
    0:00:00  casa goes to cedro: its files are already there
    0:00:00  loja goes to mid: its files are already there
    0:00:00  torre goes to spare: its waiting limit has passed, so it accepts copying 1.5 GB (20m)
    0:00:31  loja is done: mid finished it at 0:00:31
    0:00:31  museu goes to mid: its waiting limit has passed, so it accepts copying 60 GB (1h20m)
    0:05:01  casa is done: cedro finished it at 0:05:01
    0:05:01  museu moves from mid to cedro: copying 60 GB (16m), while copying 56.66 GB more to mid would take 1h15m33s
    0:05:01  torre moves from spare to mid: copying 1.5 GB (2m), while copying 1.13 GB more to spare would take 15m1s
    0:17:13  torre is done: mid finished it at 0:17:13
    0:23:13  museu is done: cedro finished it at 0:23:13
    1:00:00  long is done: ipe finished it at 1:00:00

    View   Machine  Started  Finished    Bytes copied
    long   ipe      0:00:00   1:00:00               0
    casa   cedro    0:00:00   0:05:01               0
    loja   mid      0:00:00   0:00:31               0
    torre  mid      0:07:13   0:17:13   1,875,000,000
    museu  cedro    0:13:13   0:23:13  63,362,500,000

    Finished 5 of 5 views by 1:00:00.
    Copied 65,237,500,000 bytes (65.24 GB), and sent 65.25 GB to do so.
    Made 2 moves, which left 3.74 GB behind.
    The network lost 0 of 9,574 messages.

    """

  expect_report(input, expected)
}

test "a queued view takes the machine that a move has just freed" with scenarios {
  input = """
    file torre@1 size=1.5GB
    file casa@1 size=25MB
    machine ipe disk=1.5GB link=1Gbps has=torre@1
    machine spare disk=90GB link=10Mbps has=casa@1
    view hall needs=torre@1 takes=5m1s limit=0s
    view roof needs=torre@1 takes=10m limit=0s
    view casa needs=casa@1 takes=3m limit=1m at=1m
    moves saving=1m
    """

  expected = """
    0:00:00  hall goes to ipe: its files are already there
    0:00:00  roof goes to spare: its waiting limit has passed, so it accepts copying 1.5 GB (20m)
    0:05:01  hall is done: ipe finished it at 0:05:01
    0:05:01  roof moves from spare to ipe: its files are already there, while copying 1.13 GB more to spare would take 15m1s
    0:05:01  casa goes to spare: its files are already there
    0:08:01  casa is done: spare finished it at 0:08:01
    0:15:01  roof is done: ipe finished it at 0:15:01

    View  Machine  Started  Finished  Bytes copied
    hall  ipe      0:00:00   0:05:01             0
    roof  ipe      0:05:01   0:15:01   375,000,000
    casa  spare    0:05:01   0:08:01             0

    Finished 3 of 3 views by 0:15:01.
    Copied 375,000,000 bytes (375 MB), and sent 376.25 MB to do so.
    Made 1 move, which left 375 MB behind.
    The network lost 0 of 1,517 messages.

    """

  expect_report(input, expected)
}

test "not even an overdue view moves where it would clear a last copy that's wanted"
    with scenarios {
  input = """
    file torre@1 size=1.5GB
    file casa@1 size=1GB
    machine ipe disk=1.5GB link=1Gbps has=torre@1
    machine old disk=1GB link=1Gbps has=casa@1
    machine cedro disk=2GB link=1Gbps
    machine spare disk=90GB link=10Mbps
    view long needs=torre@1 takes=1h limit=0s
    view casa1 needs=casa@1 takes=31s limit=0s
    view casa2 needs=casa@1 takes=3m1s limit=0s
    view roof needs=torre@1 takes=10m limit=0s
    view casa3 needs=casa@1 takes=1m11s limit=0s at=6m
    off old at=1m1s
    moves saving=1m
    """

  expected = """
    0:00:00  long goes to ipe: its files are already there
    0:00:00  casa1 goes to old: its files are already there
    0:00:00  casa2 goes to cedro: its waiting limit has passed, so it accepts copying 1 GB (8s)
    0:00:00  roof goes to spare: its waiting limit has passed, so it accepts copying 1.5 GB (20m)
    0:00:31  casa1 is done: old finished it at 0:00:31
    0:01:01  (old is switched off)
    0:01:19  old has gone silent
    0:03:09  casa2 is done: cedro finished it at 0:03:09
    0:06:00  casa3 goes to cedro: its files are already there
    0:07:11  casa3 is done: cedro finished it at 0:07:11
    0:07:11  roof moves from spare to cedro: copying 1.5 GB (12s), while copying 963.75 MB more to spare would take 12m51s
    0:17:23  roof is done: cedro finished it at 0:17:23
    1:00:00  long is done: ipe finished it at 1:00:00

    View   Machine  Started  Finished   Bytes copied
    long   ipe      0:00:00   1:00:00              0
    casa1  old      0:00:00   0:00:31              0
    casa2  cedro    0:00:08   0:03:09  1,000,000,000
    roof   cedro    0:07:23   0:17:23  2,037,500,000
    casa3  cedro    0:06:00   0:07:11              0

    Finished 5 of 5 views by 1:00:00.
    Copied 3,037,500,000 bytes (3.04 GB), and sent 3.04 GB to do so.
    Made 1 move, which left 537.5 MB behind.
    The network lost 0 of 6,362 messages.

    """

  expect_report(input, expected)
}

test "a view stays on the machine that has the last copy of one of its files" with scenarios {
  input = """
    file torre@1 size=1GB
    file city@1 size=10GB
    file park@1 size=11GB
    machine archive disk=1GB link=80Mbps has=torre@1
    machine home disk=11GB link=80Mbps has=city@1
    machine store disk=11GB link=80Mbps has=park@1
    machine spare disk=11GB link=80Mbps
    view a needs=city@1 takes=301s limit=0s
    view long needs=park@1 takes=1h1s limit=0s
    view b needs=torre@1,city@1 takes=61s limit=0s
    view c needs=park@1 takes=61s limit=0s
    off archive at=3m
    moves saving=1m
    """

  expected = """
    0:00:00  a goes to home: its files are already there
    0:00:00  long goes to store: its files are already there
    0:00:00  b goes to spare: its waiting limit has passed, so it accepts copying 11 GB (18m20s)
    0:03:00  (archive is switched off)
    0:03:18  archive has gone silent
    0:05:01  a is done: home finished it at 0:05:01
    0:19:23  b is done: spare finished it at 0:19:23
    0:19:23  c goes to spare: its waiting limit has passed, so it accepts copying 11 GB (18m20s)
    0:38:46  c is done: spare finished it at 0:38:46
    1:00:01  long is done: store finished it at 1:00:01

    View  Machine  Started  Finished    Bytes copied
    a     home     0:00:00   0:05:01               0
    long  store    0:00:00   1:00:01               0
    b     spare    0:18:22   0:19:23  11,000,000,000
    c     spare    0:37:45   0:38:46  11,000,000,000

    Finished 4 of 4 views by 1:00:01.
    Copied 22,000,000,000 bytes (22 GB), and sent 22 GB to do so.
    Made 0 moves, which left 0 B behind.
    The network lost 0 of 9,916 messages.

    """

  expect_report(input, expected)
}

test "a view moves to its own source, and copies from the machine that it left" with scenarios {
  input = """
    file torre@1 size=1GB
    file pedra@1 size=500MB
    machine ipe disk=90GB link=1Gbps has=pedra@1
    machine cedro disk=90GB link=10Mbps has=torre@1
    machine store disk=1GB link=1Gbps has=torre@1
    view hall needs=torre@1 takes=2m1s limit=0s
    view roof needs=torre@1,pedra@1 takes=10m limit=0s at=1m
    off store at=1s for=3m
    moves saving=1m
    """

  expected = """
    0:00:00  hall goes to cedro: its files are already there
    0:00:01  (store is switched off)
    0:00:20  store has gone silent
    0:01:00  roof goes to ipe: its waiting limit has passed, so it accepts copying 1 GB (13m20s)
    0:02:01  hall is done: cedro finished it at 0:02:01
    0:02:01  roof moves from ipe to cedro: copying 500 MB (6m40s), while copying 926.25 MB more to ipe would take 12m21s
    0:03:01  (store is switched on)
    0:03:01  store is heard from again
    0:18:41  roof is done: cedro finished it at 0:18:41

    View  Machine  Started  Finished  Bytes copied
    hall  cedro    0:00:00   0:02:01             0
    roof  cedro    0:08:41   0:18:41   575,000,000

    Finished 2 of 2 views by 0:18:41.
    Copied 575,000,000 bytes (575 MB), and sent 576.25 MB to do so.
    Made 1 move, which left 75 MB behind.
    The network lost 0 of 2,529 messages.

    """

  expect_report(input, expected)
}

test "a view whose new machine disappears may be placed on the one that it left" with scenarios {
  input = """
    file torre@1 size=1.5GB
    file pedra@1 size=1MB
    machine ipe disk=90GB link=1Gbps has=torre@1,pedra@1
    machine store disk=1.5GB link=1Gbps has=torre@1
    machine spare disk=90GB link=10Mbps has=pedra@1
    view hall needs=torre@1,pedra@1 takes=5m1s limit=0s
    view roof needs=torre@1,pedra@1 takes=10m limit=0s
    off ipe at=6m
    moves saving=1m
    """

  expected = """
    0:00:00  hall goes to ipe: its files are already there
    0:00:00  roof goes to spare: its waiting limit has passed, so it accepts copying 1.5 GB (20m)
    0:05:01  hall is done: ipe finished it at 0:05:01
    0:05:01  roof moves from spare to ipe: its files are already there, while copying 1.13 GB more to spare would take 15m1s
    0:06:00  (ipe is switched off)
    0:06:19  ipe has gone silent
    0:06:19  roof is taken off ipe: the machine may be gone
    0:06:19  roof goes to spare: its waiting limit has passed, so it accepts copying 1.13 GB (15m)
    0:31:20  roof is done: spare finished it at 0:31:20

    View  Machine  Started  Finished   Bytes copied
    hall  ipe      0:00:00   0:05:01              0
    roof  spare    0:21:20   0:31:20  1,500,000,000

    Finished 2 of 2 views by 0:31:20.
    Copied 1,500,000,000 bytes (1.5 GB), and sent 1.5 GB to do so.
    Made 1 move, which left 0 B behind.
    The network lost 1 of 4,479 messages.

    """

  expect_report(input, expected)
}

test "a saving of 0s is refused" with scenarios {
  input = """
    file torre@1 size=1.5GB
    machine ipe disk=90GB link=1Gbps has=torre@1
    machine spare disk=90GB link=10Mbps
    view hall needs=torre@1 takes=5m1s limit=2m
    view roof needs=torre@1 takes=10m limit=2m
    moves saving=0s
    """

  expect_refusal(input, "renders: line 6: expected a saving from 1s to 365d, but found 0s\n")
}
