// Whole reports in which a view weighs waiting for a busy machine against copying to an idle one.
import server/scenarios
import ../main { expect_report }

test "a wait counts the views that are ready there, though they're listed later" with scenarios {
  input = """
    file tower@1 size=400GB
    file park@1 size=9GB
    file tree@1 size=1MB
    machine ipe disk=1TB link=1Gbps has=tower@1,park@1
    machine cedro disk=1TB link=100Mbps has=tree@1
    view first needs=tower@1 takes=10m limit=8h
    view garden needs=park@1,tree@1 takes=5m limit=8h
    view t1 needs=tower@1 takes=10m limit=8h
    view t2 needs=tower@1 takes=10m limit=8h
    view t3 needs=tower@1 takes=10m limit=8h
    view t4 needs=tower@1 takes=10m limit=8h
    """

  expected = """
    0:00:00  first goes to ipe: its files are already there
    0:00:00  garden goes to cedro: copying 9 GB (12m) is no slower than waiting for ipe (50m1s)
    0:10:00  first is done: ipe finished it at 0:10:00
    0:10:00  t1 goes to ipe: its files are already there
    0:17:01  garden is done: cedro finished it at 0:17:01
    0:17:01  t2 waits for ipe: it should start there in 2m59s, while copying 400 GB to cedro would take 8h53m20s
    0:17:01  t3 waits for ipe: it should start there in 12m59s, while copying 400 GB to cedro would take 8h53m20s
    0:17:01  t4 waits for ipe: it should start there in 22m59s, while copying 400 GB to cedro would take 8h53m20s
    0:20:00  t1 is done: ipe finished it at 0:20:00
    0:20:00  t2 goes to ipe: its files are already there
    0:30:00  t2 is done: ipe finished it at 0:30:00
    0:30:00  t3 goes to ipe: its files are already there
    0:40:00  t3 is done: ipe finished it at 0:40:00
    0:40:00  t4 goes to ipe: its files are already there
    0:50:00  t4 is done: ipe finished it at 0:50:00

    View    Machine  Started  Finished   Bytes copied
    first   ipe      0:00:00   0:10:00              0
    garden  cedro    0:12:01   0:17:01  9,000,000,000
    t1      ipe      0:10:00   0:20:00              0
    t2      ipe      0:20:00   0:30:00              0
    t3      ipe      0:30:00   0:40:00              0
    t4      ipe      0:40:00   0:50:00              0

    Finished 6 of 6 views by 0:50:00.
    Copied 9,000,000,000 bytes (9 GB), and sent 9 GB to do so.
    The network lost 0 of 4,459 messages.

    """

  expect_report(input, expected)
}

test "a view that's ready there doesn't count one that would copy, though it's listed first"
    with scenarios {
  input = """
    file tower@1 size=400GB
    file park@1 size=9GB
    file tree@1 size=1MB
    machine ipe disk=1TB link=1Gbps has=tower@1,park@1
    machine cedro disk=1TB link=100Mbps has=tree@1
    view first needs=tower@1 takes=10m limit=8h
    view garden needs=park@1,tree@1 takes=5m limit=8h
    view t1 needs=tower@1 takes=1m limit=8h
    """

  expected = """
    0:00:00  first goes to ipe: its files are already there
    0:00:00  garden waits for ipe: it should start there in 11m1s, while copying 9 GB to cedro would take 12m
    0:00:00  t1 waits for ipe: it should start there in 10m, while copying 400 GB to cedro would take 8h53m20s
    0:10:00  first is done: ipe finished it at 0:10:00
    0:10:00  t1 goes to ipe: its files are already there
    0:11:00  t1 is done: ipe finished it at 0:11:00
    0:11:00  garden goes to ipe: copying 1 MB (1s), as there's no busy machine to wait for
    0:16:00  garden is done: ipe finished it at 0:16:00

    View    Machine  Started  Finished  Bytes copied
    first   ipe      0:00:00   0:10:00             0
    garden  ipe      0:11:00   0:16:00     1,000,000
    t1      ipe      0:10:00   0:11:00             0

    Finished 3 of 3 views by 0:16:00.
    Copied 1,000,000 bytes (1 MB), and sent 1 MB to do so.
    The network lost 0 of 973 messages.

    """

  expect_report(input, expected)
}

test "a view says once that it waits, though it comes to expect another machine" with scenarios {
  input = """
    file a@1 size=10GB
    file b@1 size=100GB
    machine ipe disk=200GB link=1Gbps has=a@1,b@1
    machine cedro disk=50GB link=1Gbps has=a@1
    machine laptop disk=50GB link=10Mbps
    view one needs=a@1 takes=20m limit=8h
    view two needs=a@1 takes=30m limit=8h
    view roof needs=a@1 takes=5m limit=8h
    view rush needs=b@1 takes=1h limit=0s at=5m
    """

  expected = """
    0:00:00  one goes to ipe: its files are already there
    0:00:00  two goes to cedro: its files are already there
    0:00:00  roof waits for ipe: it should start there in 20m, while copying 10 GB to laptop would take 2h13m20s
    0:20:00  one is done: ipe finished it at 0:20:00
    0:20:00  rush goes to ipe: its files are already there
    0:30:00  two is done: cedro finished it at 0:30:00
    0:30:00  roof goes to cedro: its files are already there
    0:35:00  roof is done: cedro finished it at 0:35:00
    1:20:00  rush is done: ipe finished it at 1:20:00

    View  Machine  Started  Finished  Bytes copied
    one   ipe      0:00:00   0:20:00             0
    two   cedro    0:00:00   0:30:00             0
    roof  cedro    0:30:00   0:35:00             0
    rush  ipe      0:20:00   1:20:00             0

    Finished 4 of 4 views by 1:20:00.
    Copied 0 bytes (0 B), and sent 0 B to do so.
    The network lost 0 of 7,215 messages.

    """

  expect_report(input, expected)
}

test "a view doesn't count on a source that has just been sent to clear its file" with scenarios {
  input = """
    file a@1 size=10GB
    file b@1 size=10GB
    machine old disk=10GB link=10Mbps has=a@1
    machine store disk=10GB link=1Gbps has=b@1
    machine ipe disk=15GB link=1Gbps
    machine cedro disk=15GB link=1Gbps
    view long-a needs=a@1 takes=3h5m limit=0s
    view long-b needs=b@1 takes=4h limit=0s
    view early needs=a@1 takes=10m limit=0s
    view roof needs=b@1 takes=10m limit=0s at=3h
    view hall needs=a@1 takes=10m limit=1h at=3h
    """

  expected = """
    0:00:00  long-a goes to old: its files are already there
    0:00:00  long-b goes to store: its files are already there
    0:00:00  early goes to ipe: its waiting limit has passed, so it accepts copying 10 GB (2h13m20s)
    2:23:36  early is done: ipe finished it at 2:23:36
    3:00:00  roof goes to ipe: its waiting limit has passed, so it accepts copying 10 GB (1m20s)
    3:00:00  hall waits for old: it should start there in 5m1s, while copying 10 GB to cedro would take 2h13m20s
    3:05:00  long-a is done: old finished it at 3:05:00
    3:05:00  hall goes to old: its files are already there
    3:11:20  roof is done: ipe finished it at 3:11:20
    3:15:00  hall is done: old finished it at 3:15:00
    4:00:00  long-b is done: store finished it at 4:00:00

    View    Machine  Started  Finished    Bytes copied
    long-a  old      0:00:00   3:05:00               0
    long-b  store    0:00:00   4:00:00               0
    early   ipe      2:13:36   2:23:36  10,000,000,000
    roof    ipe      3:01:20   3:11:20  10,000,000,000
    hall    old      3:05:00   3:15:00               0

    Finished 5 of 5 views by 4:00:00.
    Copied 20,000,000,000 bytes (20 GB), and sent 20 GB to do so.
    The network lost 0 of 44,983 messages.

    """

  expect_report(input, expected)
}

test "a view doesn't wait for a machine that has to keep a last copy" with scenarios {
  input = """
    file a@1 size=10GB
    file b@1 size=10GB
    machine old disk=10GB link=1Gbps has=a@1
    machine store disk=10GB link=1Gbps has=b@1
    machine ipe disk=15GB link=1Gbps
    machine cedro disk=15GB link=10Mbps
    view short needs=a@1 takes=5m limit=0s
    view long needs=b@1 takes=5h limit=0s
    view early needs=a@1 takes=2h10m limit=0s
    view roof needs=b@1 takes=10m limit=8h at=10m
    view hall needs=a@1 takes=10m limit=8h at=3h
    off old at=6m
    """

  expected = """
    0:00:00  short goes to old: its files are already there
    0:00:00  long goes to store: its files are already there
    0:00:00  early goes to ipe: its waiting limit has passed, so it accepts copying 10 GB (1m20s)
    0:05:00  short is done: old finished it at 0:05:00
    0:06:00  (old is switched off)
    0:06:18  old has gone silent
    0:10:00  roof goes to cedro: copying 10 GB (2h13m20s) is no slower than waiting for store (4h50m1s)
    2:11:20  early is done: ipe finished it at 2:11:20
    2:33:36  roof is done: cedro finished it at 2:33:36
    3:00:00  hall goes to ipe: its files are already there
    3:10:00  hall is done: ipe finished it at 3:10:00
    5:00:00  long is done: store finished it at 5:00:00

    View   Machine  Started  Finished    Bytes copied
    short  old      0:00:00   0:05:00               0
    long   store    0:00:00   5:00:00               0
    early  ipe      0:01:20   2:11:20  10,000,000,000
    roof   cedro    2:23:36   2:33:36  10,000,000,000
    hall   ipe      3:00:00   3:10:00               0

    Finished 5 of 5 views by 5:00:00.
    Copied 20,000,000,000 bytes (20 GB), and sent 20 GB to do so.
    The network lost 0 of 43,365 messages.

    """

  expect_report(input, expected)
}

test "a view waits for a machine whose last copy only its own view needs" with scenarios {
  input = """
    file a@1 size=10GB
    file b@1 size=10GB
    machine old disk=10GB link=1Gbps has=a@1
    machine store disk=10GB link=1Gbps has=b@1
    machine ipe disk=15GB link=1Gbps
    machine cedro disk=15GB link=10Mbps
    view short needs=a@1 takes=5m limit=0s
    view long needs=b@1 takes=5h limit=0s
    view early needs=a@1 takes=2h10m limit=0s
    view roof needs=b@1 takes=10m limit=8h at=10m
    off old at=6m
    """

  expected = """
    0:00:00  short goes to old: its files are already there
    0:00:00  long goes to store: its files are already there
    0:00:00  early goes to ipe: its waiting limit has passed, so it accepts copying 10 GB (1m20s)
    0:05:00  short is done: old finished it at 0:05:00
    0:06:00  (old is switched off)
    0:06:18  old has gone silent
    0:10:00  roof waits for ipe: it should start there in 2h2m41s, while copying 10 GB to cedro would take 2h13m20s
    2:11:20  early is done: ipe finished it at 2:11:20
    2:11:20  roof goes to ipe: copying 10 GB (1m20s) is no slower than waiting for store (2h48m40s)
    2:22:40  roof is done: ipe finished it at 2:22:40
    5:00:00  long is done: store finished it at 5:00:00

    View   Machine  Started  Finished    Bytes copied
    short  old      0:00:00   0:05:00               0
    long   store    0:00:00   5:00:00               0
    early  ipe      0:01:20   2:11:20  10,000,000,000
    roof   ipe      2:12:40   2:22:40  10,000,000,000

    Finished 4 of 4 views by 5:00:00.
    Copied 20,000,000,000 bytes (20 GB), and sent 20 GB to do so.
    The network lost 0 of 27,520 messages.

    """

  expect_report(input, expected)
}

test "a view is held back from a machine whose last copy another view needs" with scenarios {
  input = """
    file torre@1 size=1GB
    file museu@1 size=1GB
    machine old disk=1GB link=100Mbps has=torre@1
    machine store disk=1GB link=100Mbps has=museu@1
    machine cedro disk=1GB link=100Mbps
    view one needs=torre@1 takes=61s limit=0s
    view long needs=museu@1 takes=20m1s limit=0s
    view two needs=torre@1 takes=61s limit=0s
    view garden needs=museu@1 takes=61s limit=1h at=5m
    view hall needs=torre@1 takes=61s limit=1h at=10m
    off old at=3m1s
    """

  expected = """
    0:00:00  one goes to old: its files are already there
    0:00:00  long goes to store: its files are already there
    0:00:00  two goes to cedro: its waiting limit has passed, so it accepts copying 1 GB (1m20s)
    0:01:01  one is done: old finished it at 0:01:01
    0:02:21  two is done: cedro finished it at 0:02:21
    0:03:01  (old is switched off)
    0:03:19  old has gone silent
    0:05:00  garden waits: cedro would have to clear the last copy within reach of a file that another view needs
    0:10:00  hall goes to cedro: its files are already there
    0:11:01  hall is done: cedro finished it at 0:11:01
    0:11:01  garden goes to cedro: copying 1 GB (1m20s) is no slower than waiting for store (9m)
    0:13:22  garden is done: cedro finished it at 0:13:22
    0:20:01  long is done: store finished it at 0:20:01

    View    Machine  Started  Finished   Bytes copied
    one     old      0:00:00   0:01:01              0
    long    store    0:00:00   0:20:01              0
    two     cedro    0:01:20   0:02:21  1,000,000,000
    garden  cedro    0:12:21   0:13:22  1,000,000,000
    hall    cedro    0:10:00   0:11:01              0

    Finished 5 of 5 views by 0:20:01.
    Copied 2,000,000,000 bytes (2 GB), and sent 2 GB to do so.
    The network lost 0 of 1,637 messages.

    """

  expect_report(input, expected)
}
