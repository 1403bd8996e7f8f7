# Render Jobs Follow Their Assets

This program simulates an architecture firm's workstations sharing its renders, where copying the models
and textures can take longer than drawing. For each view, a dispatcher weighs waiting for a machine that has
the files against copying them to an idle one. Once the view's waiting limit has passed, it's *overdue*, and
takes any idle machine with room. The dispatcher arranges the copies between peers, and reassigns views when
machines disappear from an unreliable network. The report gives the reason for each placement, the finish
times and the bytes copied.

## Running it

Build the program, and give it a description of an office:

```sh
stet build
tmp/main - <<END
file tower@1 size=1GB
machine home disk=9GB link=80Mbps has=tower@1
machine spare disk=9GB link=80Mbps
view a needs=tower@1 takes=1m limit=1h
view b needs=tower@1 takes=1m limit=1h
view c needs=tower@1 takes=1m limit=1h
END
```

It prints this report:

```text
0:00:00  a goes to home: its files are already there
0:00:00  b waits for home: it should start there in 1m, while copying 1 GB to spare would take 1m40s
0:00:00  c goes to spare: copying 1 GB (1m40s) is no slower than waiting for home (2m)
0:01:00  a is done: home finished it at 0:01:00
0:01:00  b goes to home: its files are already there
0:02:00  b is done: home finished it at 0:02:00
0:02:40  c is done: spare finished it at 0:02:40

View  Machine  Started  Finished   Bytes copied
a     home     0:00:00   0:01:00              0
b     home     0:01:00   0:02:00              0
c     spare    0:01:40   0:02:40  1,000,000,000

Finished 3 of 3 views by 0:02:40.
Copied 1,000,000,000 bytes (1 GB), and sent 1 GB to do so.
The network lost 0 of 374 messages.
```

The `-` stands for standard input, and you can name a file instead. `tmp/main examples/paulista.office` runs
a larger office, with lost messages and a power cut, and prints [this report](examples/paulista.report).

`--verbose` adds transfers, cleared files and renders. `--seed` chooses what the network does to each
message, and a seed always gives the same run. `--until` stops the run after that much simulated time,
7 days by default. The exit code is 0 if every view finished, 1 if any didn't, and 2 for bad input.

## Describing an office

Write one thing on each line, and list files and machines before the lines that name them. Names
have no spaces, and a word that starts with `#` begins a comment.

    file torre.3dm@8 size=6.2GB
    file concreto.tex@2 size=300MB
    machine ipê disk=40GB link=1Gbps has=torre.3dm@8,concreto.tex@2
    machine cedro disk=20GB link=100Mbps
    view fachada needs=torre.3dm@8,concreto.tex@2 takes=25m limit=10m at=1m
    network loss=2% duplicates=1% delay=1ms..10ms
    off ipê at=10m for=20m
    unplug cedro at=1h
    moves saving=2m
    clean cedro at=8h

| Line | What it gives | Optional |
|-|-|-|
| `file` | One version of a file, as `NAME@VERSION`, and its `size` | |
| `machine` | Its `disk`, its `link` to the office's switch, and the originals that it `has` | `has` |
| `view` | The files that it `needs`, how long it `takes` to render, its waiting `limit`, and when it's submitted | `at`, which is 0s |
| `network` | How often messages are lost or repeated, and how long they take | All: 0%, 0% and 1ms |
| `off` | A power cut. The machine keeps its disk, but loses the render that it was drawing | `for`: it never comes back |
| `unplug` | A network cut. The machine carries on alone | `for`: it never comes back |
| `moves` | The least `saving`, from `1s`, for which a view that's still copying moves. Without this line, none does | |
| `clean` | A time `at` which the machine clears its copies. There can be any number of these, in any order | |

Sizes are in B, kB, MB, GB or TB, and speeds in kbps, Mbps or Gbps, all in powers of 1,000 and with
up to three decimal places. Percentages are whole numbers. Times run from `0s` to `365d`, as in `1h30m`,
and delays from `1ms`. The files may add up to 1000TB. [NOTES.md](NOTES.md) has the finer rules.

## Moves

With a `moves` line, a view that's still copying moves to an idle machine if its copy there should be
shorter, by `saving` or more, than the rest of its copy where it is. Queued views choose their machines
first, and the [rule on last copies](NOTES.md#last-copies) can keep a view where it is. The report gives each
move one line, in place of "is taken off" and "goes to", and adds one to the totals:

    0:05:01  roof moves from spare to ipe: its files are already there, while copying 1.13 GB more to spare would take 15m1s
    Made 1 move, which left 375 MB behind.

Those are the bytes stored for views on machines that they moved off and didn't finish on. They also
count among the bytes copied.

## Cleanings

A `clean` line gives a workstation its disk space back. At that time it clears the copies that it has
gathered, whole or partial, even a file's last one. It keeps its originals, and the files of a view that
it's rendering. A view that's still copying there starts its copy again. An unplugged machine is cleaned
too, but one that's switched off misses that cleaning for good. The run doesn't wait for a cleaning.

    8:00:00  (cedro is cleaned, which frees 1.5 GB)
    8:00:00  (cedro is off, and misses its cleaning)

The size counts the cleared bytes that had arrived, and `--verbose` names each file. The dispatcher
knows the times of cleanings. From each one, it counts on none of that machine's copies until it hears a
status that was sent afterwards.

## Limits

**Views can clear each other's copies endlessly when many messages are lost.** Sources then keep seeming to be
gone, which frees a machine for another view. `loss=45%` is enough: two overdue views whose copies take
hours, with room for only one, may both be unfinished when `--until` stops the run.

**An overdue view can strand another by clearing a file's last copy, and so can a cleaning.** If the original
is gone for good, a view that still needs that file never finishes. The report says so only at its end.

**A view can be held back for the sake of one that can never run.** It may wait until its limit beside an idle
machine, to keep a last copy whose only other user fits on no disk.

**A copy can take several times its estimate** if messages are slow or lost, or its source is crowded.
Estimates go by link speeds alone, and share a source's link evenly among its copies. With `delay=1s`, a copy
that's put at 2m40s takes 8m. Waits and moves are chosen by these estimates.

**A wait is a guess.** It counts the queued views that should get the machine first, but it can't foresee:

- a view that's submitted later, or that reaches its limit and so goes first
- that a view which it counted will go elsewhere, or that one which fits no idle machine will copy there
- the files that a view ahead will clear, or a copy that becomes the last one or stops being so
- an outage, a cleaning or a move that's still to come

A waiting view weighs its choice again whenever something changes, but it says only once that it waits. So
it may start on another machine than the one that it named, and at another time.

**Many machines that copy many files at once send far more than they store.** Each time that a machine
changes source, it asks again for the piece that it's waiting for, so a piece can be sent many times. Twenty
machines that each need the same 1,000 files of 10MB at once send 850 GB to store 190 GB, with no message lost.

**Views with thousands of files are slow to simulate.** That office takes about 30 seconds, and the time
grows with the square of the files in a view.

## How it works

The dispatcher (src/dispatcher.stet) and each workstation (src/workstation.stet) share a clock, and
otherwise only messages (src/protocol.stet). A workstation sends its status every two seconds, and
the dispatcher repeats its order until a status shows that it arrived. Workstations fetch files from
each other piece by piece, and ask again for what's lost. Each of the dispatcher's jobs has a file in
src/dispatcher/, src/placement.stet chooses between waiting and copying, and src/simulation.stet runs the
nodes on src/network.stet.

## What's proved

`stet prove` checks the proofs. They start from the office once its file has been read, and stop before
anything is printed.

On each workstation:

- From the moment that a view starts until it ends, its machine has the whole of every file version that
  the office lists for that view. So none of them is cleared meanwhile, even by a cleaning, whichever
  messages are lost, repeated or late. A workstation has a finished image only of a view that it was
  rendering.
- A workstation's originals are never cleared, and its disk never holds more than its size.
- A cleaning leaves no byte of a copy, except those of the view that's rendering there. It sends no
  message, and the machine keeps its view. It counts exactly the bytes that the disk lost, though the
  report rounds that count, as in "1.23 GB".
- A copy on a disk has no gaps or overlaps, since it grows only by the piece that continues it. A
  workstation sends pieces only of a file that it has whole.

The dispatcher's rules are proved of its own records: which machines are idle, within reach or rendering,
which files they have, and which they're expected to keep. Those records can be out of date, and keeping
them right is only tested.

- Each time that the dispatcher is woken, it leaves no view queued past its limit if the view's files are
  within reach and an idle machine has room for them. It always asks to be woken by such a view's limit.
- Every view stays on the dispatcher's list until a machine reports that it has finished it.
- Given the estimates, a view chooses to wait rather than copy only if a busy machine should be free within
  its limit, and it should start sooner there. Otherwise it chooses the idle machine with the shortest
  copy, for a reason that's true of those estimates.
- The source that's chosen for a file is a machine that's expected to keep it, if any within reach is. That
  estimates and transfers then use that source is only tested.
- A view moves only in an office with a `moves` line, and only to an idle machine where its estimated copy
  is shorter by `saving` or more. The machine that it leaves is idle at once.
- A view never moves while its machine is heard to be rendering it, or to a machine that it has moved off.
- A view never moves while its machine has the last copy of one of its files. A whole copy is the last
  unless another machine within reach has that file and is expected to keep it.

On the network, a message that arrives is counted once, with its bytes, and never as lost. One that doesn't
arrive is counted as lost, though for pieces of files that's only tested.

## What's only tested

- That the simulation wakes the dispatcher when it asks, that its orders reach the machines, and that
  its records follow the statuses and silences. That includes freeing a machine that comes back without
  its view, foreseeing which copies an order will clear, and counting only on copies that are really
  there, whatever has been cleaned. So "its files are already there" is tested against the real disks.
- The estimates, which views a wait counts, which machines a view weighs, and that the dispatcher follows the
  choice between them. That includes leaving out a busy machine that has to keep a last copy.
- The order in which views choose, and so that none copies onto a machine that a queued view is ready
  to use, unless it's longer overdue.
- That only an overdue view is sent to clear the last known copy of a file that another view needs.
- That a view does move when it should, where to and in what order, and that no move clears the last
  known copy of a file that another view needs. Also that each machine gets one order for a move.
- That each cleaning happens at its time and in its order, or is missed by a machine that's off, and that a
  view then copies what it needs again.
- The reasons for waiting and for taking a view off a machine, and that a wait is said only once.
- That every view finishes if its files and a machine with room are left, despite lost messages, outages
  and cleanings, and that the run doesn't end while one still could. Heavy loss can defeat this, as the
  [limits](#limits) say.
- Reading the office's file, the network's speeds, and the report's words, times and bytes.

`stet test --scripts` runs the tests. The examples are in src/reports/ and src/small_offices.tests, and
src/random_runs.tests runs random offices past an auditor (src/audit.tests) that calls none of the
nodes' code. It follows every message and disk, works out each estimate, reason, move and cleaning
again, and compares the printed table with its own account. The bytes "sent" are only held between
bounds there. In the lossiest offices with moves or cleanings, it mends the network after 12 hours. Other
random offices hold few surprises, and there each view has to start within seconds of when it was told.

A script runs an office of 50 machines and 2,000 views, plain, with moves and with cleanings too, which
takes a few seconds each time, and one with the largest files and speeds. Another runs 150 views of 200
files beside unused slow machines, which takes a few seconds too.

## What's checked at run time

That an order's files fit on the workstation's disk, that a file is within reach when its source is
chosen, that it's really out of reach when a view is said to wait for it, and that no count or sum
overflows. If one of these failed, the program would stop.
