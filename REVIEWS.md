# Reviews

## 2027-01-07, after cleanings were added

### What was tried
- 200,000 random offices with outages, moves, cleanings, losses, repeats and delays of up to 40s. A separate
  checker followed each `--verbose` report. None panicked, started a view without its files, cleared an
  original or a render's file, overfilled a disk, moved a view back, or gave up on a file that was left.
  Eight needed over 48 simulated hours, all with `loss=45%` and `delay=1ms..40s`, and ended within 7 days.
- Odd sizes and times (`1,5GB`, `1e3MB`, `8h30`, `365d1s`), CR LF, an empty office, overlapping outages,
  cleanings at the edges of outages and renders, and 1000TB over the slowest link.
- Offices of up to 2,000 views, over as much as five days, with and without one slow or small machine.
- The gaps that README.md and NOTES.md name. Those that could hurt are listed for the owner below.

### Bugs
**1. One slow machine that's never used turns a run of a second into seven minutes.** This office has ten
workstations, a laptop on a slow link, and 150 views of one project of 200 files:

    awk 'BEGIN {
      for (f = 0; f < 200; f++) { print "file t" f "@1 size=150MB"; all = all (f ? "," : "") "t" f "@1" }
      for (m = 0; m < 10; m++) print "machine m" m " disk=500GB link=1Gbps has=" (m ? "" : all)
      print "machine laptop disk=500GB link=10Mbps"
      for (v = 0; v < 150; v++) print "view v" v " takes=20m limit=12h needs=" all
    }' > office
    tmp/main office

- *Right answer:* a report in seconds. Without the laptop's line it takes 1 second and prints 457 lines. No view
  goes to the laptop, and the table of machines, times and bytes is the same with it as without it.
  README.md gives a few seconds for 2,000 views, and 2 seconds for 20 views of 1,000 files.
- *What it did:* it took 7m21s and printed 93,106 lines. With just the first 50 views, it took 73 seconds.
  92,650 of the lines say "waits for", and they bury the placements. `v100` alone has 955, which name one machine
  after another, several times in one second:

      0:00:09  v100 waits for m5: it should start there in 3h23m54s, while copying 30 GB to laptop would take 6h40m
      0:00:09  v100 waits for m0: it should start there in 3h19m51s, while copying 30 GB to laptop would take 6h40m
      0:00:09  v100 waits for m7: it should start there in 3h19m55s, while copying 30 GB to laptop would take 6h40m

No wrong finish time or count of bytes was found.

### For the owner to decide
Each of these was seen, and README.md or NOTES.md allows it or something close to it.

1. **A cleaning can lose a view that's still copying** (the second open question in NOTES.md). A view on cedro has
   copied one of its two files when that file's only original goes off for good. `clean cedro` then clears the
   copy, and the view never finishes. Without the cleaning, it finishes.
2. **A cleaning during a render may free nothing** (the first open question). The line says "frees 0 B", and the
   render's files stay after it ends, so the architect doesn't get that space back.
3. **A view submitted at the time of a cleaning is placed by the files that were just cleared.** With
   `clean cedro at=30m` and a view `at=30m`, the line after "cedro is cleaned, which frees 1.5 GB" says "goes to
   cedro: its files are already there". The view then copied for 20m, though another idle machine needed 12s.
   Round times in an office's file make this likely.
4. **Views clear each other's copies even when fewer than half of the messages are lost.** README.md, and the
   exception to rule 5 in NOTES.md, say "most". Take two overdue views of 20GB each, links of 10Mbps, busy
   sources and one idle machine with room for one view. With `loss=30%` both finish in 21 hours. With `loss=45%`
   and seeds 1 to 3, no run had both done in 7 days, and one had neither after 29 days and 806 GB copied.
5. **A view can be held back for the sake of one that can never run.** It waited its whole limit of 8h beside an
   idle machine, to keep the last copy of a file whose only other user was too large for every disk.
6. **An overdue view can strand another** by clearing the last copy of its file. The overdue view's line doesn't
   say so. In the run tried, it would have had a machine with its own files ten minutes later.
7. **A cleaning's size is rounded,** like the other sizes in the report's lines: 1,234,567,000 bytes print as
   "frees 1.23 GB". The ticket says "exactly what it cleared", and no line gives that count in bytes.

## 2027-01-07, a second look

The review above checked that the rules are kept. This one mostly checked the choice between waiting and
copying, by comparing each reason's estimate with what then happened.

### What was tried
- Offices built so that an estimate depends on another view's turn, and 500 random evenings on a perfect network.
- About 25,000 random offices at the edges: times from 0s to 2m that often coincide, files of 1 B and 200TB, the
  slowest and fastest links, every message repeated, and delays of 2m. None panicked or had a total that didn't add
  up, and those without huge files all ended by themselves. In the fifth of them that were run again, neither
  `--verbose` nor an earlier `--until` changed a decision.
- Many machines that copy many files at once, and four days with little to do.
- Numbers that overflow, other ways to write a time, the least seed, a folder as the office, and a report piped
  back in. Each was read sensibly or refused.

### Bugs
No code has changed since the review above, so its bug stands too. None of these four needs a lost message.

**1. A view waits almost seven hours for a start that's "in 10m1s", beside an idle machine 12 minutes away.**

    { cat <<END
    file tower@1 size=400GB
    file park@1 size=9GB
    file tree@1 size=1MB
    machine ipe disk=1TB link=1Gbps has=tower@1,park@1
    machine cedro disk=1TB link=100Mbps has=tree@1
    view first needs=tower@1 takes=10m limit=8h
    view garden needs=park@1,tree@1 takes=5m limit=8h
    END
    for i in $(seq 40); do echo "view t$i needs=tower@1 takes=10m limit=8h"; done; } | tmp/main -

- *Right answer:* garden copies to cedro and finishes at about 0:17, as it does when it's listed last. The 40 tower
  views are all queued for ipe from 0:00:00, and go ahead of garden there, since they're ready and it lacks 1 MB.
  NOTES.md says that "a wait counts the views already waiting for that machine".
- *What it did:* garden was passed over 40 times and finished at 6:55:00, while cedro stayed idle for the whole
  run. The report never corrects the estimate. With only four tower views, garden still starts at 0:50:00.

      0:00:00  garden waits for ipe: it should start there in 10m1s, while copying 9 GB to cedro would take 12m
      0:00:00  t1 waits for ipe: it should start there in 15m1s, while copying 400 GB to cedro would take 8h53m20s
      0:10:00  t1 goes to ipe: its files are already there
      6:50:00  garden goes to ipe: copying 1 MB (1s), as there's no busy machine to wait for

**2. A copy is put at 1m20s and takes 2h13m, because its source had just been sent to clear the file.**

    file a@1 size=10GB
    file b@1 size=10GB
    machine old disk=10GB link=10Mbps has=a@1
    machine store disk=10GB link=1Gbps has=b@1
    machine ipe disk=15GB link=1Gbps
    machine cedro disk=15GB link=1Gbps
    view long-a needs=a@1 takes=3h5m limit=0s
    view long-b needs=b@1 takes=4h limit=0s
    view early needs=a@1 takes=10m limit=0s
    view roof needs=b@1 takes=10m limit=0s at=3h
    view hall needs=a@1 takes=10m limit=1h at=3h

- *Right answer:* hall waits 5m for old, copies nothing and finishes at 3:15:00, as it does when it's submitted one
  second later. roof chose first, and its order clears ipe's copy of a@1. NOTES.md says that a copy doesn't shorten
  a view's estimate "unless it's sure to survive every order that its machine hasn't confirmed". README.md's
  warning about estimates doesn't apply, since no message is slow and no source is crowded.
- *What it did:* hall copied 10 GB over old's slow link, and finished at 5:23:36. With `--verbose`:

      3:00:00  roof goes to ipe: its waiting limit has passed, so it accepts copying 10 GB (1m20s)
      3:00:00  hall goes to cedro: copying 10 GB (1m20s) is no slower than waiting for old (5m1s)
      3:00:00    cedro is told to copy a@1 from ipe
      3:00:00    ipe clears a@1
      3:00:00    cedro is told to copy a@1 from old

**3. A view waits two hours for a machine that it isn't allowed to use, and then makes the copy that it put off.**

    file a@1 size=10GB
    file b@1 size=10GB
    machine old disk=10GB link=1Gbps has=a@1
    machine store disk=10GB link=1Gbps has=b@1
    machine ipe disk=15GB link=1Gbps
    machine cedro disk=15GB link=10Mbps
    view short needs=a@1 takes=5m limit=0s
    view long needs=b@1 takes=24h limit=0s
    view early needs=a@1 takes=2h10m limit=0s
    view roof needs=b@1 takes=10m limit=8h at=10m
    view hall needs=a@1 takes=10m limit=8h at=9h
    off old at=6m

- *Right answer:* roof copies to cedro at 0:10:00 and finishes at 2:33:36, as it does with `limit=0s`. The dispatcher
  has known since 0:06:18 that ipe has the last copy of a@1, which hall needs and which doesn't fit beside b@1. So
  by the rule on last copies in NOTES.md, roof can't take ipe while cedro is idle.
- *What it did:* roof finished at 4:34:56. Nothing happened between these lines but the expected end of ipe's render:

      0:10:00  roof waits for ipe: it should start there in 2h2m41s, while copying 10 GB to cedro would take 2h13m20s
      2:11:20  roof goes to cedro: copying 10 GB (2h13m20s) is no slower than waiting for store (21h48m40s)

**4. Twenty views take minutes to simulate when each copies a large texture library to its own machine.** No view
waits here, and no machine is slow, so this isn't the case in the review above.

    awk 'BEGIN {
      for (f = 0; f < 2000; f++) { print "file t" f "@1 size=10MB"; all = all (f ? "," : "") "t" f "@1" }
      for (m = 0; m < 20; m++) print "machine m" m " disk=500GB link=1Gbps has=" (m ? "" : all)
      for (v = 0; v < 20; v++) print "view v" v " takes=1h limit=0s needs=" all
    }' | tmp/main -

- *Right answer:* a report in seconds. README.md gives 2 seconds for 20 views of 1,000 files, and about 50 for 4,000,
  with no word on machines. The same office with two machines takes 0.6 seconds. With the same bytes in 20 files it
  takes 0.1 seconds, and ends at the same 1:50:40.
- *What it did:* it took 3m38s to print 66 lines. With 1,000 files it took 45 seconds, and 10 with ten machines.

### For the owner to decide
1. **A piece can be sent five times, where NOTES.md says "twice".** A machine changes source several times for one
   small file. The office in bug 4 loses no message, yet it stores 380 GB and sends 1.7 TB. The ratio was 1.8 in
   the example that the owner accepted, and is 4.5 here.
2. **A wait doesn't allow for the files that a view ahead will clear.** A view was told that it should start in
   1h15m on a machine that had its file. But the overdue view ahead of it had to clear that file, which took 2h13m
   to copy again. It changed its mind once that view was placed, 14 minutes later.
