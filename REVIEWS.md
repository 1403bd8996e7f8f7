# Reviews

## 2027-01-07, after cleanings were added

### What was tried
- 200,000 random offices with outages, moves, cleanings, losses, repeats and delays of up to 40s. A separate
  checker followed each `--verbose` report. None panicked, started a view without its files, cleared an
  original or a render's file, overfilled a disk, moved a view back, or gave up on a file that was left.
  Eight needed over 48 simulated hours, all with `loss=45%` and `delay=1ms..40s`, and ended within 7 days.
- Odd sizes and times (`1,5GB`, `1e3MB`, `8h30`, `365d1s`), CR LF, an empty office, overlapping outages,
  cleanings at the edges of outages and renders, and 1000TB over the slowest link.
- Offices of up to 2,000 views, over as much as five days, with and without one slow or small machine.
- The gaps that README.md and NOTES.md name. Those that could hurt are listed for the owner below.

### Bugs
**1. One slow machine that's never used turns a run of a second into seven minutes.** This office has ten
workstations, a laptop on a slow link, and 150 views of one project of 200 files:

    awk 'BEGIN {
      for (f = 0; f < 200; f++) { print "file t" f "@1 size=150MB"; all = all (f ? "," : "") "t" f "@1" }
      for (m = 0; m < 10; m++) print "machine m" m " disk=500GB link=1Gbps has=" (m ? "" : all)
      print "machine laptop disk=500GB link=10Mbps"
      for (v = 0; v < 150; v++) print "view v" v " takes=20m limit=12h needs=" all
    }' > office
    tmp/main office

- *Right answer:* a report in seconds. Without the laptop's line it takes 1 second and prints 457 lines. No view
  goes to the laptop, and the table of machines, times and bytes is the same with it as without it.
  README.md gives a few seconds for 2,000 views, and 2 seconds for 20 views of 1,000 files.
- *What it did:* it took 7m21s and printed 93,106 lines. With just the first 50 views, it took 73 seconds.
  92,650 of the lines say "waits for", and they bury the placements. `v100` alone has 955, which name one machine
  after another, several times in one second:

      0:00:09  v100 waits for m5: it should start there in 3h23m54s, while copying 30 GB to laptop would take 6h40m
      0:00:09  v100 waits for m0: it should start there in 3h19m51s, while copying 30 GB to laptop would take 6h40m
      0:00:09  v100 waits for m7: it should start there in 3h19m55s, while copying 30 GB to laptop would take 6h40m

No wrong finish time or count of bytes was found.

### For the owner to decide
Each of these was seen, and README.md or NOTES.md allows it or something close to it.

1. **A cleaning can lose a view that's still copying** (the second open question in NOTES.md). A view on cedro has
   copied one of its two files when that file's only original goes off for good. `clean cedro` then clears the
   copy, and the view never finishes. Without the cleaning, it finishes.
2. **A cleaning during a render may free nothing** (the first open question). The line says "frees 0 B", and the
   render's files stay after it ends, so the architect doesn't get that space back.
3. **A view submitted at the time of a cleaning is placed by the files that were just cleared.** With
   `clean cedro at=30m` and a view `at=30m`, the line after "cedro is cleaned, which frees 1.5 GB" says "goes to
   cedro: its files are already there". The view then copied for 20m, though another idle machine needed 12s.
   Round times in an office's file make this likely.
4. **Views clear each other's copies even when fewer than half of the messages are lost.** README.md, and the
   exception to rule 5 in NOTES.md, say "most". Take two overdue views of 20GB each, links of 10Mbps, busy
   sources and one idle machine with room for one view. With `loss=30%` both finish in 21 hours. With `loss=45%`
   and seeds 1 to 3, no run had both done in 7 days, and one had neither after 29 days and 806 GB copied.
5. **A view can be held back for the sake of one that can never run.** It waited its whole limit of 8h beside an
   idle machine, to keep the last copy of a file whose only other user was too large for every disk.
6. **An overdue view can strand another** by clearing the last copy of its file. The overdue view's line doesn't
   say so. In the run tried, it would have had a machine with its own files ten minutes later.
7. **A cleaning's size is rounded,** like the other sizes in the report's lines: 1,234,567,000 bytes print as
   "frees 1.23 GB". The ticket says "exactly what it cleared", and no line gives that count in bytes.
