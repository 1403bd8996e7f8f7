# Notes

## Open questions
- **Should estimates allow for slow messages and for uneven sharing?** They go by link speeds alone,
  and share a source's link evenly. But a machine asks for a second's worth of a file at a time, and
  waits for it. So with `delay=1s`, a copy that's put at 2m40s takes 8m. It takes as long on a 100Mbps
  machine whose 1Gbps source also serves three fast ones. The alternative is to put both in the
  estimates, which would make views wait more and copy less.
- **Should a machine keep its source for a piece that it has already asked for?** It moves at once to
  a source with more speed to spare, and asks again, so that piece is sent twice. Five machines that
  each copy 1,000 textures of 5 MB store 25 GB and send 45 GB, with no message lost. The alternative
  is to change source only between pieces, which would shift the times in many reports.

## Rules that must always hold
1. A view starts only with every exact file version that it named, whole.
2. Files that a running view needs are never cleared for space.
3. Once a view's waiting limit has passed, it takes any idle machine that can hold its files. But it
   stays queued while no reachable machine has one of them, so as not to block a machine that other
   views could use.
4. The files that staff put on a machine are never cleared, and no disk holds more than its size. So a
   machine "can hold" a view's files only if they fit beside those originals.
5. No view is forgotten. Given time, it finishes despite lost messages, as long as its files and a
   machine that can hold them are left. Otherwise the report says why it didn't.
6. The report tells the truth about finish times and bytes copied, and every placement has a reason.
7. A view within its limit is never sent to copy onto a machine that the dispatcher knows to have all
   the files of a queued view. Nor is an overdue view, if that queued view's limit passed at the same
   moment or earlier.

## Other rules
- A waiting limit counts from the view's submission, and doesn't start again when it's reassigned.
- A view is *ready* if its files are all on a machine that's still idle: one that no view has taken by
  choosing earlier, even at the same instant. Views choose in this order, and remaining ties go by
  time of submission and then by listed order:
  1. Overdue views, the longest overdue first. Among those whose limits passed at the same moment,
     the ready ones go first. A longer overdue view takes any idle machine that can hold its files,
     whoever has files there.
  2. Ready views within their limits.
  3. The rest, which weigh waiting against copying.
- A view doesn't wait for a machine that's expected after its limit. It copies at once.
- A wait counts the views already waiting for that machine, and what the machine would still copy.
  An earlier view that can use no idle machine counts where it would start soonest, if it's overdue
  or needs no copy there.
- A tie between waiting and copying goes to copying, and one between machines to the first listed.
- Estimates allow for link speeds and for other copies from the same source, but not for lost or slow
  messages.
- A view avoids a machine that would have to clear the last copy within reach of a file that another
  unfinished view needs. It takes one only when it's overdue and no other idle machine has room.
  This goes by what the dispatcher has heard, less the copies that earlier views were sent to clear,
  even at the same instant.
- A copy doesn't make a view ready or shorten its estimate unless it's sure to survive every order
  that its machine hasn't confirmed.
- A reason gives what the dispatcher had heard and ordered by then, so the bytes that are really
  copied can differ from it. But "its files are already there" is always true of the disk.
- A view's own machine keeps its files from the time that copying begins, but its sources are bound
  only by that rule on last copies. So an overdue view can clear the last copy of a file whose
  original is gone, and strand another view.
- A machine clears copies only for space: first those that no unfinished view needs, and last those
  that no other machine within reach has.
- A machine renders one view at a time, and copies only for that view. All render at the same speed.
- An interrupted copy resumes where it stopped, from any source. An interrupted render starts again.
- The dispatcher never disappears, though its messages are lost like any others.
- A machine is taken to be gone after 20 seconds of silence, plus the network's longest delay.
- If a machine comes back still working on a view, it carries on, with no new placement in the
  report. But if the view has gone to another, the one that should finish first keeps it. If both
  finish, the first report counts. A machine that comes back without its view is idle.
- A finish time is when the render ended, even if the dispatcher heard later. An image on a machine
  that never comes back doesn't count. Images take no disk space and no time to send.
- The run ends once every view has finished or never can. A file isn't given up for lost while a piece
  of it is on its way.
- A view's bytes copied are those stored for it on any machine, including attempts that were dropped.
  The bytes "sent" also include pieces that were lost or not needed.
