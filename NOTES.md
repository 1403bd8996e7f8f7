# Notes

## Open questions
None.

## Rules that must always hold
These hold whichever messages are lost, repeated or late.

1. A view starts only with every exact file version that it named, whole.
2. Files that a running view needs are never cleared for space, not even by a cleaning.
3. Once a view's waiting limit has passed, it takes any idle machine that can hold its files. But it
   stays queued while no reachable machine has one of them, so as not to block a machine that other
   views could use.
4. The files that staff put on a machine are never cleared, not even by a cleaning, and no disk holds
   more than its size. So a machine "can hold" a view's files only if they fit beside those originals.
5. No view is forgotten. Given time, it finishes, as long as its files and a machine that can hold them
   are left. Otherwise the report says why it didn't. The owner accepts one exception for now: under heavy
   loss, for which `loss=45%` is enough, views can clear each other's copies endlessly.
6. The report tells the truth about finish times and bytes copied, and every placement has a reason.
7. A view within its limit is never sent to copy onto a machine that the dispatcher knows to have all
   the files of a queued view. Nor is an overdue view, if that queued view's limit passed at the same
   moment or earlier.
8. A view that the dispatcher has heard to be rendering on its machine never moves. That goes by the
   machine's newest status, so a render that it's heard to have lost doesn't count.
9. A view never moves to a machine that it has moved off. If it's queued again, it may be placed there.
10. The size in a cleaning's line is what it cleared, rounded to two decimal places, as in "1.23 GB".
11. "Its files are already there" is always true of the disk, for a move too.

## Other rules

### Choosing
- The dispatcher looks over its queue when a view is submitted or reaches its limit, when a machine goes
  silent or comes back, and when a status tells of more than a copy's progress. That includes a copy that has
  gone or shrunk, and the first status since a cleaning, if the dispatcher has looked over its queue while it
  doubted that machine's copies.
- A waiting limit counts from the view's submission, and doesn't start again when it's reassigned.
- A view is *ready* if its files are all on a machine that's still idle: one that no view has taken by
  choosing earlier, even at the same instant. Views choose in this order:
  1. Overdue views, the longest overdue first. Among those whose limits passed at the same moment,
     the ready ones go first. A longer overdue view takes any idle machine that can hold its files,
     whoever has files there.
  2. Ready views within their limits.
  3. The rest, which weigh waiting against copying.
- A tie between waiting and copying goes to copying. In placements and moves alike, a tie between machines goes
  to the first listed, and one between views goes by time of submission and then by listed order.

### Waits
- A wait counts what the machine would still copy, and the queued views that should go there first. Overdue
  views count first, and then those that would copy nothing there ahead of those that would copy, whichever
  is listed first. A view that would copy nothing only after another's copy counts just behind that view.
- A view that has had its turn counts on the machine that it's waiting for. If it can use no idle machine,
  it counts where it would start soonest, but only if it's overdue or needs no copy there.
- A view whose turn is still to come counts on one machine at most: of the busy ones where it would copy
  nothing, the one where it would start soonest.

### Copying and clearing
- A machine renders one view at a time, and copies only for that view. All render at the same speed.
- An interrupted copy resumes where it stopped, from any source. An interrupted render starts again.
- A copy is *in doubt* if a cleaning may have cleared it, or if it isn't sure to survive every order that its
  machine hasn't confirmed, even one that a cleaning overtakes. It doesn't then make a view ready or shorten
  its estimate. It's still within reach for rule 3, but it's a source, in estimates and in transfers, only if
  no machine within reach is sure to keep the file.
- A copy that's under way changes to a surer source, or to one with more speed to spare, at the next look
  over the queue.
- Cleanings aside, a machine clears copies only for space: first those that no unfinished view needs, and last
  those that no other machine within reach has. It keeps its own view's files from the time that copying
  begins, but as a source it's bound only by the rule on last copies.
- A machine whose view has no source within reach is freed at once, and its next view may clear the
  part that was copied.

### Last copies
A *last copy* is a whole copy, even one in doubt, of a file that no other machine within reach is sure to keep.
An original isn't one. This goes by what the dispatcher has heard and ordered, even at the same instant.

A view avoids a machine that would have to clear the last copy of a file that another unfinished view needs:

- It's placed there only when it's overdue and no other idle machine has room.
- It doesn't wait for a busy machine that it would avoid once that's free, or name it in its reason. The files
  that the machine is still copying count as its copies. A file is no bar if only that machine's own view needs
  it, or if another machine's copy for its own view should be over by then.
- It never moves there, even if it's overdue. Nor does it move off a machine that has the last copy of one of
  its own files.

### Machines that disappear
- A machine is taken to be gone after 20 seconds of silence, plus the network's longest delay. The dispatcher
  never disappears, though its messages are lost like any others.
- If a machine comes back still working on a view, it carries on, with no new placement in the
  report. But if the view has gone to another, the one that should finish first keeps it. A machine that comes
  back without its view is idle.

### Moves
- A view can move, overdue or not, while its machine is within reach. Of the idle machines that it may move to,
  it takes the one with the shortest copy. Its own copy doesn't compete for a source in either estimate.
- Moves are weighed at each look over the queue, even an empty one, and the view that saves most moves first.
  After each move, at the same instant, the queued views choose again, and then the next move is weighed with
  fresh estimates. So a view can be placed and moved at one instant.
- The old machine drops the view, even if it has just started it unheard, and keeps what it copied.

### Cleanings
- At one instant, outages begin and end first, then come cleanings in listed order, and then everything
  else. So a render that ends at that instant still keeps its files. Two lines alike are two cleanings.
- A cleaning doesn't come back for a render's files. They stay until the next one, or until a view needs the
  room. A finished image is kept, though its files aren't.
- A cleaning puts the machine's copies in doubt even if it was rendering or off. No estimate looks ahead to one.

### The report
- A reason gives what the dispatcher had heard and ordered by then, so the bytes that are really
  copied can differ from it.
- A view says again that it waits for a machine only after the one that it named has gone silent, or after it
  has been placed or has waited for something else.
- A file that only had space set aside gets a "clears" line too.
- A finish time is when the render ended, even if the dispatcher heard later. If two machines finish a view,
  after an outage or a move, only the first report counts. An image on a machine that never comes back doesn't
  count. Images take no disk space and no time to send.
- The run ends once every view has finished or never can, and a later cleaning prints nothing. A file isn't given
  up for lost while a piece of it is on its way, nor a view while a machine that's left has its finished image.
- A view's bytes copied are those stored for it on any machine, including attempts that were dropped. Those
  "left behind" include any stored after the move. Cleared bytes still count as both, and count again if
  they're copied again.
- The bytes "sent" also include pieces that were lost or not needed. A piece that the network repeats is sent
  once, but can be stored both before a cleaning and after it.
