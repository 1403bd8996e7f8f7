# Notes

## Open questions
None.

## Rules that must always hold
1. A view starts only with every exact file version that it named, whole.
2. Files that a running view needs are never cleared for space, not even by a cleaning.
3. Once a view's waiting limit has passed, it takes any idle machine that can hold its files. But it
   stays queued while no reachable machine has one of them, so as not to block a machine that other
   views could use.
4. The files that staff put on a machine are never cleared, not even by a cleaning, and no disk holds
   more than its size. So a machine "can hold" a view's files only if they fit beside those originals.
5. No view is forgotten. Given time, it finishes despite lost messages, as long as its files and a
   machine that can hold them are left. Otherwise the report says why it didn't. The owner accepts one
   exception for now: when most messages are lost, views can clear each other's copies endlessly.
6. The report tells the truth about finish times and bytes copied, and every placement has a reason.
7. A view within its limit is never sent to copy onto a machine that the dispatcher knows to have all
   the files of a queued view. Nor is an overdue view, if that queued view's limit passed at the same
   moment or earlier.
8. A view that the dispatcher has heard to be rendering on its machine never moves.
9. A view never moves to a machine that it has moved off.
10. The size in a cleaning's line is exactly what it cleared.
11. "Its files are already there" is always true of the disk, for a move too.

Moves and cleanings break none of these rules, whichever messages are lost, repeated or late.

## Other rules
- A waiting limit counts from the view's submission, and doesn't start again when it's reassigned.
- A view is *ready* if its files are all on a machine that's still idle: one that no view has taken by
  choosing earlier, even at the same instant. Views choose in this order, and remaining ties go by
  time of submission and then by listed order:
  1. Overdue views, the longest overdue first. Among those whose limits passed at the same moment,
     the ready ones go first. A longer overdue view takes any idle machine that can hold its files,
     whoever has files there.
  2. Ready views within their limits.
  3. The rest, which weigh waiting against copying.
- A view doesn't wait for a machine that's expected after its limit. It copies at once.
- A wait counts what the machine would still copy, and the queued views that should go there first. Overdue
  views count first, and then those that would copy nothing there ahead of those that would copy, whichever
  is listed first. A view that would copy nothing only after another's copy counts just behind that view.
- A view that has had its turn counts on the machine that it's waiting for. If it can use no idle machine,
  it counts where it would start soonest, but only if it's overdue or needs no copy there.
- A view whose turn is still to come counts on one machine at most: of the busy ones where it would copy
  nothing, the one where it would start soonest.
- A view says once that it waits for a machine, and not whenever it expects a different one. It says so again
  only after the machine that it named has gone silent, or after it has been placed or has waited for
  something else.
- A tie between waiting and copying goes to copying, and one between machines to the first listed.
- Estimates go by link speeds, and share a source's link evenly among its copies. They don't allow for
  lost or slow messages, or for uneven sharing.
- A machine changes at once to a source with more speed to spare, and asks it for the piece that it's
  waiting for. So that piece may be sent twice.
- A view avoids a machine that would have to clear the last copy within reach of a file that another
  unfinished view needs. It takes one only when it's overdue and no other idle machine has room.
  This goes by what the dispatcher has heard, less the copies that earlier views were sent to clear,
  even at the same instant.
- A view doesn't wait for a busy machine that this rule would keep it off once it's free, or name it in its
  reason. The files that the machine is still copying count as its copies. A file is no bar if only that
  machine's own view needs it, or if another machine's copy for its own view should be over by then.
- A copy doesn't make a view ready or shorten its estimate unless it's sure to survive every order
  that its machine hasn't confirmed, even one that a cleaning overtakes.
- In estimates and in transfers, a source that may have cleared a file counts only if no machine within
  reach is sure to keep it. A copy that's already under way changes source at the next look over the queue.
- A reason gives what the dispatcher had heard and ordered by then, so the bytes that are really
  copied can differ from it.
- Cleanings aside, a view's own machine keeps its files from the time that copying begins, but its
  sources are bound only by that rule on last copies. So an overdue view can clear the last copy of a
  file whose original is gone, and strand another view.
- Cleanings aside, a machine clears copies only for space: first those that no unfinished view needs,
  and last those that no other machine within reach has.
- A machine whose view has no source within reach is freed at once, and its next view may clear the
  part that was copied.
- A machine renders one view at a time, and copies only for that view. All render at the same speed.
- An interrupted copy resumes where it stopped, from any source. An interrupted render starts again.
- The dispatcher never disappears, though its messages are lost like any others.
- A machine is taken to be gone after 20 seconds of silence, plus the network's longest delay.
- If a machine comes back still working on a view, it carries on, with no new placement in the
  report. But if the view has gone to another, the one that should finish first keeps it. If both
  finish, the first report counts. A machine that comes back without its view is idle.
- A finish time is when the render ended, even if the dispatcher heard later. An image on a machine
  that never comes back doesn't count. Images take no disk space and no time to send.
- The run ends once every view has finished or never can. A file isn't given up for lost while a piece
  of it is on its way, nor a view while a machine that's left has its finished image.
- A view's bytes copied are those stored for it on any machine, including attempts that were dropped.
  The bytes "sent" also include pieces that were lost or not needed.

## Other rules, for an office with a `moves` line
- A view can move, overdue or not, while its machine is within reach and hasn't been heard to start
  rendering it. That goes by the machine's newest status, so a render that it's heard to have lost
  doesn't count.
- It doesn't move while its machine has the last copy within reach of one of its files, as the rule on
  last copies counts them. Neither an original there nor a partial copy holds it back.
- It moves if its estimated copy on an idle machine is shorter, by `saving` or more, than the estimated
  rest of its copy where it is. Its own copy doesn't compete for a source in either figure.
- It takes the idle machine with the shortest copy, and a tie goes to the first listed. It leaves out
  any that can't hold its files, that it has moved off, or that would have to clear the last copy within
  reach of a file that another unfinished view needs, even if it's overdue.
- Moves are weighed whenever the dispatcher looks over its queue, even an empty one. That's when a view
  is submitted or reaches its limit, when a machine goes silent or comes back, and when a status tells
  of more than a copy's progress.
- Queued views choose first, and moves use the machines left idle. The view that saves most moves first,
  and ties go by time of submission and then by listed order.
- The machine that a view leaves is idle at once. After each move, at the same instant, the queued views
  choose again, and then the next move is weighed with fresh estimates. So a view can be placed and
  moved at one instant.
- Each of the two machines hears of a move in one order, which is repeated like any other. The old one
  drops the view, even if it has just started it unheard, and keeps what it copied. If it finishes the
  view before it hears, the first report counts.
- A view that's queued again, as when its new machine disappears, may be placed on any machine,
  including one that it moved off. That isn't a move.
- A move prints one line, in place of "is taken off" and "goes to".
- The bytes "left behind" are all those stored for a view, before or after the move, on machines that it
  moved off and didn't finish on. It finished only on the machine whose report counted.

## Other rules, for an office with `clean` lines
- A cleaning clears the machine's copies, whole or partial, even a file's last one. An unplugged machine
  is cleaned too, but one that's switched off misses that cleaning for good.
- At one instant, outages begin and end first, then come cleanings in listed order, and then everything
  else. So a render that ends at that instant still keeps its files. Two lines alike are two cleanings.
- A cleaning leaves the files of a view that's rendering, doesn't count them, and doesn't come back for them.
  They stay until the next cleaning, or until a view needs the room.
- A cleaning doesn't spare a view that's still copying. That view stays on the machine and copies its files
  again from the start, so it never finishes if one of them was the last. A finished image is kept, though its
  files aren't.
- A cleaning sends no message, but the dispatcher knows its time. From then until it hears a status that
  was sent afterwards, it counts on none of that machine's copies, even if the machine was rendering or off.
  They may still be there, so they're within reach for rule 3, and the rule on last copies still guards them.
  No estimate looks ahead to a cleaning.
- A status tells of more than a copy's progress if a copy has gone or shrunk, or if it's the first since a
  cleaning and the dispatcher has looked over its queue while it doubted that machine's copies.
- The run doesn't wait for a cleaning, and one that's due after the end prints nothing.
- The size counts the cleared bytes that had arrived. As when a view needs the room, a file that only had
  space set aside gets a "clears" line too.
- Cleared bytes still count as copied and as left behind, and count again if they're copied again.
  A piece that the network repeats is sent once, but can be stored both before a cleaning and after it.
