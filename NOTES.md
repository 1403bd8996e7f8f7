# Notes

## Open questions
- **Should a view move off the only machine that has one of its files?** It does, as the ticket on
  moves doesn't rule it out. But the machine is idle at once, so by rule 3 an overdue view can take it
  and clear that file before it's copied. If the original is gone for good, the view that moved then
  never finishes, though it would have by staying. The alternative is to keep such a view where it is.
- **Should a machine keep its view for a while when the source goes silent?** It's freed at once, and the
  next view may clear the part that was copied. With `loss=75%`, sources seem gone every few minutes, so
  two overdue views with long copies, and room for only one, can clear each other's work for a year.
  That falls short of rule 5, with moves or without. It's left as it is, since any cure would change
  reports that the ticket on moves says must stay the same.

## Rules that must always hold
1. A view starts only with every exact file version that it named, whole.
2. Files that a running view needs are never cleared for space.
3. Once a view's waiting limit has passed, it takes any idle machine that can hold its files. But it
   stays queued while no reachable machine has one of them, so as not to block a machine that other
   views could use.
4. The files that staff put on a machine are never cleared, and no disk holds more than its size. So a
   machine "can hold" a view's files only if they fit beside those originals.
5. No view is forgotten. Given time, it finishes despite lost messages, as long as its files and a
   machine that can hold them are left. Otherwise the report says why it didn't.
6. The report tells the truth about finish times and bytes copied, and every placement has a reason.
7. A view within its limit is never sent to copy onto a machine that the dispatcher knows to have all
   the files of a queued view. Nor is an overdue view, if that queued view's limit passed at the same
   moment or earlier.
8. A view that the dispatcher has heard to be rendering on its machine never moves.
9. A view never moves to a machine that it has moved off.

Moves break none of these rules, whichever messages are lost, repeated or late.

## Other rules
- A waiting limit counts from the view's submission, and doesn't start again when it's reassigned.
- A view is *ready* if its files are all on a machine that's still idle: one that no view has taken by
  choosing earlier, even at the same instant. Views choose in this order, and remaining ties go by
  time of submission and then by listed order:
  1. Overdue views, the longest overdue first. Among those whose limits passed at the same moment,
     the ready ones go first. A longer overdue view takes any idle machine that can hold its files,
     whoever has files there.
  2. Ready views within their limits.
  3. The rest, which weigh waiting against copying.
- A view doesn't wait for a machine that's expected after its limit. It copies at once.
- A wait counts the views already waiting for that machine, and what the machine would still copy.
  An earlier view that can use no idle machine counts where it would start soonest, if it's overdue
  or needs no copy there.
- A tie between waiting and copying goes to copying, and one between machines to the first listed.
- Estimates go by link speeds, and share a source's link evenly among its copies. They don't allow for
  lost or slow messages, or for uneven sharing.
- A machine changes at once to a source with more speed to spare, and asks it for the piece that it's
  waiting for. So that piece may be sent twice.
- A view avoids a machine that would have to clear the last copy within reach of a file that another
  unfinished view needs. It takes one only when it's overdue and no other idle machine has room.
  This goes by what the dispatcher has heard, less the copies that earlier views were sent to clear,
  even at the same instant.
- A copy doesn't make a view ready or shorten its estimate unless it's sure to survive every order
  that its machine hasn't confirmed.
- A reason gives what the dispatcher had heard and ordered by then, so the bytes that are really
  copied can differ from it. But "its files are already there" is always true of the disk.
- A view's own machine keeps its files from the time that copying begins, but its sources are bound
  only by that rule on last copies. So an overdue view can clear the last copy of a file whose
  original is gone, and strand another view.
- A machine clears copies only for space: first those that no unfinished view needs, and last those
  that no other machine within reach has.
- A machine renders one view at a time, and copies only for that view. All render at the same speed.
- An interrupted copy resumes where it stopped, from any source. An interrupted render starts again.
- The dispatcher never disappears, though its messages are lost like any others.
- A machine is taken to be gone after 20 seconds of silence, plus the network's longest delay.
- If a machine comes back still working on a view, it carries on, with no new placement in the
  report. But if the view has gone to another, the one that should finish first keeps it. If both
  finish, the first report counts. A machine that comes back without its view is idle.
- A finish time is when the render ended, even if the dispatcher heard later. An image on a machine
  that never comes back doesn't count. Images take no disk space and no time to send.
- The run ends once every view has finished or never can. A file isn't given up for lost while a piece
  of it is on its way.
- A view's bytes copied are those stored for it on any machine, including attempts that were dropped.
  The bytes "sent" also include pieces that were lost or not needed.

## Other rules, for an office with a `moves` line
- A view can move, overdue or not, while its machine is within reach and hasn't been heard to start
  rendering it. That goes by the machine's newest status, so a render that it's heard to have lost
  doesn't count.
- It moves if its estimated copy on an idle machine is shorter, by `saving` or more, than the estimated
  rest of its copy where it is. Its own copy doesn't compete for a source in either figure.
- It takes the idle machine with the shortest copy, and a tie goes to the first listed. It leaves out
  any that can't hold its files, that it has moved off, or that would have to clear the last copy within
  reach of a file that another unfinished view needs, even if it's overdue.
- Moves are weighed whenever the dispatcher looks over its queue, even an empty one. That's when a view
  is submitted or reaches its limit, when a machine goes silent or comes back, and when a status tells
  of more than a copy's progress.
- Queued views choose first, and moves use the machines left idle. The view that saves most moves first,
  and ties go by time of submission and then by listed order.
- The machine that a view leaves is idle at once. After each move, at the same instant, the queued views
  choose again, and then the next move is weighed with fresh estimates. So a view can be placed and
  moved at one instant.
- Each of the two machines hears of a move in one order, which is repeated like any other. The old one
  drops the view, even if it has just started it unheard, and keeps what it copied. If it finishes the
  view before it hears, the first report counts.
- A view that's queued again, as when its new machine disappears, may be placed on any machine,
  including one that it moved off. That isn't a move.
- A move prints one line, in place of "is taken off" and "goes to".
- The bytes "left behind" are all those stored for a view, before or after the move, on machines that it
  moved off and didn't finish on. It finished only on the machine whose report counted.
