# Notes

## Open questions
- **What if a view's limit has passed, but no reachable machine has one of its files?** The spec
  says that it accepts any idle machine. It stays in the queue until the file can be reached, since
  it would otherwise block a machine that other views could use.
- **May a machine clear the files that staff put on it?** The spec protects only a running view's
  files. Here those originals are never cleared either, so a machine "can hold" a view's files only
  if they fit beside its originals.
- **Can the dispatcher disappear?** Here it can't, though its messages are lost like any others.

## Rules that must always hold
1. A view starts only with every exact file version that it named, whole.
2. Files that a running view needs are never cleared for space.
3. Once a view's waiting limit has passed, it takes any idle machine that can hold its files.
4. The files that staff put on a machine are never cleared, and no disk holds more than its size.
5. No view is forgotten. It finishes, whatever the network loses, as long as its files and a machine
   that can hold them are left. Otherwise the report says why it didn't.
6. The report tells the truth about finish times and bytes copied, and every placement has a reason.
