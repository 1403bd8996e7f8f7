// The order in which the queued views choose. One pass over them is a round.
part of dispatcher

fn Dispatcher.admit(edit self, now: Duration) {
  claim if @upcoming.last() is some(next) { @plan.views[Int(next)].submitted > now }

  while @upcoming.last() is some(id) and @plan.view(id).submitted <= now {
    @open.push(id)
    _ = @upcoming.pop()
  }
}

// The more urgent views choose first. Among equally urgent ones, those that need no copying go
// first, so that none of the others takes the machine that they're ready to use.
fn Dispatcher.place_waiting_views(edit self, now: Duration, edit out: Outbox) {
  claim @owes_only(now, [])

  var idle = @plan.machine_ids().filter(id => @roster.peer(id).is_idle())
  if idle.is_empty() { return }

  underway =
    Set.of(@roster.peers.filter_map(peer => if peer.is_present { peer.view() } else { none }))
  queue = @open.filter(id => not underway.has(id)).sorted_by(id => @urgency(id, now))
  var round = Round {}
  groups = queue.chunks_by(id => @urgency(id, now))

  // An overdue view that could be placed is always among those whose turn is still to come.
  prove @owes_only(now, queue)
  prove groups.flat_map(group => group) == queue
  for rank, equals in groups {
    invariant @roster.idle_are(idle) and @owes_only(now, groups[rank..].flat_map(group => group))

    // The views whose turn is still to come are this group and the rest.
    spec later = groups[rank + 1..].flat_map(group => group)
    prove groups[rank..].flat_map(group => group) == equals + later

    // Readiness is tested at each view's turn, since an earlier view may have taken its machine.
    var unready = List<ViewId>()
    for at, id in equals {
      invariant @roster.idle_are(idle) and @owes_only(now, equals[at..] + unready + later)

      if @is_ready(id, idle) {
        @consider(id, [], edit idle, now, edit round, edit out)
      } else {
        unready.push(id)
      }

      if idle.is_empty() { return }
    }

    for at, id in unready {
      invariant @roster.idle_are(idle) and @owes_only(now, unready[at..] + later)

      @consider(id, unready[at + 1..], edit idle, now, edit round, edit out)
      if idle.is_empty() { return }
    }
  }
}

// Sorts overdue views first, starting with the longest overdue. Views within their limits all tie.
fn Dispatcher.urgency(self, id: ViewId, now: Duration) -> (Int, Duration) {
  deadline = @plan.view(id).deadline()
  if deadline <= now { (0, deadline) } else { (1, 0s) }
}

// Whether one of these machines has all of the view's files, and is sure to keep them.
fn Dispatcher.is_ready(self, id: ViewId, idle: [MachineId]) -> Bool {
  needs = @plan.view(id).needs
  idle.any(machine => needs.all(asset => @roster.peer(machine).will_keep(asset)))
}
