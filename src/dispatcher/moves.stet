// When a view that's still copying moves to an idle machine.
part of dispatcher

// Whether the view is on that machine and hasn't been heard to be rendering there, and is going to
// an idle one that it has never moved off.
spec fn Dispatcher.allows(self, move: Move) -> Bool {
  from = @roster.peers.get(Int(move.from.machine)) else return false
  to = @roster.peers.get(Int(move.to.machine)) else return false
  from.is_present
    and (from.order.job is some(job) and job.view == move.view)
    and not (from.status.work is :rendering(view, _) and view == move.view)
    and to.is_present
    and to.order.job is none
    and not @moved_off.has((move.view, move.to.machine))
}

// Whether each of the view's files that its machine has a whole copy of is safe on another too.
spec fn Dispatcher.leaves_no_last_copy(self, move: Move) -> Bool {
  from = @roster.peers.get(Int(move.from.machine)) else return false
  view = @plan.views.get(Int(move.view)) else return false
  every asset in view.needs {
    if from.status.has_whole(asset) { @roster.is_kept_elsewhere(asset, move.from.machine) }
  }
}

// The move that saves most, if any saves enough. A tie goes to the view that was submitted first,
// and then to the one that's listed first.
fn Dispatcher.best_move(self, now: Duration) -> Move? {
  claim if result is some(move) { @allows(move) and @leaves_no_last_copy(move) }

  // Nothing moves unless the office asks for moves, and then only to save as much as it says.
  claim if result is some(move) {
    @plan.least_saving is some(least) and move.from.copy_time - move.to.copy_time >= least
  }

  least_saving = try @plan.least_saving
  if not @roster.peers.any(peer => peer.is_idle()) { return none }
  moves = @plan.machine_ids().filter_map(id => @move_off(id, least_saving, now))
  moves.min_by(move => (-move.saving(), @plan.view(move.view).submitted, Int(move.view)))
}

// Where this machine's view should move to, if anywhere.
fn Dispatcher.move_off(self, machine: MachineId, least_saving: Duration, now: Duration) -> Move? {
  claim if result is some(move) {
    @allows(move) and move.from.copy_time - move.to.copy_time >= least_saving
  }

  claim if result is some(move) { @leaves_no_last_copy(move) }

  peer = @roster.peer(machine)
  id = try peer.view()
  if not peer.is_preparing() { return none }
  view = @plan.view(id)
  supplies = @roster.supplies(view.needs, machine)
  from = peer.offer(supplies, 0s)

  var moves = List<Move>()
  for other in @roster.peers {
    invariant every move in moves { @allows(move) and move.saving() >= least_saving }
    invariant every move in moves { move.view == id and move.from.machine == machine }

    if not other.is_idle() or @moved_off.has((id, other.id)) { continue }
    move = Move { view: id, from, to: other.offer(supplies, 0s) }
    if move.saving() < least_saving { continue }
    if @keeps_last_copies(other.id, id, @guarded_copies(other.id, now)) { moves.push(move) }
  }

  quickest = try moves.min_by(move => move.to.copy_time)

  // Once the view has left, an overdue one could clear such a copy before it's fetched.
  if @has_last_copy_for(machine, view) { return none }
  quickest
}

fn Dispatcher.make_move(edit self, move: Move, edit out: Outbox) {
  proved require @allows(move) and @leaves_no_last_copy(move)
  claim @moved_off.has((move.view, move.from.machine))

  // The view isn't dropped on the way, and the machine that it leaves is idle at once.
  claim @roster.peers[Int(move.to.machine)].order.job is some(job) and job.view == move.view
  claim @roster.peers[Int(move.from.machine)].order.job is none

  // No machine that's heard to be rendering its view loses it.
  claim every at, peer in (old self).roster.peers {
    if peer.status.work is :rendering(view, _)
        and peer.order.job is some(job)
        and job.view == view {
      @roster.peers[at].order.job == peer.order.job
    }
  }

  out.record(:moved(move))
  @moved_off.add((move.view, move.from.machine))
  @set_job(move.from.machine, none)
  @assign(move.view, move.to.machine, edit out)
}
