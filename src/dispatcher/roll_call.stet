// What the dispatcher does about machines that go silent, and about the views that are left without
// a source or on two machines.
part of dispatcher

// How many heartbeats a machine may miss before it's taken to have disappeared.
const missed_heartbeats = 10

// Gives up on machines that have been silent too long, and returns whether there were any. Their
// views go back in the queue. But they may only be cut off, so an order stands until its machine
// comes back without that view.
fn Dispatcher.call_roll(edit self, now: Duration, edit out: Outbox) -> Bool {
  patience = protocol.heartbeat * missed_heartbeats + @plan.conditions.max_delay
  var is_anyone_lost = false
  @roll_call_at = now + patience
  for edit peer in @roster.peers {
    if not peer.is_present { continue }
    if now < peer.heard_at + patience {
      @roll_call_at = min(@roll_call_at, peer.heard_at + patience)
      continue
    }

    peer.is_present = false
    is_anyone_lost = true
    out.record(:went_silent(peer.id))
    @holdups.forget_waits_for(peer.id)
    if peer.view() is some(view) { out.record(:withdrawn(view, peer.id, :silence)) }
  }

  is_anyone_lost
}

// A machine that can't get its view's files is freed for other views.
fn Dispatcher.withdraw_stalled_views(edit self, edit out: Outbox) {
  for id in @plan.machine_ids() {
    peer = @roster.peer(id)
    if not peer.is_present { continue }
    job = peer.order.job else continue
    lacking = job.needs.filter(asset => peer.lacks(asset) > 0)
    asset = @roster.first_unreachable(lacking) else continue
    @withdraw(id, :no_source(asset), edit out)
  }
}

// A machine may come back still working on a view that has since gone to another. Whichever of the
// two should finish first keeps it.
fn Dispatcher.withdraw_second_attempts(edit self, now: Duration, edit out: Outbox) {
  var leaders = Map<ViewId, MachineId>()
  for id in @plan.machine_ids() {
    if not @roster.peer(id).is_present { continue }
    view = @roster.peer(id).view() else continue
    rival = leaders.get(view) else {
      leaders[view] = id
      continue
    }

    is_ahead = @roster.free_in(id, now) < @roster.free_in(rival, now)
    (winner, loser) = if is_ahead { (id, rival) } else { (rival, id) }
    leaders[view] = winner
    @withdraw(loser, :overtaken_by(winner), edit out)
  }
}
