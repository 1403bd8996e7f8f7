// What the dispatcher learns from a workstation's status.
part of dispatcher

pub fn Dispatcher.receive(
  edit self,
  now: Duration,
  from: MachineId,
  status: Status,
  edit out: Outbox,
) {
  claim if (old out).is_faithful(@plan.views) { out.is_faithful(@plan.views) }
  claim if (old self).is_punctual() { @is_punctual() }

  // A view leaves the lists only when a machine says that it has finished it.
  claim every id: ViewId {
    if (old self).is_unfinished(id) and not @is_unfinished(id) {
      status.work is :finished(view, _) and view == id
    }
  }

  edit peer = @roster.peer(from)
  if status.number <= peer.status.number { return }
  was_silent = not peer.is_present
  is_news = was_silent or status.differs_from(peer.status)
  if was_silent { out.record(:came_back(from)) }
  peer.is_present = true
  peer.heard_at = now
  peer.status = status
  order_number = peer.order.number
  if status.order_number == order_number { peer.survives_orders = none }

  // If the last review doubted its copies for a cleaning, even that it still has them is news.
  if is_news or peer.has_settled_doubt(now) {
    if status.work is :finished(view, started) { @finish(view, from, started, edit out) }
    if status.work is :idle and status.order_number == order_number {
      @withdraw(from, :restart, edit out)
    } else if was_silent and status.work.view() != @roster.peer(from).view() {
      @withdraw(from, :came_back_without, edit out)
    }

    @review(now, edit out)
  }

  // The order may have been lost, so it's repeated until a status shows that it arrived.
  if status.order_number < order_number and @roster.peer(from).order.number == order_number {
    @send_order(from, edit out)
  }
}

// The first report of a finished view counts, and frees every machine that was working on it.
fn Dispatcher.finish(
  edit self,
  id: ViewId,
  machine: MachineId,
  started: Duration,
  edit out: Outbox,
) {
  claim every other: ViewId {
    if other != id { @is_unfinished(other) == (old self).is_unfinished(other) }
  }

  _ = @open.remove(@open.find(id) else return)
  view = @plan.view(id)
  out.record(:finished(id, Render { machine, started, finished: started + view.render_time }))
  for asset in view.needs { @demand[asset] -= 1 }
  for other in @plan.machine_ids() {
    if @roster.peer(other).view() == id { @set_job(other, none) }
  }
}
