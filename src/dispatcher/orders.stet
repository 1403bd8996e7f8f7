// What each workstation is told to do. A review may change an order several times, and sends it
// once, at the end.
part of dispatcher

fn Dispatcher.assign(edit self, id: ViewId, machine: MachineId, edit out: Outbox) {
  claim @roster.peers[Int(machine)].order.job is some(job) and job.view == id
  claim every at, peer in (old self).roster.peers {
    later = @roster.peers[at]
    later.is_present == peer.is_present
      and identical(later.status, peer.status)
      and (at == Int(machine) or later.order.job == peer.order.job)
  }

  view = @plan.view(id)
  precious = @roster.precious(machine, asset => @is_wanted(asset))
  job = Job { view: id, needs: view.needs, render_time: view.render_time, precious }
  @holdups.forget_view(id)
  @roster.peer(machine).expect_clearing(job)
  @set_job(machine, job)
  @arrange_transfer(machine, edit out)
}

// Takes away the machine's view, if it has one.
fn Dispatcher.withdraw(edit self, id: MachineId, why: Withdrawal, edit out: Outbox) {
  view = @roster.peer(id).view() else return
  out.record(:withdrawn(view, id, why))
  @set_job(id, none)
}

fn Dispatcher.set_job(edit self, id: MachineId, take job: Job?) {
  proved require if job is some(given) { given.is_faithful(@plan.views) }

  edit order = @roster.peer(id).order
  order.job = job
  order.transfer = none
  @changed_orders.add(id)
}

fn Dispatcher.arrange_transfer(edit self, id: MachineId, edit out: Outbox) {
  if not @roster.peer(id).is_busy() { return }
  transfer = @roster.next_transfer(id)
  if transfer == @roster.peer(id).order.transfer { return }
  @roster.peer(id).order.transfer = transfer

  // A workstation stops by itself when a file is whole, so only a new transfer needs an order.
  if transfer is some(next) {
    out.record(:arranged(id, next))
    @changed_orders.add(id)
  }
}

fn Dispatcher.send_changed_orders(edit self, edit out: Outbox) {
  claim if (old out).is_faithful(@plan.views) { out.is_faithful(@plan.views) }

  for id in replace(edit @changed_orders, Set()) {
    @roster.peer(id).order.number += 1
    @send_order(id, edit out)
  }
}

fn Dispatcher.send_order(self, to: MachineId, edit out: Outbox) {
  out.send(:dispatcher, :station(to), :order(@roster.peer(to).order))
}
