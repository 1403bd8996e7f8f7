// The rule on last copies. Clearing the last copy within reach of a file would strand the views
// that need it, so a view avoids a machine that would have to.
part of dispatcher

fn Dispatcher.is_wanted(self, asset: Asset) -> Bool { @demand[asset] > 0 }

// The last copies of wanted files that this machine has or, if it's busy, should have once it's
// free. By then, its own view wants none.
fn Dispatcher.guarded_copies(self, id: MachineId, now: Duration) -> Set<Asset> {
  job = @roster.peer(id).order.job
    else return Set.of(@roster.last_copies(id, asset => @is_wanted(asset)))
  own = Set.of(job.needs)
  var guarded = @roster.last_copies_once_free(id, now)
  guarded.retain(asset => @demand[asset] > if own.has(asset) { 1 } else { 0 })
  guarded
}

// Whether the machine can hold the view's files beside its `guarded_copies`.
fn Dispatcher.keeps_last_copies(self, id: MachineId, view: ViewId, guarded: Set<Asset>) -> Bool {
  @fits[Int(view)][Int(id)]
    and (guarded.is_empty() or @plan.machine(id).can_hold_beside(@plan.view(view).needs, guarded))
}

// Which of these idle machines a queued view may take. They can all hold its files. Only an overdue
// view with no other choice may clear a last copy.
fn Dispatcher.allowed_machines(
  self,
  id: ViewId,
  roomy: [MachineId],
  now: Duration,
  edit round: Round,
) -> List<MachineId> {
  claim every machine in result { roomy.has(machine) }
  claim if @limit_of(id) <= now and not roomy.is_empty() { not result.is_empty() }

  harmless = roomy.filter(machine => {
    @keeps_last_copies(machine, id, round.guarded_copies(self, machine, now))
  })

  if harmless.is_empty() and now >= @plan.view(id).deadline() { roomy } else { harmless }
}

// Whether the machine has the last copy of one of this view's files.
fn Dispatcher.has_last_copy_for(self, id: MachineId, view: View) -> Bool {
  not @roster.last_copies(id, asset => view.needs.has(asset)).is_empty()
}
