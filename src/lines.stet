// The estimates for one round of choosing. While a slow machine is idle, every queued view is
// weighed in every round, so whatever doesn't depend on the view is worked out only once.
part of dispatcher

// The views that wait for a busy machine, of those that have had their turn in this round: how long
// they should take there, and the files that it will have gained by then, counting its own view's.
type Line { takes: Estimate = 0s, gains: Set<Asset> }

// What one machine would have to copy of some files.
type Cost { bytes: Size = 0, copy_time: Estimate = 0s }

// The machines that would have to copy one file, or none if the file isn't within reach.
type Shortfall { costs: List<(MachineId, Cost)>? }

// What has been worked out since the last placement, by a file's number or by machine.
type Memo {
  shortfalls: List<Shortfall?>,
  free_in: List<Estimate?>,
  guarded: Map<MachineId, Set<Asset>> = Map(),
}

fn Memo.new(plan: Office) -> Memo {
  Memo {
    shortfalls: List.filled(plan.file_names.size, none),
    free_in: List.filled(plan.machines.size, none),
  }
}

// `unsorted` has the views that could use no idle machine, and haven't been put in a line yet. That
// takes time, so it's left until another view needs an estimate.
type Lines { by_machine: Map<MachineId, Line> = Map(), unsorted: List<ViewId> = [], memo: Memo }

fn Lines.of(edit self, id: MachineId, job: Job) -> edit Line {
  @by_machine.get_or_insert_by(id, () => Line { gains: Set.of(job.needs) })
}

fn Lines.join(edit self, view: View, offer: Offer) {
  edit line = @by_machine[offer.machine]
  line.takes += offer.copy_time + view.render_time
  if offer.bytes == 0 { return }
  for asset in view.needs {
    if not line.gains.has(asset) {
      line.gains.add(asset)
      @memo.shortfalls[asset.number] = none
    }
  }
}

fn Dispatcher.shortfall(self, asset: Asset, edit lines: Lines) -> Shortfall {
  if @roster.first_unreachable([asset]) is not none { return Shortfall { costs: none } }
  supplies = @roster.supplies([asset])
  var costs = List<(MachineId, Cost)>()
  for peer in @roster.peers {
    if not peer.is_present { continue }
    if peer.order.job is some(job) and lines.of(peer.id, job).gains.has(asset) { continue }
    Offer { bytes, copy_time, .. } = peer.offer(supplies, 0s)
    if bytes > 0 { costs.push((peer.id, Cost { bytes, copy_time })) }
  }

  Shortfall { costs }
}

// What each machine would copy for this view, or none if one of its files isn't within reach.
fn Dispatcher.costs(self, view: View, edit lines: Lines) -> List<Cost>? {
  var totals = List.filled(@plan.machines.size, Cost {})
  for asset in view.needs {
    if lines.memo.shortfalls[asset.number] is none {
      lines.memo.shortfalls[asset.number] = @shortfall(asset, edit lines)
    }

    for (machine, cost) in try lines.memo.shortfalls[asset.number]?.costs {
      edit total = totals[Int(machine)]
      total.bytes += cost.bytes
      total.copy_time += cost.copy_time
    }
  }

  totals
}

fn Cost.offer(self, machine: MachineId, free_in: Estimate) -> Offer {
  Offer { machine, free_in, bytes: @bytes, copy_time: @copy_time }
}

// Each unsorted view waits for the machine on which it would start soonest. It's counted there only
// if it's overdue or will be ready there, since a later view might otherwise choose before it.
fn Dispatcher.line_up(self, now: Duration, edit lines: Lines) {
  for id in replace(edit lines.unsorted, []) {
    view = @plan.view(id)
    costs = @costs(view, edit lines) else continue
    soonest =
      @busy_offers(id, costs, now, edit lines).min_by(offer => offer.starts_in()) else continue
    if now >= view.deadline() or soonest.bytes == 0 { lines.join(view, soonest) }
  }
}

fn Dispatcher.busy_offers(
  self,
  id: ViewId,
  costs: [Cost],
  now: Duration,
  edit lines: Lines,
) -> List<Offer> {
  view = @plan.view(id)
  var offers = List<Offer>()
  for at, peer in @roster.peers {
    job = peer.order.job else continue
    if not peer.is_present or not @fits[Int(id)][at] { continue }
    may_clear = costs[at].bytes > 0 and now < view.deadline()
    if may_clear and not @spares_last_copies(peer.id, view, now, edit lines) { continue }
    free_in = lines.memo.free_in[at] else @roster.free_in(peer.id, now)
    lines.memo.free_in[at] = free_in
    offers.push(costs[at].offer(peer.id, free_in + lines.of(peer.id, job).takes))
  }

  offers
}

// Whether the rule on last copies lets the view take this machine, which can hold its files.
fn Dispatcher.spares_last_copies(
  self,
  id: MachineId,
  view: View,
  now: Duration,
  edit lines: Lines,
) -> Bool {
  guarded = lines.memo.guarded.get_or_insert_by(id, () => @guarded_copies(id, now))
  guarded.is_empty() or @plan.machine(id).can_hold_beside(view.needs, guarded)
}
