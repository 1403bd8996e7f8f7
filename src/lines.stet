// The estimates for one round of choosing. While a slow machine is idle, every queued view is
// weighed in every round, so whatever doesn't depend on the view is worked out only once.
part of dispatcher

// The views that wait for a busy machine, of those that have had their turn in this round. A free
// machine takes a ready view before one that would copy, so they go in batches. The first has the
// overdue views, and those that are then ready. Each other batch has one view that would copy, and
// those that its copy makes ready. `batches` says how long each should take, and `gains` says which
// one brings each file. The files of the machine's own view count as the first's.
type Line { batches: List<Estimate> = [0s], gains: Map<Asset, Size> }

// What one machine would have to copy of some files, and the last batch that brings any of the
// rest.
type Cost { bytes: Size = 0, copy_time: Estimate = 0s, batch: Size = 0 }

// The machines that won't have one file for their first batch, or none if it isn't within reach.
type Shortfall { costs: List<(MachineId, Cost)>? }

// A busy machine on which a view would copy nothing, and the batch that it would join.
type Home { machine: MachineId, batch: Size }

// For a view whose turn is still to come: its homes, and the bytes that each machine lacks of its
// files.
type Prospects { homes: List<Home>, lacking: List<Size> }

// What has been worked out since the last placement. `shortfalls` goes by a file's number, since
// it's read for every file of every view.
type Memo {
  shortfalls: List<Shortfall?> = [],
  prospects: Map<ViewId, Prospects> = Map(),
  free_in: Map<MachineId, Estimate> = Map(),
  guarded: Map<MachineId, Set<Asset>> = Map(),
}

// `unsorted` has the views that could use no idle machine, and haven't been put in a line yet. That
// takes time, so it's left until another view needs an estimate.
type Lines {
  by_machine: Map<MachineId, Line> = Map(),
  unsorted: List<ViewId> = [],
  memo: Memo = Memo {},
}

fn Lines.of(edit self, id: MachineId, job: Job) -> edit Line {
  @by_machine.get_or_insert_by(id, () => Line {
    gains: Map.of(job.needs, asset => (asset, Size(0))),
  })
}

// The batch that a view would join on this machine, which is a new one if it would copy.
fn Line.batch_for(self, cost: Cost, is_overdue: Bool) -> Size {
  if is_overdue { 0 } else if cost.bytes > 0 { @batches.size } else { cost.batch }
}

fn Dispatcher.join(self, view: View, id: MachineId, cost: Cost, now: Duration, edit lines: Lines) {
  edit line = lines.by_machine[id]
  batch = line.batch_for(cost, now >= view.deadline())
  line.batches.grow_to(batch + 1, 0s)
  line.batches[batch] += cost.copy_time + view.render_time
  if cost.bytes == 0 { return }

  peer = @roster.peer(id)
  for asset in view.needs {
    if line.gains.has(asset) or peer.will_keep(asset) { continue }
    line.gains[asset] = batch
    lines.memo.shortfalls[asset.number] = none

    // This copy may make other views ready there.
    bytes = peer.will_lack(asset)
    for user in @users[asset.number] {
      edit prospects = lines.memo.prospects.get(user) else continue
      prospects.lacking[Int(id)] -= bytes
      if prospects.lacking[Int(id)] == 0 and @fits[Int(user)][Int(id)] {
        prospects.homes.push(Home { machine: id, batch })
      }
    }
  }
}

fn Dispatcher.shortfall(self, asset: Asset, edit lines: Lines) -> Shortfall {
  if @roster.first_unreachable([asset]) is not none { return Shortfall { costs: none } }
  supplies = @roster.supplies([asset])
  var costs = List<(MachineId, Cost)>()
  for peer in @roster.peers {
    if not peer.is_present { continue }
    if peer.order.job is some(job) and lines.of(peer.id, job).gains.get(asset) is some(batch) {
      if batch > 0 { costs.push((peer.id, Cost { batch })) }
      continue
    }

    Offer { bytes, copy_time, .. } = peer.offer(supplies, 0s)
    if bytes > 0 { costs.push((peer.id, Cost { bytes, copy_time })) }
  }

  Shortfall { costs }
}

// What each machine would copy for this view, or none if one of its files isn't within reach.
fn Dispatcher.costs(self, view: View, edit lines: Lines) -> List<Cost>? {
  var totals = List.filled(@plan.machines.size, Cost {})
  lines.memo.shortfalls.grow_to(@plan.file_names.size, none)
  for asset in view.needs {
    if lines.memo.shortfalls[asset.number] is none {
      lines.memo.shortfalls[asset.number] = @shortfall(asset, edit lines)
    }

    for (machine, cost) in try lines.memo.shortfalls[asset.number]?.costs {
      edit total = totals[Int(machine)]
      total.bytes += cost.bytes
      total.copy_time += cost.copy_time
      total.batch = max(total.batch, cost.batch)
    }
  }

  totals
}

fn Cost.offer(self, machine: MachineId, free_in: Estimate) -> Offer {
  Offer { machine, free_in, bytes: @bytes, copy_time: @copy_time }
}

// Each unsorted view waits for the machine on which it would start soonest. It's counted there only
// if it's overdue or will be ready there, since a later view might otherwise choose before it.
// `next` is the view whose turn it is, and `later` has those that follow it.
fn Dispatcher.line_up(self, next: ViewId, later: [ViewId], now: Duration, edit lines: Lines) {
  if lines.unsorted.is_empty() { return }
  unsorted = replace(edit lines.unsorted, [])
  queue = unsorted + [next] + later
  for at, id in unsorted {
    view = @plan.view(id)
    costs = @costs(view, edit lines) else continue
    offers = @busy_offers(id, costs, queue[at + 1..], now, edit lines)
    soonest = offers.min_by(offer => offer.starts_in()) else continue
    if now >= view.deadline() or soonest.bytes == 0 {
      @join(view, soonest.machine, costs[Int(soonest.machine)], now, edit lines)
    }
  }
}

// The busy machines that are worth weighing for this view. `later` has the views whose turn is
// still to come, which go ahead of it only if they're in an earlier batch.
fn Dispatcher.busy_offers(
  self,
  id: ViewId,
  costs: [Cost],
  later: [ViewId],
  now: Duration,
  edit lines: Lines,
) -> List<Offer> {
  view = @plan.view(id)
  is_overdue = now >= view.deadline()
  var offers = List<Offer>(), batches = List<Size>()
  for at, peer in @roster.peers {
    job = peer.order.job else continue
    if not peer.is_present or not @fits[Int(id)][at] { continue }
    may_be_barred = costs[at].bytes > 0 and not is_overdue
    if may_be_barred
        and not @keeps_last_copies(peer.id, id, lines.guarded_copies(self, peer.id, now)) {
      continue
    }

    edit line = lines.of(peer.id, job)
    batch = line.batch_for(costs[at], is_overdue)
    queued = total_time(line.batches.first_items(batch + 1))
    offers.push(costs[at].offer(peer.id, @free_in(peer.id, now, edit lines) + queued))
    batches.push(batch)
  }

  // Counting the later views takes time, and can't change a best offer that none of them delays.
  best = offers.find_min_by(offer => offer.starts_in()) else return offers
  if is_overdue or (batches[best] == 0 and now + offers[best].free_in < view.deadline()) {
    return [offers[best]]
  }

  added = @spread(later, now, edit lines)
  for at, edit offer in offers {
    offer.free_in += total_time(added[Int(offer.machine)][..batches[at]])
  }

  offers
}

// Counts each of these views where it would start soonest without copying, if anywhere. Returns how
// long they would add to each batch of each machine.
fn Dispatcher.spread(
  self,
  views: [ViewId],
  now: Duration,
  edit lines: Lines,
) -> List<List<Estimate>> {
  var added = List<List<Estimate>>(), ends = List<List<Estimate>>()
  for peer in @roster.peers {
    var batches = List<Estimate>()
    if peer.is_present and peer.order.job is some(job) {
      batches = lines.of(peer.id, job).batches
      batches[0] += @free_in(peer.id, now, edit lines)
    }

    added.push(List.filled(batches.size, 0s))
    ends.push(batches)
  }

  for id in views {
    if not lines.memo.prospects.has(id) {
      lines.memo.prospects[id] = @prospects(id, edit lines) else continue
    }

    home = lines.memo.prospects[id].homes.min_by(home => {
      (total_time(ends[Int(home.machine)][..home.batch + 1]), Int(home.machine))
    }) else continue

    added[Int(home.machine)][home.batch] += @plan.view(id).render_time
    ends[Int(home.machine)][home.batch] += @plan.view(id).render_time
  }

  added
}

// Returns none if one of the view's files isn't within reach.
fn Dispatcher.prospects(self, id: ViewId, edit lines: Lines) -> Prospects? {
  costs = try @costs(@plan.view(id), edit lines)
  var homes = List<Home>()
  for at, peer in @roster.peers {
    if peer.is_busy() and costs[at].bytes == 0 and @fits[Int(id)][at] {
      homes.push(Home { machine: peer.id, batch: costs[at].batch })
    }
  }

  Prospects { homes, lacking: costs.map(cost => cost.bytes) }
}

fn total_time(times: [Estimate]) -> Estimate {
  var total = 0s
  for time in times { total += time }
  total
}

fn Dispatcher.free_in(self, id: MachineId, now: Duration, edit lines: Lines) -> Estimate {
  lines.memo.free_in.get_or_insert_by(id, () => @roster.free_in(id, now))
}

fn Lines.guarded_copies(
  edit self,
  dispatcher: Dispatcher,
  id: MachineId,
  now: Duration,
) -> edit Set<Asset> {
  @memo.guarded.get_or_insert_by(id, () => dispatcher.guarded_copies(id, now))
}
