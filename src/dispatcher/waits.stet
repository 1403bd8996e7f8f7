// How long a view would wait for each busy machine. Three rules say which views go ahead of it:
//
// 1. Overdue views go first, and then those that would copy nothing (waitlist.stet).
// 2. A view that has had its turn counts on the machine that it waits for (`enlist`).
// 3. A view whose turn is still to come counts where it would start soonest without copying
//    (`count_later_views`).
//
// A call such as `round.homes(self, …)` gives the same answer as the dispatcher's or the roster's
// function of that name. cache.stet only saves working it out again.
part of dispatcher

// What one round of choosing knows of the views that have had their turn and are still queued.
// `deferred` has those that could use no idle machine, and aren't on a waitlist yet. Finding one
// takes time, so it's left until another view needs an estimate.
type Round {
  waitlists: Map<MachineId, Waitlist> = Map(),
  deferred: List<ViewId> = [],
  cache: Cache = Cache {},
}

fn Round.waitlist(edit self, peer: Peer) -> edit Waitlist {
  @waitlists.get_or_insert_by(peer.id, () => {
    job = peer.order.job else panic("only a busy machine has a waitlist")
    Waitlist(job.needs)
  })
}

// The busy machines that are worth weighing for this view. `later` has the views whose turn is
// still to come, which go ahead of it only if they're in an earlier batch.
fn Dispatcher.busy_offers(
  self,
  id: ViewId,
  prospects: [Prospect],
  later: [ViewId],
  now: Duration,
  edit round: Round,
) -> List<Offer> {
  view = @plan.view(id)
  is_overdue = now >= view.deadline()
  var offers = List<Offer>(), batches = List<Size>()
  for at, peer in @roster.peers {
    if not peer.is_busy() or not @fits[Int(id)][at] { continue }
    prospect = prospects[at]
    is_kept_off = prospect.offer.bytes > 0
      and not is_overdue
      and not @keeps_last_copies(peer.id, id, round.guarded_copies(self, peer.id, now))
    if is_kept_off { continue }

    free_in = round.free_in(self, peer.id, now)
    edit waitlist = round.waitlist(peer)
    batch = waitlist.batch_for(prospect, is_overdue)
    ahead = total_time(waitlist.batches.first_items(batch + 1))
    offers.push(Offer { ..prospect.offer, free_in: free_in + ahead })
    batches.push(batch)
  }

  // Counting the later views takes time, and can't change a best offer that none of them delays.
  best = offers.find_min_by(offer => offer.starts_in()) else return offers
  if is_overdue or (batches[best] == 0 and now + offers[best].free_in < view.deadline()) {
    return [offers[best]]
  }

  added = @count_later_views(later, now, edit round)
  for at, edit offer in offers {
    offer.free_in += total_time(added[Int(offer.machine)][..batches[at]])
  }

  offers
}

// Puts a view that has had its turn on the waitlist of the prospect's machine.
fn Dispatcher.enlist(self, view: View, prospect: Prospect, now: Duration, edit round: Round) {
  peer = @roster.peer(prospect.offer.machine)
  edit waitlist = round.waitlist(peer)
  batch = waitlist.batch_for(prospect, now >= view.deadline())
  var gains = List<Asset>()
  if prospect.offer.bytes > 0 {
    gains = view.needs.filter(asset => {
      waitlist.batch_that_brings(asset) is none and not peer.will_keep(asset)
    })
  }

  waitlist.add(batch, prospect.offer.copy_time + view.render_time, gains)
  round.cache.note_gains(self, peer, gains, batch)
}

// Each deferred view waits for the machine on which it would start soonest. It's counted there only
// if it's overdue or will be ready there, since a later view might otherwise choose before it.
// `next` is the view whose turn it is, and `later` has those that follow it.
fn Dispatcher.enlist_deferred(
  self,
  next: ViewId,
  later: [ViewId],
  now: Duration,
  edit round: Round,
) {
  if round.deferred.is_empty() { return }
  deferred = replace(edit round.deferred, [])
  queue = deferred + [next] + later
  for at, id in deferred {
    view = @plan.view(id)
    prospects = @prospects(view, edit round) else continue
    offers = @busy_offers(id, prospects, queue[at + 1..], now, edit round)
    soonest = offers.min_by(offer => offer.starts_in()) else continue
    if now >= view.deadline() or soonest.bytes == 0 {
      @enlist(view, prospects[Int(soonest.machine)], now, edit round)
    }
  }
}

// Counts each of these views on the one of its homes where it would start soonest, if it has any.
// Returns how long they would add to each batch of each machine.
fn Dispatcher.count_later_views(
  self,
  views: [ViewId],
  now: Duration,
  edit round: Round,
) -> List<List<Estimate>> {
  var added = List<List<Estimate>>(), totals = List<List<Estimate>>()
  for peer in @roster.peers {
    var batches = List<Estimate>()
    if peer.is_busy() {
      batches = round.waitlist(peer).batches
      batches[0] += round.free_in(self, peer.id, now)
    }

    added.push(List.filled(batches.size, 0s))
    totals.push(batches)
  }

  for id in views {
    soonest = round.homes(self, id).min_by(home => {
      at = Int(home.offer.machine)
      (total_time(totals[at][..home.after_batch + 1]), at)
    }) else continue

    at = Int(soonest.offer.machine)
    added[at][soonest.after_batch] += @plan.view(id).render_time
    totals[at][soonest.after_batch] += @plan.view(id).render_time
  }

  added
}

// A view's homes are the busy machines on which it would copy nothing.
fn Dispatcher.homes(self, id: ViewId, prospects: [Prospect]) -> List<Prospect> {
  prospects.filter(prospect => {
    Offer { machine, bytes, .. } = prospect.offer
    bytes == 0 and @roster.peer(machine).is_busy() and @fits[Int(id)][Int(machine)]
  })
}

spec fn are_by_machine(prospects: [Prospect]) -> Bool {
  every at, prospect in prospects { Int(prospect.offer.machine) == at }
}

// The view's prospect on each machine, or none if one of its files isn't within reach.
fn Dispatcher.prospects(self, view: View, edit round: Round) -> List<Prospect>? {
  claim if result is some(prospects) { are_by_machine(prospects) }

  var totals = @roster.peers.map(peer => nothing_to_copy(peer.id, 0))
  for asset in view.needs {
    :on(parts) = round.shortfall(self, asset) else return none
    for part in parts {
      edit total = totals[Int(part.offer.machine)]
      if part.offer.bytes > 0 {
        total.offer.bytes += part.offer.bytes
        total.offer.copy_time += part.offer.copy_time
      } else if part.after_batch > total.after_batch {
        total.after_batch = part.after_batch
      }
    }
  }

  totals
}

// One file's part of the prospect on each machine that won't have it for its first batch. Either
// the view would copy it there, or a later batch brings it.
type Shortfall = on(List<Prospect>) | out_of_reach

fn Dispatcher.shortfall(self, asset: Asset, edit round: Round) -> Shortfall {
  if @roster.first_unreachable([asset]) is not none { return :out_of_reach }
  supplies = @roster.supplies([asset])
  var parts = List<Prospect>()
  for peer in @roster.peers {
    if not peer.is_present { continue }
    if peer.is_busy() and round.waitlist(peer).batch_that_brings(asset) is some(batch) {
      if batch > 0 { parts.push(nothing_to_copy(peer.id, batch)) }
      continue
    }

    offer = peer.offer(supplies, 0s)
    if offer.bytes > 0 { parts.push(Prospect { offer }) }
  }

  :on(parts)
}

fn nothing_to_copy(machine: MachineId, after_batch: Size) -> Prospect {
  Prospect { offer: Offer { machine, free_in: 0s, bytes: 0, copy_time: 0s }, after_batch }
}

fn total_time(times: [Estimate]) -> Estimate {
  var total = 0s
  for time in times { total += time }
  total
}
