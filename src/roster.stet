// What the dispatcher believes about each workstation, and the estimates that follow from it. The
// beliefs come from statuses, so they may be out of date.
import ./office { Asset, Machine, MachineId, Office, ViewId }
import ./placement { Estimate, Offer }
import ./protocol { Job, Order, Status, Transfer }
import ./units { BytesPerSecond }

// `status` is the newest one that has arrived, `order` is what the machine should be doing, and
// `cleanings` has the times of its cleanings, in order.
pub data Peer {
  id: MachineId,
  machine: Machine,
  is_present: Bool = true,
  heard_at: Duration = 0s,
  status: Status = Status { number: 0, sent_at: 0s, order_number: 0, work: :idle, copies: Map() },
  order: Order = Order {},
  // While it has views that it hasn't confirmed, these are the files that are sure to survive them
  // all. The rest count as lost until a status shows the newest order, and so what it really kept.
  survives_orders: Set<Asset>? = none,
  cleanings: List<Duration> = [],
  // What `is_cleaned_unheard` said as the latest review began. If it's true, all of the machine's
  // copies count as lost. Between reviews, neither a status nor a cleaning changes it.
  was_cleaned_unheard_at_review: Bool = false,
}

pub fn Peer.view(self) -> ViewId? { @order.job?.view }
pub fn Peer.is_idle(self) -> Bool { @is_present and @order.job is none }
pub fn Peer.is_busy(self) -> Bool { @is_present and @order.job is not none }

// Whether it's within reach and has a view that it hasn't been heard to be rendering.
pub fn Peer.is_preparing(self) -> Bool {
  @is_busy() and not (@status.work is :rendering(view, _) and view == @view())
}

pub spec fn Peer.is_known_to_have(self, asset: Asset) -> Bool {
  @machine.originals.has(asset) or @status.has_whole(asset)
}

// Whether it was heard to have the whole file, and no order or cleaning can have cleared it since.
spec fn Peer.still_has(self, asset: Asset) -> Bool {
  (@machine.originals.has(asset)
      or (@status.has_whole(asset) and not @was_cleaned_unheard_at_review))
    and if @survives_orders is some(survivors) { survivors.has(asset) }
}

pub spec fn Peer.is_sure_of(self, asset: Asset) -> Bool { @is_present and @still_has(asset) }

// The first cleaning that its newest status doesn't show. A status that's sent at the instant of a
// cleaning comes after it.
fn Peer.next_cleaning(self) -> Duration? {
  @cleanings.get(@cleanings.partition_point(at => at <= @status.sent_at))
}

// Whether a cleaning may have cleared copies that its newest status shows. Even a render's files
// aren't safe, since the machine may have lost that render meanwhile.
pub fn Peer.is_cleaned_unheard(self, now: Duration) -> Bool {
  not @status.copies.is_empty() and @next_cleaning() is some(at) and at <= now
}

// Whether the latest review doubted its copies for a cleaning, and a status has since settled that.
pub fn Peer.has_settled_doubt(self, now: Duration) -> Bool {
  @was_cleaned_unheard_at_review and not @is_cleaned_unheard(now)
}

// How many bytes of this file it doesn't have yet.
pub fn Peer.lacks(self, asset: Asset) -> Size {
  if @machine.originals.has(asset) { 0 } else { asset.size - (@status.copies.get(asset) else 0) }
}

pub fn Peer.can_serve(self, asset: Asset) -> Bool { @is_present and @lacks(asset) == 0 }

fn Peer.may_clear(self, asset: Asset, is_cleaned_unheard: Bool) -> Bool {
  (@survives_orders is some(survivors) and not survivors.has(asset))
    or (is_cleaned_unheard and not @machine.originals.has(asset))
}

pub fn Peer.will_lack(self, asset: Asset) -> Size {
  if @may_clear(asset, @was_cleaned_unheard_at_review) { asset.size } else { @lacks(asset) }
}

pub fn Peer.will_keep(self, asset: Asset) -> Bool {
  @would_keep(asset, @was_cleaned_unheard_at_review)
}

// Whether a review can count on it for the whole file, given what `is_cleaned_unheard` says then.
pub fn Peer.would_keep(self, asset: Asset, is_cleaned_unheard: Bool) -> Bool {
  @can_serve(asset) and not @may_clear(asset, is_cleaned_unheard)
}

// Notes which files will survive this job. A disk keeps the precious ones that fit, in their order.
pub fn Peer.expect_clearing(edit self, job: Job) {
  var kept = @machine.originals.union(Set.of(job.needs))
  var free = @machine.disk_size - office.total_size(kept.keys())
  for asset in job.precious {
    if kept.has(asset) { continue }
    if asset.size <= free {
      kept.add(asset)
      free -= asset.size
    } else if @survives_orders is not none or @next_cleaning() is not none {
      // An earlier job, or a cleaning that overtakes this one, may clear enough for this copy to
      // fit, in place of any later one.
      break
    }
  }

  @survives_orders = if @survives_orders is some(earlier) {
    earlier.intersection(kept)
  } else {
    kept
  }
}

// The machine that can send a file fastest, and the share of its link that one more copy would get.
pub data Supply { asset: Asset, source: MachineId, speed: BytesPerSecond }

// Its offer to copy what it lacks of these files, one after another, once it's free. That includes
// any that it may have cleared.
pub fn Peer.offer(self, supplies: [Supply], free_in: Estimate) -> Offer {
  claim result.machine == @id and result.free_in == free_in

  // It offers to start without copying only if it was heard to have each file whole, and is sure to
  // keep it.
  claim (result.copy_time == 0s) == every supply in supplies { @still_has(supply.asset) }

  var bytes = 0, copy_time = 0s
  for supply in supplies {
    lacking = @will_lack(supply.asset)
    bytes += lacking
    copy_time += units.transfer_time(lacking, min(supply.speed, @machine.link))
  }

  Offer { machine: @id, free_in, bytes, copy_time }
}

pub data Roster { peers: List<Peer> }

pub fn Roster.new(plan: Office) -> Roster {
  peers = plan.machine_ids().map(id => {
    own = plan.cleanings.filter(cleaning => cleaning.machine == id)
    Peer { id, machine: plan.machine(id), cleanings: own.map(cleaning => cleaning.at).sorted() }
  })

  Roster { peers }
}

// Each review begins with this.
pub fn Roster.note_cleanings(edit self, now: Duration) {
  claim every peer in @peers {
    peer.was_cleaned_unheard_at_review == peer.is_cleaned_unheard(now)
  }

  for edit peer in @peers {
    peer.was_cleaned_unheard_at_review = peer.is_cleaned_unheard(now)
  }
}

pub fn Roster.peer(self, id: MachineId) -> edit Peer { @peers[Int(id)] }

pub spec fn Roster.is_within_reach(self, asset: Asset) -> Bool {
  any peer in @peers { peer.is_present and peer.is_known_to_have(asset) }
}

pub spec fn Roster.is_kept_elsewhere(self, asset: Asset, holder: MachineId) -> Bool {
  any peer in @peers { peer.id != holder and peer.is_sure_of(asset) }
}

pub spec fn Roster.is_underway(self, view: ViewId) -> Bool {
  any peer in @peers {
    peer.is_present and peer.order.job is some(job) and job.view == view
  }
}

pub spec fn Roster.has_idle_room(self, needs: [Asset]) -> Bool {
  any peer in @peers {
    peer.is_present and peer.order.job is none and peer.machine.has_room_for(needs)
  }
}

pub spec fn Roster.idle_are(self, ids: [MachineId]) -> Bool {
  (every id in ids { 0 <= Int(id) < @peers.size }) and every at, peer in @peers {
    ids.has(MachineId(at)) == (peer.is_present and peer.order.job is none)
  }
}

// The first of these files that no machine within reach has whole.
pub fn Roster.first_unreachable(self, needs: [Asset]) -> Asset? {
  claim (result is none) == every asset in needs { @is_within_reach(asset) }
  claim if result is some(asset) { needs.has(asset) and not @is_within_reach(asset) }

  needs.first_where(asset => not @peers.any(peer => peer.can_serve(asset)))
}

// The best source for each of these files, which all have to be within reach. If `receiver` is
// copying something already, that doesn't count as competition.
pub fn Roster.supplies(self, needs: [Asset], receiver: MachineId? = none) -> List<Supply> {
  claim result.map(supply => supply.asset) == needs

  // Every estimate and transfer gets its source here. None rests on a copy that may be gone while
  // a sure one is within reach.
  claim every supply in result {
    (any peer in @peers { peer.id == supply.source and peer.is_sure_of(supply.asset) })
      or every peer in @peers { not peer.is_sure_of(supply.asset) }
  }

  var uploads = List.filled(@peers.size, 0)
  for peer in @peers {
    if peer.is_present and peer.id != receiver and peer.order.transfer is some(transfer) {
      uploads[Int(transfer.source)] += 1
    }
  }

  needs.map(asset => {
    is_kept = @peers.any(peer => peer.will_keep(asset))
    var best: Supply? = none
    for peer in @peers {
      invariant if is_kept and best is some(supply) {
        any source in @peers { source.id == supply.source and source.is_sure_of(asset) }
      }

      invariant if best is some(supply) { supply.asset == asset }

      speed = peer.machine.link.ceil_div(uploads[Int(peer.id)] + 1)
      if speed <= (best?.speed else 0) { continue }
      if peer.will_keep(asset) or (not is_kept and peer.can_serve(asset)) {
        best = Supply { asset, source: peer.id, speed }
      }
    }

    best else panic("the caller checked that the file is within reach")
  })
}

// The file that this machine should be copying now, if any, and from where.
pub fn Roster.next_transfer(self, id: MachineId) -> Transfer? {
  peer = @peer(id)
  job = try peer.order.job
  asset = try job.needs.first_where(needed => peer.lacks(needed) > 0)
  source = @supplies([asset], id)[0].source
  Transfer { asset, source, speed: min(peer.machine.link, @peer(source).machine.link) }
}

// How long this machine should take to finish its job, including any copying.
pub fn Roster.free_in(self, id: MachineId, now: Duration) -> Estimate {
  peer = @peer(id)
  job = peer.order.job else panic("only a busy machine is asked about")
  if peer.status.work is :rendering(view, started) and view == job.view {
    return max(started + job.render_time - now, 0s)
  }

  @copy_left(id, job) + job.render_time
}

fn Roster.copy_left(self, id: MachineId, job: Job) -> Estimate {
  peer = @peer(id)
  lacking = job.needs.filter(asset => peer.will_lack(asset) > 0)
  peer.offer(@supplies(lacking, id), 0s).copy_time
}

// Whether a machine within reach, other than `holder`, will keep this file.
fn Roster.has_other_keeper(self, asset: Asset, holder: MachineId) -> Bool {
  @peers.any(peer => peer.id != holder and peer.will_keep(asset))
}

// This machine's copies of wanted files that no other machine within reach will keep.
pub fn Roster.last_copies(self, id: MachineId, is_wanted: fn(Asset) -> Bool) -> List<Asset> {
  claim every asset: Asset {
    peer = @peers[Int(id)]
    if peer.is_present and peer.status.has_whole(asset) and is_wanted(asset) {
      result.has(asset) == not @is_kept_elsewhere(asset, id)
    }
  }

  holder = @peer(id)
  holder.status.copies.keys().filter(asset => {
    is_wanted(asset) and holder.can_serve(asset) and not @has_other_keeper(asset, id)
  })
}

// The copies that this busy machine should have once it's free, and that no other machine within
// reach will keep or should have fetched by then.
pub fn Roster.last_copies_once_free(self, id: MachineId, now: Duration) -> Set<Asset> {
  holder = @peer(id)
  job = holder.order.job else panic("only a busy machine is asked about")
  var held = Set.of(job.needs)
  held.extend(holder.status.copies.keys().filter(asset => holder.will_keep(asset)))
  held.retain(asset => {
    not holder.machine.originals.has(asset) and not @has_other_keeper(asset, id)
  })

  for peer in @peers {
    if peer.id != id
        and peer.is_present
        and peer.order.job is some(other)
        and other.needs.any(asset => held.has(asset))
        and @copy_left(peer.id, other) <= @free_in(id, now) {
      held = held.difference(Set.of(other.needs))
    }
  }

  held
}

// The copies that this machine should clear last: those of wanted files, with its last copies
// first.
pub fn Roster.precious(self, id: MachineId, is_wanted: fn(Asset) -> Bool) -> List<Asset> {
  last = @last_copies(id, is_wanted)
  last + @peer(id).status.copies.keys().filter(asset => is_wanted(asset) and not last.has(asset))
}
