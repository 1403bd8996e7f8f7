// Checks a run against the rules in NOTES.md. The auditor keeps its own picture of every machine,
// from the events alone, and calls none of the nodes' code. It's also told what the dispatcher has
// heard, since that's all that the dispatcher can act on.
import ./events { Event }
import ./office { Asset, MachineId, Office, ViewId }

// `held` is how many bytes of each file are on the disk, and `job` is the view that it was given.
// `guarded` has the files that it was then known to have, and so mustn't clear the last copy of.
type Seen {
  held: Map<Asset, Int>,
  job: ViewId? = none,
  running: (ViewId, Duration)? = none,
  copied: Int = 0,
  is_off: Bool = false,
  is_silent: Bool = false,
  guarded: Set<Asset> = Set(),
}

// For each machine, the whole files that the dispatcher has heard that it has. One that's silent
// has none.
pub type Known = List<Set<Asset>>

pub type Auditor {
  plan: Office,
  machines: List<Seen>,
  drawn: List<(ViewId, MachineId, Duration, Duration)> = [],
  finished: Set<ViewId> = Set(),
}

pub fn Auditor.new(plan: Office) -> Auditor {
  machines = plan.machines.map(machine => Seen {
    held: Map.of(machine.originals.keys(), asset => (asset, Int(asset.size))),
  })

  Auditor { plan, machines }
}

fn Auditor.has(self, machine: Int, asset: Asset) -> Bool {
  @machines[machine].held.get(asset) == asset.size
}

fn Auditor.fits(self, machine: Int, view: ViewId) -> Bool {
  files = Set.of(@plan.machines[machine].originals.keys() + @plan.views[Int(view)].needs)
  files.keys().sum(asset => Int(asset.size)) <= @plan.machines[machine].disk_size
}

// Whether these machines have the view's files between them.
fn Auditor.can_supply(self, machines: [Int], view: ViewId) -> Bool {
  @plan.views[Int(view)].needs.all(asset => machines.any(machine => @has(machine, asset)))
}

// Whether an unfinished view needs this file, and only this machine has it, of those within reach.
fn Auditor.is_last_wanted_copy(self, machine: Int, asset: Asset) -> Bool {
  holders =
    @plan.machine_ids().filter(id => @has(Int(id), asset) and not @machines[Int(id)].is_silent)
  holders == [MachineId(machine)]
    and @plan.view_ids().any(id => not @finished.has(id) and @plan.views[Int(id)].needs.has(asset))
}

// An overdue view may clear any copy, and a machine that falls silent takes its own out of reach.
// Either can remove a copy that the views already placed were relying on.
fn Auditor.excuse_stranding(edit self) {
  for edit seen in @machines { seen.guarded.clear() }
}

pub fn Auditor.observe(edit self, now: Duration, event: Event, read_known: fn() -> Known) {
  match event {
    :started(id, view) => {
      expect @plan.views[Int(view)].needs.all(asset => @has(Int(id), asset))
      expect now >= @plan.views[Int(view)].submitted
      expect @machines[Int(id)].running is none and not @machines[Int(id)].is_off
      @machines[Int(id)].running = (view, now)
    }
    :cleared(id, asset) => {
      expect not @plan.machines[Int(id)].originals.has(asset)
      if @machines[Int(id)].running is some((view, _)) {
        expect not @plan.views[Int(view)].needs.has(asset)
      }

      expect not (@machines[Int(id)].guarded.has(asset) and @is_last_wanted_copy(Int(id), asset))
      _ = @machines[Int(id)].held.swap_remove(asset)
    }
    :received(id, receipt) => {
      expect @plan.views[Int(receipt.view)].needs.has(receipt.asset)
      machine = @plan.machines[Int(id)]
      edit seen = @machines[Int(id)]
      seen.held.get_or_insert(receipt.asset, 0) += receipt.bytes
      seen.copied += receipt.bytes
      expect seen.held[receipt.asset] <= receipt.asset.size
      expect seen.held.values().sum() <= machine.disk_size
      expect seen.copied * 1000 <= machine.link * now.ms()
    }
    :drawn(id, view) => {
      some((running, started)) = @machines[Int(id)].running.take() else panic("nothing was running")
      expect running == view and now - started == @plan.views[Int(view)].render_time
      expect not @machines[Int(id)].is_off
      @drawn.push((view, id, started, now))
    }
    :dropped(id, _) => @machines[Int(id)].running = none
    :placed(view, offer, _) => {
      known = read_known()
      @check_copying(now, view, offer.machine, known)
      @check_turn(now, view, offer.machine, known)
      expect @fits(Int(offer.machine), view) and not @finished.has(view)
      expect @machines.all(seen => seen.is_silent or seen.job != view)
      expect @machines[Int(offer.machine)].job is none
        and not @machines[Int(offer.machine)].is_silent
      @machines[Int(offer.machine)].job = view
      @machines[Int(offer.machine)].guarded = known[Int(offer.machine)]
      if @deadline(view) <= now { @excuse_stranding() }
    }
    :withdrawn(_, id, why) => if why is not :silence { @machines[Int(id)].job = none }
    :finished(view, render) => {
      expect @drawn.has((view, render.machine, render.started, render.finished))
      expect not @finished.has(view)
      @finished.add(view)
      for edit seen in @machines {
        if seen.job == view { seen.job = none }
      }
    }
    :went_silent(id) => {
      @machines[Int(id)].is_silent = true
      @excuse_stranding()
    }
    :came_back(id) => @machines[Int(id)].is_silent = false
    :outage_began(outage) => if outage.kind is :switched_off {
      @machines[Int(outage.machine)].is_off = true
    }
    :outage_ended(outage) => if outage.kind is :switched_off {
      @machines[Int(outage.machine)].is_off = false
    }
    :waits(_, _, _) | :blocked(_, _) | :held_back(_, _) | :arranged(_, _) => {}
  }
}

// The views that are submitted and unfinished, and that no machine within reach has been given.
fn Auditor.queued(self, now: Duration) -> List<ViewId> {
  @plan.view_ids().filter(id => {
    @plan.views[Int(id)].submitted <= now
      and not @finished.has(id)
      and not @machines.any(seen => seen.job == id and not seen.is_silent)
  })
}

// The idle machines that are known to have all of the view's files.
fn Auditor.homes(self, view: ViewId, known: Known) -> List<MachineId> {
  @plan.machine_ids().filter(id => {
    seen = @machines[Int(id)]
    seen.job is none
      and not seen.is_silent
      and @plan.views[Int(view)].needs.all(asset => known[Int(id)].has(asset))
  })
}

fn Auditor.deadline(self, view: ViewId) -> Duration {
  @plan.views[Int(view)].submitted + @plan.views[Int(view)].waiting_limit
}

// A view copies onto a machine that a queued view is ready to use only if it's overdue, and its
// limit passed before the other's.
fn Auditor.check_copying(self, now: Duration, view: ViewId, machine: MachineId, known: Known) {
  if @homes(view, known).has(machine) { return }
  for other in @queued(now) {
    if @homes(other, known).has(machine) {
      expect @deadline(view) <= now and @deadline(view) < @deadline(other)
    }
  }
}

// The view's place in the order of choosing, given the machines that are idle at this point.
fn Auditor.turn(
  self,
  now: Duration,
  view: ViewId,
  known: Known,
) -> (Int, Duration, Int, Duration, Int) {
  submitted = @plan.views[Int(view)].submitted
  is_ready = not @homes(view, known).is_empty()
  if @deadline(view) <= now {
    (1, @deadline(view), if is_ready { 0 } else { 1 }, submitted, Int(view))
  } else {
    (if is_ready { 2 } else { 3 }, 0s, 0, submitted, Int(view))
  }
}

// A view that's ready takes the first machine that has its files. No view passes one whose turn is
// earlier, unless that one may stay queued: it isn't ready, and it's within its limit, lacks a
// source or fits no idle machine.
fn Auditor.check_turn(self, now: Duration, view: ViewId, machine: MachineId, known: Known) {
  if @homes(view, known).first() is some(home) { expect machine == home }
  for other in @queued(now) {
    if @turn(now, other, known) >= @turn(now, view, known) { continue }
    expect @homes(other, known).is_empty()
    is_reachable = @plan.views[Int(other)].needs.all(asset => known.any(files => files.has(asset)))
    if @deadline(other) <= now and is_reachable { expect not @fits(Int(machine), other) }
  }
}

// No view is past its limit while an idle machine could take it. The dispatcher can only act on
// what it has heard, so `is_reachable` says which files it knows a source for.
pub fn Auditor.check_limits(self, now: Duration, is_reachable: fn(Asset) -> Bool) {
  for id in @queued(now) {
    if now <= @deadline(id) { continue }
    for machine, seen in @machines {
      if seen.job is none and not seen.is_silent and @fits(machine, id) {
        expect not @plan.views[Int(id)].needs.all(asset => is_reachable(asset))
      }
    }
  }
}

// A view is unfinished only if the machines that are left have no room for it, or lack a file.
pub fn Auditor.check_ending(self) {
  left = List
    .filled_by(@machines.size, at => at)
    .filter(
      at => not @plan.outages.any(outage => Int(outage.machine) == at and outage.until is none)
    )
  for at in 0..@plan.views.size {
    id = ViewId(at)
    if left.any(machine => @fits(machine, id)) and @can_supply(left, id) {
      expect @finished.has(id)
    }
  }
}
