// The auditor's own record of all that the dispatcher can know: the statuses that the network has
// delivered to it, the times of cleanings, and the decisions that it has announced. It calls none
// of the dispatcher's code.
import ./events { Event }
import ./office { Asset, MachineId, Office, ViewId }
import ./protocol { Order, Status, Transfer }

// `status` is the newest one that has arrived, `job` is the view that the machine was given, and
// `transfer` is what it was last told to copy for that view. `is_taken_off` says that the report
// has taken that view off it for silence, and that it hasn't said since that it's working on it.
// Its disk `is_in_doubt` from when it's given a view until it confirms its newest order, and
// `clearing` has the files that it may clear meanwhile. `cleaned_after` is the number of the last
// status that it sent before its latest cleaning. It `was_doubted` if the dispatcher has looked
// over its queue since then, without counting on its copies.
pub data Heard {
  status: Status = Status { number: 0, sent_at: 0s, order_number: 0, work: :idle, copies: Map() },
  heard_at: Duration = 0s,
  is_silent: Bool = false,
  job: ViewId? = none,
  is_taken_off: Bool = false,
  transfer: Transfer? = none,
  order_number: Int = 0,
  is_in_doubt: Bool = false,
  clearing: Set<Asset> = Set(),
  cleaned_after: Int = -1,
  was_doubted: Bool = false,
}

fn Heard.may_be_cleaned(self) -> Bool { @status.number <= @cleaned_after }

// `departures` has each move's view, and the machine that it left.
pub data Hearsay {
  plan: Office,
  machines: List<Heard>,
  finished: Set<ViewId> = Set(),
  departures: List<(ViewId, MachineId)> = [],
}

pub fn Hearsay.new(plan: Office) -> Hearsay {
  Hearsay { plan, machines: plan.machines.map(_ => Heard {}) }
}

// Whether this status tells of more than a copy's progress.
pub fn Hearsay.is_news(self, from: MachineId, status: Status) -> Bool {
  heard = @machines[Int(from)]
  status.number > heard.status.number
    and (heard.is_silent
      or (heard.was_doubted and status.number > heard.cleaned_after)
      or status.order_number != heard.status.order_number
      or status.work != heard.status.work
      or status.copies.any((asset, bytes) => bytes == asset.size and not @has(from, asset))
      or heard.status.copies.any((asset, bytes) => (status.copies.get(asset) else -1) < bytes))
}

pub fn Hearsay.hear(edit self, now: Duration, from: MachineId, status: Status) {
  edit heard = @machines[Int(from)]
  if status.number <= heard.status.number { return }
  heard.status = status
  heard.heard_at = now
  if not heard.may_be_cleaned() { heard.was_doubted = false }
  if status.work is :copying(view) | :rendering(view, _) and view == heard.job {
    heard.is_taken_off = false
  }

  if status.order_number == heard.order_number {
    heard.is_in_doubt = false
    heard.clearing.clear()
  }
}

pub fn Hearsay.note_order(edit self, to: MachineId, order: Order) {
  edit heard = @machines[Int(to)]
  expect order.number >= heard.order_number and order.job?.view == heard.job
  heard.order_number = order.number
}

// The dispatcher can't tell whether the machine missed this cleaning, or what it was rendering.
pub fn Hearsay.note_cleaning(edit self, id: MachineId, last_status_sent: Int) {
  @machines[Int(id)].cleaned_after = last_status_sent
}

pub fn Hearsay.note_review(edit self) {
  for edit heard in @machines {
    heard.was_doubted = heard.may_be_cleaned() and not heard.status.copies.is_empty()
  }
}

// When the machine is to be taken for gone, unless it's heard from first.
fn Hearsay.given_up_at(self, id: MachineId) -> Duration {
  @machines[Int(id)].heard_at + 20s + @plan.conditions.max_delay
}

pub fn Hearsay.observe(edit self, now: Duration, event: Event) {
  match event {
    :placed(view, offer, _) => @give(now, offer.machine, view)
    :moved(move) => {
      @departures.push((move.view, move.from.machine))
      @machines[Int(move.from.machine)].job = none
      @give(now, move.to.machine, move.view)
    }
    :arranged(id, transfer) => @machines[Int(id)].transfer = transfer
    :withdrawn(_, id, :silence) => @machines[Int(id)].is_taken_off = true
    :withdrawn(_, id, _) => @machines[Int(id)].job = none
    :finished(view, _) => {
      @finished.add(view)
      for edit heard in @machines {
        if heard.job == view { heard.job = none }
      }
    }
    :went_silent(id) => {
      expect not @machines[Int(id)].is_silent and now == @given_up_at(id)
      @machines[Int(id)].is_silent = true
    }
    :came_back(id) => {
      expect @machines[Int(id)].is_silent and now == @machines[Int(id)].heard_at
      @machines[Int(id)].is_silent = false
    }
    else => {}
  }
}

fn Hearsay.give(edit self, now: Duration, id: MachineId, view: ViewId) {
  doomed = @to_clear(now, id, view)
  edit heard = @machines[Int(id)]
  heard.job = view
  heard.is_taken_off = false
  heard.transfer = none
  heard.is_in_doubt = true
  heard.clearing.extend(doomed)
}

// The dispatcher can neither ignore a machine that it hears from, nor count on one that it doesn't.
pub fn Hearsay.check_silence(self, now: Duration) {
  for at, heard in @machines {
    given_up_at = @given_up_at(MachineId(at))
    expect if heard.is_silent { now >= given_up_at } else { now <= given_up_at }
  }
}

// A machine within reach has a view only if the report has placed it there and not taken it off, or
// if the machine itself said that it had carried on.
pub fn Hearsay.check_jobs(self) {
  for heard in @machines {
    if heard.is_taken_off and not heard.is_silent { expect heard.job is none }
  }
}

pub fn Hearsay.is_idle(self, id: MachineId) -> Bool {
  @machines[Int(id)].job is none and not @machines[Int(id)].is_silent
}

// Whether the machine is within reach, and is known to have all of this file.
pub fn Hearsay.has(self, id: MachineId, asset: Asset) -> Bool {
  heard = @machines[Int(id)]
  not heard.is_silent
    and (@plan.machines[Int(id)].originals.has(asset)
      or heard.status.copies.get(asset) == asset.size)
}

// Whether an order or a cleaning may have cleared this file since the machine's newest status.
pub fn Hearsay.may_lose(self, id: MachineId, asset: Asset) -> Bool {
  heard = @machines[Int(id)]
  heard.clearing.has(asset)
    or (heard.may_be_cleaned() and not @plan.machines[Int(id)].originals.has(asset))
}

pub fn Hearsay.keeps(self, id: MachineId, asset: Asset) -> Bool {
  @has(id, asset) and not @may_lose(id, asset)
}

pub fn Hearsay.is_wanted(self, asset: Asset) -> Bool {
  @plan.view_ids().any(view => not @finished.has(view) and @needs(view).has(asset))
}

// The machine's whole copies of wanted files that no other machine within reach is to keep.
pub fn Hearsay.last_copies(self, id: MachineId) -> List<Asset> {
  @machines[Int(id)].status.copies.keys().filter(asset => {
    @has(id, asset)
      and @is_wanted(asset)
      and @plan.machine_ids().all(other => other == id or not @keeps(other, asset))
  })
}

// The files that the machine isn't sure to keep beside this view's. Last copies have the first call
// on what room there is. If its disk is in doubt already, or a cleaning may come before the order,
// so is every copy after one that won't fit.
fn Hearsay.to_clear(self, now: Duration, id: MachineId, view: ViewId) -> List<Asset> {
  heard = @machines[Int(id)]
  is_unsettled = heard.is_in_doubt
    or heard.may_be_cleaned()
    or @plan.cleanings.any(cleaning => cleaning.machine == id and cleaning.at > now)
  var kept = @needs(view) + @plan.machines[Int(id)].originals.keys()
  for asset in @last_copies(id) + heard.status.copies.keys() {
    if not @is_wanted(asset) { continue }
    if @has_room(id, kept + [asset]) { kept.push(asset) } else if is_unsettled { break }
  }

  @plan.views.flat_map(other => other.needs).filter(asset => not kept.has(asset))
}

pub fn Hearsay.is_reachable(self, asset: Asset) -> Bool {
  @plan.machine_ids().any(id => @has(id, asset))
}

// The machines that are sure to keep this file or, failing those, any that may still have it.
pub fn Hearsay.sources(self, asset: Asset) -> List<MachineId> {
  sure = @plan.machine_ids().filter(id => @keeps(id, asset))
  if sure.is_empty() { @plan.machine_ids().filter(id => @has(id, asset)) } else { sure }
}

// The machine that this one is copying from, if any.
pub fn Hearsay.source(self, id: MachineId) -> MachineId? {
  heard = @machines[Int(id)]
  transfer = try heard.transfer
  if heard.is_silent or heard.job is none or @has(id, transfer.asset) { return none }
  transfer.source
}

pub fn Hearsay.needs(self, view: ViewId) -> List<Asset> { @plan.views[Int(view)].needs }

pub fn Hearsay.has_room(self, id: MachineId, files: [Asset]) -> Bool {
  machine = @plan.machines[Int(id)]
  machine.originals.union(Set.of(files)).keys().sum(asset => Int(asset.size)) <= machine.disk_size
}

pub fn Hearsay.fits(self, id: MachineId, view: ViewId) -> Bool { @has_room(id, @needs(view)) }

pub fn Hearsay.idle_with_room(self, view: ViewId) -> List<MachineId> {
  @plan.machine_ids().filter(id => @is_idle(id) and @fits(id, view))
}

pub fn Hearsay.deadline(self, view: ViewId) -> Duration {
  @plan.views[Int(view)].submitted + @plan.views[Int(view)].waiting_limit
}

// The views that are submitted and unfinished, and that no machine within reach has been given.
pub fn Hearsay.queued(self, now: Duration) -> List<ViewId> {
  @plan.view_ids().filter(id => {
    @plan.views[Int(id)].submitted <= now
      and not @finished.has(id)
      and not @machines.any(heard => heard.job == id and not heard.is_silent)
  })
}

// The idle machines that are known to have all of the view's files.
pub fn Hearsay.homes(self, view: ViewId) -> List<MachineId> {
  @plan.machine_ids().filter(id => {
    @is_idle(id) and @needs(view).all(asset => @keeps(id, asset))
  })
}

// The view's place in the order of choosing, given the machines that are idle at this point.
pub fn Hearsay.turn(self, now: Duration, view: ViewId) -> (Int, Duration, Int, Duration, Int) {
  submitted = @plan.views[Int(view)].submitted
  is_ready = not @homes(view).is_empty()
  if @deadline(view) <= now {
    (1, @deadline(view), if is_ready { 0 } else { 1 }, submitted, Int(view))
  } else {
    (if is_ready { 2 } else { 3 }, 0s, 0, submitted, Int(view))
  }
}
