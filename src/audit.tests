// Checks a run against the rules in NOTES.md. The auditor keeps its own picture of every machine,
// from the events and the messages alone, and calls none of the nodes' code. The dispatcher can act
// only on what it has heard, so its decisions are judged by that.
import ./events { Event, Receipt }
import ./hearsay { Hearsay }
import ./ledger { Ledger }
import ./network { Traffic }
import ./office { Asset, Cleaning, MachineId, Office, Outage, ViewId }
import ./protocol { Envelope, Piece }
import ./reasons { Reasons }

// `held` is how many bytes of each file are on the disk, and `job` is the view in the newest order
// that has reached it. `guarded` has the files that it was known to have when it was given its
// view, and so mustn't clear the last copy of. `cleaned` has each file that a cleaning has cleared.
type Seen {
  held: Map<Asset, Int>,
  running: (ViewId, Duration)? = none,
  copied: Int = 0,
  order_number: Int = 0,
  job: ViewId? = none,
  is_off: Bool = false,
  guarded: Set<Asset> = Set(),
  status_number: Int = 0,
  cleaned: Set<Asset> = Set(),
  stored_at: Map<(MachineId, Piece), Duration> = Map(),
}

// `cleanings` has those that are still to come, with the next one last.
pub type Auditor {
  plan: Office,
  cleanings: List<Cleaning>,
  machines: List<Seen>,
  heard: Hearsay,
  reasons: Reasons,
  ledger: Ledger,
  drawn: List<(ViewId, MachineId, Duration, Duration)> = [],
}

pub fn Auditor.new(plan: Office) -> Auditor {
  machines = plan.machines.map(machine => Seen {
    held: Map.of(machine.originals.keys(), asset => (asset, Int(asset.size))),
  })

  cleanings = plan.cleanings.sorted_by(cleaning => cleaning.at).reversed()
  Auditor {
    plan,
    cleanings,
    machines,
    heard: Hearsay(plan),
    reasons: Reasons(),
    ledger: Ledger(plan),
  }
}

// One step of a run: the message that arrived, if any, and what its node then recorded and sent.
pub data Step { now: Duration, delivered: Envelope?, recorded: List<Event>, sent: List<Envelope> }

pub fn Auditor.check_step(edit self, step: Step) {
  is_review_due = @is_review_due(step)
  @check_cleaning(step)
  if step.delivered is some(envelope) { @note_delivery(step.now, envelope) }
  for event in step.recorded {
    if event is :received(id, receipt) { @check_receipt(step.now, id, receipt, step.delivered) }
    @observe(step.now, event)
    @reasons.observe(@heard, step.now, event)
    @heard.observe(step.now, event)
    @ledger.observe(step.now, event)
  }

  if is_review_due {
    @reasons.end_round(@heard, step.now)
    @heard.note_review()
  }

  for envelope in step.sent {
    @check_sending(envelope, step.delivered)
    @ledger.note_sending(envelope)
    if envelope is Envelope { to: :station(id), message: :order(order), .. } {
      @heard.note_order(id, order)
    }

    if envelope is Envelope { from: :station(id), message: :status(status), .. } {
      @machines[Int(id)].status_number = status.number
    }
  }

  @heard.check_silence(step.now)
  @heard.check_jobs()
  @check_limits(step.now)
  if not step.recorded.is_empty() { @check_busy_machines() }
}

// Once a cleaning is due, only outages can come before it. It clears all but the originals and a
// render's files, says how much that is, and does nothing else.
fn Auditor.check_cleaning(edit self, step: Step) {
  is_cleaning = step.recorded.any(event => event is :cleaned(_, _) | :missed_cleaning(_))
  if not is_cleaning {
    if @cleanings.last() is some(next) and next.at <= step.now {
      expect next.at == step.now and step.delivered is none and step.sent == []
      expect step.recorded.first() is none | some(:outage_began(_) | :outage_ended(_))
    }

    return
  }

  Cleaning { machine: id, at } = @cleanings.pop() else panic("no cleaning is left")
  expect at == step.now and step.sent == []
  @heard.note_cleaning(id, @machines[Int(id)].status_number)
  if @plan.outages.any(outage => {
    outage.machine == id and outage.kind is :switched_off and is_during(outage, at)
  }) {
    expect step.recorded == [:missed_cleaning(id)]
    return
  }

  var kept = @plan.machines[Int(id)].originals.keys()
  edit seen = @machines[Int(id)]
  if seen.running is some((view, _)) { kept += @plan.views[Int(view)].needs }
  doomed = seen.held.filter((asset, _) => not kept.has(asset))
  expect step.recorded[0] == :cleaned(id, doomed.values().sum())
  expect doomed.all((asset, _) => step.recorded.count(event => event == :cleared(id, asset)) == 1)
  expect step.recorded[1..].all(event => event is :cleared(machine, _) and machine == id)
  seen.cleaned.extend(doomed.keys())

  // These may be last copies, or ones that the views already placed were relying on.
  for edit other in @machines { other.guarded.retain(asset => not doomed.has(asset)) }
}

fn is_during(outage: Outage, now: Duration) -> Bool {
  outage.from <= now and not (outage.until is some(until) and until <= now)
}

// Whether this step shows that the dispatcher has looked over its queue, or should have.
fn Auditor.is_review_due(self, step: Step) -> Bool {
  if step.delivered is some(Envelope { from: :station(id), message: :status(status), .. })
      and @heard.is_news(id, status) {
    return true
  }

  step.recorded.any(event => {
    event is :went_silent(_) | :moved(_) | :placed(_, _, _)
      or event is :waits(_, _, _) | :blocked(_, _) | :held_back(_, _)
  })
}

fn Auditor.note_delivery(edit self, now: Duration, envelope: Envelope) {
  for outage in @plan.outages {
    if is_during(outage, now) {
      expect not [envelope.from, envelope.to].has(:station(outage.machine))
    }
  }

  match envelope {
    Envelope { from: :station(id), message: :status(status), .. } => {
      @heard.hear(now, id, status)
      if @heard.machines[Int(id)].status.work is :finished(view, started) {
        @ledger.note_image(view, id, started)
      }
    }
    Envelope { to: :station(id), message: :order(order), .. } => {
      edit seen = @machines[Int(id)]
      if order.number > seen.order_number {
        seen.order_number = order.number
        seen.job = order.job?.view
      }
    }
    else => {}
  }
}

// What's stored is the piece that has just arrived, and it continues the copy.
fn Auditor.check_receipt(
  edit self,
  now: Duration,
  id: MachineId,
  receipt: Receipt,
  delivered: Envelope?,
) {
  offset = @received(id, receipt.asset)
  piece = Piece { asset: receipt.asset, offset, length: receipt.bytes }
  expect delivered
    == Envelope { from: :station(receipt.source), to: :station(id), message: :piece(piece) }
  expect receipt.view == @machines[Int(id)].job
  expect receipt.is_last == (offset + receipt.bytes == receipt.asset.size)

  // If a cleaning comes between a piece and the network's repeat of it, it's sent once and stored
  // twice.
  conditions = @plan.conditions
  edit seen = @machines[Int(id)]
  is_repeat = seen.stored_at.put((receipt.source, piece), now) is some(earlier)
    and seen.cleaned.has(piece.asset)
    and conditions.duplicates > 0
    and now - earlier <= conditions.max_delay - conditions.min_delay
  if is_repeat { @ledger.note_repeat(receipt.bytes) } else { seen.copied += receipt.bytes }
}

fn Auditor.check_sending(self, envelope: Envelope, delivered: Envelope?) {
  match envelope {
    // A piece answers a request, and comes from a machine that has the whole file.
    Envelope { from: :station(id), to, message: :piece(piece) } => {
      expect delivered == Envelope { from: to, to: :station(id), message: :request(piece) }
      expect @has(id, piece.asset) and piece.offset + piece.length <= piece.asset.size
    }
    Envelope { from: :station(id), message: :status(status), .. } => @check_disk(id, status.copies)
    Envelope { message: :order(order), .. } => if order.job is some(job) {
      view = @plan.views[Int(job.view)]
      expect job.needs == view.needs and job.render_time == view.render_time
    }
    else => {}
  }
}

// The events have told of every byte that came to this disk or left it.
pub fn Auditor.check_disk(self, id: MachineId, copies: Map<Asset, Size>) {
  originals = @plan.machines[Int(id)].originals
  expect copies.all((asset, bytes) => bytes == @received(id, asset))
  expect @machines[Int(id)].held.all((asset, _) => copies.has(asset) != originals.has(asset))
}

fn Auditor.received(self, id: MachineId, asset: Asset) -> Int {
  @machines[Int(id)].held.get(asset) else 0
}

fn Auditor.has(self, id: MachineId, asset: Asset) -> Bool { @received(id, asset) == asset.size }

// Whether an unfinished view needs this file, and only this machine has it, of those within reach.
fn Auditor.is_last_wanted_copy(self, machine: MachineId, asset: Asset) -> Bool {
  holders =
    @plan.machine_ids().filter(id => @has(id, asset) and not @heard.machines[Int(id)].is_silent)
  holders == [machine] and @heard.is_wanted(asset)
}

// This leaves out a copy that an earlier order may still clear, if that order was excused.
fn Auditor.guard_copies(edit self, id: MachineId) {
  guarded = @heard.machines[Int(id)].status.copies.keys().filter(asset => {
    is_doomed = @heard.machines[Int(id)].clearing.has(asset)
    @heard.has(id, asset) and (not is_doomed or @machines[Int(id)].guarded.has(asset))
  })

  @machines[Int(id)].guarded = Set.of(guarded)
}

// An overdue view may clear any copy, and a machine that falls silent takes its own out of reach.
// Either can remove a copy that the views already placed were relying on.
fn Auditor.excuse_stranding(edit self) {
  for edit seen in @machines { seen.guarded.clear() }
}

fn Auditor.observe(edit self, now: Duration, event: Event) {
  match event {
    :started(id, view) => {
      expect @plan.views[Int(view)].needs.all(asset => @has(id, asset))
      expect now >= @plan.views[Int(view)].submitted and view == @machines[Int(id)].job
      expect @machines[Int(id)].running is none and not @machines[Int(id)].is_off
      @machines[Int(id)].running = (view, now)
    }
    :cleared(id, asset) => {
      expect not @plan.machines[Int(id)].originals.has(asset)
      if @machines[Int(id)].running is some((view, _)) {
        expect not @plan.views[Int(view)].needs.has(asset)
      }

      expect not (@machines[Int(id)].guarded.has(asset) and @is_last_wanted_copy(id, asset))
      _ = @machines[Int(id)].held.swap_remove(asset)
    }
    :received(id, receipt) => {
      expect @plan.views[Int(receipt.view)].needs.has(receipt.asset)
      machine = @plan.machines[Int(id)]
      edit seen = @machines[Int(id)]
      seen.held.get_or_insert(receipt.asset, 0) += receipt.bytes
      expect seen.held[receipt.asset] <= receipt.asset.size
      expect seen.held.values().sum() <= machine.disk_size
      expect seen.copied * 1000 <= machine.link * now.ms()
    }
    :drawn(id, view) => {
      some((running, started)) = @machines[Int(id)].running.take() else panic("nothing was running")
      expect running == view and now - started == @plan.views[Int(view)].render_time
      expect not @machines[Int(id)].is_off
      @drawn.push((view, id, started, now))
    }
    :dropped(id, _) => @machines[Int(id)].running = none
    :placed(view, offer, reason) => {
      id = offer.machine
      if reason is :has_files { @check_files_are_there(view, id) }
      @check_copying(now, view, id)
      @check_turn(now, view, id)
      expect @heard.queued(now).has(view) and @heard.is_idle(id) and @heard.fits(id, view)
      @guard_copies(id)
      if @heard.deadline(view) <= now { @excuse_stranding() }
    }
    // A move has no excuse for clearing a last copy, or for taking a queued view's machine.
    :moved(move) => {
      id = move.to.machine
      if move.to.bytes == 0 { @check_files_are_there(move.view, id) }
      expect not @heard.queued(now).any(other => @heard.homes(other).has(id))
      @check_limits(now)
      @guard_copies(id)
    }
    :finished(view, render) => {
      expect @drawn.has((view, render.machine, render.started, render.finished))
      expect not @heard.finished.has(view)
    }
    :went_silent(_) => @excuse_stranding()
    :outage_began(outage) => if outage.kind is :switched_off {
      @machines[Int(outage.machine)].is_off = true
    }
    :outage_ended(outage) => if outage.kind is :switched_off {
      @machines[Int(outage.machine)].is_off = false
    }
    :waits(_, _, _) | :blocked(_, _) | :held_back(_, _) | :arranged(_, _) => {}
    :withdrawn(_, _, _) | :came_back(_) | :cleaned(_, _) | :missed_cleaning(_) => {}
  }
}

// This is held to the real disk.
fn Auditor.check_files_are_there(self, view: ViewId, id: MachineId) {
  expect @heard.needs(view).all(asset => @has(id, asset))
}

// Each wanted copy that the dispatcher counts on is really there, whichever orders have arrived.
pub fn Auditor.check_beliefs(self, id: MachineId, is_counted_on: fn(Asset) -> Bool) {
  for asset, _ in @heard.machines[Int(id)].status.copies {
    if is_counted_on(asset) and not @has(id, asset) { expect not @heard.is_wanted(asset) }
  }
}

// A view copies onto a machine that a queued view is ready to use only if it's overdue, and its
// limit passed before the other's.
fn Auditor.check_copying(self, now: Duration, view: ViewId, machine: MachineId) {
  if @heard.homes(view).has(machine) { return }
  for other in @heard.queued(now) {
    if @heard.homes(other).has(machine) {
      expect @heard.deadline(view) <= now and @heard.deadline(view) < @heard.deadline(other)
    }
  }
}

// A view that's ready takes the first machine that has its files. No view passes one whose turn is
// earlier, unless that one may stay queued: it isn't ready, and it's within its limit, lacks a
// source or fits no idle machine.
fn Auditor.check_turn(self, now: Duration, view: ViewId, machine: MachineId) {
  if @heard.homes(view).first() is some(home) { expect machine == home }
  for other in @heard.queued(now) {
    if @heard.turn(now, other) >= @heard.turn(now, view) { continue }
    expect @heard.homes(other).is_empty()
    if @heard.deadline(other) <= now and @has_sources(other) {
      expect not @heard.fits(machine, other)
    }
  }
}

fn Auditor.has_sources(self, view: ViewId) -> Bool {
  @plan.views[Int(view)].needs.all(asset => @heard.is_reachable(asset))
}

// No view is past its limit while an idle machine could take it.
fn Auditor.check_limits(self, now: Duration) {
  for view in @heard.queued(now) {
    if now > @heard.deadline(view) and not @heard.idle_with_room(view).is_empty() {
      expect not @has_sources(view)
    }
  }
}

// No machine within reach is tied up by a view that another has too, or that lacks a source.
fn Auditor.check_busy_machines(self) {
  jobs = @heard.machines.filter_map(heard => if heard.is_silent { none } else { heard.job })
  expect Set.of(jobs).size == jobs.size and jobs.all(view => @has_sources(view))
}

// A view is unfinished only if the machines that are left have no room for it, or lack a file, and
// the report says which.
pub fn Auditor.check_ending(self, now: Duration, report: Str, traffic: Traffic) {
  var excuses = Map<ViewId, Text>()
  for view in @plan.view_ids() {
    if not @heard.finished.has(view) {
      excuses[view] = @excuse(now, view) else panic("a view that could finish didn't")
    }
  }

  @ledger.check_report(report, traffic, excuses)
}

fn Auditor.excuse(self, now: Duration, view: ViewId) -> Text? {
  left = @plan.machine_ids().filter(id => {
    not @plan.outages.any(
      outage => outage.machine == id and outage.from <= now and outage.until is none
    )
  })

  if not @plan.machine_ids().any(id => @heard.fits(id, view)) {
    return "no machine has room for its files"
  }

  if not left.any(id => @heard.fits(id, view)) {
    return "every machine with room for its files is gone"
  }

  missing = try @heard.needs(view).first_where(asset => not left.any(id => @has(id, asset)))
  "no remaining machine has {@plan.file_names[missing.number]}"
}
