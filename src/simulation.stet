// Runs the dispatcher and the workstations on the simulated network, one event at a time. The nodes
// share a clock, and otherwise know of each other only by their messages.
import ./dispatcher { Dispatcher }
import ./events { Event, Outbox }
import ./network { Network, Traffic }
import ./office { Asset, MachineId, Office, Outage, View, ViewId }
import ./protocol { Address, Envelope }
import ./workstation { Workstation }

// Why a view can never finish.
pub type Obstacle = too_large | no_machine_left | no_copy(Asset)

// A view that's unfinished and has no obstacle ran out of time.
pub data Ending { at: Duration, traffic: Traffic, obstacles: Map<ViewId, Obstacle> }

type Happening = deliver(Envelope) | wake(Address) | begin(Outage) | end(Outage) | clean(MachineId)

// `turn` keeps things that happen at the same time in the order that they were scheduled.
type Entry { at: Duration, turn: Int, happening: Happening }

fn is_earlier(a: Entry, b: Entry) -> Bool { (a.at, a.turn) < (b.at, b.turn) }

// `alarms` has the one time at which each node is to be woken. Its other entries in the agenda are
// out of date.
type World {
  plan: Office,
  dispatcher: Dispatcher,
  stations: List<Workstation>,
  network: Network,
  now: Duration = 0s,
  agenda: Heap<Entry> = Heap(),
  turns: Int = 0,
  alarms: Map<Address, Duration> = Map(),
  switched_off: Set<MachineId> = Set(),
  gone_for_good: Set<MachineId> = Set(),
  is_settled: Bool = false,
}
  // From the moment that a view starts until it ends, its machine has the whole of every file
  // version that staff listed for it.
  claim every station in @stations {
    if station.task is :rendering(job, _) { has_files_for(station, job.view, @plan.views) }
  }
  // Each workstation's disk has the size and the originals that staff listed for that machine.
  claim @stations.size == @plan.machines.size
    and every at, station in @stations { station.disk.machine == @plan.machines[at] }
  // The first claim holds because no job is changed on its way from the dispatcher.
  claim every method { identical(@plan, (old self).plan) }
  claim @dispatcher.plan.views == @plan.views
  claim every entry in @agenda.items() {
    if entry.happening is :deliver(envelope) { envelope.is_faithful(@plan.views) }
  }
  claim every station in @stations {
    if workstation.job_of(station.task) is some(job) { job.is_faithful(@plan.views) }
  }
  // The dispatcher's claims about waiting limits depend on this.
  claim @dispatcher.is_punctual()

// This reads the disk's contents, and doesn't ask the disk, as the workstation does.
spec fn has_files_for(station: Workstation, view: ViewId, views: [View]) -> Bool {
  0 <= Int(view) < views.size and every asset in views[Int(view)].needs {
    station.disk.machine.originals.has(asset) or station.disk.copies.get(asset) == asset.size
  }
}

fn World.new(plan: Office, seed: Int) -> World {
  claim identical(result.plan, plan)

  round_trip = plan.conditions.max_delay * 2
  var world = World {
    plan,
    dispatcher: Dispatcher(plan),
    stations: plan.machine_ids().map(id => Workstation(id, plan.machine(id), round_trip)),
    network: Network(plan, seed),
  }

  // At one instant, things happen in this order: outages, cleanings, and then all the rest.
  for outage in plan.outages {
    world.schedule(outage.from, :begin(outage))
    if outage.until is some(until) { world.schedule(until, :end(outage)) }
  }

  for cleaning in plan.cleanings { world.schedule(cleaning.at, :clean(cleaning.machine)) }
  world.set_alarm(:dispatcher)
  for id in plan.machine_ids() { world.set_alarm(:station(id)) }
  world
}

fn World.schedule(edit self, at: Duration, take happening: Happening) {
  proved require if happening is :deliver(envelope) { envelope.is_faithful(@plan.views) }

  @turns += 1
  @agenda.push(Entry { at, turn: @turns, happening }, is_earlier)
}

fn World.set_alarm(edit self, node: Address) {
  due = match node {
    :dispatcher => @dispatcher.alarm()
    :station(id) => if @switched_off.has(id) { return } else { @stations[Int(id)].alarm() }
  }

  at = max(due, @now)
  if @alarms.get(node) == at { return }
  @alarms[node] = at
  @schedule(at, :wake(node))
}

// Makes the next thing happen, and returns what the nodes sent and recorded. Returns none if the
// run is over.
fn World.step(edit self, until: Duration) -> Outbox? {
  if @is_settled { return none }
  entry = @agenda.pop(is_earlier) else panic("the dispatcher always has an alarm")
  @now = min(entry.at, until)
  if entry.at > until { return none }

  var out = Outbox {}
  match entry.happening {
    :deliver(envelope) => @deliver(envelope, edit out)
    :wake(node) => @wake(node, edit out)
    :begin(outage) => @begin_outage(outage, edit out)
    :end(outage) => @end_outage(outage, edit out)
    :clean(id) => @clean(id, edit out)
  }

  @post(out)
  if entry.happening is :wake(:dispatcher) or out.events.any(event => event is :finished(_, _)) {
    @is_settled = @dispatcher.unfinished().all(id => @obstacle(id) is not none)
  }

  out
}

fn World.post(edit self, out: Outbox) {
  proved require out.is_faithful(@plan.views)

  for envelope in out.envelopes {
    for at in @network.send(@now, envelope) { @schedule(at, :deliver(envelope)) }
  }
}

fn World.deliver(edit self, envelope: Envelope, edit out: Outbox) {
  proved require envelope.is_faithful(@plan.views)
  claim if (old out).is_faithful(@plan.views) { out.is_faithful(@plan.views) }

  match envelope {
    Envelope { from, to: :station(id), message } => {
      @stations[Int(id)].receive(@now, from, message, edit out)
    }
    Envelope { from: :station(id), to: :dispatcher, message: :status(status) } => {
      @dispatcher.receive(@now, id, status, edit out)
    }
    else => panic("the dispatcher is sent only statuses")
  }

  @set_alarm(envelope.to)
}

fn World.wake(edit self, node: Address, edit out: Outbox) {
  claim if (old out).is_faithful(@plan.views) { out.is_faithful(@plan.views) }

  if @alarms.get(node) != @now { return }
  _ = @alarms.swap_remove(node)
  match node {
    :dispatcher => @dispatcher.wake(@now, edit out)
    :station(id) => @stations[Int(id)].wake(@now, edit out)
  }

  @set_alarm(node)
}

// The network knows the outages too, and carries nothing to or from the machine meanwhile.
fn World.begin_outage(edit self, outage: Outage, edit out: Outbox) {
  out.record(:outage_began(outage))
  if outage.until is none { @gone_for_good.add(outage.machine) }
  if outage.kind is :switched_off {
    @switched_off.add(outage.machine)
    @stations[Int(outage.machine)].lose_power(edit out)
    _ = @alarms.swap_remove(:station(outage.machine))
  }
}

fn World.end_outage(edit self, outage: Outage, edit out: Outbox) {
  is_prolonged = @plan.outages.any(other => {
    other.machine == outage.machine
      and other.kind == outage.kind
      and other.from <= @now
      and not other.is_over(@now)
  })

  if is_prolonged { return }
  out.record(:outage_ended(outage))
  if outage.kind is :switched_off {
    _ = @switched_off.swap_remove(outage.machine)
    @set_alarm(:station(outage.machine))
  }
}

fn World.clean(edit self, id: MachineId, edit out: Outbox) {
  if @switched_off.has(id) {
    out.record(:missed_cleaning(id))
  } else {
    @stations[Int(id)].clean(edit out)
  }
}

// This sees every disk and message, as no node can. It only decides when to end the run, and what
// to report.
fn World.obstacle(self, id: ViewId) -> Obstacle? {
  needs = @plan.view(id).needs
  if not @plan.machines.any(machine => machine.can_hold(needs)) { return :too_large }
  left = @plan.machine_ids().filter(machine => not @gone_for_good.has(machine))
  if not left.any(machine => @plan.machine(machine).can_hold(needs)) { return :no_machine_left }

  // A cleaning may have cleared the files of an image that the dispatcher has yet to hear of.
  if left.any(machine => @stations[Int(machine)].task is :finished(view, _) and view == id) {
    return none
  }

  missing = needs.filter(asset => not left.any(machine => @stations[Int(machine)].disk.has(asset)))
  if missing.all(asset => @is_help_on_its_way(id, asset)) { none } else { :no_copy(missing[0]) }
}

// A file's last copy may have been cleared after a piece of it was sent, or after the view was
// drawn and the status that says so was sent.
fn World.is_help_on_its_way(self, id: ViewId, asset: Asset) -> Bool {
  @agenda.unordered().any(entry => {
    :deliver(envelope) = entry.happening else return false
    match envelope.message {
      :piece(piece) => piece.asset == asset
      :status(status) => status.work is :finished(view, _) and view == id
      :order(_) | :request(_) => false
    }
  })
}

fn World.ending(self) -> Ending {
  var obstacles = Map<ViewId, Obstacle>()
  for id in @dispatcher.unfinished() { obstacles[id] = @obstacle(id) else continue }
  Ending { at: @now, traffic: @network.traffic, obstacles }
}

// Runs until no view is left that could finish, or until the time `until`.
pub fn run(plan: Office, seed: Int, until: Duration, observe: fn(Duration, Event)) -> Ending {
  var world = World(plan, seed)
  while world.step(until) is some(out) {
    for event in out.events { observe(world.now, event) }
  }

  world.ending()
}
