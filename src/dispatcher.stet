// The rules that the dispatcher follows. Whenever it learns something, it reviews the queue, and
// sends a new order to each workstation that should be doing something else.
part lines, dispatcher/orders, dispatcher/roll_call, dispatcher/statuses

import ./events { Outbox, Render, Withdrawal }
import ./office { Asset, MachineId, Office, View, ViewId }
import ./placement { Choice, Estimate, Move, Offer, Reason }
import ./protocol { Job, Status }
import ./roster { Roster }

// What a view was last said to be waiting for, so that it's said only once.
type Holdup = machine(MachineId) | file(Asset) | last_copy

// `upcoming` has the views that aren't submitted yet, with the next one last. `open` has those that
// are submitted and unfinished, oldest first. `demand` counts how many of both need each file.
// `moved_off` pairs each view that has moved with each machine that it left. `fits` says, for each
// view, which machines can hold its files. `users` lists, for each file, the views that name it.
pub type Dispatcher {
  pub readonly plan: Office,
  pub readonly roster: Roster,
  upcoming: List<ViewId>,
  open: List<ViewId> = [],
  demand: Map<Asset, Int>,
  fits: List<List<Bool>>,
  users: List<List<ViewId>>,
  holdups: Map<ViewId, Holdup> = Map(),
  moved_off: Set<(ViewId, MachineId)> = Set(),
  changed_orders: Set<MachineId> = Set(),
  review_at: Duration? = 0s,
  roll_call_at: Duration = 0s,
}
  // Every order names its view's own files.
  claim every peer in @roster.peers { peer.order.is_faithful(@plan.views) }
  claim every method { identical(@plan, (old self).plan) }
  // No view is forgotten: only a status can take one off the lists.
  claim every method except [receive, finish] {
    every id: ViewId { @is_unfinished(id) == (old self).is_unfinished(id) }
  }
  // It never forgets that a view has moved off a machine.
  claim every method {
    every pair in (old self).moved_off { @moved_off.has(pair) }
  }
  // The roster lists the office's own machines.
  claim @roster.peers.size == @plan.machines.size
  claim every at, peer in @roster.peers {
    Int(peer.id) == at and identical(peer.machine, @plan.machines[at])
  }
  // `fits` is never out of date.
  claim @fits.size == @plan.views.size and every at, view in @plan.views {
    @fits[at] == @plan.machines.map(machine => machine.has_room_for(view.needs))
  }
  // The next view to be submitted is the last in `upcoming`.
  claim every id in @upcoming { 0 <= Int(id) < @plan.views.size }
  claim every at, id in @upcoming {
    every later in @upcoming[..at] {
      @plan.views[Int(id)].submitted <= @plan.views[Int(later)].submitted
    }
  }

spec fn Dispatcher.is_unfinished(self, id: ViewId) -> Bool { @open.has(id) or @upcoming.has(id) }

// Whether the view has no machine, though an idle one has room for its files and they're all within
// reach.
spec fn Dispatcher.could_place(self, id: ViewId) -> Bool {
  0 <= Int(id) < @plan.views.size
    and not @roster.is_underway(id)
    and @roster.has_idle_room(@plan.views[Int(id)].needs)
    and every asset in @plan.views[Int(id)].needs { @roster.is_within_reach(asset) }
}

spec fn Dispatcher.limit_of(self, id: ViewId) -> Duration {
  view = @plan.views.get(Int(id)) else return 0s
  view.submitted + view.waiting_limit
}

// Whether every submitted view that's past its limit and could be placed is among these.
spec fn Dispatcher.owes_only(self, now: Duration, ids: [ViewId]) -> Bool {
  every id in @open {
    if @limit_of(id) <= now and @could_place(id) { ids.has(id) }
  }
}

// Whether a review is set for no later than the limit of each view that could be placed, or that's
// still to be submitted.
pub spec fn Dispatcher.is_punctual(self) -> Bool {
  (every id in @open {
    if @could_place(id) { @reviews_by(@limit_of(id)) }
  }) and every id in @upcoming { @reviews_by(@limit_of(id)) }
}

spec fn Dispatcher.reviews_by(self, time: Duration) -> Bool {
  @review_at is some(at) and at <= time
}

pub fn Dispatcher.new(plan: Office) -> Dispatcher {
  claim identical(result.plan, plan) and result.is_punctual()
  claim every at in 0..plan.views.size { result.is_unfinished(ViewId(at)) }

  upcoming = plan.view_ids().sorted_by(id => plan.view(id).submitted).reversed()
  var demand = Map<Asset, Int>(), users = List.filled(plan.file_names.size, List<ViewId>())
  for at, view in plan.views {
    for asset in view.needs {
      demand.increment(asset)
      users[asset.number].push(ViewId(at))
    }
  }

  fits = plan.views.map(view => plan.machines.map(machine => machine.can_hold(view.needs)))
  Dispatcher { plan, roster: Roster(plan), upcoming, demand, fits, users }
}

pub fn Dispatcher.unfinished(self) -> List<ViewId> { @open + @upcoming }

// When `wake` next has something to do.
pub fn Dispatcher.alarm(self) -> Duration {
  // It asks to be woken by the limit of any view that an idle machine could take.
  claim if @is_punctual() {
    every id in @open + @upcoming {
      if @could_place(id) { result <= @limit_of(id) }
    }
  }

  min(@review_at else @roll_call_at, @roll_call_at)
}

pub fn Dispatcher.wake(edit self, now: Duration, edit out: Outbox) {
  claim if (old out).is_faithful(@plan.views) { out.is_faithful(@plan.views) }
  claim if (old self).is_punctual() { @is_punctual() }

  // Afterwards, no view is past its limit while an idle machine could take it.
  claim if (old self).is_punctual() {
    every id in @open + @upcoming { not (@limit_of(id) <= now and @could_place(id)) }
  }

  is_anyone_lost = now >= @roll_call_at and @call_roll(now, edit out)
  if is_anyone_lost or (@review_at is some(at) and now >= at) { @review(now, edit out) }
}

fn Dispatcher.review(edit self, now: Duration, edit out: Outbox) {
  claim @is_punctual() and not @reviews_by(now)
  claim if (old out).is_faithful(@plan.views) { out.is_faithful(@plan.views) }

  @admit(now)
  @roster.note_cleanings(now)
  @withdraw_stalled_views(edit out)
  @withdraw_second_attempts(now, edit out)
  for id in @plan.machine_ids() { @arrange_transfer(id, edit out) }
  @place_waiting_views(now, edit out)
  while @best_move() is some(move) {
    invariant @owes_only(now, [])

    @make_move(move, edit out)
    @place_waiting_views(now, edit out)
  }

  @send_changed_orders(edit out)

  var moments = @open.map(id => @plan.view(id).deadline()).filter(deadline => deadline > now)
  if @upcoming.last() is some(next) { moments.push(@plan.view(next).submitted) }
  @review_at = moments.min()
}

fn Dispatcher.admit(edit self, now: Duration) {
  claim if @upcoming.last() is some(next) { @plan.views[Int(next)].submitted > now }

  while @upcoming.last() is some(id) and @plan.view(id).submitted <= now {
    @open.push(id)
    _ = @upcoming.pop()
  }
}

// The more urgent views choose first. Among equally urgent ones, those that need no copying go
// first, so that none of the others takes the machine that they're ready to use.
fn Dispatcher.place_waiting_views(edit self, now: Duration, edit out: Outbox) {
  claim @owes_only(now, [])

  var idle = @plan.machine_ids().filter(id => @roster.peer(id).is_idle())
  if idle.is_empty() { return }

  underway =
    Set.of(@roster.peers.filter_map(peer => if peer.is_present { peer.view() } else { none }))
  queue = @open.filter(id => not underway.has(id)).sorted_by(id => @urgency(id, now))
  var lines = Lines {}
  groups = queue.chunks_by(id => @urgency(id, now))

  // An overdue view that could be placed is always among those whose turn is still to come.
  prove @owes_only(now, queue)
  prove groups.flat_map(group => group) == queue
  for rank, equals in groups {
    invariant @roster.idle_are(idle) and @owes_only(now, groups[rank..].flat_map(group => group))

    // The views whose turn is still to come are this group and the rest.
    spec later = groups[rank + 1..].flat_map(group => group)
    prove groups[rank..].flat_map(group => group) == equals + later

    // Readiness is tested at each view's turn, since an earlier view may have taken its machine.
    var unready = List<ViewId>()
    for at, id in equals {
      invariant @roster.idle_are(idle) and @owes_only(now, equals[at..] + unready + later)

      if @is_ready(id, idle) {
        @consider(id, [], edit idle, now, edit lines, edit out)
      } else {
        unready.push(id)
      }

      if idle.is_empty() { return }
    }

    for at, id in unready {
      invariant @roster.idle_are(idle) and @owes_only(now, unready[at..] + later)

      @consider(id, unready[at + 1..], edit idle, now, edit lines, edit out)
      if idle.is_empty() { return }
    }
  }
}

// Sorts overdue views first, starting with the longest overdue. Views within their limits all tie.
fn Dispatcher.urgency(self, id: ViewId, now: Duration) -> (Int, Duration) {
  deadline = @plan.view(id).deadline()
  if deadline <= now { (0, deadline) } else { (1, 0s) }
}

// Whether one of these machines has all of the view's files, and is sure to keep them.
fn Dispatcher.is_ready(self, id: ViewId, idle: [MachineId]) -> Bool {
  needs = @plan.view(id).needs
  idle.any(machine => needs.all(asset => @roster.peer(machine).will_keep(asset)))
}

// Places the view on one of the `idle` machines and removes that from the list, or lets it wait.
// `later` has the views that choose after it and could still go ahead of it on a busy machine.
fn Dispatcher.consider(
  edit self,
  id: ViewId,
  later: [ViewId],
  edit idle: List<MachineId>,
  now: Duration,
  edit lines: Lines,
  edit out: Outbox,
) {
  proved require @roster.idle_are(idle)
  claim @roster.idle_are(idle) and @open == (old self).open

  // An overdue view is placed if it can be, and that gives no other view a new chance.
  claim not (@limit_of(id) <= now and @could_place(id))
  claim every other: ViewId {
    if @could_place(other) { (old self).could_place(other) }
  }

  view = @plan.view(id)
  var candidates = idle.filter(machine => @fits[Int(id)][Int(machine)])
  if candidates.is_empty() {
    lines.unsorted.push(id)
    return
  }

  @line_up(id, later, now, edit lines)
  costs = @costs(view, edit lines) else {
    asset = @roster.first_unreachable(view.needs) else panic("a file isn't within reach")
    if @note_holdup(id, :file(asset)) { out.record(:blocked(id, asset)) }
    return
  }

  // Clearing a file's last copy strands other views, so only an overdue view with no choice does
  // it.
  harmless = candidates.filter(machine => @spares_last_copies(machine, view, now, edit lines))
  prove every machine in harmless { idle.has(machine) }
  if not harmless.is_empty() {
    candidates = harmless
  } else if now < view.deadline() {
    if @note_holdup(id, :last_copy) { out.record(:held_back(id, candidates[0])) }
    lines.unsorted.push(id)
    return
  }

  match @weigh(id, candidates, costs, later, now, edit lines) {
    :place(offer, reason) => {
      prove idle.has(offer.machine)
      out.record(:placed(id, offer, reason))
      @assign(id, offer.machine, edit out)
      idle.retain(machine => machine != offer.machine)
      lines.memo = Memo {}
    }
    :wait(awaited, passed_over) => {
      @join(view, awaited.machine, costs[Int(awaited.machine)], now, edit lines)
      if @note_holdup(id, :machine(awaited.machine)) {
        out.record(:waits(id, awaited, passed_over))
      }
    }
    :no_idle_machine => panic("there's a candidate")
  }
}

// Chooses between copying to one of the idle `candidates` and waiting for a busy machine.
fn Dispatcher.weigh(
  self,
  id: ViewId,
  candidates: [MachineId],
  costs: [Cost],
  later: [ViewId],
  now: Duration,
  edit lines: Lines,
) -> Choice {
  claim if result is :place(offer, _) { candidates.has(offer.machine) }
  claim if result is :wait(_, _) { now < @limit_of(id) }

  idle_offers = candidates.map(machine => costs[Int(machine)].offer(machine, 0s))
  busy_offers = @busy_offers(id, costs, later, now, edit lines)
  placement.choose(idle_offers, busy_offers, @plan.view(id).deadline() - now)
}

fn Dispatcher.is_wanted(self, asset: Asset) -> Bool { @demand[asset] > 0 }

// The last copies of wanted files that this machine has or, if it's busy, should have once it's
// free. By then, its own view wants none.
fn Dispatcher.guarded_copies(self, id: MachineId, now: Duration) -> Set<Asset> {
  job = @roster.peer(id).order.job
    else return Set.of(@roster.last_copies(id, asset => @is_wanted(asset)))
  own = Set.of(job.needs)
  var guarded = @roster.sole_copies_once_free(id, now)
  guarded.retain(asset => @demand[asset] > if own.has(asset) { 1 } else { 0 })
  guarded
}

fn Dispatcher.keeps_last_copies(self, id: MachineId, view: View) -> Bool {
  last = @roster.last_copies(id, asset => @is_wanted(asset))
  @plan.machine(id).can_hold_beside(view.needs, Set.of(last))
}

// Returns whether this differs from what the view was last waiting for. Expecting a different
// machine doesn't count.
fn Dispatcher.note_holdup(edit self, id: ViewId, holdup: Holdup) -> Bool {
  if holdup is :machine(_) and @holdups.get(id) is some(:machine(_)) { return false }
  is_new = @holdups.get(id) != holdup
  @holdups[id] = holdup
  is_new
}

// Whether the view is on that machine and hasn't been heard to be rendering there, and is going to
// an idle one that it has never moved off.
spec fn Dispatcher.allows(self, move: Move) -> Bool {
  from = @roster.peers.get(Int(move.from.machine)) else return false
  to = @roster.peers.get(Int(move.to.machine)) else return false
  from.is_present
    and (from.order.job is some(job) and job.view == move.view)
    and not (from.status.work is :rendering(view, _) and view == move.view)
    and to.is_present
    and to.order.job is none
    and not @moved_off.has((move.view, move.to.machine))
}

// Whether each of the view's files that its machine has a whole copy of is safe on another too.
spec fn Dispatcher.leaves_no_last_copy(self, move: Move) -> Bool {
  from = @roster.peers.get(Int(move.from.machine)) else return false
  view = @plan.views.get(Int(move.view)) else return false
  every asset in view.needs {
    if from.status.has_whole(asset) { @roster.is_kept_elsewhere(asset, move.from.machine) }
  }
}

// The move that saves most, if any saves enough. A tie goes to the view that was submitted first,
// and then to the one that's listed first.
fn Dispatcher.best_move(self) -> Move? {
  claim if result is some(move) { @allows(move) and @leaves_no_last_copy(move) }

  // Nothing moves unless the office asks for moves, and then only to save as much as it says.
  claim if result is some(move) {
    @plan.least_saving is some(least) and move.from.copy_time - move.to.copy_time >= least
  }

  least_saving = try @plan.least_saving
  if not @roster.peers.any(peer => peer.is_idle()) { return none }
  moves = @plan.machine_ids().filter_map(id => @move_off(id, least_saving))
  moves.min_by(move => (-move.saving(), @plan.view(move.view).submitted, Int(move.view)))
}

// Where this machine's view should move to, if anywhere.
fn Dispatcher.move_off(self, machine: MachineId, least_saving: Duration) -> Move? {
  claim if result is some(move) {
    @allows(move) and move.from.copy_time - move.to.copy_time >= least_saving
  }

  claim if result is some(move) { @leaves_no_last_copy(move) }

  peer = @roster.peer(machine)
  id = try peer.view()
  if not peer.is_preparing() { return none }
  view = @plan.view(id)
  supplies = @roster.supplies(view.needs, machine)
  from = peer.offer(supplies, 0s)

  var moves = List<Move>()
  for other in @roster.peers {
    invariant every move in moves { @allows(move) and move.saving() >= least_saving }
    invariant every move in moves { move.view == id and move.from.machine == machine }

    if not other.is_idle() or @moved_off.has((id, other.id)) { continue }
    move = Move { view: id, from, to: other.offer(supplies, 0s) }

    // A machine that keeps its last copies beside the view's files also has room for those.
    if move.saving() >= least_saving and @keeps_last_copies(other.id, view) { moves.push(move) }
  }

  quickest = try moves.min_by(move => move.to.copy_time)

  // Once the view has left, an overdue one could clear such a copy before it's fetched.
  if not @roster.last_copies(machine, asset => view.needs.has(asset)).is_empty() { return none }
  quickest
}

fn Dispatcher.make_move(edit self, move: Move, edit out: Outbox) {
  proved require @allows(move) and @leaves_no_last_copy(move)
  claim @moved_off.has((move.view, move.from.machine))

  // The view isn't dropped on the way, and the machine that it leaves is idle at once.
  claim @roster.peers[Int(move.to.machine)].order.job is some(job) and job.view == move.view
  claim @roster.peers[Int(move.from.machine)].order.job is none

  // No machine that's heard to be rendering its view loses it.
  claim every at, peer in (old self).roster.peers {
    if peer.status.work is :rendering(view, _)
        and peer.order.job is some(job)
        and job.view == view {
      @roster.peers[at].order.job == peer.order.job
    }
  }

  out.record(:moved(move))
  @moved_off.add((move.view, move.from.machine))
  @set_job(move.from.machine, none)
  @assign(move.view, move.to.machine, edit out)
}
