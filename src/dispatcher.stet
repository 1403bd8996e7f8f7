// The rules that the dispatcher follows. Whenever it learns something, it reviews the queue, and
// sends a new order to each workstation that should be doing something else.
part dispatcher/statuses     // hears the workstations
part dispatcher/roll_call    // gives up on those that are silent
part dispatcher/queue        // puts the queued views in order
part dispatcher/turn         // places one of them, or lets it wait
part dispatcher/waits        // estimates how long it would wait
part dispatcher/cache        // keeps what a round has worked out
part dispatcher/last_copies  // guards the last copy of a file
part dispatcher/moves        // moves views that are still copying
part dispatcher/orders       // tells the workstations

import ./events { Outbox, Render, Withdrawal }
import ./holdups { Holdup, Holdups }
import ./office { Asset, MachineId, Office, View, ViewId }
import ./placement { Choice, Estimate, Move, Offer, Reason }
import ./protocol { Job, Status }
import ./roster { Peer, Roster }
import ./waitlist { Prospect, Waitlist }

// `upcoming` has the views that aren't submitted yet, with the next one last. `open` has those that
// are submitted and unfinished, oldest first. `demand` counts how many of both need each file.
// `moved_off` pairs each view that has moved with each machine that it left. `fits` says, for each
// view, which machines can hold its files. `users` lists, for each file, the views that name it.
pub type Dispatcher {
  pub readonly plan: Office,
  pub readonly roster: Roster,
  upcoming: List<ViewId>,
  open: List<ViewId> = [],
  demand: Map<Asset, Int>,
  fits: List<List<Bool>>,
  users: List<List<ViewId>>,
  holdups: Holdups = Holdups(),
  moved_off: Set<(ViewId, MachineId)> = Set(),
  changed_orders: Set<MachineId> = Set(),
  review_at: Duration? = 0s,
  roll_call_at: Duration = 0s,
}
  // Every order names its view's own files.
  claim every peer in @roster.peers { peer.order.is_faithful(@plan.views) }
  claim every method { identical(@plan, (old self).plan) }
  // No view is forgotten: only a status can take one off the lists.
  claim every method except [receive, finish] {
    every id: ViewId { @is_unfinished(id) == (old self).is_unfinished(id) }
  }
  // It never forgets that a view has moved off a machine.
  claim every method {
    every pair in (old self).moved_off { @moved_off.has(pair) }
  }
  // The roster lists the office's own machines.
  claim @roster.peers.size == @plan.machines.size
  claim every at, peer in @roster.peers {
    Int(peer.id) == at and identical(peer.machine, @plan.machines[at])
  }
  // `fits` is never out of date.
  claim @fits.size == @plan.views.size and every at, view in @plan.views {
    @fits[at] == @plan.machines.map(machine => machine.has_room_for(view.needs))
  }
  // The next view to be submitted is the last in `upcoming`.
  claim every id in @upcoming { 0 <= Int(id) < @plan.views.size }
  claim every at, id in @upcoming {
    every later in @upcoming[..at] {
      @plan.views[Int(id)].submitted <= @plan.views[Int(later)].submitted
    }
  }

spec fn Dispatcher.is_unfinished(self, id: ViewId) -> Bool { @open.has(id) or @upcoming.has(id) }

// Whether the view has no machine, though an idle one has room for its files and they're all within
// reach.
spec fn Dispatcher.could_place(self, id: ViewId) -> Bool {
  0 <= Int(id) < @plan.views.size
    and not @roster.is_underway(id)
    and @roster.has_idle_room(@plan.views[Int(id)].needs)
    and every asset in @plan.views[Int(id)].needs { @roster.is_within_reach(asset) }
}

spec fn Dispatcher.limit_of(self, id: ViewId) -> Duration {
  view = @plan.views.get(Int(id)) else return 0s
  view.submitted + view.waiting_limit
}

// Whether every submitted view that's past its limit and could be placed is among these.
spec fn Dispatcher.owes_only(self, now: Duration, ids: [ViewId]) -> Bool {
  every id in @open {
    if @limit_of(id) <= now and @could_place(id) { ids.has(id) }
  }
}

// Whether a review is set for no later than the limit of each view that could be placed, or that's
// still to be submitted.
pub spec fn Dispatcher.is_punctual(self) -> Bool {
  (every id in @open {
    if @could_place(id) { @reviews_by(@limit_of(id)) }
  }) and every id in @upcoming { @reviews_by(@limit_of(id)) }
}

spec fn Dispatcher.reviews_by(self, time: Duration) -> Bool {
  @review_at is some(at) and at <= time
}

pub fn Dispatcher.new(plan: Office) -> Dispatcher {
  claim identical(result.plan, plan) and result.is_punctual()
  claim every at in 0..plan.views.size { result.is_unfinished(ViewId(at)) }

  upcoming = plan.view_ids().sorted_by(id => plan.view(id).submitted).reversed()
  var demand = Map<Asset, Int>(), users = List.filled(plan.file_names.size, List<ViewId>())
  for at, view in plan.views {
    for asset in view.needs {
      demand.increment(asset)
      users[asset.number].push(ViewId(at))
    }
  }

  fits = plan.views.map(view => plan.machines.map(machine => machine.can_hold(view.needs)))
  Dispatcher { plan, roster: Roster(plan), upcoming, demand, fits, users }
}

pub fn Dispatcher.unfinished(self) -> List<ViewId> { @open + @upcoming }

// When `wake` next has something to do.
pub fn Dispatcher.alarm(self) -> Duration {
  // It asks to be woken by the limit of any view that an idle machine could take.
  claim if @is_punctual() {
    every id in @open + @upcoming {
      if @could_place(id) { result <= @limit_of(id) }
    }
  }

  min(@review_at else @roll_call_at, @roll_call_at)
}

pub fn Dispatcher.wake(edit self, now: Duration, edit out: Outbox) {
  claim if (old out).is_faithful(@plan.views) { out.is_faithful(@plan.views) }
  claim if (old self).is_punctual() { @is_punctual() }

  // Afterwards, no view is past its limit while an idle machine could take it.
  claim if (old self).is_punctual() {
    every id in @open + @upcoming { not (@limit_of(id) <= now and @could_place(id)) }
  }

  is_anyone_lost = now >= @roll_call_at and @call_roll(now, edit out)
  if is_anyone_lost or (@review_at is some(at) and now >= at) { @review(now, edit out) }
}

fn Dispatcher.review(edit self, now: Duration, edit out: Outbox) {
  claim @is_punctual() and not @reviews_by(now)
  claim if (old out).is_faithful(@plan.views) { out.is_faithful(@plan.views) }

  @admit(now)
  @roster.note_cleanings(now)
  @withdraw_stalled_views(edit out)
  @withdraw_second_attempts(now, edit out)
  for id in @plan.machine_ids() { @arrange_transfer(id, edit out) }
  @place_waiting_views(now, edit out)
  while @best_move(now) is some(move) {
    invariant @owes_only(now, [])

    @make_move(move, edit out)
    @place_waiting_views(now, edit out)
  }

  @send_changed_orders(edit out)

  var moments = @open.map(id => @plan.view(id).deadline()).filter(deadline => deadline > now)
  if @upcoming.last() is some(next) { moments.push(@plan.view(next).submitted) }
  @review_at = moments.min()
}
