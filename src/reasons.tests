// The part of the auditor that checks the dispatcher's reasons. It works out every estimate afresh,
// from NOTES.md and from what the dispatcher has heard.
import ./events { Event, Withdrawal }
import ./hearsay { Hearsay }
import ./office { Asset, MachineId, ViewId }
import ./placement { Move, Offer, Reason }

// A view that's expected on a busy machine, and how long it should take there.
type Waiter { view: ViewId, machine: MachineId, takes: Duration }

fn Waiter.new(heard: Hearsay, view: ViewId, offer: Offer) -> Waiter {
  takes = offer.copy_time + heard.plan.views[Int(view)].render_time
  Waiter { view, machine: offer.machine, takes }
}

// A reason to wait is given only once, so `holdups` has each queued view's latest, unless it named
// a machine that has since gone silent. `waiters` and `passed`, the views that have had their turn,
// last for one round of choosing.
pub type Reasons {
  holdups: Map<ViewId, Event> = Map(),
  waiters: List<Waiter> = [],
  passed: Set<ViewId> = Set(),
}

pub fn Reasons.new() -> Reasons { Reasons {} }

// `heard` doesn't include this event yet.
pub fn Reasons.observe(edit self, heard: Hearsay, now: Duration, event: Event) {
  match event {
    :placed(view, offer, reason) => {
      @begin_turn(heard, now, view)
      @check_placement(heard, now, view, offer, reason)
      _ = @holdups.swap_remove(view)
    }
    :moved(move) => {
      // The queued views have all chosen by now, and will choose again.
      @close_round(heard, now)
      expect move == next_move(heard)
      _ = @holdups.swap_remove(move.view)
    }
    :waits(view, busy, idle) => {
      @begin_turn(heard, now, view)
      expect idle == best_idle_offer(heard, now, view)
      expect busy == @awaited(heard, now, view)
      expect @holdups.get(view) is not some(:waits(_, _, _))
      @holdups[view] = event
      @check_holdup(heard, now, view)
    }
    :blocked(view, _) | :held_back(view, _) => {
      @begin_turn(heard, now, view)
      if event is :held_back(_, id) {
        expect heard.is_idle(id) and heard.fits(id, view)
        expect @holdups.get(view) is not some(:held_back(_, _))
      }

      expect @holdups.get(view) != event
      @holdups[view] = event
      @check_holdup(heard, now, view)
    }
    :went_silent(id) => {
      @holdups.retain((_, said) => not (said is :waits(_, busy, _) and busy.machine == id))
    }
    :withdrawn(view, id, why) => check_withdrawal(heard, now, view, id, why)
    :arranged(id, transfer) => {
      view = heard.machines[Int(id)].job else panic("a machine copies only for a view")
      expect heard.needs(view).has(transfer.asset) and not heard.has(id, transfer.asset)
      expect heard.sources(transfer.asset).has(transfer.source)
    }
    else => {}
  }
}

// Ends the round of choosing. It leaves no move to be made.
pub fn Reasons.end_round(edit self, heard: Hearsay, now: Duration) {
  @close_round(heard, now)
  expect next_move(heard) is none
}

fn Reasons.close_round(edit self, heard: Hearsay, now: Duration) {
  @pass_over(heard, now, heard.queued(now))
  @waiters.clear()
  @passed.clear()
}

fn Reasons.begin_turn(edit self, heard: Hearsay, now: Duration, view: ViewId) {
  turn = heard.turn(now, view)
  @pass_over(heard, now, heard.queued(now).filter(other => heard.turn(now, other) < turn))
  expect not @passed.has(view)
  @passed.add(view)
}

// Nothing new was said of these views. So each fits no idle machine, or its last reason still
// holds.
fn Reasons.pass_over(edit self, heard: Hearsay, now: Duration, views: [ViewId]) {
  for view in views.sorted_by(view => heard.turn(now, view)) {
    if @passed.has(view) { continue }
    @passed.add(view)
    if heard.idle_with_room(view).is_empty() {
      @line_up(heard, now, view)
    } else {
      @check_holdup(heard, now, view)
    }
  }
}

// A view that can use no idle machine is waiting for a busy one. It will go there ahead of the
// views that choose after it if it's overdue, or if it will be ready there.
fn Reasons.line_up(edit self, heard: Hearsay, now: Duration, view: ViewId) {
  if not heard.needs(view).all(asset => heard.is_reachable(asset)) { return }
  soonest = @busy_offers(heard, now, view).min_by(starts_in) else return
  if now >= heard.deadline(view) or soonest.bytes == 0 {
    @waiters.push(Waiter(heard, view, soonest))
  }
}

fn Reasons.check_holdup(edit self, heard: Hearsay, now: Duration, view: ViewId) {
  match @holdups.get(view) {
    some(:blocked(_, asset)) =>
      expect heard.needs(view).has(asset) and not heard.is_reachable(asset)
    some(:held_back(_, _)) => {
      expect now < heard.deadline(view) and idle_offers(heard, now, view) == []
      @line_up(heard, now, view)
    }
    some(:waits(_, _, _)) => {
      awaited = @awaited(heard, now, view)
      expect best_idle_offer(heard, now, view) is some(idle) and starts_in(awaited) < idle.copy_time
      @waiters.push(Waiter(heard, view, awaited))
    }
    else => panic("a view stays queued beside an idle machine, and no reason was given")
  }
}

fn Reasons.awaited(self, heard: Hearsay, now: Duration, view: ViewId) -> Offer {
  in_time =
    @busy_offers(heard, now, view).filter(offer => now + offer.free_in < heard.deadline(view))
  in_time.min_by(starts_in) else panic("no machine is due within the limit")
}

fn Reasons.check_placement(
  self,
  heard: Hearsay,
  now: Duration,
  view: ViewId,
  chosen: Offer,
  reason: Reason,
) {
  expect chosen == best_idle_offer(heard, now, view)
  busy = @busy_offers(heard, now, view)
  deadline = heard.deadline(view)
  expect busy.all(offer => now + offer.free_in >= deadline or starts_in(offer) >= chosen.copy_time)

  expect (reason is :has_files) == (chosen.bytes == 0)
  expect (reason is :limit_passed) == (chosen.bytes > 0 and now >= deadline)
  match reason {
    :has_files | :limit_passed => {}
    :nothing_to_wait_for => expect busy == []
    :quicker_than(rival) => {
      expect rival == busy.min_by(starts_in) and chosen.copy_time <= starts_in(rival)
    }
    :would_outlast_limit(rival) => {
      expect rival == busy.min_by(starts_in) and starts_in(rival) < chosen.copy_time
      expect now + rival.free_in >= deadline
    }
  }
}

fn check_withdrawal(heard: Hearsay, now: Duration, view: ViewId, id: MachineId, why: Withdrawal) {
  expect heard.machines[Int(id)].job == view
  expect heard.machines[Int(id)].is_silent == (why is :silence)
  match why {
    :silence => {}
    :restart => expect heard.machines[Int(id)].status.work is :idle
      and heard.plan.outages.any(
        cut => cut.machine == id and cut.kind is :switched_off and cut.from < now
      )
    :came_back_without => expect heard.machines[Int(id)].is_taken_off
    :no_source(asset) => expect heard.needs(view).has(asset) and not heard.is_reachable(asset)
    :overtaken_by(winner) => {
      expect winner != id and heard.machines[Int(winner)].job == view
      expect not heard.machines[Int(winner)].is_silent

      // Between two that are still copying, it turns on transfers that are about to be rearranged.
      if [id, winner].any(machine => heard.needs(view).all(asset => heard.has(machine, asset))) {
        expect free_in(heard, now, winner) <= free_in(heard, now, id)
      }
    }
  }
}

// Of the views that can move, the one that saves most.
fn next_move(heard: Hearsay) -> Move? {
  least_saving = try heard.plan.least_saving
  var best: Move? = none, to_save = least_saving
  for view in heard.plan.view_ids().sorted_by(view => heard.plan.views[Int(view)].submitted) {
    move = quickest_move(heard, view) else continue
    saving = move.from.copy_time - move.to.copy_time
    if saving > to_save or (saving == to_save and best is none) {
      best = move
      to_save = saving
    }
  }

  best
}

// Where the view's copy would be shortest, of the machines that it may move to.
fn quickest_move(heard: Hearsay, view: ViewId) -> Move? {
  at = try heard.machines.find_where(machine => machine.job == view and not machine.is_silent)
  if heard.machines[at].status.work is :rendering(drawing, _) and drawing == view { return none }
  (own, needs) = (MachineId(at), heard.needs(view))
  if heard.last_copies(own).any(asset => needs.has(asset)) { return none }
  allowed = heard.idle_with_room(view).filter(id => {
    not heard.departures.has((view, id)) and heard.has_room(id, needs + heard.last_copies(id))
  })

  to = try allowed.map(id => estimate(heard, id, needs, 0s, except: own)).min_by(starts_in)
  Move { view, from: estimate(heard, own, needs, 0s, except: own), to }
}

fn starts_in(offer: Offer) -> Duration { offer.free_in + offer.copy_time }

// The idle machines that can hold the view's files and their last copies too. If there are none, an
// overdue view takes any with room for its files.
fn idle_offers(heard: Hearsay, now: Duration, view: ViewId) -> List<Offer> {
  roomy = heard.idle_with_room(view)
  harmless = roomy.filter(id => heard.has_room(id, heard.needs(view) + heard.last_copies(id)))
  allowed = if harmless.is_empty() and now >= heard.deadline(view) { roomy } else { harmless }
  allowed.map(id => estimate(heard, id, heard.needs(view), 0s))
}

fn best_idle_offer(heard: Hearsay, now: Duration, view: ViewId) -> Offer? {
  idle_offers(heard, now, view).min_by(offer => offer.copy_time)
}

// Each view whose turn is still to come is expected where it would start soonest without copying.
fn Reasons.busy_offers(self, heard: Hearsay, now: Duration, view: ViewId) -> List<Offer> {
  var later = List<Waiter>()
  unpassed = heard.queued(now).filter(other => not @passed.has(other))
  for other in unpassed.sorted_by(other => heard.turn(now, other)) {
    if now >= heard.deadline(view) or not heard.homes(view).is_empty() { break }
    if not heard.needs(other).all(asset => heard.is_reachable(asset)) { continue }
    ready = waits(heard, now, @waiters + later, other, []).filter(offer => offer.bytes == 0)
    if ready.min_by(starts_in) is some(offer) { later.push(Waiter(heard, other, offer)) }
  }

  waits(heard, now, @waiters, view, later)
    .filter(offer => offer.bytes == 0 or not is_kept_off(heard, now, view, offer.machine))
}

// Plays out each busy machine's line as far as this view. The machine takes the overdue views
// first, and after that the first that would copy nothing, or else the first.
fn waits(
  heard: Hearsay,
  now: Duration,
  earlier: [Waiter],
  view: ViewId,
  later: [Waiter],
) -> List<Offer> {
  var offers = List<Offer>()
  for id in heard.plan.machine_ids() {
    job = heard.machines[Int(id)].job else continue
    if heard.machines[Int(id)].is_silent or not heard.fits(id, view) { continue }
    var line = earlier.filter(waiter => waiter.machine == id)
      + [Waiter { view, machine: id, takes: 0s }]
      + later.filter(waiter => waiter.machine == id)
    var files = heard.needs(job), wait = free_in(heard, now, id)
    loop {
      overdue = line.find_where(waiter => now >= heard.deadline(waiter.view))
      ready = line.find_where(waiter => {
        heard.needs(waiter.view).all(asset => files.has(asset) or heard.keeps(id, asset))
      })

      next = line.remove(overdue else ready else 0)
      if next.view == view { break }
      wait += next.takes
      files += heard.needs(next.view)
    }

    offers.push(estimate(heard, id, heard.needs(view).filter(asset => not files.has(asset)), wait))
  }

  offers
}

// Whether the rule on last copies will keep the view off this busy machine, once the machine's own
// view has finished. By then, other machines may have finished the copies that they're making.
fn is_kept_off(heard: Hearsay, now: Duration, view: ViewId, id: MachineId) -> Bool {
  if now >= heard.deadline(view) { return false }
  own = heard.machines[Int(id)].job else panic("the machine isn't busy")
  others = heard.plan.machine_ids().filter(other => other != id)
  fetched = others.flat_map(other => {
    job = heard.machines[Int(other)].job else return []
    if heard.machines[Int(other)].is_silent { return [] }
    takes = free_in(heard, now, other) - heard.plan.views[Int(job)].render_time
    if takes <= free_in(heard, now, id) { heard.needs(job) } else { [] }
  })

  left = heard.plan.view_ids().filter(other => other != own and not heard.finished.has(other))
  last = left.flat_map(other => heard.needs(other)).filter(asset => {
    (heard.keeps(id, asset) or heard.needs(own).has(asset))
      and not fetched.has(asset)
      and not others.any(other => heard.keeps(other, asset))
  })

  not heard.has_room(id, heard.needs(view) + last)
}

fn free_in(heard: Hearsay, now: Duration, id: MachineId) -> Duration {
  view = heard.machines[Int(id)].job else panic("the machine isn't busy")
  render_time = heard.plan.views[Int(view)].render_time
  if heard.machines[Int(id)].status.work is :rendering(drawing, started) and drawing == view {
    return max(started + render_time - now, 0s)
  }

  estimate(heard, id, heard.needs(view), 0s, except: id).copy_time + render_time
}

// Each file comes from the source with the most speed to spare. A source's link is shared evenly
// with the machines that copy from it already, `except` one.
fn estimate(
  heard: Hearsay,
  id: MachineId,
  files: [Asset],
  wait: Duration,
  except: MachineId? = none,
) -> Offer {
  ids = heard.plan.machine_ids()
  var bytes = 0, milliseconds = 0
  for asset in files.filter(asset => not heard.keeps(id, asset)) {
    shares = heard.sources(asset).map(source => {
      others = ids.count(other => other != except and heard.source(other) == source)
      heard.plan.machines[Int(source)].link.ceil_div(others + 1)
    })

    speed = min(shares.max() else panic("no source"), heard.plan.machines[Int(id)].link)
    received = heard.machines[Int(id)].status.copies.get(asset) else 0
    kept = if heard.may_lose(id, asset) { 0 } else { received }
    lacking = asset.size - kept
    bytes += lacking
    milliseconds += (lacking * 1000).ceil_div(speed)
  }

  Offer { machine: id, free_in: wait, bytes, copy_time: milliseconds * 1ms }
}
