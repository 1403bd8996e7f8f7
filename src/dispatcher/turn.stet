// One view's turn to choose: it takes an idle machine, or it waits.
part of dispatcher

// A view has `no_room` if no idle machine can hold its files. The report has no line for that.
type Decision = place(Offer, Reason) | wait(Holdup) | no_room

// Places the view on one of the `idle` machines and removes that from the list, or lets it wait.
// `later` has the views that choose after it and could still go ahead of it on a busy machine.
fn Dispatcher.consider(
  edit self,
  id: ViewId,
  later: [ViewId],
  edit idle: List<MachineId>,
  now: Duration,
  edit round: Round,
  edit out: Outbox,
) {
  proved require @roster.idle_are(idle)
  claim @roster.idle_are(idle) and @open == (old self).open

  // An overdue view is placed if it can be, and that gives no other view a new chance.
  claim not (@limit_of(id) <= now and @could_place(id))
  claim every other: ViewId {
    if @could_place(other) { (old self).could_place(other) }
  }

  match @decide(id, later, idle, now, edit round) {
    :place(offer, reason) => {
      out.record(:placed(id, offer, reason))
      @assign(id, offer.machine, edit out)
      idle.retain(machine => machine != offer.machine)
      round.cache.note_placement()
    }
    :wait(holdup) => @holdups.report(id, holdup, edit out)
    :no_room => {}
  }
}

// What the view is to do. If it stays queued, the waits of the views after it will count it.
fn Dispatcher.decide(
  self,
  id: ViewId,
  later: [ViewId],
  idle: [MachineId],
  now: Duration,
  edit round: Round,
) -> Decision {
  claim if result is :place(offer, _) { idle.has(offer.machine) }

  roomy = idle.filter(machine => @fits[Int(id)][Int(machine)])
  if roomy.is_empty() {
    round.deferred.push(id)
    return :no_room
  }

  @enlist_deferred(id, later, now, edit round)
  view = @plan.view(id)
  prospects = @prospects(view, edit round) else {
    asset = @roster.first_unreachable(view.needs) else panic("a file isn't within reach")
    return :wait(:file(asset))
  }

  candidates = @allowed_machines(id, roomy, now, edit round)
  if candidates.is_empty() {
    round.deferred.push(id)
    return :wait(:last_copy(roomy[0]))
  }

  match @weigh(id, candidates, prospects, later, now, edit round) {
    :place(offer, reason) => :place(offer, reason)
    :wait(awaited, passed_over) => {
      @enlist(view, prospects[Int(awaited.machine)], now, edit round)
      :wait(:machine(awaited, passed_over))
    }
    :no_idle_machine => panic("there's a candidate")
  }
}

// Chooses between copying to one of the idle `candidates` and waiting for a busy machine.
fn Dispatcher.weigh(
  self,
  id: ViewId,
  candidates: [MachineId],
  prospects: [Prospect],
  later: [ViewId],
  now: Duration,
  edit round: Round,
) -> Choice {
  proved require are_by_machine(prospects)
  claim if result is :place(offer, _) { candidates.has(offer.machine) }
  claim if result is :wait(_, _) { now < @limit_of(id) }

  idle_offers = candidates.map(machine => prospects[Int(machine)].offer)
  busy_offers = @busy_offers(id, prospects, later, now, edit round)
  placement.choose(idle_offers, busy_offers, @plan.view(id).deadline() - now)
}
