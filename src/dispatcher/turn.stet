// One view's turn to choose: it takes an idle machine, or it waits.
part of dispatcher

// Places the view on one of the `idle` machines and removes that from the list, or lets it wait.
// `later` has the views that choose after it and could still go ahead of it on a busy machine.
fn Dispatcher.consider(
  edit self,
  id: ViewId,
  later: [ViewId],
  edit idle: List<MachineId>,
  now: Duration,
  edit lines: Lines,
  edit out: Outbox,
) {
  proved require @roster.idle_are(idle)
  claim @roster.idle_are(idle) and @open == (old self).open

  // An overdue view is placed if it can be, and that gives no other view a new chance.
  claim not (@limit_of(id) <= now and @could_place(id))
  claim every other: ViewId {
    if @could_place(other) { (old self).could_place(other) }
  }

  view = @plan.view(id)
  var candidates = idle.filter(machine => @fits[Int(id)][Int(machine)])
  if candidates.is_empty() {
    lines.unsorted.push(id)
    return
  }

  @line_up(id, later, now, edit lines)
  costs = @costs(view, edit lines) else {
    asset = @roster.first_unreachable(view.needs) else panic("a file isn't within reach")
    if @note_holdup(id, :file(asset)) { out.record(:blocked(id, asset)) }
    return
  }

  // Clearing a file's last copy strands other views, so only an overdue view with no choice does
  // it.
  harmless = candidates.filter(
    machine => @keeps_last_copies(machine, id, lines.guarded_copies(self, machine, now))
  )
  prove every machine in harmless { idle.has(machine) }
  if not harmless.is_empty() {
    candidates = harmless
  } else if now < view.deadline() {
    if @note_holdup(id, :last_copy) { out.record(:held_back(id, candidates[0])) }
    lines.unsorted.push(id)
    return
  }

  match @weigh(id, candidates, costs, later, now, edit lines) {
    :place(offer, reason) => {
      prove idle.has(offer.machine)
      out.record(:placed(id, offer, reason))
      @assign(id, offer.machine, edit out)
      idle.retain(machine => machine != offer.machine)
      lines.memo = Memo {}
    }
    :wait(awaited, passed_over) => {
      @join(view, awaited.machine, costs[Int(awaited.machine)], now, edit lines)
      if @note_holdup(id, :machine(awaited.machine)) {
        out.record(:waits(id, awaited, passed_over))
      }
    }
    :no_idle_machine => panic("there's a candidate")
  }
}

// Chooses between copying to one of the idle `candidates` and waiting for a busy machine.
fn Dispatcher.weigh(
  self,
  id: ViewId,
  candidates: [MachineId],
  costs: [Cost],
  later: [ViewId],
  now: Duration,
  edit lines: Lines,
) -> Choice {
  claim if result is :place(offer, _) { candidates.has(offer.machine) }
  claim if result is :wait(_, _) { now < @limit_of(id) }

  idle_offers = candidates.map(machine => costs[Int(machine)].offer(machine, 0s))
  busy_offers = @busy_offers(id, costs, later, now, edit lines)
  placement.choose(idle_offers, busy_offers, @plan.view(id).deadline() - now)
}
