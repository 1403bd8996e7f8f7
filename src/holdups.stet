// Remembers what each queued view has said that it waits for, so that it says so only once.
import ./events { Event, Outbox }
import ./office { Asset, MachineId, ViewId }
import ./placement { Offer }

// Why a view stays queued, though an idle machine has room for its files.
pub type Holdup =
  | machine(busy: Offer, idle: Offer)  // It should start sooner on a busy machine.
  | file(Asset)                        // No machine within reach has this file.
  | last_copy(MachineId)               // This idle machine would have to clear a last copy.

// Naming a different machine is nothing new, but naming a different file is.
fn Holdup.repeats(self, earlier: Holdup) -> Bool {
  match self {
    :machine(_, _) => earlier is :machine(_, _)
    :file(_) => earlier == self
    :last_copy(_) => earlier is :last_copy(_)
  }
}

fn Holdup.event(self, view: ViewId) -> Event {
  match self {
    :machine(busy, idle) => :waits(view, busy, idle)
    :file(asset) => :blocked(view, asset)
    :last_copy(machine) => :held_back(view, machine)
  }
}

pub type Holdups { said: Map<ViewId, Holdup> }

pub fn Holdups.new() -> Holdups { Holdups { said: Map() } }

pub fn Holdups.report(edit self, view: ViewId, holdup: Holdup, edit out: Outbox) {
  if @said.get(view) is some(earlier) and holdup.repeats(earlier) { return }
  @said[view] = holdup
  out.record(holdup.event(view))
}

pub fn Holdups.forget_view(edit self, view: ViewId) { _ = @said.swap_remove(view) }

pub fn Holdups.forget_waits_for(edit self, machine: MachineId) {
  @said.retain((_, holdup) => not (holdup is :machine(busy, _) and busy.machine == machine))
}
