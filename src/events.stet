// What the nodes say about what they do. The report is made from these, and no node reads them.
import ./office { Asset, MachineId, Outage, View, ViewId }
import ./placement { Move, Offer, Reason }
import ./protocol { Address, Envelope, Message, Transfer }

pub type Event =
  // From the dispatcher
  | placed(ViewId, Offer, Reason)
  | moved(Move)
  | waits(ViewId, busy: Offer, idle: Offer)
  | blocked(ViewId, Asset)
  | held_back(ViewId, MachineId)
  | arranged(MachineId, Transfer)
  | finished(ViewId, Render)
  | went_silent(MachineId)
  | came_back(MachineId)
  | withdrawn(ViewId, MachineId, Withdrawal)
  // From a workstation
  | cleaned(MachineId, freed: Size)
  | cleared(MachineId, Asset)
  | received(MachineId, Receipt)
  | started(MachineId, ViewId)
  | drawn(MachineId, ViewId)
  | dropped(MachineId, ViewId)
  // From the simulation
  | outage_began(Outage)
  | outage_ended(Outage)
  | missed_cleaning(MachineId)

// Why a view was taken off a machine.
pub type Withdrawal =
  | silence
  | restart
  | came_back_without
  | no_source(Asset)
  | overtaken_by(MachineId)

pub data Render { machine: MachineId, started: Duration, finished: Duration }

// A piece of a file that a machine has stored, on behalf of a view.
pub data Receipt { view: ViewId, asset: Asset, source: MachineId, bytes: Size, is_last: Bool }

// Nodes use no clock and no network. They're told the time, and leave all that they do in here.
pub data Outbox { envelopes: List<Envelope> = [], events: List<Event> = [] }

pub spec fn Outbox.is_faithful(self, views: [View]) -> Bool {
  every envelope in @envelopes { envelope.is_faithful(views) }
}

pub fn Outbox.send(edit self, from: Address, to: Address, take message: Message) {
  @envelopes.push(Envelope { from, to, message })
}

pub fn Outbox.record(edit self, take event: Event) { @events.push(event) }
