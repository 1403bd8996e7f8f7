// The messages that the nodes exchange. Any of them may be lost, repeated or overtaken, so orders
// and statuses are numbered, and each gives the sender's whole state and not a change to it.
import ./office { Asset, MachineId, View, ViewId }
import ./units { BytesPerSecond }

// How often a workstation sends its status when nothing has changed.
pub const heartbeat = 2s

pub type Address = dispatcher | station(MachineId)

// `precious` lists the copies to clear last, starting with the one that would be missed most.
pub data Job { view: ViewId, needs: List<Asset>, render_time: Duration, precious: List<Asset> }

// Whether it gives the files and the render time that staff listed for its view.
pub spec fn Job.is_faithful(self, views: [View]) -> Bool {
  0 <= Int(@view) < views.size
    and @needs == views[Int(@view)].needs
    and @render_time == views[Int(@view)].render_time
}

// `speed` is that of the slower of the two machines' links.
pub data Transfer { asset: Asset, source: MachineId, speed: BytesPerSecond }

// All that the dispatcher wants one workstation to be doing.
pub data Order { number: Int = 0, job: Job? = none, transfer: Transfer? = none }

pub spec fn Order.is_faithful(self, views: [View]) -> Bool {
  if @job is some(job) { job.is_faithful(views) }
}

pub type Work =
  | idle
  | copying(ViewId)
  | rendering(view: ViewId, started: Duration)
  | finished(view: ViewId, started: Duration)

pub fn Work.view(self) -> ViewId? {
  match self {
    :idle => none
    :copying(view) | :rendering(view, _) | :finished(view, _) => view
  }
}

// `copies` says how many bytes the workstation has of each file that isn't one of its originals.
pub data Status {
  number: Int,
  sent_at: Duration,
  order_number: Int,
  work: Work,
  copies: Map<Asset, Size>,
}

pub spec fn Status.has_whole(self, asset: Asset) -> Bool { @copies.get(asset) == asset.size }

// Whether anything has changed, apart from the progress of a copy.
pub fn Status.differs_from(self, earlier: Status) -> Bool {
  // A file that has become whole, or has gone, is always news.
  claim if not result {
    every asset: Asset { @has_whole(asset) == earlier.has_whole(asset) }
  }

  // So is a copy that a cleaning has set back.
  claim if not result {
    every asset, bytes in earlier.copies { @copies.get(asset) is some(later) and later >= bytes }
  }

  if @order_number != earlier.order_number or @work != earlier.work { return true }
  if @copies.size != earlier.copies.size { return true }

  // Only an order or a cleaning rearranges a disk, so the copies can be compared by position.
  for at in 0..@copies.size {
    asset = @copies.key_at(at)
    is_whole = @copies.value_at(at) == asset.size
    was_whole = earlier.copies.value_at(at) == asset.size
    if asset != earlier.copies.key_at(at) or is_whole != was_whole { return true }
    if @copies.value_at(at) < earlier.copies.value_at(at) { return true }
  }

  false
}

pub data Piece { asset: Asset, offset: Size, length: Size }

pub type Message =
  | order(Order)    // from the dispatcher to a workstation
  | status(Status)  // from a workstation to the dispatcher
  | request(Piece)  // from a workstation to a peer that has the file
  | piece(Piece)    // the peer's answer, which stands for the bytes themselves

pub data Envelope { from: Address, to: Address, message: Message }

pub spec fn Envelope.is_faithful(self, views: [View]) -> Bool {
  if @message is :order(order) { order.is_faithful(views) }
}
