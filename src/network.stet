// The simulated network. Every machine has one link to the office's switch, which carries its full
// speed each way. Pieces of files queue for both ends' links, and other messages are too small to.
import random
import ./office { Conditions, MachineId, Office, Outage, Percent }
import ./protocol { Address, Envelope, Piece }
import ./units { BytesPerSecond }

type Link {
  speed: BytesPerSecond,
  outages: List<Outage>,
  sending_until: Duration = 0s,
  receiving_until: Duration = 0s,
  incoming: Incoming? = none,
}

// The piece that was last sent to a machine.
type Incoming { source: MachineId, piece: Piece, due: Duration }

pub data Traffic { messages: Int = 0, lost: Int = 0, file_bytes: i128 = 0 }

pub type Network {
  conditions: Conditions,
  links: List<Link>,
  rng: random.Rng,
  pub readonly traffic: Traffic = Traffic {},
}

pub fn Network.new(plan: Office, seed: Int) -> Network {
  links = plan.machine_ids().map(id => Link {
    speed: plan.machine(id).link,
    outages: plan.outages.filter(outage => outage.machine == id),
  })

  Network { conditions: plan.conditions, links, rng: random.new(seed) }
}

spec fn file_bytes_in(envelope: Envelope) -> Int {
  Envelope { from: :station(_), to: :station(_), message: :piece(piece) } = envelope else return 0
  piece.length
}

// Returns the times at which the message arrives: none if it's lost, and two if it's repeated.
pub fn Network.send(edit self, now: Duration, envelope: Envelope) -> List<Duration> {
  // Each message is counted once, and as lost only if no copy of it arrives. The exception is a
  // piece that's already queued, which isn't sent again.
  claim if @traffic == old @traffic {
    envelope.message is :piece(_) and result.is_empty()
  } else {
    @traffic.messages == (old @traffic).messages + 1
      and @traffic.lost == (old @traffic).lost + (if result.is_empty() { 1 } else { 0 })
      and @traffic.file_bytes == (old @traffic).file_bytes + file_bytes_in(envelope)
  }

  var arrivals = List<Duration>(), carried = now
  if envelope is Envelope { from: :station(source), to: :station(target), message: :piece(piece) } {
    carried = @carry(now, source, target, piece) else return arrivals
  }

  if not @happens(@conditions.loss) {
    arrivals.push(carried + @draw_delay())
    if @happens(@conditions.duplicates) { arrivals.push(carried + @draw_delay()) }
  }

  arrivals.retain(
    at => @is_connected(envelope.from, now, at) and @is_connected(envelope.to, now, at)
  )
  @traffic.messages += 1
  if arrivals.is_empty() { @traffic.lost += 1 }
  arrivals
}

// Returns when the piece has crossed both links, or none if it's already queued on them. Without
// that exception, a crowded link would fill up with answers to repeated requests.
fn Network.carry(
  edit self,
  now: Duration,
  source: MachineId,
  target: MachineId,
  piece: Piece,
) -> Duration? {
  if @links[Int(target)].incoming is some(last)
      and last.source == source
      and last.piece == piece
      and now < last.due {
    return none
  }

  edit uplink = @links[Int(source)]
  start = max(now, uplink.sending_until)
  sent = start + units.transfer_time(piece.length, uplink.speed)
  uplink.sending_until = sent

  edit downlink = @links[Int(target)]
  received =
    max(start, downlink.receiving_until) + units.transfer_time(piece.length, downlink.speed)
  due = max(sent, received)
  downlink.receiving_until = due
  downlink.incoming = Incoming { source, piece, due }
  @traffic.file_bytes += piece.length
  due
}

fn Network.happens(edit self, chance: Percent) -> Bool { @rng.below(100) < chance }

fn Network.draw_delay(edit self) -> Duration {
  spread = @conditions.max_delay - @conditions.min_delay
  @conditions.min_delay + @rng.below(spread.micros() + 1) * 1us
}

// Whether the node can be reached for the whole of this time.
fn Network.is_connected(self, node: Address, from: Duration, to: Duration) -> Bool {
  :station(id) = node else return true
  @links[Int(id)].outages.all(outage => to < outage.from or outage.is_over(from))
}
