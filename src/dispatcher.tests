import ./office_file
import ./protocol { Envelope, Work }

const home = MachineId(0)
const spare = MachineId(1)
const third = MachineId(2)

// Copying the tower to the spare machine takes 10m.
const machines = """
  file tower@1 size=6GB
  machine home disk=9GB link=80Mbps has=tower@1
  machine spare disk=9GB link=80Mbps
  """

fn dispatcher_for(views: [Str]) -> Dispatcher {
  var text = "{machines}"
  for view in views { text.add("\nview {view}") }
  Dispatcher(office_file.parse(text))
}

fn Dispatcher.woken(edit self, now: Duration) -> Outbox {
  var out = Outbox {}
  @wake(now, edit out)
  out
}

// Statuses are numbered by their times, from 1, as the dispatcher would ignore a 0.
fn Dispatcher.hear(
  edit self,
  now: Duration,
  from: MachineId,
  order_number: Int,
  work: Work,
  whole_copies: [Asset] = [],
) -> Outbox {
  var out = Outbox {}
  copies = Map.of(whole_copies, asset => (asset, Size(asset.size)))
  status = Status { number: now.ms() + 1, sent_at: now, order_number, work, copies }
  @receive(now, from, status, edit out)
  out
}

// The position of the view that each machine is told to render.
fn Dispatcher.jobs(self) -> List<Int?> { @roster.peers.map(peer => peer.view().map(id => Int(id))) }

test "views wait in line for a machine until copying is quicker" {
  var dispatcher = dispatcher_for([
    "a needs=tower@1 takes=4m limit=1h",
    "b needs=tower@1 takes=4m limit=1h",
    "c needs=tower@1 takes=4m limit=1h",
    "d needs=tower@1 takes=4m limit=1h",
  ])

  expect dispatcher.woken(0s).events.count(event => event is :waits(_, _, _)) == 2
  expect dispatcher.jobs() == [0, 3]
}

test "a view stops waiting at its limit if the machine is late" {
  var dispatcher =
    dispatcher_for(["a needs=tower@1 takes=1s limit=1h", "b needs=tower@1 takes=4m limit=5s"])

  _ = dispatcher.woken(0s)
  expect dispatcher.jobs() == [0, none] and dispatcher.alarm() == 5s
  expect dispatcher.woken(5s).events[0] is :placed(_, _, :limit_passed)
  expect dispatcher.jobs() == [0, 1]
}

test "the longest overdue view chooses first" {
  var dispatcher = dispatcher_for([
    "a needs=tower@1 takes=10s limit=0s",
    "b needs=tower@1 takes=10s limit=0s",
    "c needs=tower@1 takes=10s limit=1h",
    "d needs=tower@1 takes=10s limit=2s",
    "e needs=tower@1 takes=10s limit=1s",
  ])

  _ = dispatcher.woken(0s)
  _ = dispatcher.hear(10s, home, 1, :finished(ViewId(0), 0s))
  expect dispatcher.jobs() == [4, 1]
}

test "an order is repeated until a status shows that it arrived" {
  var dispatcher = dispatcher_for(["a needs=tower@1 takes=4m limit=1h"])
  orders = dispatcher.woken(0s).envelopes
  expect orders.size == 1
  expect dispatcher.hear(2s, home, 0, :idle).envelopes == orders
  expect dispatcher.hear(4s, home, 1, :rendering(ViewId(0), 3s)).envelopes == []
  expect dispatcher.hear(3s, home, 0, :idle) == Outbox {}  // This one was overtaken.
}

test "a view isn't placed before it's submitted, and finishes only once" {
  var dispatcher = dispatcher_for(["a needs=tower@1 takes=1s limit=1h at=5s"])
  expect dispatcher.woken(0s) == Outbox {} and dispatcher.alarm() == 5s
  _ = dispatcher.woken(5s)
  done: Work = :finished(ViewId(0), 5s)
  expect dispatcher.hear(6s, home, 1, done).events
    == [:finished(ViewId(0), Render { machine: home, started: 5s, finished: 6s })]
  expect dispatcher.hear(8s, home, 1, done).events == []
  expect dispatcher.jobs() == [none, none]
}

// `spare` is sent to clear its tower for `b`, and `store` reports `b` finished before `spare` has
// answered. So `d` isn't ready there, and `c` goes first, as listed.
test "a copy that a machine was sent to clear doesn't make a view ready" {
  var dispatcher = Dispatcher(office_file.parse("""
    {machines}
    file park@1 size=6GB
    machine store disk=9GB link=80Mbps has=park@1
    view a needs=tower@1 takes=1h limit=0s
    view long needs=park@1 takes=1h limit=0s
    view b needs=park@1 takes=1m limit=0s at=1s
    view c needs=park@1 takes=1m limit=0s at=2s
    view d needs=tower@1 takes=1m limit=0s at=2s
    """))

  tower = dispatcher.plan.views[0].needs[0]
  _ = dispatcher.hear(0s, spare, 0, :idle, whole_copies: [tower])
  _ = dispatcher.woken(1s)
  expect dispatcher.jobs() == [0, 2, 1]
  _ = dispatcher.hear(2s, MachineId(2), 0, :finished(ViewId(2), 0s))
  expect dispatcher.jobs() == [0, 3, 1]
}

test "of two machines that should finish a view together, the first listed keeps it" {
  var dispatcher = dispatcher_for(["a needs= takes=4m limit=1h"])
  _ = dispatcher.woken(0s)
  _ = dispatcher.hear(20s, spare, 0, :idle)
  _ = dispatcher.woken(20001ms)
  expect dispatcher.jobs() == [0, 0]
  _ = dispatcher.hear(21s, home, 1, :copying(ViewId(0)))
  expect dispatcher.jobs() == [0, none]
}

// `a` has `home`, so `b` is sent to copy the tower to `spare`.
fn dispatcher_with_moves() -> Dispatcher {
  var dispatcher = Dispatcher(office_file.parse("""
    {machines}
    view a needs=tower@1 takes=1s limit=0s
    view b needs=tower@1 takes=1m limit=0s
    moves saving=1m
    """))

  _ = dispatcher.woken(0s)
  dispatcher
}

// Whom each order is for, and the position of the view that it gives.
fn orders_in(out: Outbox) -> List<(MachineId, Int?)> {
  out.envelopes.filter_map(envelope => {
    Envelope { to: :station(id), message: :order(order), .. } = envelope else return none
    (id, order.job.map(job => Int(job.view)))
  })
}

test "each machine hears of a move in one order, which is repeated until it arrives" {
  var dispatcher = dispatcher_with_moves()
  expect orders_in(dispatcher.hear(1s, home, 1, :finished(ViewId(0), 0s)))
    == [(home, 1), (spare, none)]
  expect orders_in(dispatcher.hear(2s, spare, 1, :copying(ViewId(1)))) == [(spare, none)]
  expect orders_in(dispatcher.hear(3s, home, 1, :finished(ViewId(0), 0s))) == [(home, 1)]
  expect dispatcher.hear(4s, spare, 2, :idle) == Outbox {}
}

// These statuses leave out the tower, so that by the estimates `b` would save 10m.
test "a view that's heard to be rendering doesn't move" {
  var dispatcher = dispatcher_with_moves()
  _ = dispatcher.hear(1s, spare, 1, :rendering(ViewId(1), 1s))
  _ = dispatcher.hear(2s, home, 1, :finished(ViewId(0), 0s))
  expect dispatcher.jobs() == [none, 1]
}

test "a move stands though the old machine has started the view, unless it finishes first" {
  var dispatcher = dispatcher_with_moves()
  _ = dispatcher.hear(1s, home, 1, :finished(ViewId(0), 0s))
  expect orders_in(dispatcher.hear(2s, spare, 1, :rendering(ViewId(1), 1s))) == [(spare, none)]
  expect dispatcher.jobs() == [1, none]

  expect dispatcher.hear(3s, spare, 1, :finished(ViewId(1), 1s)).events
    == [:finished(ViewId(1), Render { machine: spare, started: 1s, finished: 61s })]
  expect dispatcher.jobs() == [none, none]
}

// `b` moves to `third` once that's free. Then `spare` turns out to have finished the copy.
test "a view doesn't move back to a machine that it has moved off" {
  var dispatcher = Dispatcher(office_file.parse("""
    file tower@1 size=6GB
    file park@1 size=1GB
    machine home disk=9GB link=80Mbps has=tower@1
    machine spare disk=9GB link=8Mbps
    machine third disk=9GB link=80Mbps has=park@1
    view a needs=tower@1 takes=1h limit=0s
    view b needs=tower@1 takes=1m limit=0s
    view c needs=park@1 takes=1s limit=0s
    moves saving=1m
    """))

  _ = dispatcher.woken(0s)
  _ = dispatcher.hear(1s, third, 1, :finished(ViewId(2), 0s))
  expect dispatcher.jobs() == [0, none, 1]

  tower = dispatcher.plan.views[1].needs[0]
  _ = dispatcher.hear(2s, spare, 2, :idle, whole_copies: [tower])
  expect dispatcher.jobs() == [0, none, 1]
}

// `c` is overdue, so it takes `third`, which is too small for `b`. Then `b` leaves `spare`.
test "a view can be placed and moved at one instant, and each machine still gets one order" {
  var dispatcher = Dispatcher(office_file.parse("""
    file tower@1 size=2GB
    file park@1 size=1GB
    machine home disk=2GB link=8Gbps has=tower@1
    machine spare disk=9GB link=8Mbps has=park@1
    machine third disk=1GB link=8Mbps
    view a needs=tower@1 takes=1s limit=0s
    view b needs=tower@1 takes=1m limit=0s
    view c needs=park@1 takes=1m limit=0s at=1s
    moves saving=1m
    """))

  _ = dispatcher.woken(0s)
  out = dispatcher.hear(1s, home, 1, :finished(ViewId(0), 0s))
  expect out.events.count(event => event is :moved(_)) == 2
  expect orders_in(out) == [(home, 1), (third, none), (spare, 2)]
}
