import ./office_file
import ./protocol { Work }

const home = MachineId(0)
const spare = MachineId(1)

// Copying the tower to the spare machine takes 10m.
const machines = """
  file tower@1 size=6GB
  machine home disk=9GB link=80Mbps has=tower@1
  machine spare disk=9GB link=80Mbps
  """

fn dispatcher_for(views: [Str]) -> Dispatcher {
  var text = "{machines}"
  for view in views { text.add("\nview {view}") }
  Dispatcher(office_file.parse(text))
}

fn Dispatcher.woken(edit self, now: Duration) -> Outbox {
  var out = Outbox {}
  @wake(now, edit out)
  out
}

fn Dispatcher.hear(
  edit self,
  now: Duration,
  from: MachineId,
  order_number: Int,
  work: Work,
) -> Outbox {
  var out = Outbox {}
  status = Status { number: now.ms(), order_number, work, copies: Map() }
  @receive(now, from, status, edit out)
  out
}

// The position of the view that each machine is told to render.
fn Dispatcher.jobs(self) -> List<Int?> { @roster.peers.map(peer => peer.view().map(id => Int(id))) }

test "views wait in line for a machine until copying is quicker" {
  var dispatcher = dispatcher_for([
    "a needs=tower@1 takes=4m limit=1h",
    "b needs=tower@1 takes=4m limit=1h",
    "c needs=tower@1 takes=4m limit=1h",
    "d needs=tower@1 takes=4m limit=1h",
  ])

  expect dispatcher.woken(0s).events.count(event => event is :waits(_, _, _)) == 2
  expect dispatcher.jobs() == [0, 3]
}

test "a view stops waiting at its limit if the machine is late" {
  var dispatcher =
    dispatcher_for(["a needs=tower@1 takes=1s limit=1h", "b needs=tower@1 takes=4m limit=5s"])

  _ = dispatcher.woken(0s)
  expect dispatcher.jobs() == [0, none] and dispatcher.alarm() == 5s
  expect dispatcher.woken(5s).events[0] is :placed(_, _, :limit_passed)
  expect dispatcher.jobs() == [0, 1]
}

test "the longest overdue view chooses first" {
  var dispatcher = dispatcher_for([
    "a needs=tower@1 takes=10s limit=0s",
    "b needs=tower@1 takes=10s limit=0s",
    "c needs=tower@1 takes=10s limit=1h",
    "d needs=tower@1 takes=10s limit=2s",
    "e needs=tower@1 takes=10s limit=1s",
  ])

  _ = dispatcher.woken(0s)
  _ = dispatcher.hear(10s, home, 1, :finished(ViewId(0), 0s))
  expect dispatcher.jobs() == [4, 1]
}

test "an order is repeated until a status shows that it arrived" {
  var dispatcher = dispatcher_for(["a needs=tower@1 takes=4m limit=1h"])
  orders = dispatcher.woken(0s).envelopes
  expect orders.size == 1
  expect dispatcher.hear(2s, home, 0, :idle).envelopes == orders
  expect dispatcher.hear(4s, home, 1, :rendering(ViewId(0), 3s)).envelopes == []
  expect dispatcher.hear(3s, home, 0, :idle) == Outbox {}  // This one was overtaken.
}

test "a view isn't placed before it's submitted, and finishes only once" {
  var dispatcher = dispatcher_for(["a needs=tower@1 takes=1s limit=1h at=5s"])
  expect dispatcher.woken(0s) == Outbox {} and dispatcher.alarm() == 5s
  _ = dispatcher.woken(5s)
  done: Work = :finished(ViewId(0), 5s)
  expect dispatcher.hear(6s, home, 1, done).events
    == [:finished(ViewId(0), Render { machine: home, started: 5s, finished: 6s })]
  expect dispatcher.hear(8s, home, 1, done).events == []
  expect dispatcher.jobs() == [none, none]
}

// `spare` is sent to clear its tower for `b`, and `store` reports `b` finished before `spare` has
// answered. So `d` isn't ready there, and `c` goes first, as listed.
test "a copy that a machine was sent to clear doesn't make a view ready" {
  var dispatcher = Dispatcher(office_file.parse("""
    {machines}
    file park@1 size=6GB
    machine store disk=9GB link=80Mbps has=park@1
    view a needs=tower@1 takes=1h limit=0s
    view long needs=park@1 takes=1h limit=0s
    view b needs=park@1 takes=1m limit=0s at=1s
    view c needs=park@1 takes=1m limit=0s at=2s
    view d needs=tower@1 takes=1m limit=0s at=2s
    """))

  var out = Outbox {}
  copies = Map.of(dispatcher.plan.views[0].needs, tower => (tower, Size(tower.size)))
  dispatcher.receive(
    0s,
    spare,
    Status { number: 1, order_number: 0, work: :idle, copies },
    edit out,
  )
  _ = dispatcher.woken(1s)
  expect dispatcher.jobs() == [0, 2, 1]
  _ = dispatcher.hear(2s, MachineId(2), 0, :finished(ViewId(2), 0s))
  expect dispatcher.jobs() == [0, 3, 1]
}

test "of two machines that should finish a view together, the first listed keeps it" {
  var dispatcher = dispatcher_for(["a needs= takes=4m limit=1h"])
  _ = dispatcher.woken(0s)
  _ = dispatcher.hear(20s, spare, 0, :idle)
  _ = dispatcher.woken(20001ms)
  expect dispatcher.jobs() == [0, 0]
  _ = dispatcher.hear(21s, home, 1, :copying(ViewId(0)))
  expect dispatcher.jobs() == [0, none]
}
