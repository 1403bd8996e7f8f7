import ./office { Asset }

const here = MachineId(0)
const peer = MachineId(1)
const lobby = ViewId(0)
const old_tower = Asset { number: 0, size: 15 }
const new_tower = Asset { number: 1, size: 15 }

fn station() -> Workstation {
  Workstation(
    here,
    Machine { name: "ipê", disk_size: 30, link: 10, originals: Set.of([old_tower]) },
    2ms,
  )
}

fn lobby_order(number: Int, asset: Asset) -> Message {
  :order(Order {
    number,
    job: Job { view: lobby, needs: [asset], render_time: 1m, precious: [] },
    transfer: Transfer { asset, source: peer, speed: 10 },
  })
}

fn Workstation.hear(edit self, now: Duration, message: Message) -> Outbox {
  var out = Outbox {}
  @receive(now, if message is :order(_) { :dispatcher } else { :station(peer) }, message, edit out)
  out
}

fn Workstation.woken(edit self, now: Duration) -> Outbox {
  var out = Outbox {}
  @wake(now, edit out)
  out
}

test "a view waits for the last byte of its exact version" {
  var station = station()
  first = Piece { asset: new_tower, offset: 0, length: 10 }
  second = Piece { asset: new_tower, offset: 10, length: 5 }
  expect station.hear(0s, lobby_order(1, new_tower)).envelopes[0].message == :request(first)
  expect station.hear(1s, :piece(first)).envelopes[0].message == :request(second)
  expect station.hear(1s, :piece(first)) == Outbox {}
  expect station.hear(1s, :piece(Piece { ..second, asset: old_tower })) == Outbox {}
  expect station.work() == :copying(lobby)

  expect station.hear(2s, :piece(second)).events.last() == :started(here, lobby)
  expect station.woken(61s).events == []
  expect station.alarm() == 62s
  expect station.woken(62s).events == [:drawn(here, lobby)]
  expect station.work() == :finished(lobby, 2s)
}

test "a piece that doesn't come is asked for again" {
  var station = station()
  request = station.hear(0s, lobby_order(1, new_tower)).envelopes[0]
  expect station.alarm() == 1252ms
  expect station.woken(1252ms).envelopes == [request]
}

test "a repeated, overtaken or renewed order doesn't disturb a render" {
  var station = station()
  _ = station.hear(0s, lobby_order(2, old_tower))
  expect station.hear(1s, lobby_order(2, old_tower)) == Outbox {}
  expect station.hear(2s, :order(Order { number: 1 })) == Outbox {}
  expect station.hear(3s, lobby_order(3, old_tower)).events == []
  expect station.work() == :rendering(lobby, 0s)
  expect station.hear(4s, :order(Order { number: 4 })).events == [:dropped(here, lobby)]
}

test "a peer is served only from a whole file" {
  var station = station()
  _ = station.hear(0s, lobby_order(1, new_tower))
  part = Piece { asset: new_tower, offset: 0, length: 10 }
  _ = station.hear(1s, :piece(part))
  expect station.hear(1s, :request(part)) == Outbox {}

  whole = Piece { ..part, asset: old_tower }
  expect station.hear(1s, :request(whole)).envelopes.map(sent => sent.message) == [:piece(whole)]
}

test "a power cut loses a render, but not a finished image" {
  var station = station(), out = Outbox {}
  _ = station.hear(0s, lobby_order(1, old_tower))
  station.lose_power(edit out)
  expect station.work() == :idle

  _ = station.hear(1m, lobby_order(2, old_tower))
  _ = station.woken(2m)
  station.lose_power(edit out)
  expect station.work() == :finished(lobby, 1m)
}

const first_piece = Piece { asset: new_tower, offset: 0, length: 10 }
const last_piece = Piece { asset: new_tower, offset: 10, length: 5 }

fn Workstation.cleaned(edit self) -> Outbox {
  var out = Outbox {}
  @clean(edit out)
  out
}

test "a cleaning leaves a render its files, but not a finished image" {
  var station = station()
  _ = station.hear(0s, lobby_order(1, new_tower))
  _ = station.hear(1s, :piece(first_piece))
  _ = station.hear(2s, :piece(last_piece))
  expect station.cleaned() == Outbox { events: [:cleaned(here, 0)] }
  expect station.disk.has(new_tower) and station.work() == :rendering(lobby, 2s)

  _ = station.woken(62s)
  expect station.cleaned() == Outbox { events: [:cleaned(here, 15), :cleared(here, new_tower)] }
  expect station.disk.has(old_tower) and not station.disk.has(new_tower)
  expect station.work() == :finished(lobby, 2s)
}

test "a view that's cleaned while it copies starts its copy again" {
  var station = station()
  _ = station.hear(0s, lobby_order(1, new_tower))
  _ = station.hear(1s, :piece(first_piece))
  expect station.cleaned() == Outbox { events: [:cleaned(here, 10), :cleared(here, new_tower)] }
  expect station.hear(1500ms, :piece(last_piece)) == Outbox {}

  expect station.woken(2s).envelopes[0].message == :request(first_piece)
  _ = station.hear(3s, :piece(first_piece))
  expect station.hear(4s, :piece(last_piece)).events.last() == :started(here, lobby)
}

test "a late order doesn't have a finished view's cleaned file copied again" {
  var station = station()
  _ = station.hear(0s, lobby_order(1, new_tower))
  _ = station.hear(1s, :piece(first_piece))
  _ = station.hear(2s, :piece(last_piece))
  _ = station.woken(62s)
  _ = station.cleaned()
  expect station.hear(63s, lobby_order(2, new_tower)).envelopes.all(sent => sent.to is :dispatcher)
}
