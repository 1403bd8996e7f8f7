import ./office { Asset }
import ./office_file
import ./protocol { Order }

const machines = """
  machine a disk=1GB link=80Mbps
  machine b disk=1GB link=80Mbps
  machine slow disk=1GB link=8Mbps
  """

fn network_with(lines: Str) -> Network { Network(office_file.parse("{machines}\n{lines}"), 1) }

fn ten_megabytes(from: Int, to: Int) -> Envelope {
  piece = Piece { asset: Asset { number: 0, size: 10_000_000 }, offset: 0, length: 10_000_000 }
  Envelope { from: :station(MachineId(from)), to: :station(MachineId(to)), message: :piece(piece) }
}

fn order() -> Envelope {
  Envelope { from: :dispatcher, to: :station(MachineId(0)), message: :order(Order {}) }
}

test "a piece travels at the slower link's speed" {
  (from, to, arrival) = each((0, 1, 1001ms), (0, 2, 10001ms), (2, 0, 10001ms))
  var network = network_with("")
  expect network.send(0s, ten_megabytes(from, to)) == [arrival]
}

test "pieces queue for a link, but orders don't" {
  var network = network_with("")
  expect network.send(0s, ten_megabytes(0, 2)) == [10001ms]
  expect network.send(0s, ten_megabytes(0, 1)) == [2001ms]
  expect network.send(0s, ten_megabytes(1, 2)) == [20001ms]
  expect network.send(0s, order()) == [1ms]
  expect network.traffic == Traffic { messages: 4, lost: 0, file_bytes: 30_000_000 }
}

test "a piece isn't queued twice at once" {
  var network = network_with("")
  expect network.send(0s, ten_megabytes(0, 1)) == [1001ms]
  expect network.send(500ms, ten_megabytes(0, 1)) == []
  expect network.send(2s, ten_megabytes(0, 1)) == [3001ms]
}

test "an outage at either end loses whatever is on its way" {
  var network = network_with("{each("off", "unplug")} {each("a", "b")} at=500ms for=100ms")
  expect network.send(0s, ten_megabytes(0, 1)) == []
  expect network.send(2s, ten_megabytes(0, 1)) == [3001ms]
  expect network.traffic.lost == 1
}

test "an outage includes the moment that it begins, and not the one that it ends" {
  var network = network_with("off a at=1s for=1s")
  expect network.send(998ms, order()) == [999ms] and network.send(999ms, order()) == []
  expect network.send(1999ms, order()) == [] and network.send(2s, order()) == [2001ms]
}

test "messages are lost, repeated and delayed as the office says" {
  var network = network_with("network loss=20% duplicates=50% delay=1s..2s")
  arrivals = List.filled_by(10_000, _ => network.send(0s, order()))
  expect 1_800 < arrivals.count(times => times.size == 0) < 2_200
  expect 3_700 < arrivals.count(times => times.size == 2) < 4_300
  expect arrivals.flatten().all(at => 1s <= at <= 2s)
  expect arrivals.flatten().any(at => at < 1.1s) and arrivals.flatten().any(at => at > 1.9s)
}
