const start = """
  file tower@1 size=2GB
  file tower@2 size=3GB  # A comment.

  machine ipê link=1Gbps disk=4GB has=tower@1
  view lobby needs=tower@2,tower@1 takes=10m limit=5m at=1m
  """

test "an office is read whole" {
  first = Asset { number: 0, size: 2_000_000_000 }
  second = Asset { number: 1, size: 3_000_000_000 }
  rest = "\r\nnetwork loss=5% duplicates=1% delay=2ms..1s\noff ipê at=1m for=2m\nunplug ipê at=1h"
  expect parse("\u{FEFF}" + start + rest) == Office {
    file_names: ["tower@1", "tower@2"],
    machines: [
      Machine {
        name: "ipê",
        disk_size: 4_000_000_000,
        link: 125_000_000,
        originals: Set.of([first]),
      },
    ],
    views: [
      View {
        name: "lobby",
        needs: [second, first],
        render_time: 10m,
        waiting_limit: 5m,
        submitted: 1m,
      },
    ],
    outages: [
      Outage { machine: MachineId(0), kind: :switched_off, from: 1m, until: 3m },
      Outage { machine: MachineId(0), kind: :unplugged, from: 1h, until: none },
    ],
    conditions: Conditions { loss: 5, duplicates: 1, min_delay: 2ms, max_delay: 1s },
  }
}

test "each mistake is reported with its line" {
  (line, message) = each(
    ("file wood size=1GB", "expected NAME@VERSION with no comma, but found wood"),
    ("file tower@1 size=1GB", "the file tower@1 is listed twice"),
    ("file wood@1", "size= is missing"),
    ("file wood@1 1GB", "expected key=value, but found 1GB"),
    ("file wood@1 size=1GB size=2GB", "size is given twice"),
    ("file wood@1 size=1GB color=red", "file doesn't take color="),
    ("file wood@1 size=0B", "expected a size from 1B to 1000TB, but found 0B"),
    ("file wood@1 size=1000TB", "the files add up to more than 1000TB"),
    ("machine disk=1GB link=1Gbps", "expected a name after machine"),
    ("machine ipê disk=1GB link=1Gbps", "the machine ipê is listed twice"),
    ("machine b disk=1GB link=fast", "expected a speed such as 100Mbps, but found fast"),
    ("machine b disk=1GB link=1Gbps has=tower@1", "the files on b don't fit on its disk"),
    ("view", "expected a name after view"),
    ("view lobby", "the view lobby is listed twice"),
    ("view b needs=tower@3", "no earlier line lists the file tower@3"),
    ("view b needs=tower@1,tower@1", "tower@1 is named twice"),
    ("view b needs=tower@1 takes=5", "expected a time from 0s to 365d, but found 5"),
    ("view \u{1b}[2J", "the line has a control character"),
    ("off b at=1m", "no earlier line lists the machine b"),
    ("off ipê at=1m for=0s", "an outage has to last longer than 0s"),
    ("network loss=101%", "expected 0% to 100%, but found 101%"),
    (
      "network delay=2s..1s",
      "expected delays of at least 1ms, the shorter first, but found 2s..1s",
    ),
    ("moves", "saving= is missing"),
    ("moves 2m", "expected key=value, but found 2m"),
    ("moves saving=0s", "expected a saving from 1s to 365d, but found 0s"),
    ("moves saving=999ms", "expected a saving from 1s to 365d, but found 999ms"),
    ("moves saving=365d1s", "expected a saving from 1s to 365d, but found 365d1s"),
    ("moves saving=2m at=1m", "moves doesn't take at="),
    ("clean", "expected a name after clean"),
    ("clean at=1h", "expected a name after clean"),
    ("clean b at=1h", "no earlier line lists the machine b"),
    ("clean ipê", "at= is missing"),
    ("clean ipê at=-1s", "expected a time from 0s to 365d, but found -1s"),
    ("clean ipê at=365d1s", "expected a time from 0s to 365d, but found 365d1s"),
    ("clean ipê at=1h for=1m", "clean doesn't take for="),
    (
      "print b",
      "expected file, machine, view, network, moves, clean, off or unplug, but found print",
    ),
  )

  expect parse("{start}\n{line}") fails Mistake { line_number: 6, message: _ }
  _ = parse("{start}\n{line}") catch e {
    expect e.message == message
    return
  }
}

test "the network is described only once" {
  expect parse("network\nnetwork") fails Mistake { line_number: 2, .. }
}

test "moves are described once, anywhere in the office" {
  expect parse("moves saving=1s\n{start}").least_saving == 1s
  expect parse("{start}\nmoves saving=365d").least_saving == 365 * 24h
  expect parse("moves saving=1m\nmoves saving=1m") fails Mistake { line_number: 2, .. }
}

test "cleanings are kept as listed, even if they're out of order or repeated" {
  plan = parse("{start}\nclean ipê at=365d\nclean ipê at=0s\nclean ipê at=0s")
  expect plan.cleanings == [365 * 24h, 0s, 0s].map(at => Cleaning { machine: MachineId(0), at })
}

test "a damaged file is read or refused, without a panic" (position: u16, new_byte: u8?) {
  rest = "network loss=5% delay=2ms..1s\noff ipê at=1m for=2m\nmoves saving=2m\nclean ipê at=8h"
  var input = copy "{start}\n{rest}".bytes
  index = Int(position) % input.size
  if new_byte is some(byte) { input[index] = byte } else { input.truncate(index) }
  _ = parse(input.utf8_lossy()) catch e {
    expect e.line_number >= 1
    return
  }
}
