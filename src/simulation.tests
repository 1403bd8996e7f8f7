import ./office_file

// Copying the tower takes 100s, and a few more for the messages.
const two_machines = """
  file tower@1 size=1GB
  machine home disk=9GB link=80Mbps has=tower@1
  machine spare disk=9GB link=80Mbps
  """

// `finishes` has each view's name, machine and finish time in whole seconds, in the order reported.
type Run { finishes: List<Text>, events: List<Event>, ending: Ending }

fn run_office(lines: [Str], seed: Int = 1) -> Run {
  plan = office_file.parse(lines.map(line => "{line}").join("\n"))
  var finishes = List<Text>(), recorded = List<Event>()
  ending = run(plan, seed, 24h, (_, event) => {
    recorded.push(event)
    if event is :finished(view, render) {
      machine = plan.machine(render.machine)
      finishes.push("{plan.view(view).name} {machine.name} {render.finished.seconds()}")
    }
  })

  Run { finishes, events: recorded, ending }
}

fn Run.copied(self) -> Int {
  @events.sum(event => if event is :received(_, receipt) { Int(receipt.bytes) } else { 0 })
}

test "a view waits out a short render, and copies rather than wait out a long one" {
  second = "view b needs=tower@1 takes=1m limit=1h"
  short = run_office([two_machines, "view a needs=tower@1 takes=1m limit=1h", second])
  expect short.finishes == ["a home 60", "b home 120"] and short.copied() == 0

  long = run_office([two_machines, "view a needs=tower@1 takes=5m limit=1h", second])
  expect long.finishes == ["b spare 160", "a home 300"] and long.copied() == 1_000_000_000
}

test "two copies from one source share its link" {
  result = run_office([
    two_machines,
    "machine third disk=9GB link=80Mbps",
    "view a needs=tower@1 takes=1h limit=0s",
    "view b needs=tower@1 takes=1m limit=0s",
    "view c needs=tower@1 takes=1m limit=0s",
  ])

  expect result.finishes == ["b spare 259", "c third 260", "a home 3600"]
  expect result.ending.traffic.file_bytes == 2_000_000_000
}

test "a lossy network slows a copy, but each byte is stored once" {
  result = run_office(
    [
      two_machines,
      "network loss=30% duplicates=30% delay=1ms..300ms",
      "view a needs=tower@1 takes=1h limit=0s",
      "view b needs=tower@1 takes=1m limit=0s",
    ],
    each(1..=3),
  )

  expect result.finishes.size == 2 and result.copied() == 1_000_000_000
  expect result.ending.traffic.file_bytes > 1_000_000_000
}

test "views that can never run don't hold up the rest" {
  result = run_office([
    two_machines,
    "file tower@2 size=1GB",
    "file city@1 size=10GB",
    "view a needs=tower@2 takes=1m limit=0s",
    "view b needs=city@1 takes=1m limit=0s",
    "view c needs=tower@1 takes=1m limit=1h",
  ])

  expect result.finishes == ["c home 60"] and result.ending.at < 61s
  expect result.ending.obstacles.values()
    == [:no_copy(Asset { number: 1, size: 1_000_000_000 }), :too_large]
}

test "a run stops at its time limit" {
  result = run_office([two_machines, "view a needs=tower@1 takes=25h limit=0s"])
  expect result.finishes == [] and result.ending.at == 24h and result.ending.obstacles.is_empty()
}
