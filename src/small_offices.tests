// Small offices that each show one rule, by the events of a whole run.
import ./events { Event, Withdrawal }
import ./office { Asset, MachineId, ViewId }
import ./office_file
import ./protocol { Transfer }
import ./simulation { Ending, run }

const home = MachineId(0)
const spare = MachineId(1)

// Copying the tower takes 100s, and a few more for the messages.
const two_machines = """
  file tower@1 size=1GB
  machine home disk=9GB link=80Mbps has=tower@1
  machine spare disk=9GB link=80Mbps
  """

// `store` is a second source of the tower.
const three_machines = """
  {two_machines}
  machine store disk=9GB link=80Mbps has=tower@1
  """

// `finishes` has each view's name, machine and finish time in whole seconds, in the order reported.
type Run { finishes: List<Text>, events: List<Event>, ending: Ending }

fn run_office(lines: [Str], seed: Int = 1) -> Run {
  plan = office_file.parse(lines.map(line => "{line}").join("\n"))
  var finishes = List<Text>(), recorded = List<Event>()
  ending = run(plan, seed, 24h, (_, event) => {
    recorded.push(event)
    if event is :finished(view, render) {
      machine = plan.machine(render.machine)
      finishes.push("{plan.view(view).name} {machine.name} {render.finished.seconds()}")
    }
  })

  Run { finishes, events: recorded, ending }
}

fn Run.copied(self) -> Int {
  @events.sum(event => if event is :received(_, receipt) { Int(receipt.bytes) } else { 0 })
}

fn Run.withdrawals(self) -> List<Withdrawal> {
  @events.filter_map(event => if event is :withdrawn(_, _, why) { why } else { none })
}

// Each move's view, and the machines that it left and took, by their positions.
fn Run.moves(self) -> List<(Int, Int, Int)> {
  @events.filter_map(event => {
    :moved(move) = event else return none
    (Int(move.view), Int(move.from.machine), Int(move.to.machine))
  })
}

fn Run.cleanings(self) -> List<Event> {
  @events.filter(event => event is :cleaned(_, _) | :missed_cleaning(_))
}

// ---- Waiting or copying ----

test "a view waits out a short render, and copies rather than wait out a long one" {
  second = "view b needs=tower@1 takes=1m limit=1h"
  short = run_office([two_machines, "view a needs=tower@1 takes=1m limit=1h", second])
  expect short.finishes == ["a home 60", "b home 120"] and short.copied() == 0

  long = run_office([two_machines, "view a needs=tower@1 takes=5m limit=1h", second])
  expect long.finishes == ["b spare 160", "a home 300"] and long.copied() == 1_000_000_000
}

// No machine starts with both of `b`'s files, and `c` is ready only until `a` takes `home`.
test "a view that has lost its machine takes its turn among the rest, as listed" {
  result = run_office([
    "file tower@1 size=1GB",
    "file park@1 size=1GB",
    "machine home disk=1GB link=80Mbps has=tower@1",
    "machine spare disk=9GB link=80Mbps has=park@1",
    "view a needs=tower@1 takes=1h limit=2h",
    "view b needs=tower@1,park@1 takes=1m limit=2h",
    "view c needs=tower@1 takes=1m limit=1h",
  ])

  expect result.finishes == ["b spare 160", "c spare 220", "a home 3600"]
}

// The city fits only on `home`, where its views keep going ahead of `small` for two hours.
test "a wait counts the views ahead that fit no idle machine" {
  limit = each("0s", "3h")
  cities = List.filled_by(120, at => "view city{at} needs=city@1 takes=1m limit={limit}")
  result = run_office([
    "file tower@1 size=1GB",
    "file city@1 size=50GB",
    "machine home disk=90GB link=80Mbps has=tower@1,city@1",
    "machine spare disk=9GB link=80Mbps",
    cities.join("\n"),
    "view small needs=tower@1 takes=1m limit=3h",
  ])

  expect result.finishes.first_where(line => line.starts_with("small")) == "small spare 160"
}

// `b` alone would copy the tower in 100s, but `c` is placed at the same instant and shares its
// source.
test "a wait allows for a copy that was placed at the same instant" {
  result = run_office([
    "file tower@1 size=1GB",
    "machine home disk=1GB link=80Mbps has=tower@1",
    "machine left disk=1GB link=80Mbps",
    "machine right disk=1GB link=80Mbps",
    "machine spare disk=1GB link=80Mbps",
    "view a needs=tower@1 takes=1h limit=0s",
    "view b needs=tower@1 takes=10s limit=0s",
    "view c needs=tower@1 takes=1h limit=0s",
    "view d needs=tower@1 takes=10s limit=1h",
  ])

  expect result.finishes[..2] == ["b left 209", "d left 219"]
  expect result.events.first_where(event => event is :waits(_, _, _)) is some(:waits(_, busy, _))
    and busy.starts_in() == 210s
}

// `c` names `home`. From 5m on it expects `store`, as `d` is overdue and fits only on `home`.
test "a view says again that it waits only once the machine that it named has gone silent" {
  (lost, named): (Str, List<Int>) = each(("home", [0, 2]), ("store", [0]))
  result = run_office([
    "file tower@1 size=1GB",
    "file city@1 size=8GB",
    "machine home disk=9GB link=80Mbps has=tower@1,city@1",
    "machine spare disk=1GB link=1Mbps",
    "machine store disk=1GB link=80Mbps has=tower@1",
    "view a needs=tower@1 takes=10m limit=8h",
    "view b needs=tower@1 takes=11m limit=8h",
    "view c needs=tower@1 takes=1m limit=8h",
    "view d needs=city@1 takes=5m limit=0s at=5m",
    "off {lost} at=6m",
  ])

  waits = result.events.filter_map(event => {
    if event is :waits(view, busy, _) and view == ViewId(2) { Int(busy.machine) } else { none }
  })

  expect waits == named
}

// ---- Copying ----

test "two copies from one source share its link" {
  result = run_office([
    two_machines,
    "machine third disk=9GB link=80Mbps",
    "view a needs=tower@1 takes=1h limit=0s",
    "view b needs=tower@1 takes=1m limit=0s",
    "view c needs=tower@1 takes=1m limit=0s",
  ])

  expect result.finishes == ["b spare 259", "c third 260", "a home 3600"]
  expect result.ending.traffic.file_bytes == 2_000_000_000
}

test "a lossy network slows a copy, but each byte is stored once" {
  result = run_office(
    [
      two_machines,
      "network loss=30% duplicates=30% delay=1ms..300ms",
      "view a needs=tower@1 takes=1h limit=0s",
      "view b needs=tower@1 takes=1m limit=0s",
    ],
    each(1..=3),
  )

  expect result.finishes.size == 2 and result.copied() == 1_000_000_000
  expect result.ending.traffic.file_bytes > 1_000_000_000
}

test "a copy carries on from another source when its own disappears" {
  result = run_office([
    three_machines,
    "view a needs=tower@1 takes=1h limit=0s",
    "view b needs=tower@1 takes=1h limit=0s",
    "view c needs=tower@1 takes=1m limit=0s",
    "unplug home at=50s for=10m",
  ])

  expect result.finishes[0] == "c spare 179" and result.withdrawals()[0] == :silence
  expect result.events.has(:arranged(MachineId(1), Transfer {
    asset: Asset { number: 0, size: 1_000_000_000 },
    source: MachineId(2),
    speed: 10_000_000,
  }))
}

test "a copy with no source frees its machine, and resumes later" {
  result = run_office([
    two_machines,
    "view a needs=tower@1 takes=1h limit=0s",
    "view b needs=tower@1 takes=1m limit=0s",
    "view c needs= takes=1m limit=1h",
    "unplug home at=50s for=10m",
  ])

  expect result.finishes == ["c spare 128", "b spare 761", "a home 3600"]
  expect result.copied() == 1_000_000_000
}

// ---- Outages ----

test "a view is placed again when its machine disappears" {
  outage = "{each("off", "unplug")} home at=1m"
  result = run_office([three_machines, "view a needs=tower@1 takes=5m limit=1h", outage])
  expect result.finishes == ["a store 378"] and result.withdrawals() == [:silence]
}

test "a restart that's too quick to be missed is still noticed" {
  result =
    run_office([two_machines, "view a needs=tower@1 takes=5m limit=1h", "off home at=1m for=5s"])
  expect result.finishes == ["a home 365"] and result.withdrawals() == [:restart]
}

test "a machine stays off until the last of its overlapping outages ends" {
  result = run_office([
    two_machines,
    "view a needs=tower@1 takes=5m limit=1h",
    "off home at=1m for=2m",
    "off home at=2m for=2m",
  ])

  expect result.finishes == ["a home 540"]
}

test "a machine that was only cut off keeps its head start" {
  result = run_office([
    three_machines,
    "view a needs=tower@1 takes=5m limit=1h",
    "unplug home at=1m for=2m",
  ])
  expect result.finishes == ["a home 300"]
  expect result.withdrawals() == [:silence, :overtaken_by(MachineId(0))]
  expect result.events.has(:dropped(MachineId(2), ViewId(0)))
}

// `spare` is out of reach when it's given `b`, so that order never arrives. By the time it's back,
// `c` is past its limit, and has its files there.
test "a machine that comes back without its view is idle" {
  result = run_office([
    "file tower@1 size=1GB",
    "file park@1 size=1GB",
    "machine home disk=1GB link=80Mbps has=tower@1",
    "machine spare disk=9GB link=80Mbps has=park@1",
    "view a needs=tower@1 takes=2h limit=5h",
    "view b needs=tower@1 takes=1h limit=5h at=1m",
    "view c needs=park@1 takes=1m limit=0s at=5m",
    "{each("off", "unplug")} spare at=55s for=545s",
  ])

  expect result.finishes.map(line => line.cut_last(' ').0) == ["c spare", "b spare", "a home"]
  expect result.events.count(event => event is :placed(view, _, _) and view == ViewId(1)) == 2
}

test "an image that was finished while cut off counts once the machine is back" {
  result =
    run_office([two_machines, "view a needs=tower@1 takes=5m limit=1h", "unplug home at=1m for=1h"])
  expect result.finishes == ["a home 300"] and result.ending.at > 61m
}

// ---- Clearing copies for space ----

// Once `home` is gone, the tower is only on `small`, which has no room for the park beside it.
test "a file's last copy is cleared only for a view that's past its limit" {
  (limit, is_stranded) = each(("1h", false), ("20s", true))
  result = run_office([
    "file tower@1 size=1GB",
    "file park@1 size=1GB",
    "machine home disk=1GB link=80Mbps has=tower@1",
    "machine small disk=1GB link=80Mbps",
    "machine large disk=9GB link=80Mbps has=park@1",
    "view a needs=tower@1 takes=5m limit=0s",
    "view b needs=tower@1 takes=3m limit=0s",
    "view c needs=park@1 takes=1m limit={limit} at=270s",
    "off home at=4m",
  ])

  expect result.events.has(:held_back(ViewId(2), MachineId(1)))
  expect result.ending.obstacles.has(ViewId(0)) == is_stranded
  expect result.finishes.size == if is_stranded { 2 } else { 3 }
}

// Once `home` is gone, the tower is only on `left` and `right`, and the park fits beside it on
// neither.
test "two views that are placed together don't each clear one of a file's last two copies" {
  result = run_office([
    "file tower@1 size=1GB",
    "file park@1 size=1GB",
    "machine home disk=1GB link=800Mbps has=tower@1",
    "machine left disk=1GB link=800Mbps",
    "machine right disk=1GB link=800Mbps",
    "machine store disk=1GB link=800Mbps has=park@1",
    "view a needs=tower@1 takes=1m limit=0s",
    "view b needs=tower@1 takes=1m limit=0s",
    "view c needs=tower@1 takes=1m limit=0s",
    "view d needs=park@1 takes=30m limit=5h at=5m",
    "view e needs=park@1 takes=30m limit=5h at=5m",
    "view f needs=park@1 takes=30m limit=5h at=5m",
    "view late needs=tower@1 takes=1m limit=1h at=10m",
    "off home at=3m",
  ])

  expect result.ending.obstacles.is_empty() and result.finishes.size == 7
  expect result.events.has(:held_back(ViewId(5), MachineId(2)))
  expect result.finishes[3] == "late right 660"
}

// `small` is sent to clear the tower for `b`, and is taken off `b` before it can say that it has.
test "a view isn't told that its files are on a machine that was just sent to clear them" {
  result = run_office([
    "file tower@1 size=1GB",
    "file park@1 size=1GB",
    "machine home disk=1GB link=8Gbps has=tower@1",
    "machine store disk=1GB link=8Gbps has=park@1",
    "machine small disk=1GB link=8Gbps",
    "view long needs=tower@1 takes=1h limit=0s",
    "view longer needs=park@1 takes=2h limit=0s",
    "view a needs=tower@1 takes=1s limit=0s",
    "view b needs=park@1 takes=1s limit=0s at=2m",
    "view c needs=tower@1 takes=1s limit=0s at=121s",
    "network delay=5s",
    "unplug store at=100s for=1m",
  ])

  expect result.events.has(:cleared(MachineId(2), Asset { number: 0, size: 1_000_000_000 }))
  placements = result.events.filter_map(event => {
    if event is :placed(view, offer, reason) and view == ViewId(4) {
      (Int(offer.bytes), reason)
    } else {
      none
    }
  })

  expect placements == [(1_000_000_000, :limit_passed)]
}

// So many messages are lost that `small` is given a second view before it's heard to have the file
// that it copied for the first. The second view clears that file.
test "a view isn't told that its files are on a machine that cleared them unheard" {
  plan = office_file.parse("""
    file tower@1 size=2MB
    file park@1 size=2MB
    file city@1 size=3MB
    machine home disk=2MB link=80Mbps has=tower@1
    machine store disk=2MB link=80Mbps has=park@1
    machine archive disk=3MB link=80Mbps has=city@1
    machine small disk=4MB link=80Mbps
    view long1 needs=tower@1 takes=5m limit=0s
    view long2 needs=park@1 takes=5m limit=0s
    view long3 needs=city@1 takes=5m limit=0s
    view a needs=city@1 takes=0s limit=10m
    view b needs=park@1 takes=2s limit=10m
    view c needs=tower@1 takes=2s limit=10m
    view d needs=tower@1 takes=2s limit=10m
    view e needs=tower@1 takes=0s limit=10m
    view f needs=tower@1 takes=1s limit=0s
    network loss=81% delay=1ms..512ms
    """)

  simulation.expect_files_are_there(plan, seed: 7991, until: 1m)
}

// ---- Moves ----

// When `home` is free, neither `b` nor `c` has been heard to have copied anything.
test "of two views that would save as much, the one that was submitted first moves" {
  (b_at, first_move) = each(("0s", (1, 1, 0)), ("1s", (2, 1, 0)))
  result = run_office([
    "file tower@1 size=1GB",
    "machine home disk=9GB link=8Gbps has=tower@1",
    "machine left disk=9GB link=1kbps",
    "machine right disk=9GB link=1kbps",
    "view a needs=tower@1 takes=1500ms limit=0s",
    "view b needs=tower@1 takes=1m limit=0s at={b_at}",
    "view c needs=tower@1 takes=1m limit=0s",
    "moves saving=1m",
  ])

  expect result.moves()[0] == first_move
}

// `b` would save most of its copy on `home`. While `archive` is gone, the tower is only on `spare`,
// where `c` would clear it.
test "a view doesn't move while its machine has the last copy within reach of one of its files" {
  (outage, moved_at): (Str, Int?) =
    each(("", 300), ("off archive at=3m", none), ("unplug archive at=3m for=3m", 360))

  plan = office_file.parse("""
    file tower@1 size=1GB
    file city@1 size=10GB
    file park@1 size=11GB
    machine archive disk=1GB link=80Mbps has=tower@1
    machine home disk=11GB link=80Mbps has=city@1
    machine store disk=11GB link=80Mbps has=park@1
    machine spare disk=11GB link=80Mbps
    view a needs=city@1 takes=5m limit=0s
    view long needs=park@1 takes=2h limit=0s
    view b needs=tower@1,city@1 takes=1m limit=0s
    view c needs=park@1 takes=1m limit=0s
    moves saving=1m
    {outage}
    """)

  var moves = List<Int>()
  ending = run(plan, 1, 24h, (at, event) => if event is :moved(_) { moves.push(at.seconds()) })
  expect moves.first() == moved_at and ending.obstacles.is_empty() and ending.at < 3h
}

// ---- Cleanings ----

// `b` has copied the tower to `spare` by 101s, and renders there for a minute.
const tower_on_spare = """
  {two_machines}
  view a needs=tower@1 takes=1h limit=0s
  view b needs=tower@1 takes=1m limit=0s
  """

test "at one instant, outages come first, then cleanings as listed, and then the rest" {
  result = run_office([
    tower_on_spare,
    "view c needs= takes=1m limit=0s at=10m",
    "clean spare at=10m",
    "clean home at=10m",
    "clean spare at=10m",
    "off spare at=599s for=1s",
    "off home at=10m for=1s",
  ])

  expect result.cleanings()
    == [:cleaned(spare, 1_000_000_000), :missed_cleaning(home), :cleaned(spare, 0)]
  last = result.events.find(:cleaned(spare, 0)) else panic("it's listed above")
  expect result.events[last + 1] is :placed(view, _, _) and view == ViewId(2)
}

test "a render keeps its files through a cleaning, even at the instant that it ends" {
  some(:finished(_, render)) = run_office([tower_on_spare]).events
      .first_where(event => event is :finished(_, _))
    else panic("`b` finishes")

  (at, freed): (Duration, Size) =
    each((render.started + 1ms, 0), (render.finished, 0), (render.finished + 1ms, 1_000_000_000))

  result = run_office([tower_on_spare, "clean spare at={at.ms()}ms"])
  expect result.cleanings() == [:cleaned(spare, freed)]
  expect result.finishes == ["b spare 160", "a home 3600"]
}

test "bytes that a cleaning takes from a view that's copying are copied, and counted, again" {
  result = run_office([tower_on_spare, "clean spare at=50500ms"])
  expect result.cleanings() == [:cleaned(spare, 500_000_000)]
  expect result.finishes == ["b spare 211", "a home 3600"] and result.copied() == 1_500_000_000
}

// `spare` has all of the tower at 1.3s, but is unplugged before it can say so. Its next status
// shows no progress, so the dispatcher has no new order for it.
test "a file that's cleaned before it's heard to be whole is copied again" {
  result = run_office([
    "file tower@1 size=10MB",
    "file park@1 size=10MB",
    "machine home disk=1GB link=80Mbps has=tower@1,park@1",
    "machine spare disk=1GB link=80Mbps",
    "view a needs=tower@1 takes=1h limit=0s",
    "view b needs=tower@1,park@1 takes=1m limit=0s",
    "network delay=100ms",
    "unplug spare at=1350ms for=1s",
    "clean spare at=2s",
  ])

  expect result.cleanings() == [:cleaned(spare, 10_000_000)]
  expect result.finishes == ["b spare 65", "a home 3600"]
}

// When `home` is free, `b` has only 40s of its copy left, which is too little to move for.
test "a view may move once it's heard that a cleaning has cleared its partial copy" {
  result = run_office([
    two_machines,
    "view a needs=tower@1 takes=1m limit=0s",
    "view b needs=tower@1 takes=1m limit=0s",
    "moves saving=1m",
    "clean spare at=71s",
  ])

  expect result.moves() == [(1, 1, 0)] and result.finishes == ["a home 60", "b home 132"]
}

// `spare` finishes `b` at 62s, and is cleaned while the status that says so is on its way.
test "a view doesn't move for files that a cleaning has just cleared" {
  result = run_office([
    "file tower@1 size=10MB",
    "machine home disk=9GB link=80Mbps has=tower@1",
    "machine spare disk=9GB link=80Mbps",
    "machine slow disk=9GB link=80kbps",
    "view a needs=tower@1 takes=1h limit=0s",
    "view b needs=tower@1 takes=46s limit=0s",
    "view c needs=tower@1 takes=1m limit=0s at=30s",
    "network delay=5s",
    "moves saving=1m",
    "clean spare at=64s",
  ])

  expect result.cleanings() == [:cleaned(spare, 10_000_000)] and result.moves() == [(2, 2, 1)]
  expect result.events.any(event => event is :moved(move) and move.to.bytes == 10_000_000)
}

// ---- The end of a run ----

test "views that can never run don't hold up the rest" {
  result = run_office([
    two_machines,
    "file tower@2 size=1GB",
    "file city@1 size=10GB",
    "view a needs=tower@2 takes=1m limit=0s",
    "view b needs=city@1 takes=1m limit=0s",
    "view c needs=tower@1 takes=1m limit=1h",
  ])

  expect result.finishes == ["c home 60"] and result.ending.at < 61s
  expect result.ending.obstacles.values()
    == [:no_copy(Asset { number: 1, size: 1_000_000_000 }), :too_large]
}

test "a run stops at its time limit" {
  result = run_office([two_machines, "view a needs=tower@1 takes=25h limit=0s"])
  expect result.finishes == [] and result.ending.at == 24h and result.ending.obstacles.is_empty()
}

test "the run ends when what a view needs is gone for good" {
  view = "view a needs=tower@1 takes=5m limit=1h"
  expect run_office([two_machines, view, "off home at=1m"]).ending.obstacles.values()
    == [:no_copy(Asset { number: 0, size: 1_000_000_000 })]
  expect run_office([two_machines, view, "off home at=1m", "off spare at=1m"]).ending.obstacles
      .values()
    == [:no_machine_left]
}

// `left` sends the tower to `right`, and then clears that last copy for `f`. The park is gone by
// then too, so no disk has a file that any view needs.
test "the run doesn't end while the file that a view needs is on its way" {
  result = run_office(
    [
      "file tower@1 size=1MB",
      "file park@1 size=1MB",
      "machine home disk=1MB link=80Mbps has=tower@1",
      "machine store disk=1MB link=80Mbps has=park@1",
      "machine left disk=1MB link=80Mbps",
      "machine right disk=1MB link=80Mbps",
      "view a needs=tower@1 takes=1s limit=0s",
      "view b needs=tower@1 takes=1s limit=0s",
      "view c needs=tower@1 takes=1s limit=0s at=200s",
      "view d needs=tower@1 takes=0s limit=0s at=200s",
      "view e needs=park@1 takes=20s limit=0s at=200s",
      "view f needs=park@1 takes=0s limit=0s at=205s",
      "off home at=100s",
      "off store at=220s",
      "network delay=1ms..15s",
    ],
    33,
  )

  expect result.finishes.last() == "d right 229"
  expect result.ending.obstacles.keys() == [ViewId(4), ViewId(5)]
}

// `spare` finishes `b` while it's cut off, and then clears the tower's last copy.
test "the run waits for a finished image, though a cleaning has cleared its view's files" {
  result = run_office([
    two_machines,
    "view a needs=tower@1 takes=1m limit=0s",
    "view b needs=tower@1 takes=1m limit=0s",
    "off home at=2m",
    "unplug spare at=2m for=1h",
    "clean spare at=10m",
  ])

  expect result.cleanings() == [:cleaned(spare, 1_000_000_000)]
  expect result.finishes == ["a home 60", "b spare 160"]
}
