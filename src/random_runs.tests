// Whole runs of the offices that random_office.tests draws.
import ./events { Event }
import ./office { ViewId }
import ./office_file
import ./random_office
import ./simulation { Ending, audit_run }

test "every rule holds in a random office" (seed: u32) {
  audit_run(random_office.crowded(seed, true), seed, :reliable)
}

test "every rule holds when views are listed project by project" (seed: u32) {
  audit_run(random_office.evening(seed), seed, :reliable)
}

test "every rule holds while messages are lost and machines disappear" (seed: u32) {
  audit_run(random_office.crowded(seed, false), seed, :unreliable)
}

// Files and disks are a few bytes here, so a single byte often decides what fits or what's whole.
test "every rule holds to the byte" (seed: u32) {
  audit_run(random_office.crowded(seed, false).replace("MB", "B"), seed, :unreliable)
}

test "every rule holds when copies outlive their originals" (seed: u32) {
  audit_run(random_office.shortage(seed), seed, :unreliable)
}

test "every rule holds when most messages are lost" (seed: u32) {
  audit_run(random_office.churn(seed), seed, :unreliable)
}

test "every rule holds in enough lossy offices to meet the rare cases" {
  set_time_limit(120s)
  for seed in 0..300 { audit_run(random_office.churn(seed), seed, :unreliable) }
}

// `m0` is given an overdue view that clears a last copy, and then another before that order
// arrives.
test "every rule holds when an overdue view's order arrives after the next was given" {
  outages = """
    off home1 at=55s for=7s
    off m0 at=65s for=21s
    unplug home0 at=16s for=52s
    unplug home0 at=90s for=8s
    off home2 at=207s for=43s
    unplug home2 at=33s for=48s
    off home1 at=123s
    unplug home1 at=202s for=59s
    """

  audit_run(random_office.churn(114_484) + outages, 114_484, :unreliable)
}

test "every rule holds when the last copies go while messages are on their way" {
  set_time_limit(120s)
  for seed in 0..300 {
    audit_run(random_office.last_minute(seed), seed, :unreliable)
  }
}

// In the last office, a copy is cleared before the dispatcher has heard that it's whole.
test "every rule holds in enough shortages to meet the rare cases" {
  set_time_limit(120s)
  for seed in List.filled_by(300, at => at) + [2_764_472_321] {
    audit_run(random_office.shortage(seed), seed, :unreliable)
  }
}

// Few offices have a view that reaches its limit while it waits for a late machine. In the last, a
// machine is given a new view before it has said what it cleared for the one before.
test "every rule holds in enough offices to meet the rare cases" {
  set_time_limit(120s)
  for seed in List.filled_by(1500, at => at) + [1_441_810] {
    audit_run(random_office.crowded(seed, false), seed, :unreliable)
  }
}

test "every rule holds while views move" (seed: u32) {
  audit_run(random_office.uneven(seed, true), seed, :reliable)
}

// With or without moves, a long copy can take more than a day when most messages are lost. In seed
// 24's office, two views keep clearing each other's copies, as NOTES.md describes.
fn audit_lossy_moves(seed: Int) { audit_run(random_office.uneven(seed, false), seed, :mended) }

test "every rule holds while views move, messages are lost and machines disappear" (seed: u32) {
  audit_lossy_moves(seed)
}

test "every rule holds in the other kinds of office when their views may move" (seed: u32) {
  text = match seed / 3 % 4 {
    0 => random_office.crowded(seed, false)
    1 => random_office.evening(seed)
    2 => random_office.shortage(seed)
    else => random_office.churn(seed).replace("80Mbps", "8Mbps")  // So that moves save a second.
  }

  audit_run(random_office.with_moves(text, seed), seed, :mended)
}

test "every rule holds in enough offices with moves to meet the rare cases" {
  set_time_limit(120s)
  for seed in 0..300 { audit_lossy_moves(seed) }
}

fn audit_cleanings(seed: Int) {
  text = match seed % 8 {
    0 => random_office.crowded(seed, true)
    1 => random_office.crowded(seed, false)
    2 => random_office.crowded(seed, false).replace("MB", "B")
    3 => random_office.shortage(seed)
    4 => random_office.churn(seed)
    5 => random_office.last_minute(seed)
    6 => random_office.uneven(seed, true)
    else => random_office.uneven(seed, false)
  }

  audit_run(random_office.with_cleanings(text, seed), seed, :mended)
}

test "every rule holds while machines are cleaned" (seed: u32) { audit_cleanings(seed) }

// In the last two offices, a piece that the network repeats is stored before a cleaning and after.
test "every rule holds in enough offices with cleanings to meet the rare cases" {
  set_time_limit(120s)
  for seed in List.filled_by(800, at => at) + [26_929, 39_233] { audit_cleanings(seed) }
}

// The auditor shares any mistake in the rules for estimates. This knows none of them, and compares
// what each view is told with when it starts, allowing a few seconds for messages. It returns how
// many views waited.
fn expect_waits_are_true(text: Str) -> Int {
  var told = Map<ViewId, Duration>(), started = Map<ViewId, Duration>()
  _ = simulation.run(office_file.parse(text), 1, 24h, (at, event) => match event {
    :waits(view, busy, _) => _ = told.get_or_insert(view, at + busy.starts_in())
    :started(_, view) => started[view] = at
    else => {}
  })

  for view, expected in told { expect (started[view] - expected).abs() < 3s }
  told.size
}

test "a view starts when it was told, though busy machines have last copies" {
  set_time_limit(120s)
  var waits = 0
  for seed in 0..300 {
    waits += expect_waits_are_true(random_office.last_copies(seed))
  }

  expect waits > 150
}

test "a view starts when it was told, whichever views are queued with it" {
  set_time_limit(120s)
  var waits = 0
  for seed in 0..300 { waits += expect_waits_are_true(random_office.backlog(seed)) }
  expect waits > 1500
}

test "every rule holds when many views wait" (seed: u32) {
  audit_run(random_office.backlog(seed), seed, :reliable)
}

test "every rule holds when busy machines have last copies" (seed: u32) {
  audit_run(random_office.last_copies(seed), seed, :unreliable)
}

fn whole_run(text: Str, seed: Int) -> (List<Event>, Ending) {
  var recorded = List<Event>()
  ending = simulation.run(office_file.parse(text), seed, 24h, (_, event) => recorded.push(event))
  (recorded, ending)
}

test "a seed always gives the same run" {
  text = random_office.crowded(7, false)
  expect whole_run(text, 1) == whole_run(text, 1)
  expect whole_run(text, 1) != whole_run(text, 2)
}
