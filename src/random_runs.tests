// Whole runs of the offices that random_office.tests draws.
import crc
import ./events { Event }
import ./office { ViewId }
import ./office_file
import ./random_office { Kind }
import ./simulation { Ending, audit_run }

fn audit_office(kind: Kind, seed: Int) { audit_run(kind.draw(seed), seed, kind.reliability) }

fn audit_cleanings(seed: Int) {
  audit_run(random_office.draw_with_cleanings(seed), seed, :mended)
}

// ---- Audits of any seed ----

test "every rule holds in a random office" (seed: u32) { audit_office(:crowded, seed) }

test "every rule holds when views are listed project by project" (seed: u32) {
  audit_office(:evening, seed)
}

test "every rule holds when many views wait" (seed: u32) { audit_office(:backlog, seed) }

test "every rule holds when busy machines have last copies" (seed: u32) {
  audit_office(:last_copies, seed)
}

test "every rule holds while messages are lost and machines disappear" (seed: u32) {
  audit_office(:lossy_crowded, seed)
}

// Files and disks are a few bytes here, so a single byte often decides what fits or what's whole.
test "every rule holds to the byte" (seed: u32) { audit_office(:byte_sized, seed) }

test "every rule holds when copies outlive their originals" (seed: u32) {
  audit_office(:shortage, seed)
}

test "every rule holds when most messages are lost" (seed: u32) { audit_office(:churn, seed) }

test "every rule holds while views move" (seed: u32) { audit_office(:uneven, seed) }

test "every rule holds while views move, messages are lost and machines disappear" (seed: u32) {
  audit_office(:lossy_uneven, seed)
}

test "every rule holds in the other kinds of office when their views may move" (seed: u32) {
  audit_run(random_office.draw_with_moves(seed), seed, :mended)
}

test "every rule holds while machines are cleaned" (seed: u32) { audit_cleanings(seed) }

// ---- Audits that meet the rare cases ----

// Audits the first `count` seeds, and then those that are known to draw a rare case.
fn audit_seeds(count: Int, rare: [Int], audit: fn(Int) fails office_file.Mistake) {
  for seed in List.filled_by(count, at => at) + rare { audit(seed) }
}

// Few offices have a view that reaches its limit while it waits for a late machine. In the rare
// one, a machine is given a new view before it has said what it cleared for the one before.
test "every rule holds in enough offices to meet the rare cases" {
  set_time_limit(120s)
  audit_seeds(1500, rare: [1_441_810], seed => audit_office(:lossy_crowded, seed))
}

// In the rare office, a copy is cleared before the dispatcher has heard that it's whole.
test "every rule holds in enough shortages to meet the rare cases" {
  set_time_limit(120s)
  audit_seeds(300, rare: [2_764_472_321], seed => audit_office(:shortage, seed))
}

test "every rule holds in enough lossy offices to meet the rare cases" {
  set_time_limit(120s)
  audit_seeds(300, rare: [], seed => audit_office(:churn, seed))
}

test "every rule holds when the last copies go while messages are on their way" {
  set_time_limit(120s)
  audit_seeds(300, rare: [], seed => audit_office(:last_minute, seed))
}

// In seed 24's office, two views keep clearing each other's copies until the network is mended.
test "every rule holds in enough offices with moves to meet the rare cases" {
  set_time_limit(120s)
  audit_seeds(300, rare: [], seed => audit_office(:lossy_uneven, seed))
}

// In the rare offices, a piece that the network repeats is stored before a cleaning and after.
test "every rule holds in enough offices with cleanings to meet the rare cases" {
  set_time_limit(120s)
  audit_seeds(800, rare: [26_929, 39_233], audit_cleanings)
}

// `m0` is given an overdue view that clears a last copy, and then another before that order
// arrives.
test "every rule holds when an overdue view's order arrives after the next was given" {
  outages = """
    off home1 at=55s for=7s
    off m0 at=65s for=21s
    unplug home0 at=16s for=52s
    unplug home0 at=90s for=8s
    off home2 at=207s for=43s
    unplug home2 at=33s for=48s
    off home1 at=123s
    unplug home1 at=202s for=59s
    """

  audit_run(Kind.churn.draw(114_484) + outages, 114_484, :unreliable)
}

// If a change to random_office.tests fails this, find another seed that draws the same rare case.
test "the seeds that are named for rare cases still draw the same offices" {
  expect crc.crc32(0, Kind.lossy_crowded.draw(1_441_810)) == 0xbf586147
  expect crc.crc32(0, Kind.shortage.draw(2_764_472_321)) == 0x8f062859
  expect crc.crc32(0, Kind.lossy_uneven.draw(24)) == 0x7079bbfe
  expect crc.crc32(0, random_office.draw_with_cleanings(26_929)) == 0xb3330695
  expect crc.crc32(0, random_office.draw_with_cleanings(39_233)) == 0x9a186c7f
  expect crc.crc32(0, Kind.churn.draw(114_484)) == 0x37e61267
}

// ---- Checks without the auditor ----

// The auditor shares any mistake in the rules for estimates. This knows none of them, and compares
// what each view is told with when it starts, allowing a few seconds for messages. It returns how
// many views waited.
fn expect_waits_are_true(text: Str) -> Int {
  var told = Map<ViewId, Duration>(), started = Map<ViewId, Duration>()
  _ = simulation.run(office_file.parse(text), 1, 24h, (at, event) => match event {
    :waits(view, busy, _) => _ = told.get_or_insert(view, at + busy.starts_in())
    :started(_, view) => started[view] = at
    else => {}
  })

  for view, expected in told { expect (started[view] - expected).abs() < 3s }
  told.size
}

test "a view starts when it was told, though busy machines have last copies" {
  set_time_limit(120s)
  var waits = 0
  for seed in 0..300 { waits += expect_waits_are_true(Kind.last_copies.draw(seed)) }

  expect waits > 150
}

test "a view starts when it was told, whichever views are queued with it" {
  set_time_limit(120s)
  var waits = 0
  for seed in 0..300 { waits += expect_waits_are_true(Kind.backlog.draw(seed)) }
  expect waits > 1500
}

fn whole_run(text: Str, seed: Int) -> (List<Event>, Ending) {
  var recorded = List<Event>()
  ending = simulation.run(office_file.parse(text), seed, 24h, (_, event) => recorded.push(event))
  (recorded, ending)
}

test "a seed always gives the same run" {
  text = Kind.lossy_crowded.draw(7)
  expect whole_run(text, 1) == whole_run(text, 1)
  expect whole_run(text, 1) != whole_run(text, 2)
}
