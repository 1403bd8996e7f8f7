// The auditor checks the events, and these tests check that each is put into the right words.
import ./events { Receipt, Render }
import ./office { Asset, MachineId, Outage, ViewId }
import ./office_file
import ./protocol { Transfer }

const two_of_each = """
  file tower@1 size=1GB
  file tower@2 size=2GB
  machine home disk=9GB link=80Mbps
  machine spare disk=9GB link=80Mbps
  view roof needs=tower@1 takes=1m limit=1h
  view lobby needs=tower@2 takes=1m limit=1h
  """

const home = MachineId(0)
const spare = MachineId(1)
const lobby = ViewId(1)
const tower = Asset { number: 1, size: 2_000_000_000 }
const idle = Offer { machine: spare, free_in: 0s, bytes: 2_000_000_000, copy_time: 200s }
const busy = Offer { machine: home, free_in: 1m, bytes: 500_000_000, copy_time: 50s }

fn decision(event: Event) -> Text? { describe_decision(office_file.parse(two_of_each), event) }
fn detail(event: Event) -> Text? { describe_detail(office_file.parse(two_of_each), event) }

test "a placement gives its reason, with the figures of both machines" {
  (reason, words): (Reason, Str) = each(
    (:has_files, "its files are already there"),
    (:limit_passed, "its waiting limit has passed, so it accepts copying 2 GB (3m20s)"),
    (:nothing_to_wait_for, "copying 2 GB (3m20s), as there's no busy machine to wait for"),
    (:quicker_than(busy), "copying 2 GB (3m20s) is no slower than waiting for home (1m50s)"),
    (
      :would_outlast_limit(busy),
      "copying 2 GB (3m20s), as waiting for home (1m50s) would outlast its limit",
    ),
  )

  expect decision(:placed(lobby, idle, reason)) == "lobby goes to spare: {words}"
}

test "a move gives the figures of both machines" {
  from = Offer { ..busy, free_in: 0s, copy_time: 10m }
  (to, words): (Offer, Str) = each(
    (idle, "copying 2 GB (3m20s)"),
    (Offer { ..idle, bytes: 0, copy_time: 0s }, "its files are already there"),
  )

  expect decision(:moved(Move { view: lobby, from, to }))
    == "lobby moves from home to spare: {words}, while copying 500 MB more to home would take 10m"
}

test "a wait says what it's for" {
  expect decision(:waits(lobby, busy, idle))
    == "lobby waits for home: it should start there in 1m50s, while copying 2 GB to spare would take 3m20s"
  expect decision(:blocked(lobby, tower))
    == "lobby waits for tower@2: no machine within reach has it"
  expect decision(:held_back(lobby, spare))
    == "lobby waits: spare would have to clear the last copy within reach of a file that another view needs"
}

test "a withdrawal gives its reason" {
  (why, words): (Withdrawal, Str) = each(
    (:silence, "the machine may be gone"),
    (:restart, "the machine restarted and lost its work"),
    (:came_back_without, "the machine came back without it"),
    (:no_source(tower), "no machine within reach has tower@2"),
    (:overtaken_by(home), "home is working on it too, and should finish first"),
  )

  expect decision(:withdrawn(lobby, spare, why)) == "lobby is taken off spare: {words}"
}

test "finishes and outages name their machines" {
  expect decision(:finished(lobby, Render { machine: spare, started: 1m, finished: 2m }))
    == "lobby is done: spare finished it at 0:02:00"
  expect decision(:went_silent(spare)) == "spare has gone silent"
  expect decision(:came_back(spare)) == "spare is heard from again"

  outage = Outage { machine: spare, kind: :unplugged, from: 1m, until: 2m }
  expect decision(:outage_began(outage)) == "(spare is unplugged)"
  expect decision(:outage_ended(outage)) == "(spare is plugged in)"
}

const last_piece = Receipt { view: lobby, asset: tower, source: home, bytes: 1, is_last: true }

test "the workstations' steps are details, and not decisions" {
  (event, words): (Event, Str) = each(
    (
      :arranged(spare, Transfer { asset: tower, source: home, speed: 1 }),
      "is told to copy tower@2 from home",
    ),
    (:cleared(spare, tower), "clears tower@2"),
    (:received(spare, last_piece), "has all of tower@2"),
    (:started(spare, lobby), "starts lobby"),
    (:drawn(spare, lobby), "finishes lobby"),
    (:dropped(spare, lobby), "drops lobby"),
  )

  expect detail(event) == "  spare {words}" and decision(event) is none
  expect detail(:received(spare, Receipt { ..last_piece, is_last: false })) is none
}
