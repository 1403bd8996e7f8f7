// The harness that takes a run one step at a time, and shows each step to the auditor. It's here
// because it looks inside the World. random_runs.tests and small_offices.tests have the tests.
import ./audit
import ./office { Conditions }
import ./office_file
import ./report { Report }
import ./roster { Roster }

// What an audit expects of an office's network.
pub type Reliability =
  | reliable    // No machine ever goes silent.
  | unreliable  // Machines may go silent, but the run still ends within a day.
  | mended      // The run might not end by itself, so the network works well from `mended_at` on.

const mended_at = 12h

// Takes a step, having read from the agenda which message it delivers.
fn World.watch_step(edit self) -> audit.Step? {
  next = @agenda.peek()?.happening
  delivered: Envelope? = if next is some(:deliver(envelope)) { envelope } else { none }
  out = try @step(24h)
  audit.Step { now: @now, delivered, recorded: out.events, sent: out.envelopes }
}

// Every node acts at once here, so this is where their rules are checked against each other.
pub fn audit_run(text: Str, seed: Int, reliability: Reliability) {
  plan = office_file.parse(text)
  var world = World(plan, seed), auditor = audit.Auditor(plan), results = Report(plan)
  var before_mending: Traffic? = none
  while world.watch_step() is some(step) {
    if reliability is :mended and step.now >= mended_at and before_mending is none {
      before_mending = world.network.traffic
      world.network = Network(Office { ..plan, conditions: Conditions {} }, seed)
    }

    for event in step.recorded { results.add(event) }
    auditor.check_step(step)
    if step.delivered?.to is some(:station(id)) {
      auditor.check_disk(id, world.stations[Int(id)].disk.copies)
    }

    if step.recorded.first() is some(:cleaned(id, _)) {
      auditor.check_disk(id, world.stations[Int(id)].disk.copies)
    }

    check_beliefs(auditor, world.dispatcher.roster, step.now)

    // No machine of a reliable office is ever out of reach, so every original is a source.
    if reliability is :reliable {
      expect not step.recorded.any(event => event is :went_silent(_))
    }
  }

  expect world.is_settled
  var ending = world.ending()
  if before_mending is some(earlier) {
    ending.traffic.messages += earlier.messages
    ending.traffic.lost += earlier.lost
    ending.traffic.file_bytes += earlier.file_bytes
  }

  auditor.check_ending(world.now, results.text(plan, ending), ending.traffic)
  expect results.is_complete() == ending.obstacles.is_empty()
  if not results.is_complete() { world.check_aftermath() }
}

// Checks the copies that the dispatcher would count on if it began a review now.
fn check_beliefs(auditor: audit.Auditor, roster: Roster, now: Duration) {
  for peer in roster.peers {
    auditor.check_beliefs(peer.id, asset => peer.would_keep(asset, peer.is_cleaned_unheard(now)))
  }
}

// A view that the report gave up on wouldn't have finished if the run had gone on.
fn World.check_aftermath(edit self) {
  until = @now + 3m
  loop {
    @is_settled = false
    out = @step(until) else return
    expect not out.events.any(event => event is :finished(_, _))
  }
}

// Checks only that each view that's told "its files are already there" has them on the real disk.
pub fn expect_files_are_there(plan: Office, seed: Int, until: Duration) {
  var world = World(plan, seed)
  while world.step(until) is some(out) {
    for event in out.events {
      if event is :placed(view, offer, :has_files) {
        disk = world.stations[Int(offer.machine)].disk
        expect plan.view(view).needs.all(asset => disk.has(asset))
      }
    }
  }
}
