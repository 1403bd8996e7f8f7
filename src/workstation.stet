// The rules that each workstation follows: obey the newest order, fetch what it lacks, render once
// it has everything, serve its peers, and keep telling the dispatcher where it stands.
import ./disk { Disk }
import ./events { Outbox, Receipt }
import ./office { Asset, Machine, MachineId, ViewId }
import ./protocol { Address, Job, Message, Order, Piece, Status, Transfer, Work }
import ./units

// How much later than expected a piece may be before it's asked for again.
const lateness = 250ms

pub type Task =
  | idle
  | copying(Job)
  | rendering(job: Job, started: Duration)
  | finished(view: ViewId, started: Duration)

pub spec fn job_of(task: Task) -> Job? {
  if task is :copying(job) | :rendering(job, _) { job } else { none }
}

// `ask_at` is none while the file is whole.
type Fetch { transfer: Transfer, ask_at: Duration? }

pub type Workstation {
  id: MachineId,
  round_trip: Duration,
  pub readonly disk: Disk,
  pub readonly task: Task = :idle,
  fetch: Fetch? = none,
  order_number: Int = 0,
  status_number: Int = 0,
  report_at: Duration = 0s,
}
  // From the moment that a view starts until it ends, every file that it named is here, whole.
  claim if @task is :rendering(job, _) {
    every asset in job.needs { @disk.has(asset) }
  }
  // It has an image only of a view that it was rendering, so none gets around the rule above.
  claim every method {
    if @task is :finished(view, started) and @task != (old self).task {
      (old self).task is :rendering(job, began) and job.view == view and began == started
    }
  }
  // Only a message gives it a job, or changes the one that it has.
  claim every method except [receive, obey, accept] {
    job_of(@task) is none or job_of(@task) == job_of((old self).task)
  }
  // It keeps the same disk, and so the same originals.
  claim every method { @disk.machine == (old self).disk.machine }

// `round_trip` is the longest that a message and its answer can take.
pub fn Workstation.new(id: MachineId, machine: Machine, round_trip: Duration) -> Workstation {
  Workstation { id, round_trip, disk: Disk(machine) }
}

// When `wake` next has something to do.
pub fn Workstation.alarm(self) -> Duration {
  var alarm = @report_at
  if @fetch?.ask_at is some(ask_at) { alarm = min(alarm, ask_at) }
  if @task is :rendering(job, started) { alarm = min(alarm, started + job.render_time) }
  alarm
}

pub fn Workstation.wake(edit self, now: Duration, edit out: Outbox) {
  // A render ends when its time is up, and no sooner.
  claim if (old self).task is :rendering(job, started) {
    (@task is :finished(_, _)) == (now >= started + job.render_time)
  }

  if @task is :rendering(job, started) and now >= started + job.render_time {
    out.record(:drawn(@id, job.view))
    @task = :finished(job.view, started)
    @report_at = now
  }

  if @fetch is some(Fetch { transfer, ask_at: some(ask_at) }) and now >= ask_at {
    @ask_for_piece(now, transfer, edit out)
  }

  if now >= @report_at { @report(now, edit out) }
}

pub fn Workstation.receive(
  edit self,
  now: Duration,
  from: Address,
  message: Message,
  edit out: Outbox,
) {
  // A new job is exactly the one that was ordered, with no file left out.
  claim if job_of(@task) is some(job) and job_of((old self).task) != job {
    message is :order(order) and order.job == job
  }

  // It sends a piece only of a file that it has whole, and only the piece that was asked for.
  claim every envelope in out.envelopes {
    if envelope.message is :piece(piece) and not (old out).envelopes.has(envelope) {
      message is :request(asked) and asked == piece and @disk.has(piece.asset)
    }
  }

  match (from, message) {
    (:dispatcher, :order(order)) => @obey(now, order, edit out)
    (:station(_), :request(piece)) => {
      if @disk.has(piece.asset) { out.send(:station(@id), from, :piece(piece)) }
    }
    (:station(source), :piece(piece)) => @take_piece(now, source, piece, edit out)
    else => panic("nobody sends a workstation this message")
  }
}

// The power fails. The disk survives, with the message numbers and any finished image.
pub fn Workstation.lose_power(edit self, edit out: Outbox) {
  if @task is not :finished(_, _) { @drop_task(edit out) }
}

// Clears the copies that it has gathered, except those of a view that it's rendering. The
// dispatcher learns what's left from the next status.
pub fn Workstation.clean(edit self, edit out: Outbox) {
  // It sends nothing, and keeps its view.
  claim identical(out.envelopes, (old out).envelopes) and @task == (old self).task

  // No byte of a copy is left, unless it's rendering with that file.
  claim every asset, bytes in @disk.copies {
    bytes == 0 or (@task is :rendering(job, _) and job.needs.has(asset))
  }

  // The size that it reports is exactly what its disk has lost.
  claim out.events.get((old out).events.size) is some(:cleaned(_, freed))
    and freed == (old self).disk.copied_bytes() - @disk.copied_bytes()

  in_use: [Asset] = if @task is :rendering(job, _) { job.needs } else { [] }
  cleared = @disk.clean(in_use)
  out.record(:cleaned(@id, cleared.values().sum()))
  for asset, _ in cleared { out.record(:cleared(@id, asset)) }

  // A view that's still copying starts again, so its files need their space back.
  :copying(job) = @task else return
  _ = @disk.make_room(job.needs, [])

  // The dispatcher may never hear that the file was whole, and then it won't order it again.
  if edit @fetch is some(fetch) and fetch.ask_at is none { fetch.ask_at = @report_at }
}

fn Workstation.work(self) -> Work {
  match @task {
    :idle => :idle
    :copying(job) => :copying(job.view)
    :rendering(job, started) => :rendering(job.view, started)
    :finished(view, started) => :finished(view, started)
  }
}

fn Workstation.report(edit self, now: Duration, edit out: Outbox) {
  @status_number += 1
  @report_at = now + protocol.heartbeat
  status = Status {
    number: @status_number,
    sent_at: now,
    order_number: @order_number,
    work: @work(),
    copies: @disk.copies,
  }

  out.send(:station(@id), :dispatcher, :status(status))
}

fn Workstation.obey(edit self, now: Duration, order: Order, edit out: Outbox) {
  if order.number <= @order_number { return }
  @order_number = order.number

  // A new order for the same view only changes the transfer, so the work so far is kept.
  if order.job?.view != @work().view() {
    @drop_task(edit out)
    if order.job is some(job) { @accept(job, edit out) }
  }

  @fetch = none
  if @task is :copying(_) and order.transfer is some(transfer) {
    @ask_for_piece(now, transfer, edit out)
  }

  @start_if_ready(now, edit out)
  @report(now, edit out)
}

fn Workstation.drop_task(edit self, edit out: Outbox) {
  if @task is :copying(job) | :rendering(job, _) { out.record(:dropped(@id, job.view)) }
  @task = :idle
  @fetch = none
}

fn Workstation.accept(edit self, job: Job, edit out: Outbox) {
  @task = :copying(job)
  for asset in @disk.make_room(job.needs, job.precious) { out.record(:cleared(@id, asset)) }
}

// Asks for the next piece of the file: as much as the link carries in a second.
fn Workstation.ask_for_piece(edit self, now: Duration, transfer: Transfer, edit out: Outbox) {
  asset = transfer.asset
  if @disk.has(asset) {
    @fetch = Fetch { transfer, ask_at: none }
    return
  }

  offset = @disk.received(asset)
  piece = Piece { asset, offset, length: min(asset.size - offset, transfer.speed) }
  out.send(:station(@id), :station(transfer.source), :request(piece))
  expected = units.transfer_time(piece.length, transfer.speed) + @round_trip
  @fetch = Fetch { transfer, ask_at: now + expected + lateness }
}

fn Workstation.take_piece(
  edit self,
  now: Duration,
  source: MachineId,
  piece: Piece,
  edit out: Outbox,
) {
  :copying(job) = @task else return
  asset = piece.asset
  if not job.needs.has(asset) or not @disk.store(asset, piece.offset, piece.length) { return }
  is_last = @disk.has(asset)
  out.record(:received(@id, Receipt {
    view: job.view,
    asset,
    source,
    bytes: piece.length,
    is_last,
  }))

  if @fetch is some(fetch) { @ask_for_piece(now, fetch.transfer, edit out) }
  if is_last {
    @start_if_ready(now, edit out)
    @report(now, edit out)
  }
}

fn Workstation.start_if_ready(edit self, now: Duration, edit out: Outbox) {
  :copying(job) = @task else return
  if not job.needs.all(asset => @disk.has(asset)) { return }
  out.record(:started(@id, job.view))
  @task = :rendering(job, now)
}
