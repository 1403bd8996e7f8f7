// The part of the auditor that checks the end of the report. It keeps its own account of a run, and
// compares that with the printed words.
import ./events { Event }
import ./network { Traffic }
import ./office { MachineId, Office, ViewId }
import ./protocol { Address, Envelope, Piece }

// A render as its workstation began and ended it, whatever the dispatcher made of it.
type Drawing { machine: MachineId, started: Duration, ended: Duration? = none }

// `counted` is the drawing whose end the dispatcher heard of first. `pieces` has where each piece
// was stored and its bytes, and `left` has the machines that the view moved off.
type Account {
  drawings: List<Drawing> = [],
  counted: Drawing? = none,
  pieces: List<(MachineId, Int)> = [],
  left: Set<MachineId> = Set(),
}

fn Account.copied(self) -> Int { @pieces.sum(piece => piece.1) }

fn Account.left_behind(self) -> Int {
  abandoned = @left.keys().filter(machine => machine != @counted?.machine)
  @pieces.filter(piece => abandoned.has(piece.0)).sum(piece => piece.1)
}

// A piece that repeats the last one to the same machine may be merged with it on the network. So
// `fresh` leaves those out, and `all` doesn't. `repeated` has the bytes that may have been stored
// twice from one sending.
pub type Ledger {
  plan: Office,
  views: List<Account>,
  moves: Int = 0,
  last_pieces: Map<Address, (Address, Piece)> = Map(),
  fresh: Traffic = Traffic {},
  all: Traffic = Traffic {},
  repeated: Int = 0,
}

pub fn Ledger.new(plan: Office) -> Ledger {
  Ledger { plan, views: plan.views.map(_ => Account {}) }
}

pub fn Ledger.observe(edit self, now: Duration, event: Event) {
  match event {
    :started(machine, view) => @views[Int(view)].drawings.push(Drawing { machine, started: now })
    :drawn(machine, view) => {
      edit drawing = @views[Int(view)].drawings.last_where(begun => begun.machine == machine)
        else panic("it never started")
      drawing.ended = now
    }
    :received(machine, receipt) => @views[Int(receipt.view)].pieces.push((machine, receipt.bytes))
    :moved(move) => {
      @moves += 1
      @views[Int(move.view)].left.add(move.from.machine)
    }
    else => {}
  }
}

// The dispatcher has heard that this machine has finished the view that it began at `started`.
pub fn Ledger.note_image(edit self, view: ViewId, machine: MachineId, started: Duration) {
  edit account = @views[Int(view)]
  if account.counted is none {
    account.counted = account.drawings.last_where(
      drawing => drawing.machine == machine and drawing.started == started
    )
  }
}

pub fn Ledger.note_repeat(edit self, bytes: Int) { @repeated += bytes }

pub fn Ledger.note_sending(edit self, envelope: Envelope) {
  var bytes = 0, is_fresh = true
  if envelope.message is :piece(piece) {
    bytes = piece.length
    is_fresh = @last_pieces.get(envelope.to) != (envelope.from, piece)
    @last_pieces[envelope.to] = (envelope.from, piece)
  }

  @all = with_message(@all, bytes)
  if is_fresh { @fresh = with_message(@fresh, bytes) }
}

fn with_message(traffic: Traffic, bytes: Int) -> Traffic {
  Traffic { messages: traffic.messages + 1, file_bytes: traffic.file_bytes + bytes }
}

// `excuses` has the reason that each view that can't finish should be given.
pub fn Ledger.check_report(self, text: Str, traffic: Traffic, excuses: Map<ViewId, Text>) {
  var rows: List<Text> = ["View Machine Started Finished Bytes copied"], notes = List<Text>()
  for at, account in @views {
    name = @plan.views[at].name
    outcome: Text = if account.counted is some(Drawing { machine, started, ended: some(ended) }) {
      "{@plan.machines[Int(machine)].name} {clock(started)} {clock(ended)}"
    } else {
      notes.push("{name} didn't finish: {excuses[ViewId(at)]}.")
      "- - -"
    }

    rows.push("{name} {outcome} {account.copied().with_commas()}")
  }

  ends = @views.filter_map(account => account.counted?.ended)
  by: Text = if ends.max() is some(last) { " by {clock(last)}" } else { "" }
  notes.push(
    "Finished {ends.size} of {@views.size} view{if @views.size == 1 { "" } else { "s" }}{by}."
  )

  var lines = text.lines().map(line => line.words().list().join(" "))
  if @plan.least_saving is not none { @check_moves(lines.remove(lines.size - 2)) }
  expect lines[..lines.size - 2] == rows + [""] + notes
  @check_totals(lines[lines.size - 2], lines[lines.size - 1], traffic)
}

fn Ledger.check_totals(self, bytes_line: Str, messages_line: Str, traffic: Traffic) {
  copied = @views.sum(account => account.copied())
  words = bytes_line.words().list()
  expect bytes_line.starts_with("Copied {copied.with_commas()} bytes (")
  expect is_about(words[3].trim_prefix("("), words[4].trim_suffix("),"), copied)
  expect is_about(words[7], words[8], traffic.file_bytes)
  expect messages_line
    == "The network lost {traffic.lost.with_commas()} of {traffic.messages.with_commas()} messages."

  expect copied - @repeated <= traffic.file_bytes
  expect @fresh.file_bytes <= traffic.file_bytes <= @all.file_bytes
  expect @fresh.messages <= traffic.messages <= @all.messages
}

fn Ledger.check_moves(self, line: Str) {
  words = line.words().list()
  noun = if @moves == 1 { "move" } else { "moves" }
  expect line == "Made {@moves} {noun}, which left {words[5]} {words[6]} behind."
  expect is_about(words[5], words[6], @views.sum(account => account.left_behind()))
}

// Whether this is `bytes`, rounded to two places.
fn is_about(number: Str, symbol: Str, bytes: i128) -> Bool {
  unit = F64(1000.pow(["B", "kB", "MB", "GB", "TB"].find(symbol) else return false))
  number.to_float() is some(amount) and (amount - F64(bytes) / unit).abs() < 0.00501
}

fn clock(at: Duration) -> Text {
  "{at / 1h}:{(at / 1m % 60).zero_pad(2)}:{(at / 1s % 60).zero_pad(2)}"
}
