// Adds up a run's events, and writes the table and totals that end the report.
import unicode
import ./events { Event, Render }
import ./office { MachineId, Office, ViewId }
import ./simulation { Ending, Obstacle }
import ./units { format_clock, format_size }

// `stored` counts the bytes stored for the view on each machine, even one that didn't finish it.
// `moves` has the machine that each of its moves left.
type Row {
  render: Render? = none,
  stored: Map<MachineId, i128> = Map(),
  moves: List<MachineId> = [],
}

fn Row.copied(self) -> i128 { @stored.values().sum() }

// A view can be placed again on a machine that it moved off, and then finish there or leave again.
fn Row.left_behind(self) -> i128 {
  var bytes: i128 = 0
  for machine, stored in @stored {
    if @moves.has(machine) and machine != @render?.machine { bytes += stored }
  }

  bytes
}

pub type Report { rows: List<Row> }

pub fn Report.new(plan: Office) -> Report { Report { rows: List.filled(plan.views.size, Row {}) } }

pub fn Report.add(edit self, event: Event) {
  if event is :finished(view, render) { @rows[Int(view)].render = render }
  if event is :moved(move) { @rows[Int(move.view)].moves.push(move.from.machine) }
  if event is :received(machine, receipt) {
    @rows[Int(receipt.view)].stored.get_or_insert(machine, 0) += receipt.bytes
  }
}

pub fn Report.is_complete(self) -> Bool { @rows.all(row => row.render is not none) }

pub fn Report.text(self, plan: Office, ending: Ending) -> Text {
  var text = @view_table(plan) + "\n"
  for id in plan.view_ids() {
    if @rows[Int(id)].render is none {
      why = explain(plan, ending.obstacles.get(id), ending.at)
      text.add("{plan.view(id).name} didn't finish: {why}.\n")
    }
  }

  finishes = @rows.filter_map(row => row.render?.finished)
  text.add("Finished {finishes.size.with_commas()} of {@rows.size.with_noun("view", "views")}")
  if finishes.max() is some(last) { text.add(" by {format_clock(last)}") }

  copied = @rows.sum(row => row.copied())
  traffic = ending.traffic
  text.add(".\nCopied {copied.text().with_commas()} bytes ({format_size(copied)}), ")
  text.add("and sent {format_size(traffic.file_bytes)} to do so.\n")
  if plan.least_saving is not none {
    moves = @rows.sum(row => row.moves.size).with_noun("move", "moves")
    left_behind = @rows.sum(row => row.left_behind())
    text.add("Made {moves}, which left {format_size(left_behind)} behind.\n")
  }

  text.add(
    "The network lost {traffic.lost.with_commas()} of {traffic.messages.with_commas()} messages."
  )
  text
}

fn Report.view_table(self, plan: Office) -> Text {
  var cells: List<List<Text>> = [["View", "Machine", "Started", "Finished", "Bytes copied"]]
  for at, row in @rows {
    outcome: List<Text> = if row.render is some(render) {
      [
        plan.machine(render.machine).name,
        format_clock(render.started),
        format_clock(render.finished),
      ]
    } else {
      ["-", "-", "-"]
    }

    cells.push([plan.view(ViewId(at)).name] + outcome + [row.copied().text().with_commas()])
  }

  unicode.format_table(cells, [:left, :left, :right, :right, :right])
}

fn explain(plan: Office, obstacle: Obstacle?, ended: Duration) -> Text {
  cause = obstacle else return "the run was stopped at {format_clock(ended)}"
  match cause {
    :too_large => "no machine has room for its files"
    :no_machine_left => "every machine with room for its files is gone"
    :no_copy(asset) => "no remaining machine has {plan.file_name(asset)}"
  }
}
