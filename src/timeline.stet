// Puts each event into words.
import ./events { Event, Withdrawal }
import ./office { Office }
import ./placement { Move, Offer, Reason }
import ./units { format_clock, format_size, format_time }

const files_are_there = "its files are already there"

// The dispatcher's decisions, and the outages and cleanings behind them, which every report shows.
pub fn describe_decision(plan: Office, event: Event) -> Text? {
  match event {
    :placed(view, offer, reason) => {
      "{plan.view(view).name} goes to {plan.machine(offer.machine).name}: "
        + explain(plan, offer, reason)
    }
    :moved(Move { view, from, to }) => {
      (left, taken) = (plan.machine(from.machine).name, plan.machine(to.machine).name)
      start: Text = if to.bytes == 0 { files_are_there } else { describe_copy(to) }
      "{plan.view(view).name} moves from {left} to {taken}: {start}, while copying "
        + "{format_size(from.bytes)} more to {left} would take {format_time(from.copy_time)}"
    }
    :waits(view, busy, idle) => {
      "{plan.view(view).name} waits for {plan.machine(busy.machine).name}: it should start there "
        + "in {format_time(busy.starts_in())}, while copying {format_size(idle.bytes)} to "
        + "{plan.machine(idle.machine).name} would take {format_time(idle.copy_time)}"
    }
    :blocked(view, asset) => {
      "{plan.view(view).name} waits for {plan.file_name(asset)}: no machine within reach has it"
    }
    :held_back(view, id) => {
      "{plan.view(view).name} waits: {plan.machine(id).name} would have to clear the last copy "
        + "within reach of a file that another view needs"
    }
    :finished(view, render) => {
      "{plan.view(view).name} is done: {plan.machine(render.machine).name} finished it at "
        + format_clock(render.finished)
    }
    :went_silent(id) => "{plan.machine(id).name} has gone silent"
    :came_back(id) => "{plan.machine(id).name} is heard from again"
    :withdrawn(view, id, why) => {
      "{plan.view(view).name} is taken off {plan.machine(id).name}: {explain_withdrawal(plan, why)}"
    }
    :outage_began(outage) => "({plan.machine(outage.machine).name} is {outage.kind.beginning})"
    :outage_ended(outage) => "({plan.machine(outage.machine).name} is {outage.kind.ending})"
    :cleaned(id, freed) => "({plan.machine(id).name} is cleaned, which frees {format_size(freed)})"
    :missed_cleaning(id) => "({plan.machine(id).name} is off, and misses its cleaning)"
    else => none
  }
}

fn explain_withdrawal(plan: Office, why: Withdrawal) -> Text {
  match why {
    :silence => "the machine may be gone"
    :restart => "the machine restarted and lost its work"
    :came_back_without => "the machine came back without it"
    :no_source(asset) => "no machine within reach has {plan.file_name(asset)}"
    :overtaken_by(id) => "{plan.machine(id).name} is working on it too, and should finish first"
  }
}

fn explain(plan: Office, offer: Offer, reason: Reason) -> Text {
  copying = describe_copy(offer)
  match reason {
    :has_files => files_are_there
    :limit_passed => "its waiting limit has passed, so it accepts {copying}"
    :nothing_to_wait_for => "{copying}, as there's no busy machine to wait for"
    :quicker_than(rival) => "{copying} is no slower than {describe_wait(plan, rival)}"
    :would_outlast_limit(rival) =>
      "{copying}, as {describe_wait(plan, rival)} would outlast its limit"
  }
}

fn describe_copy(offer: Offer) -> Text {
  "copying {format_size(offer.bytes)} ({format_time(offer.copy_time)})"
}

fn describe_wait(plan: Office, busy: Offer) -> Text {
  "waiting for {plan.machine(busy.machine).name} ({format_time(busy.starts_in())})"
}

// The steps that carry the decisions out, which are shown on request.
pub fn describe_detail(plan: Office, event: Event) -> Text? {
  (machine, action) = match event {
    :arranged(id, transfer) => {
      source = plan.machine(transfer.source)
      (id, "is told to copy {plan.file_name(transfer.asset)} from {source.name}")
    }
    :cleared(id, asset) => (id, "clears {plan.file_name(asset)}")
    :received(id, receipt) if receipt.is_last => (id, "has all of {plan.file_name(receipt.asset)}")
    :started(id, view) => (id, "starts {plan.view(view).name}")
    :drawn(id, view) => (id, "finishes {plan.view(view).name}")
    :dropped(id, view) => (id, "drops {plan.view(view).name}")
    else => return none
  }

  "  {plan.machine(machine).name} {action}"
}
