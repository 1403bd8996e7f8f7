// The dispatcher's one hard decision: whether a view copies its files to an idle machine now, or
// waits for a busy one on which it would start sooner.
import ./office { MachineId, ViewId }

pub type Estimate = Duration where it >= 0s

// What it would take to start a view on a machine that can hold its files. `bytes` is what the
// machine lacks of them, and `free_in` is 0s if it's idle.
pub data Offer { machine: MachineId, free_in: Estimate, bytes: Size, copy_time: Estimate }

pub fn Offer.starts_in(self) -> Duration { @free_in + @copy_time }

// Why a view was placed. An Offer here is that of the busy machine that it didn't wait for.
pub type Reason =
  | has_files
  | limit_passed
  | nothing_to_wait_for
  | quicker_than(Offer)
  | would_outlast_limit(Offer)

pub type Choice = place(Offer, Reason) | wait(busy: Offer, idle: Offer) | no_idle_machine

// `time_left` is what remains of the view's waiting limit. A tie goes to the idle machine, and then
// to the one that's listed first.
pub fn choose(idle: [Offer], busy: [Offer], time_left: Duration) -> Choice {
  claim (result is :no_idle_machine) == idle.is_empty()

  // Once its limit has passed, a view accepts any idle machine.
  claim if time_left <= 0s and not idle.is_empty() { result is :place(_, _) }

  // A view waits only for a machine that's due within its limit, and only to start sooner.
  claim if result is :wait(awaited, _) {
    busy.has(awaited)
      and awaited.free_in < time_left
      and every other in idle { awaited.free_in + awaited.copy_time < other.copy_time }
  }

  // A view that's placed couldn't start sooner on another idle machine, or by such a wait.
  claim if result is :place(chosen, _) {
    idle.has(chosen)
      and (every other in idle { chosen.copy_time <= other.copy_time })
      and every other in busy {
        other.free_in >= time_left or chosen.copy_time <= other.free_in + other.copy_time
      }
  }

  // The reason that's given is true of the offers.
  claim if result is :place(chosen, reason) {
    match reason {
      :has_files => chosen.copy_time == 0s
      :limit_passed => time_left <= 0s
      :nothing_to_wait_for => busy.is_empty()
      :quicker_than(rival) => busy.has(rival)
        and every other in busy { chosen.copy_time <= other.free_in + other.copy_time }
      :would_outlast_limit(rival) => busy.has(rival) and rival.free_in >= time_left
    }
  }

  best = idle.min_by(offer => offer.copy_time) else return :no_idle_machine
  if best.copy_time == 0s { return :place(best, :has_files) }
  if time_left <= 0s { return :place(best, :limit_passed) }

  // Waiting for a machine that's due after the limit would only put off the same copy.
  in_time = busy.filter(offer => offer.free_in < time_left)
  if in_time.min_by(offer => offer.starts_in()) is some(awaited)
      and awaited.starts_in() < best.copy_time {
    return :wait(awaited, best)
  }

  rival = busy.min_by(offer => offer.starts_in()) else return :place(best, :nothing_to_wait_for)
  if rival.starts_in() < best.copy_time { return :place(best, :would_outlast_limit(rival)) }
  :place(best, :quicker_than(rival))
}

// A view's move to an idle machine. `from` has the rest of its copy where it is.
pub data Move { view: ViewId, from: Offer, to: Offer }

pub fn Move.saving(self) -> Duration { @from.copy_time - @to.copy_time }
