fn offer(machine: Int, free_in: Estimate, copy_time: Estimate) -> Offer {
  Offer { machine: MachineId(machine), free_in, bytes: copy_time.seconds(), copy_time }
}

const ready = offer(0, 0s, 0s)
const bare = offer(1, 0s, 10m)
const due_soon = offer(2, 3m, 0s)
const due_late = offer(3, 10m, 0s)

test "an idle machine that has the files is taken at once" {
  expect choose([bare, ready], [due_soon], each(1h, -1h)) == :place(ready, :has_files)
}

test "a short wait beats a long copy" {
  expect choose([bare], [due_late, due_soon], 5m) == :wait(due_soon, bare)
}

test "a wait counts what the busy machine would still have to copy" {
  half_stocked = offer(2, 3m, 8m)
  expect choose([bare], [half_stocked], 1h) == :place(bare, :quicker_than(half_stocked))
}

test "a tie goes to copying" {
  expect choose([bare], [due_late], 1h) == :place(bare, :quicker_than(due_late))
}

test "a wait that would use up the limit isn't begun" {
  expect choose([bare], [due_soon], each(1m, 3m)) == :place(bare, :would_outlast_limit(due_soon))
}

test "a view at its limit won't wait even a moment" {
  expect choose([bare], [offer(2, 0s, 0s)], each(0s, -1h)) == :place(bare, :limit_passed)
}

test "there may be no busy machine, or no idle one" {
  expect choose([bare], [], 1h) == :place(bare, :nothing_to_wait_for)
  expect choose([], [due_soon], 0s) == :no_idle_machine
}
