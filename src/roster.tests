import random
import ./disk { Disk }
import ./office_file
import ./protocol { Job }

const fast = MachineId(0)
const slow = MachineId(1)
const first = MachineId(2)
const second = MachineId(3)
const tower = Asset { number: 0, size: 1_000_000_000 }
const wood = Asset { number: 1, size: 100_000_000 }

fn roster() -> Roster {
  Roster(office_file.parse("""
    file tower@1 size=1GB
    file wood@1 size=100MB
    machine fast disk=9GB link=80Mbps has=tower@1
    machine slow disk=9GB link=48Mbps has=tower@1,wood@1
    machine first disk=9GB link=1Gbps
    machine second disk=9GB link=8Mbps
    """))
}

fn Roster.give_job(edit self, id: MachineId) {
  @peer(id).order.job = Job { view: ViewId(0), needs: [tower, wood], render_time: 5m, precious: [] }
  @peer(id).order.transfer = @next_transfer(id)
}

test "copies spread over the sources, and a machine doesn't compete with itself" {
  var roster = roster()
  roster.give_job(first)
  roster.give_job(second)
  expect roster.next_transfer(first) == Transfer { asset: tower, source: fast, speed: 10_000_000 }
  expect roster.next_transfer(second) == Transfer { asset: tower, source: slow, speed: 1_000_000 }
}

test "an offer counts only the missing bytes, at the slower link's speed" {
  var roster = roster()
  roster.peer(second).status.copies = Map.of_pairs([(tower, 750_000_000), (wood, 100_000_000)])
  expect roster.peer(second).offer(roster.supplies([tower, wood]), 1m)
    == Offer { machine: second, free_in: 1m, bytes: 250_000_000, copy_time: 250s }
}

test "a machine is free after its copying and its render" {
  var roster = roster()
  roster.give_job(first)
  expect roster.free_in(first, 0s) == 100s + 16667ms + 5m
  roster.peer(first).status.work = :rendering(ViewId(0), 2m)
  expect roster.free_in(first, 3m) == 4m and roster.free_in(first, 1h) == 0s

  // A render that it has been told to drop brings its new view no nearer.
  roster.peer(first).status.work = :rendering(ViewId(1), 2m)
  expect roster.free_in(first, 3m) == 100s + 16667ms + 5m
}

test "neither a missing machine nor a part of a file is a source" {
  var roster = roster()
  roster.peer(slow).is_present = false
  roster.peer(first).status.copies[wood] = wood.size - 1
  expect roster.first_unreachable([tower, wood]) == wood
}

test "wanted copies are precious, and the last one within reach most of all" {
  var roster = roster()
  roster.peer(first).status.copies = Map.of_pairs([(tower, tower.size), (wood, wood.size)])
  expect roster.precious(first, asset => asset == tower) == [tower]
  roster.peer(slow).is_present = false
  expect roster.precious(first, _ => true) == [wood, tower]
  expect roster.last_copies(first, _ => true) == [wood]
  expect roster.precious(first, asset => asset == tower) == [tower]
}

// A real disk takes some of the jobs, as if the other orders were lost. The first may be overtaken
// by a cleaning that leaves a render's files, and by the status that follows it.
test "a copy that's counted on survives whichever orders arrive" {
  cleanings: List<Duration> = each([], [1m])
  for seed in 0..3000 {
    var rng = random.new(seed)
    files = List.filled_by(6, number => Asset { number, size: rng.between(1, 5) })
    machine = Machine { name: "m", disk_size: rng.between(10, 14), link: 1, originals: Set() }
    var disk = Disk(machine), peer = Peer { id: first, machine, cleanings }
    for asset in files {
      _ = disk.make_room([asset], [])
      _ = disk.store(asset, 0, asset.size)
    }

    peer.status.copies = disk.copies
    for _ in 0..3 {
      precious = rng.sample(peer.status.copies.keys(), peer.status.copies.size)
      job = Job { view: ViewId(0), needs: rng.sample(files, 2), render_time: 1m, precious }
      peer.expect_clearing(job)
      if peer.next_cleaning() is some(at) {
        _ = disk.clean(rng.sample(files, 4))
        peer.status = Status { ..peer.status, sent_at: at, copies: disk.copies }
      }

      if rng.chance(0.7) { _ = disk.make_room(job.needs, job.precious) }
      expect files.all(asset => disk.has(asset) or not peer.will_keep(asset))
    }
  }
}

test "a copy is the last one if the only other is about to be cleared" {
  is_short = each(false, true)
  var roster = roster()
  roster.peer(slow).is_present = false
  for id in [first, second] { roster.peer(id).status.copies[wood] = wood.size }
  roster.peer(first).machine.disk_size = tower.size + wood.size - if is_short { 1 } else { 0 }
  job = Job { view: ViewId(0), needs: [tower], render_time: 5m, precious: [wood] }
  roster.peer(first).expect_clearing(job)
  expect roster.last_copies(second, _ => true).has(wood) == is_short
}
