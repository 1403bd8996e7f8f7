const original = Asset { number: 0, size: 10 }
const wood = Asset { number: 1, size: 10 }
const stone = Asset { number: 2, size: 10 }
const glass = Asset { number: 3, size: 10 }

// A full disk, on which stone was used after wood.
fn full_disk() -> Disk {
  var disk = Disk(Machine { name: "ipê", disk_size: 30, link: 1, originals: Set.of([original]) })
  for asset in [wood, stone] {
    expect disk.make_room([asset], []) == []
    expect disk.store(asset, 0, 10)
  }

  disk
}

test "the copy that was used longest ago is cleared first" {
  var disk = full_disk()
  expect disk.make_room([glass], []) == [wood]
  expect disk.has(original) and disk.has(stone) and not disk.has(wood) and not disk.has(glass)
}

test "a precious copy outlasts a newer one" {
  var disk = full_disk()
  expect disk.make_room([glass], [wood]) == [stone]
}

test "a needed copy outlasts a precious one" {
  var disk = full_disk()
  expect disk.make_room([glass, wood, original], [stone]) == [stone]
  expect disk.has(wood)
}

test "originals take up room whether or not they're needed" {
  machine = full_disk().machine
  expect machine.can_hold([original, wood, stone])
  expect not machine.can_hold([wood, stone, glass])
}

test "pieces are stored once each, in order, and only where room was made" {
  var disk = full_disk()
  expect not disk.store(glass, 0, 4)
  _ = disk.make_room([glass], [])
  expect not disk.store(glass, 4, 6)
  expect disk.store(glass, 0, 4)
  expect not disk.store(glass, 0, 4)
  expect not disk.store(glass, 4, 7)

  // A part of a file is kept for later, like any other copy.
  expect disk.make_room([stone], []) == []
  expect disk.store(glass, 4, 6) and disk.has(glass)
}
