// A workstation's disk: its originals, and the copies that it has fetched from its peers.
import ./office { Asset, Machine }

// `copies` says how many bytes of each copy have arrived, starting with the one most recently
// wanted. A copy takes up its full size from the start, so a transfer never runs out of space.
pub type Disk { pub readonly machine: Machine, pub readonly copies: Map<Asset, Size> }
  // It never holds more than its size.
  claim space_for(@machine.originals.keys()) + space_for(@copies.keys()) <= @machine.disk_size
  claim every asset, bytes in @copies { bytes <= asset.size }
  // Its originals are never cleared, and aren't among its copies.
  claim every asset, _ in @copies { not @machine.originals.has(asset) }
  claim every method { @machine == (old self).machine }

spec fn space_for(assets: [Asset]) -> Int { assets.sum(asset => Int(asset.size)) }

pub spec fn Disk.copied_bytes(self) -> Int { @copies.values().sum() }

pub fn Disk.new(machine: Machine) -> Disk {
  require machine.can_hold([])

  Disk { machine, copies: Map() }
}

// How many bytes of this file are here.
pub fn Disk.received(self, asset: Asset) -> Size {
  if @machine.originals.has(asset) { asset.size } else { @copies.get(asset) else 0 }
}

pub fn Disk.has(self, asset: Asset) -> Bool {
  claim result == (@machine.originals.has(asset) or @copies.get(asset) == asset.size)

  @received(asset) == asset.size
}

// Sets space aside for `needs`, and returns the copies that it cleared to do so. It keeps as many
// others as fit: first the `precious` ones, in that order, and then the most recently wanted.
pub fn Disk.make_room(edit self, needs: [Asset], precious: [Asset]) -> List<Asset> {
  require @machine.can_hold(needs)

  // No byte of a needed file is cleared, and no file gains a byte that didn't arrive.
  claim every asset in needs { @received(asset) == (old self).received(asset) }
  claim every asset: Asset { @received(asset) <= (old self).received(asset) }

  // Every needed file has its place afterwards.
  claim every asset in needs { @machine.originals.has(asset) or @copies.has(asset) }

  wanted = needs.filter(asset => not @machine.originals.has(asset))
  var kept = Map<Asset, Size>()
  for at, asset in wanted {
    invariant space_for(kept.keys()) <= space_for(wanted[..at])
    invariant every done in wanted[..at] { kept.has(done) }
    invariant every key, bytes in kept { bytes == (@copies.get(key) else 0) }

    kept[asset] = @copies.get(asset) else 0
  }

  var free =
    @machine.disk_size - office.total_size(@machine.originals.keys()) - office.total_size(wanted)
  var cleared = List<Asset>()
  others = @copies.keys().filter(asset => not kept.has(asset))
  for asset in others.sorted_by(asset => precious.find(asset) else precious.size) {
    invariant free >= 0
    invariant space_for(@machine.originals.keys()) + space_for(kept.keys()) + free
      <= @machine.disk_size
    invariant every needed in wanted { kept.has(needed) }
    invariant every key, bytes in kept { bytes == (@copies.get(key) else 0) }

    if asset.size <= free {
      kept[asset] = @copies.get(asset) else 0
      free -= asset.size
    } else {
      cleared.push(asset)
    }
  }

  @copies = kept
  cleared
}

// Clears every copy but those `in_use`, and returns how many bytes had arrived of each.
pub fn Disk.clean(edit self, in_use: [Asset]) -> Map<Asset, Size> {
  // It takes no original and no byte of a file in use, and leaves no other copy.
  claim every asset in in_use { @received(asset) == (old self).received(asset) }
  claim every asset, _ in result { not @machine.originals.has(asset) }
  claim every asset, _ in @copies { in_use.has(asset) }

  // It returns just the copies that have gone, and their bytes are all that the disk has lost.
  claim every asset: Asset {
    result.get(asset) == if @copies.has(asset) { none } else { (old self).copies.get(asset) }
  }

  claim result.values().sum() == (old self).copied_bytes() - @copied_bytes()

  cleared = @copies.filter((asset, _) => not in_use.has(asset))
  @copies.retain((asset, _) => in_use.has(asset))
  cleared
}

// Stores a piece of a file if it's the next one that a copy here lacks, and says whether it did.
pub fn Disk.store(edit self, asset: Asset, offset: Size, length: Size) -> Bool {
  // A copy grows only by the piece that continues it, so it has no gap and no byte counted twice.
  claim if result {
    offset == (old self).received(asset) and @received(asset) == offset + length
  }

  claim if not result { identical(self, old self) }
  claim every other: Asset {
    if other != asset { @received(other) == (old self).received(other) }
  }

  // The piece that does continue a copy is always stored.
  claim if (old self).copies.get(asset) == offset and offset + length <= asset.size {
    result or @machine.originals.has(asset)
  }

  // A whole file stays whole.
  claim if (old self).has(asset) { @has(asset) }

  if @machine.originals.has(asset) or @copies.get(asset) != offset { return false }
  if length > asset.size - offset { return false }
  @copies[asset] = offset + length
  true
}
