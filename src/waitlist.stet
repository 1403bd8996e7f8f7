// The order in which one busy machine should take the views that wait for it. A free machine takes
// an overdue view first, and then a ready one before one that would copy. So the views go in
// batches:
//
// - The first has the overdue views, and those that are then ready.
// - Each other batch has one view that would copy, and those that its copy makes ready.
import ./office { Asset }
import ./placement { Estimate, Offer }

// A machine's offer to a view, before any wait is counted. It leaves out the files that the views
// on the waitlist will bring, and `after_batch` is the last batch that brings one of those.
pub data Prospect { offer: Offer, after_batch: Size = 0 }

// `batches` says how long each batch should take, and `gains` says which one brings each file.
pub type Waitlist { pub readonly batches: List<Estimate>, gains: Map<Asset, Size> }

// The files of the machine's own view count as the first batch's.
pub fn Waitlist.new(own_files: [Asset]) -> Waitlist {
  Waitlist { batches: [0s], gains: Map.of(own_files, asset => (asset, Size(0))) }
}

pub fn Waitlist.batch_that_brings(self, asset: Asset) -> Size? { @gains.get(asset) }

// The batch that a view would join, which is a new one if it would copy.
pub fn Waitlist.batch_for(self, prospect: Prospect, is_overdue: Bool) -> Size {
  if is_overdue {
    0
  } else if prospect.offer.bytes > 0 {
    @batches.size
  } else {
    prospect.after_batch
  }
}

// Adds a view that should take this long, and that copies these files to the machine.
pub fn Waitlist.add(edit self, batch: Size, takes: Duration, files: [Asset]) {
  @batches.grow_to(batch + 1, 0s)
  @batches[batch] += takes
  for asset in files { @gains[asset] = batch }
}
