// What staff say about their office: its files, machines and views, and how its network fails.
import ./units { Bytes, BytesPerSecond }

// Positions in an Office's lists.
pub type MachineId = distinct Int
pub type ViewId = distinct Int

// One exact version of one file. `number` is its position in an Office's `file_names`.
pub data Asset { number: Size, size: Bytes }

// `originals` are the files that staff put on the machine, which it never clears.
pub data Machine { name: Text, disk_size: Bytes, link: BytesPerSecond, originals: Set<Asset> }

pub type Span = Duration where it >= 0s

// All times are counted from the start of the run.
pub data View {
  name: Text,
  needs: List<Asset>,
  render_time: Duration,
  waiting_limit: Span,
  submitted: Span,
}

// A machine that's switched off loses the render that it was drawing. One that's unplugged from the
// network carries on alone.
pub table OutageKind | beginning: Str | ending: Str {
  switched_off       | "switched off" | "switched on"
  unplugged          | "unplugged"    | "plugged in"
}

// The machine never comes back if `until` is none.
pub data Outage { machine: MachineId, kind: OutageKind, from: Duration, until: Duration? }

pub fn Outage.is_over(self, now: Duration) -> Bool { @until is some(until) and until <= now }

// A time at which a machine is to clear the copies that it has gathered.
pub data Cleaning { machine: MachineId, at: Duration }

pub type Percent = Int where 0 <= it <= 100

// What the network does to each message.
pub data Conditions {
  loss: Percent = 0,
  duplicates: Percent = 0,
  min_delay: Duration = 1ms,
  max_delay: Duration = 1ms,
}

// `least_saving` is how much copying time a view has to save by moving to another machine. No view
// moves if it's none.
pub data Office {
  file_names: List<Text> = [],
  machines: List<Machine> = [],
  views: List<View> = [],
  outages: List<Outage> = [],
  cleanings: List<Cleaning> = [],
  conditions: Conditions = Conditions {},
  least_saving: Duration? = none,
}

pub fn Office.machine(self, id: MachineId) -> read Machine { @machines[Int(id)] }
pub fn Office.view(self, id: ViewId) -> read View { @views[Int(id)] }
pub fn Office.file_name(self, asset: Asset) -> Str { @file_names[asset.number] }

pub fn Office.machine_ids(self) -> List<MachineId> {
  List.filled_by(@machines.size, at => MachineId(at))
}

pub fn Office.view_ids(self) -> List<ViewId> { List.filled_by(@views.size, at => ViewId(at)) }

// The moment at which the view's waiting limit passes.
pub fn View.deadline(self) -> Duration { @submitted + @waiting_limit }

pub fn total_size(assets: [Asset]) -> Int { assets.sum(asset => Int(asset.size)) }

pub spec fn Machine.has_room_for(self, needs: [Asset]) -> Bool {
  needs.sum(asset => if @originals.has(asset) { 0 } else { Int(asset.size) })
    <= @disk_size - @originals.keys().sum(asset => Int(asset.size))
}

// Whether these files fit beside the machine's originals, once everything else is cleared.
pub fn Machine.can_hold(self, needs: [Asset]) -> Bool {
  claim result == @has_room_for(needs)

  total_size(@originals.keys()) + total_size(needs.filter(asset => not @originals.has(asset)))
    <= @disk_size
}

// Whether these files fit beside its originals and the copies that it's to keep.
pub fn Machine.can_hold_beside(self, needs: [Asset], kept: Set<Asset>) -> Bool {
  @can_hold(needs.filter(asset => not kept.has(asset)) + kept.keys())
}
