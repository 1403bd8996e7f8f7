// Reads the file in which staff describe their office. README.md gives its format.
import ./office {
  Asset, Cleaning, Conditions, Machine, MachineId, Office, Outage, OutageKind, Percent, View,
}
import ./units { Bytes }

pub data Mistake { line_number: Int, message: Text }

// A mistake whose line number isn't known yet.
type BadLine { message: Text }

fn bad_line(message: Str) -> BadLine { BadLine { message } }

// A line's `key=value` words, less those that have been read.
type Fields { unread: List<(Text, Text)> }

fn Fields.new(words: [Str]) -> Fields {
  var unread = List<(Text, Text)>()
  for word in words {
    (key, some(value)) = word.cut('=') else fail bad_line("expected key=value, but found {word}")
    if unread.any(field => field.0 == key) { fail bad_line("{key} is given twice") }
    unread.push((key, value))
  }

  Fields { unread }
}

fn Fields.optional(edit self, key: Str) -> Text? {
  at = try @unread.find_where(field => field.0 == key)
  @unread.remove(at).1
}

fn Fields.required(edit self, key: Str) -> Text {
  @optional(key) else fail bad_line("{key}= is missing")
}

fn read_size(text: Str) -> Bytes {
  units.parse_size(text) else fail bad_line("expected a size from 1B to 1000TB, but found {text}")
}

fn read_speed(text: Str) -> units.BytesPerSecond {
  units.parse_speed(text) else fail bad_line("expected a speed such as 100Mbps, but found {text}")
}

fn read_time(text: Str) -> Duration {
  units.parse_time(text) else fail bad_line("expected a time from 0s to 365d, but found {text}")
}

fn parse_percent(text: Str) -> Percent? {
  digits = try text.strip_suffix("%")
  Percent.of(try digits.parse_digits(10))
}

fn read_percent(text: Str) -> Percent {
  parse_percent(text) else fail bad_line("expected 0% to 100%, but found {text}")
}

// The office so far, and the names that later lines may use.
type Reader {
  office: Office = Office {},
  assets: Map<Text, Asset> = Map(),
  total_size: Int = 0,
  machine_ids: Map<Text, MachineId> = Map(),
  view_names: Set<Text> = Set(),
  has_network_line: Bool = false,
}

fn Reader.read_assets(self, list: Str) -> List<Asset> {
  var assets = List<Asset>()
  if list.is_empty() { return assets }
  for name in list.split(',') {
    asset = @assets.get(name) else fail bad_line("no earlier line lists the file {name}")
    if assets.has(asset) { fail bad_line("{name} is named twice") }
    assets.push(asset)
  }

  assets
}

fn Reader.read_machine(self, name: Str) -> MachineId {
  @machine_ids.get(name) else fail bad_line("no earlier line lists the machine {name}")
}

fn Reader.add_file(edit self, name: Str, edit fields: Fields) {
  (path, version) = name.cut_last('@')
  if path.is_empty() or (version else "").is_empty() or name.has(',') {
    fail bad_line("expected NAME@VERSION with no comma, but found {name}")
  }

  if @assets.has(name) { fail bad_line("the file {name} is listed twice") }
  size = read_size(fields.required("size"))
  @total_size += size
  if @total_size > units.max_bytes { fail bad_line("the files add up to more than 1000TB") }
  @assets[name] = Asset { number: @office.file_names.size, size }
  @office.file_names.push(name)
}

fn Reader.add_machine(edit self, name: Str, edit fields: Fields) {
  if @machine_ids.has(name) { fail bad_line("the machine {name} is listed twice") }
  machine = Machine {
    name,
    disk_size: read_size(fields.required("disk")),
    link: read_speed(fields.required("link")),
    originals: Set.of(@read_assets(fields.optional("has") else "")),
  }

  if not machine.can_hold([]) { fail bad_line("the files on {name} don't fit on its disk") }
  @machine_ids[name] = MachineId(@office.machines.size)
  @office.machines.push(machine)
}

fn Reader.add_view(edit self, name: Str, edit fields: Fields) {
  if @view_names.has(name) { fail bad_line("the view {name} is listed twice") }
  @view_names.add(name)
  @office.views.push(View {
    name,
    needs: @read_assets(fields.required("needs")),
    render_time: read_time(fields.required("takes")),
    waiting_limit: read_time(fields.required("limit")),
    submitted: read_time(fields.optional("at") else "0s"),
  })
}

fn Reader.add_outage(edit self, kind: OutageKind, name: Str, edit fields: Fields) {
  machine = @read_machine(name)
  from = read_time(fields.required("at"))
  until = fields.optional("for").map(length => from + read_time(length))
  if until == from { fail bad_line("an outage has to last longer than 0s") }
  @office.outages.push(Outage { machine, kind, from, until })
}

fn Reader.add_cleaning(edit self, name: Str, edit fields: Fields) {
  machine = @read_machine(name)
  @office.cleanings.push(Cleaning { machine, at: read_time(fields.required("at")) })
}

fn Reader.set_network(edit self, edit fields: Fields) {
  if @has_network_line { fail bad_line("the network is described twice") }
  @has_network_line = true
  edit conditions = @office.conditions
  if fields.optional("loss") is some(text) { conditions.loss = read_percent(text) }
  if fields.optional("duplicates") is some(text) { conditions.duplicates = read_percent(text) }
  if fields.optional("delay") is some(text) {
    (low, high) = text.cut_text("..")
    conditions.min_delay = read_time(low)
    conditions.max_delay = read_time(high else low)
    if not 1ms <= conditions.min_delay <= conditions.max_delay {
      fail bad_line("expected delays of at least 1ms, the shorter first, but found {text}")
    }
  }
}

fn Reader.set_moves(edit self, edit fields: Fields) {
  if @office.least_saving is not none { fail bad_line("moves are described twice") }
  text = fields.required("saving")
  if units.parse_time(text) is some(saving) and saving >= 1s {
    @office.least_saving = saving
  } else {
    fail bad_line("expected a saving from 1s to 365d, but found {text}")
  }
}

fn Reader.add_line(edit self, line: Str) {
  words = line.words().list()
  content = words[..words.find_where(word => word.starts_with("#")) else words.size]
  if content.any(word => word.chars.any(c => c.is_unsafe_to_print())) {
    fail bad_line("the line has a control character")
  }

  keyword = content.first() else return
  field_start = if keyword is "network" | "moves" { 1 } else { 2 }
  if content.size < field_start { fail bad_line("expected a name after {keyword}") }
  name = content[field_start - 1]
  if name.has('=') { fail bad_line("expected a name after {keyword}") }

  var fields = Fields(content[field_start..])
  match keyword {
    "file" => @add_file(name, edit fields)
    "machine" => @add_machine(name, edit fields)
    "view" => @add_view(name, edit fields)
    "off" => @add_outage(:switched_off, name, edit fields)
    "unplug" => @add_outage(:unplugged, name, edit fields)
    "clean" => @add_cleaning(name, edit fields)
    "network" => @set_network(edit fields)
    "moves" => @set_moves(edit fields)
    else => fail bad_line(
      "expected file, machine, view, network, moves, clean, off or unplug, but found {keyword}"
    )
  }

  if fields.unread.first() is some(field) { fail bad_line("{keyword} doesn't take {field.0}=") }
}

pub fn parse(text: Str) -> Office {
  var reader = Reader {}
  for index, line in text.trim_prefix("\u{FEFF}").lines() {
    reader.add_line(line) catch e { fail Mistake { line_number: index + 1, message: e.message } }
  }

  reader.office
}
