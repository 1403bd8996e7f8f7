// Sizes, link speeds and times: their ranges, and how people write and read them.
import time

// These ranges are far beyond any office's. They keep sums of sizes and times from overflowing. A
// file can be copied any number of times, though, so a run's bytes are added up in an i128.
pub const max_bytes = 1_000_000_000_000_000
pub const max_time = 365 * 24h

pub type Bytes = Int where 1 <= it <= max_bytes
pub type BytesPerSecond = Int where 1 <= it <= max_bytes

type Amount = Decimal(3)

table SizeUnit | symbol: Str | bytes: Int {
  terabyte     | "TB"        | 1_000_000_000_000
  gigabyte     | "GB"        | 1_000_000_000
  megabyte     | "MB"        | 1_000_000
  kilobyte     | "kB"        | 1_000
  byte         | "B"         | 1
}

table SpeedUnit | symbol: Str | bytes_per_second: Int {
  gigabit       | "Gbps"      | 125_000_000
  megabit       | "Mbps"      | 125_000
  kilobit       | "kbps"      | 125
}

// Multiplies a number such as "1.5" by its unit, and rounds any fraction up.
fn scale(number: Str, unit: Int) -> Int? {
  amount = try Amount.read(number)
  amount.units.mul_div(unit, 1000, :ceiling)
}

pub fn parse_size(text: Str) -> Bytes? {
  unit = try SizeUnit.all.first_where(unit => text.ends_with(unit.symbol))
  Bytes.of(try scale(text.trim_suffix(unit.symbol), unit.bytes))
}

pub fn parse_speed(text: Str) -> BytesPerSecond? {
  unit = try SpeedUnit.all.first_where(unit => text.ends_with(unit.symbol))
  BytesPerSecond.of(try scale(text.trim_suffix(unit.symbol), unit.bytes_per_second))
}

pub fn parse_time(text: Str) -> Duration? {
  length = try time.parse_duration(text)
  if 0s <= length <= max_time { length } else { none }
}

// How long it takes to send `bytes` at `speed`, rounded up.
pub fn transfer_time(bytes: Size, speed: BytesPerSecond) -> Duration {
  // A copy that takes no time is taken to mean that the files are there.
  claim result >= 0s and (result == 0s) == (bytes == 0)

  Duration.from_seconds(bytes / speed) + (bytes % speed * 1000).ceil_div(speed) * 1ms
}

// Rounds to two places, as in "1.25 GB".
pub fn format_size(bytes: i128) -> Text {
  unit = SizeUnit.all.first_where(unit => bytes >= unit.bytes) else SizeUnit.byte
  amount = (F64(bytes) / F64(unit.bytes)).to_fixed(2).trim_suffix("0").trim_suffix("0")
  "{amount.trim_suffix(".")} {unit.symbol}"
}

// A time since the run began, to the second below, as in "1:05:09".
pub fn format_clock(at: Duration) -> Text {
  seconds = at.seconds()
  "{seconds / 3600}:{(seconds / 60 % 60).zero_pad(2)}:{(seconds % 60).zero_pad(2)}"
}

// A length of time, to the second above, as in "1h5m9s".
pub fn format_time(length: Duration) -> Text {
  seconds = length.round_up(1s).seconds()
  var text = ""
  if seconds >= 3600 { text.add("{seconds / 3600}h") }
  if seconds / 60 % 60 > 0 { text.add("{seconds / 60 % 60}m") }
  if seconds % 60 > 0 or seconds == 0 { text.add("{seconds % 60}s") }
  text
}
