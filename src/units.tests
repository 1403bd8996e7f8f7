test "sizes are in powers of 1,000" {
  expect parse_size("1B") == 1
  expect parse_size("1.5GB") == 1_500_000_000
  expect parse_size("1000TB") == max_bytes
  expect parse_size(each("", "GB", "12", "0B", "-1MB", "1Gb", "1,5GB", "1001TB")) is none
  expect parse_size("9000000000000000TB") is none
}

test "speeds are written in bits, and kept in bytes" {
  expect parse_speed("100Mbps") == 12_500_000
  expect parse_speed("2.5Gbps") == 312_500_000
  expect parse_speed(each("100", "100MBps", "0Mbps", "-1Gbps")) is none
}

test "times run from zero to a year" {
  expect parse_time("1h30m") == 90m
  expect parse_time("0s") == 0s
  expect parse_time(each("5", "-1s", "366d", "soon")) is none
}

test "a transfer takes at least a millisecond, and the largest doesn't overflow" {
  expect transfer_time(1_000_000_000, 12_500_000) == 80s
  expect transfer_time(1, max_bytes) == 1ms
  expect transfer_time(0, 1) == 0s
  expect transfer_time(max_bytes, 1) > max_time
}

test "sizes and times are easy to read" {
  expect [0, 100, 1_500, 20_000_000, 1_254_000_000].map(bytes => format_size(bytes))
    == ["0 B", "100 B", "1.5 kB", "20 MB", "1.25 GB"]
  expect format_clock(3909.9s) == "1:05:09"
  expect [0s, 1ms, 2m, 3909s, 1h].map(length => format_time(length))
    == ["0s", "1s", "2m", "1h5m9s", "1h"]
}
