expect parse_clock("0:00") == 0 and parse_clock("27:03:09") == 97_389
expect clock(97_389) == "27:03:09"

test "a time that's malformed or out of range is refused" {
  text = each("", "5", "1:5", "1:60", "1:00:60", "-1:00", "1:00:", "1:00:00:00", "1000000:00")
  expect parse_clock(text) is none
}

test "a time reads back as it was written" (seconds: u32) {
  expect parse_clock(clock(seconds)) == if seconds < 3_600_000_000 { Int(seconds) } else { none }
}

expect parse_period("1h30m") == 5400 and parse_period("0s") == 0

test "a period is whole seconds, and in range" {
  expect parse_period(each("", "soon", "-1s", "1500ms", "1000001h")) is none
}

expect parse_bytes("1.5G") == 1_500_000_000 and parse_bytes("2KiB") == 2048

test "a size is whole bytes, and in range" {
  expect parse_bytes(each("", "big", "-1", "0.5", "1001P", "99999999999999999999")) is none
}
