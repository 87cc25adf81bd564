expect parse_ms("0") == 0
expect parse_ms("90000") == 90_000
expect parse_ms("0:01:30") == 90_000
expect parse_ms("7:59:59.999") == 28_799_999
expect parse_ms("125:00:00.001") == 450_000_001
expect parse_ms("0".repeat(30) + "7") == 7
expect parse_ms("0".repeat(30) + "1:00:00") == 3_600_000

// That's the longest trace.
expect parse_ms("20015998343:52:07.936") == 1 << 56

test "a time reads the same in each form" (ms: Size) {
  (minutes, seconds) = ((ms / 60_000 % 60).zero_pad(2), (ms / 1000 % 60).zero_pad(2))
  clock = "{ms / 3_600_000}:{minutes}:{seconds}"
  expect parse_ms("{ms}") == ms
  expect parse_ms("{clock}.{(ms % 1000).zero_pad(3)}") == ms
  expect parse_ms(clock) == ms - ms % 1000
}

test "a time in any other form is refused" {
  numbers: List<Text> = [
    "", "-1", "-0", "+1", " 1", "1 ", "1.5", "1.000", "1,000", "1_0", "5s", "٣",
  ]
  clocks: List<Text> = ["1:30", ":00:00", "0::", "0:00:00:00", "-0:00:01", "0:+1:00", "0:00:+1"]
  fields: List<Text> = ["0:0:00", "0:00:0", "0:000:00", "0:00:000", "0:60:00", "0:00:60"]
  fractions = [".", ".1", ".12", ".0000", ".+12", ".000.000", ",000"].map(end => "0:00:00{end}")
  for text in numbers + clocks + fields + fractions { expect parse_ms(text) is none }
}

test "a time that no trace can reach is refused, and doesn't wrap around" {
  expect parse_ms(each("{(1 << 56) + 1}", "18446744073709551617")) is none
  expect parse_ms(each("20015998343:52:07.937", "2562047788015:59:59", "5124095576031:00:00"))
    is none
}
