test "amounts are read with their units" {
  expect parse_amount("4.7 GB") == 4_700_000_000 and parse_amount(" 700mb ") == 700_000_000
  expect parse_amount("1.5 KiB") == 1_536 and parse_amount("0 B") == 0
  expect parse_amount("1000 TB") == largest
}

test "an amount needs a number in range and a unit" {
  text = each("", "47", "GB", ". GB", "-1 GB", "1.2.3 GB", "1,5 GB", "5 XB", "5 é", "1001 TB")
  expect parse_amount(text) is none
  expect parse_amount("{"9".repeat(30)} B") is none and parse_amount("0.{"0".repeat(30)} B") is none
}

test "speeds are read in bytes or in bits" {
  expect parse_speed(each("6 MB/s", "6MBps", "48 Mbit/s", "48 mbps", "48 Mbit")) == 6_000_000
}

test "a speed can't be zero, or leave in doubt whether it's in bits" {
  expect parse_speed(each("0 MB/s", "1 bps", "50", "50 MB", "50 mb/s", "50 Mb/s")) is none
}

test "amounts are shown with about three digits" {
  expect [0, 999, 1_000, 4_790_000_000, 212_900_000_000].map(amount_text)
    == ["0 B", "999 B", "1 kB", "4.7 GB", "212 GB"]
}

test "the exact text reads back the same" (bytes: Amount, speed: Capacity) {
  expect parse_amount(exact_amount_text(bytes)) == bytes
  expect parse_speed("{exact_amount_text(speed)}/s") == speed
}

test "any text can be tried" (text: Text) { _ = (parse_amount(text), parse_speed(text)) }
