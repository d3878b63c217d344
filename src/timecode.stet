// Converts between the times that people write and positions in samples.

import ./audio { Rate }

const billion = 1_000_000_000

// Reads the digits after a decimal point. Any past the ninth are far less than a sample.
fn parse_billionths(digits: Str) -> Int? {
  if digits.is_empty() or not digits.bytes.all(byte => byte.is_digit()) { return none }
  digits.first_bytes(9).pad_end(9, '0').parse_digits(10)
}

// Reads "83.25", "1:23.25" or "0:01:23.25", and returns the nearest sample.
pub fn parse(text: Str, rate: Rate) -> Size? {
  (whole, fraction) = text.cut('.')
  fields = whole.split(':').list()
  if fields.size > 3 { return none }

  var seconds = 0
  for index, field in fields {
    count = try field.parse_digits(10)
    if index > 0 and count >= 60 { return none }
    seconds = try (try seconds.checked_mul(60)).checked_add(count)
  }

  billionths = if fraction is some(digits) { try parse_billionths(digits) } else { 0 }
  extra_samples = try billionths.mul_div(rate, billion, :half_up)
  Size.of(try (try seconds.checked_mul(rate)).checked_add(extra_samples))
}

test parse {
  "0", 44_100           => 0
  "83.25", 1000         => 83_250
  "1:23.25", 1000       => 83_250
  "1:01:23.250", 1000   => 3_683_250
  "90:00", 10           => 54_000
  "0.000011", 44_100    => 0
  "0.000012", 44_100    => 1
  "1.2000000000002", 10 => 12
  "1:60", 1000          => none
  "1:1:1:1", 1000       => none
  "-1", 1000            => none
  "1.-5", 1000          => none
  "1.5e3", 1000         => none
  "", 1000              => none
  "9999999999999999", 9 => none
}

// Writes a position as "0:01:23.250", rounded down to the millisecond.
pub fn format(at: Size, rate: Rate) -> Text {
  seconds = at / rate
  ms = at % rate * 1000 / rate
  "{seconds / 3600}:{(seconds / 60 % 60).zero_pad(2)}:{(seconds % 60).zero_pad(2)}.{ms.zero_pad(3)}"
}

expect format(3_683_250, 1000) == "1:01:23.250"
expect format(44_099, 44_100) == "0:00:00.999"

test "a whole millisecond reads back as it was written" (ms: u32) {
  expect parse(format(Int(ms) * 48, 48_000), 48_000) == Int(ms) * 48
}
