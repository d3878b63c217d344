test parse {
  ""                           => 0
  "-0.0"                       => 0
  "-1.5"                       => -1.5
  "+2"                         => 2
  "0.25"                       => 0.25
  "-0.05"                      => -0.05
  "12"                         => 12
  "-12.00"                     => -12
  "0000000000000000000000007"  => 7
  "12.01"                      => none
  "-12.01"                     => none
  "99999999999999999999999999" => none
}

test "no other way to write a number is a nudge" {
  expect parse(each(".5", "-.5", "1.", "1.125", "1.500", "1.2.3", "1,5", "1e1", "1.e1")) is none
  expect parse(each("+", "-", ".", "+-1", "-+1", "--1", "1.-5", "- 1", "\u{2212}1")) is none
  expect parse(each("1 dB", "1_0", "0x1", "nan", "inf", "\u{ff11}")) is none
}

test "every nudge reads back as it's written" {
  for hundredths in 0..=1200 {
    text = "{hundredths / 100}.{(hundredths % 100).zero_pad(2)}"
    expect parse(text)?.units == hundredths and parse("+{text}")?.units == hundredths
    expect parse("-{text}")?.units == -hundredths
  }
}

test "no nudge changes nothing, and 10 dB is ten times the power" {
  expect power_ratio(0) == unity_ratio
  expect power_ratio(10) == 10 * unity_ratio and power_ratio(-10) == unity_ratio / 10
}

test "every nudge changes a level by its own number of decibels" {
  for hundredths in -1200..=1200 {
    factor = F64(power_ratio(Decibels.units(hundredths))) / F64(unity_ratio)
    expect (1000.0 * factor.log10() - F64(hundredths)).abs() < 0.001
  }
}
