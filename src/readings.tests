fn flow_of(text: Str) -> Flow? { json.try_decode<FlowReading>(text)?.value }
fn hours_of(text: Str) -> Hours? { json.try_decode<HoursReading>(text)?.value }

test "a reading that's zero or tiny is 0, whatever its exponent" {
  text = each(
    "-0",
    "-0.0",
    "0.009",
    "0e99999999999999999999",
    "1e-99999999999999999999",
    "0.0001e-9223372036854775808",
  )
  expect flow_of(text) == 0 and hours_of(text) == 0
}

test "a negative flow is 0, and negative hours are refused, however small or large" {
  text = each("-0.001", "-1e-99999999999999999999", "-1", "-1e400")
  expect flow_of(text) == 0 and hours_of(text) is none
}

test "the upper limit applies after rounding" {
  expect flow_of("10000000.009") == 10_000_000 and hours_of("10000000.009") == 10_000_000
}

test "a reading that's too large, or isn't a number, is refused" {
  text = each(
    "10000000.01",
    "99999999999999999",
    "1e400",
    "1e9223372036854775807",
    "1e99999999999999999999",
    "null",
    "true",
    "[1]",
    `""`,
    `"-"`,
    `"-x"`,
    `"-+1"`,
    `"1e"`,
    `"0e-"`,
    `"1.00x"`,
    `"1.00.0"`,
    `"NaN"`,
    `"-Infinity"`,
  )
  expect flow_of(text) is none and hours_of(text) is none
}
