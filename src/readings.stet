// A report as a controller sends it. Meters give noisy readings, and to refuse one would leave any
// fault that came with it unheard.
import json { Json }
import ./pump { Fault, Report, StartCount }
import ./units { Amount, Flow, Hours }

const longest_saved_fault = 200  // in bytes
const most_digits_in_int = 19

pub data SentReport is Json {
  running: Bool,
  hours: HoursReading,
  starts: StartCount,
  flow: FlowReading,
  fault: Text?,
  starts_last_hour: StartCount? = none,
}

pub fn SentReport.to_report(self) -> Report {
  // A fault has to be acted on however long its description is, but only the start of that is
  // saved.
  description = (@fault else "").first_bytes(longest_saved_fault)
  Report {
    running: @running,
    hours: @hours.value,
    starts: @starts,
    flow: @flow.value,
    fault: if description.is_empty() { none } else { Fault(description) },
    starts_last_hour: @starts_last_hour,
  }
}

pub type FlowReading { value: Flow }

pub FlowReading is Shown, FromText {
  is_number = true
  misfit = "must be a number, up to 10000000"
  fn text(self) -> Text { @value.text() }
  fn read(text: Str) -> FlowReading? {
    match try read_meter(text) {
      :negative => FlowReading { value: 0 }
      :rounded_down(amount) => FlowReading { value: try Flow.of(amount) }
    }
  }
}

pub type HoursReading { value: Hours }

pub HoursReading is Shown, FromText {
  is_number = true
  misfit = "must be 0 to 10000000"
  fn text(self) -> Text { @value.text() }
  fn read(text: Str) -> HoursReading? {
    :rounded_down(amount) = try read_meter(text) else return none
    HoursReading { value: try Hours.of(amount) }
  }
}

type Reading = negative | rounded_down(Amount)

fn without_sign(text: Str) -> Str { text.strip_prefix("-") else text.trim_prefix("+") }

fn is_digits(text: Str) -> Bool { not text.is_empty() and text.bytes.all(c => c.is_digit()) }

// Returns none if the text isn't a number, or is too large for an Amount. This works on the digits,
// since a float would round 0.99999999999999999999 up.
fn read_meter(text: Str) -> Reading? {
  unsigned = without_sign(text).lower_ascii()
  (mantissa, after_e) = unsigned.cut('e')
  (whole, after_point) = mantissa.cut('.')
  (fraction, exponent) = (after_point else "", after_e else "0")
  digits = whole + fraction
  if not is_digits(digits) or not is_digits(without_sign(exponent)) { return none }

  significant = digits[digits.skip(0, "0")..]
  if significant.is_empty() { return :rounded_down(0) }
  if text.starts_with("-") { return :negative }

  // How many digits it has in whole hundredths. If that overflows, it's either tiny or vast.
  size = exponent.to_int()?.checked_add(significant.size - fraction.size + 2) else {
    return if exponent.starts_with("-") { :rounded_down(0) } else { none }
  }

  if size <= 0 { return :rounded_down(0) }
  if size > most_digits_in_int { return none }
  hundredths = try significant.first_bytes(size).pad_end(size, '0').to_int()
  :rounded_down(Amount.units(hundredths))
}
