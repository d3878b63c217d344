// The engineer's correction to one retake's level.

import ./audio { gain_bits }

pub type Decibels = Decimal(2)

pub type Nudge = Decibels where -12 <= it <= 12

// A fixed-point factor on a power, in the units of a Gain squared. 12 dB is a factor of under 16.
pub type Ratio = Int where 0 < it < 16 * unity_ratio

pub const unity_ratio = 1 << (2 * gain_bits)

// Returns the factor by which a nudge changes a level, rounded down.
pub fn power_ratio(nudge: Nudge) -> Ratio {
  claim if nudge == 0 { result == 4096 * 4096 }

  if nudge == 0 { return unity_ratio }  // This has to be exact, however `pow` rounds.
  factor = F64(10).pow(F64(nudge) / 10.0)
  Ratio((factor * F64(unity_ratio)).to_int() else panic("a nudge is at most 12 dB"))
}

// Reads "-1.5", "+2" or "0.25". An empty text is no nudge.
pub fn parse(text: Str) -> Nudge? {
  if text.is_empty() { return 0 }

  // Decibels.read would also accept ".5", "1.", "1.500" and "1e1".
  (whole, fraction) = (text.strip_prefix("+") else text.trim_prefix("-")).cut('.')
  if not is_digits(whole) { return none }
  if fraction is some(places) and not (is_digits(places) and places.size <= 2) { return none }
  Nudge.of(try Decibels.read(text))
}

fn is_digits(text: Str) -> Bool {
  not text.is_empty() and text.bytes.all(byte => byte.is_digit())
}
