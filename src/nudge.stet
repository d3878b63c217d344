// The engineer's correction to one retake's level.

pub type Decibels = Decimal(2)

pub type Nudge = Decibels where -12 <= it <= 12

// Reads "-1.5", "+2" or "0.25". An empty text is no nudge.
pub fn parse(text: Str) -> Nudge? {
  if text.is_empty() { return 0 }

  // Decibels.read would also accept ".5", "1.", "1.500" and "1e1".
  (whole, fraction) = (text.strip_prefix("+") else text.trim_prefix("-")).cut('.')
  if not is_digits(whole) { return none }
  if fraction is some(places) and not (is_digits(places) and places.size <= 2) { return none }
  Nudge.of(try Decibels.read(text))
}

fn is_digits(text: Str) -> Bool {
  not text.is_empty() and text.bytes.all(byte => byte.is_digit())
}
