// The studio's background sound.

import ./speech { Power }

pub type Room { pub readonly power: Power }

// Returns none if there are no samples.
pub fn Room.of(samples: [i16]) -> Room? {
  if samples.is_empty() { return none }
  Room { power: speech.power(samples, samples.size) }
}
