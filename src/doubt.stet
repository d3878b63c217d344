// The reasons to ask the engineer to listen to a retake. None of them changes the audio.

import ./meter { Power }

pub table Doubt | message: Str {
  louder        | "is matched to a sound much louder than the reading nearby"
}

// Four times the power is about 6 dB.
const ratio_above_sides = 4

// `sides` has the level of each side of the cut that has speech.
pub fn is_louder(target: Power, sides: [Power]) -> Bool {
  sides.max() is some(loudest) and target > loudest * ratio_above_sides
}
