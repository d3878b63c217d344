// The background that speech has to stand out from. A Power is too coarse for that, since the hiss
// of a very quiet room has a power of about 1.

import ./meter { Energy, Power }

// Speech is more than 10 dB above the floor.
pub const ratio_above_floor = 10

const fine_unit = 65_536

// `fine_power` is a mean of squared amplitudes, in 65,536ths.
pub data NoiseFloor { fine_power: Size }

NoiseFloor is Ordered

// An RMS of 1. A room that's quieter counts as this.
pub const quietest_room = NoiseFloor { fine_power: fine_unit }

// Returns the mean power of some frames. It's rounded up, so that a sound that's exactly 10 dB
// above them isn't speech.
pub fn NoiseFloor.of(frames: [Energy], frame_size: Size) -> NoiseFloor {
  require frames.size > 0, frame_size > 0

  (total, size) = (frames.sum(energy => i128(energy)), i128(frames.size) * frame_size)
  NoiseFloor { fine_power: Size((total * fine_unit + size - 1) / size) }
}

pub fn NoiseFloor.power(self) -> Power { @fine_power / fine_unit }

// Returns the most energy that a frame can have and not be speech.
pub fn NoiseFloor.quiet_limit(self, frame_size: Size) -> Energy {
  claim result * 65_536 <= 10 * @fine_power * frame_size < (result + 1) * 65_536

  Energy(i128(@fine_power) * ratio_above_floor * frame_size / fine_unit)
}

test "a frame that's exactly 10 dB above the floor is quiet" {
  expect NoiseFloor.of([1, 1, 2, 2, 2], 1).quiet_limit(1) == 16
  expect NoiseFloor.of([700], 441).quiet_limit(441) == 7000
}

test "full scale fits, at the highest rate" {
  expect NoiseFloor.of([1 << 56; 200], 1 << 26).quiet_limit(1 << 26) == 10 << 56
}
