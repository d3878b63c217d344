// The three measures of loudness, and which decisions go by each. Ten times any of them is 10 dB.
// The roundings are part of the program's answers, so one measure can't stand in for another.
//
// An Energy is exact. These are decided by energies alone:
//   - which point is the quietest for a cut (cuts.stet)
//   - which frames are clicks, and which are 40 dB below the voice (speech.stet)
//   - which frames of the room are knocks (room.stet), and whether it has an offset (offset.stet)
//
// A NoiseFloor is rounded up to a 65,536th, which is too little to hear even in a nearly silent
// room. A frame's Energy is compared with it exactly. That decides:
//   - which frames are pauses, and which are speech (pauses.stet and speech.stet)
//   - which soft sounds a gain brings out (Room.floor_for)
//
// A Power is rounded down to a whole number for each frame, and again for a mean. A *level* is the
// Power of some speech. These go by rounded powers:
//   - which frames count toward a level (speech.stet)
//   - which frames are words, by their exact energies against that level (speech.stet)
//   - whether a sound is a breath (target.stet), and the gain (gain.stet)
//   - the warnings "louder" and "faint" (warning.stet)
//   - how much room sound is added to a retake's pauses (Room.top_up)

// The sum of a frame's squared amplitudes.
pub type Energy = Int where it >= 0

// A mean of squared amplitudes, rounded down.
pub type Power = Int where 0 <= it <= 1 << 30

pub fn to_powers(frames: [Energy], frame_size: Size) -> List<Power> {
  require frame_size > 0

  frames.map(frame => Power(frame / frame_size))
}

pub fn mean(powers: [Power]) -> Power {
  require powers.size > 0

  powers.sum(each_power => Int(each_power)) / powers.size
}

// Speech is more than 10 dB above the floor.
const speech_ratio = 10

const fine_unit = 65_536

// The background that speech has to stand out from. A Power is too coarse for that, since the hiss
// of a very quiet room has a power of about 1. `fine_power` is in 65,536ths.
pub data NoiseFloor { fine_power: Size }

NoiseFloor is Ordered

// An RMS of 1. A room that's quieter counts as this.
pub const quietest_room = NoiseFloor { fine_power: fine_unit }

// Returns the mean power of some frames. It's rounded up, so that a sound that's exactly 10 dB
// above them isn't speech.
pub fn NoiseFloor.of(frames: [Energy], frame_size: Size) -> NoiseFloor {
  require frames.size > 0, frame_size > 0

  (total, size) = (frames.sum(energy => i128(energy)), i128(frames.size) * frame_size)
  NoiseFloor { fine_power: Size((total * fine_unit + size - 1) / size) }
}

pub fn NoiseFloor.power(self) -> Power { @fine_power / fine_unit }

// Returns the most energy that a frame can have and not be speech.
pub fn NoiseFloor.quiet_limit(self, frame_size: Size) -> Energy {
  claim result * 65_536 <= 10 * @fine_power * frame_size < (result + 1) * 65_536

  Energy(i128(@fine_power) * speech_ratio * frame_size / fine_unit)
}

test "a frame that's exactly 10 dB above the floor is quiet" {
  expect NoiseFloor.of([1, 1, 2, 2, 2], 1).quiet_limit(1) == 16
  expect NoiseFloor.of([700], 441).quiet_limit(441) == 7000
}

test "full scale fits, at the highest rate" {
  expect NoiseFloor.of([1 << 56; 200], 1 << 26).quiet_limit(1 << 26) == 10 << 56
}
