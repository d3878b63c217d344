// The studio's background sound, which can fill a pause of any length.

import ./fades
import ./kernels
import ./speech { Power }

pub type Room { pub readonly power: Power, sound: List<i16> } where sound.size > 0

// Crossfades the recording's end into its start, so that it repeats without a click. Returns none
// if there are no samples.
pub fn Room.of(samples: [i16], fade: Size) -> Room? {
  if samples.is_empty() { return none }

  seam = min(fade, samples.size / 2)
  var sound = copy samples[seam..]
  seam_start = sound.size - seam
  fades.fade_out(edit sound[seam_start..], samples[..seam])
  Room { power: speech.power(samples, samples.size), sound }
}

// Returns `size` samples of the room, as if it had been looping for `position` samples already.
// So different places in the chapter get different stretches of it.
pub fn Room.play(self, position: Size, size: Size) -> List<i16> {
  claim result.size == size

  var samples = List.filled(size, i16(0))
  kernels.fill_from_loop(edit samples, @sound, position % @sound.size)
  samples
}

test "the room repeats, with its end faded into its start" {
  room = Room.of([100, 100, 1, 2, 3, -100, -100], 2) else panic("it has samples")
  expect room.play(6, 7) == [2, 3, -54, 54, 1, 2, 3]
}

test "a room that's shorter than a fade still plays" {
  expect Room.of([7], 100)?.play(5, 3) == [7, 7, 7]
  expect Room.of([], 100) is none
}
