// The studio's background sound, which can fill a pause of any length.

import ./audio { Gain, Weight, gain_bits, weight_bits }
import ./fades
import ./kernels
import ./meter { Meter, Power }
import ./pcm
import ./speech { Speech }

pub type Room { pub readonly power: Power, sound: List<i16> } where sound.size > 0

// Crossfades the recording's end into its start, so that it repeats without a click. Returns none
// if there are no samples.
pub fn Room.of(samples: [i16], fade: Size) -> Room? {
  if samples.is_empty() { return none }

  seam = min(fade, samples.size / 2)
  var sound = copy samples[seam..]
  seam_start = sound.size - seam
  fades.fade_out(edit sound[seam_start..], samples[..seam])
  var heard = Meter(samples.size)
  heard.add(pcm.encode(samples))
  Room { power: heard.powers()[0], sound }
}

// Returns `size` samples of the room, as if it had been looping for `position` samples already.
// So different places in the chapter get different stretches of it.
pub fn Room.play(self, position: Size, size: Size) -> List<i16> {
  claim result.size == size

  var samples = List.filled(size, i16(0))
  kernels.fill_from_loop(edit samples, @sound, position % @sound.size)
  samples
}

// Adds enough room sound to the pauses of a retake, which has been given `gain`, to bring their
// background up to the studio's. Otherwise a cleaner or gated retake leaves a hole beside each
// word.
pub fn Room.top_up(self, edit retake: [i16], spoken: Speech, gain: Gain) {
  own = (spoken.background * Int(gain) * Int(gain)) >> (2 * gain_bits)
  if own >= @power { return }

  // Unrelated sounds add by their powers, so the weight is the root of the share that's missing.
  weight = Weight((((@power - own) << (2 * weight_bits)) / @power).isqrt())
  for pause in spoken.pauses(retake.size) {
    kernels.mix_in(edit retake[pause.start..pause.end], @play(pause.start, pause.size()), weight)
  }
}
