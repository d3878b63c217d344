// The studio's background sound, which can fill a pause of any length.

import ./audio { Gain, Weight, gain_bits, weight_bits }
import ./fades { Fader }
import ./kernels
import ./meter { Power }
import ./pcm { sample_bytes }
import ./recording { Recording }

pub type Room { pub readonly power: Power, looped: List<u8> } where looped.size >= sample_bytes

// Crossfades the recording's end into its start, so that it repeats without a click.
pub fn Room.of(file: Recording, fade: Size) -> Room {
  if file.size == 0 { fail file.refusal(:empty) }

  seam = min(fade, file.size / 2)
  var looped = pcm.silence(file.size - seam), opening = pcm.silence(seam)
  var buffer = pcm.silence(1 << 14)
  file.while_unchanged(() => {
    file.read_into(0, edit opening)
    file.read_into(seam, edit looped)
    edit closing = pcm.part(edit looped, file.size - 2 * seam, file.size - seam)
    Fader(0).apply(edit closing, :leaves, opening, 0, seam)
    Room { power: file.measure(file.whole(), file.size, edit buffer).powers()[0], looped }
  })
}

// Fills `sound` with the room, as if it had been looping for `position` samples already. So
// different places in the chapter get different stretches of it.
pub fn Room.play(self, position: Size, edit sound: [u8]) {
  kernels.fill_from_loop(edit sound, @looped, position % pcm.count(@looped) * sample_bytes)
}

// Returns how much room sound brings a retake's `background`, once it's been given `gain`, up to
// the studio's. Without that, a cleaner or gated retake leaves a hole beside each word.
pub fn Room.top_up(self, background: Power, gain: Gain) -> Weight {
  own = (background * Int(gain) * Int(gain)) >> (2 * gain_bits)
  if own >= @power { return 0 }

  // Unrelated sounds add by their powers, so the weight is the root of the share that's missing.
  Weight((((@power - own) << (2 * weight_bits)) / @power).isqrt())
}
