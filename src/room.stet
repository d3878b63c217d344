// The studio's background sound, which can fill a pause of any length.

import ./audio { Gain, Span, Tuning, Weight, gain_bits, unity_gain, weight_bits }
import ./fades { Fader }
import ./kernels
import ./loudness { Energy, NoiseFloor, Power, quietest_room }
import ./pcm { sample_bytes }
import ./recording { Recording }

// A loop that's no longer than this is kept in memory, since it would take too many small reads.
const short_loop = 1 << 15

// A frame is a knock or a voice if it's over 10 dB above three quarters of the others.
const knock_ratio = 10

// The room is a loop. It plays the recording from sample `seam` for `unaltered` samples, which are
// read as they're needed, and then `ending`.
pub type Room {
  // What tells speech from pauses. It's never under an RMS of 1.
  pub readonly floor: NoiseFloor,

  // What a retake's pauses are topped up to. It's rounded down frame by frame, and may be 0, so it
  // can't be worked out from `floor`.
  fill_power: Power,

  pub readonly file: Recording,
  seam: Size,
  unaltered: Size,
  ending: List<u8>,
} where unaltered + pcm.count(ending) > 0

// Returns the frames that the room's loudness is measured by. Those leave out any knock, and a
// short last frame, which would seem quieter than it is.
fn steady_frames(file: Recording, frame_size: Size) -> List<Energy> {
  require 0 < frame_size <= file.size

  var buffer = pcm.silence(min(file.size, short_loop))
  whole = Span { start: 0, end: file.size - file.size % frame_size }
  frames = file.measure(whole, frame_size, edit buffer).energies()
  usual = frames.sorted()[frames.size * 3 / 4]
  frames.filter(energy => energy <= usual * knock_ratio)
}

// Crossfades the recording's end into its start, so that it repeats without a click.
pub fn Room.of(take file: Recording, tuning: Tuning, longest_held: Size = short_loop) -> Room {
  if file.size == 0 { fail file.refusal(:empty) }

  seam = min(tuning.fade, file.size / 2)
  size = file.size - seam
  held = if size <= longest_held { size } else { seam }
  var opening = pcm.silence(seam), ending = pcm.silence(held)
  file.read_into(0, edit opening)
  file.read_into(file.size - held, edit ending)
  Fader(0).apply(edit pcm.part(edit ending, held - seam, held), :leaves, opening, 0, seam)

  frame_size = min(tuning.frame_size(), file.size)
  frames = steady_frames(file, frame_size)
  floor = max(NoiseFloor.of(frames, frame_size), quietest_room)
  fill_power = loudness.mean(loudness.to_powers(frames, frame_size))
  Room { floor, fill_power, file, seam, unaltered: size - held, ending }
}

// Fills `sound` with the room, as if it had been looping for `position` samples already. So
// different places in the chapter get different pieces of it.
pub fn Room.play(self, position: Size, edit sound: [u8]) {
  size = @unaltered + pcm.count(@ending)
  var done: Size = 0, from = position % size
  if @unaltered == 0 {
    return kernels.fill_from_loop(edit sound, @ending, from * sample_bytes)
  }

  while done < pcm.count(sound) {
    run = min(pcm.count(sound) - done, (if from < @unaltered { @unaltered } else { size }) - from)
    edit piece = pcm.part(edit sound, done, done + run)
    if from < @unaltered {
      @file.read_into(@seam + from, edit piece)
    } else {
      piece.copy_from(pcm.part(@ending, from - @unaltered, from - @unaltered + run))
    }

    (done, from) = (done + run, (from + run) % size)
  }
}

// Returns what a retake's words have to stand out from. The room is that much fainter beside a
// retake that's turned up by `gain`, but the retake's own `background` is turned up with it.
pub fn Room.floor_for(self, background: NoiseFloor, gain: Gain) -> NoiseFloor {
  if gain <= unity_gain { return @floor }
  before_gain = @floor.fine_power.mul_div(1 << (2 * gain_bits), Int(gain) * Int(gain), :up)
    else panic("it's less than the floor")

  // The background is a median, which for a rumble is well below the mean.
  min(@floor, NoiseFloor { fine_power: max(before_gain, 2 * background.fine_power) })
}

// Returns how much room sound brings a retake's `background`, once it's been given `gain`, up to
// the studio's. Without that, a cleaner or gated retake leaves a hole beside each word.
pub fn Room.top_up(self, background: NoiseFloor, gain: Gain) -> Weight {
  own = (background.power() * Int(gain) * Int(gain)) >> (2 * gain_bits)
  if own >= @fill_power { return 0 }

  // Unrelated sounds add by their powers, so the weight is the root of the share that's missing.
  Weight((((@fill_power - own) << (2 * weight_bits)) / @fill_power).isqrt())
}
