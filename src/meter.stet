// Measures the loudness of sound that arrives a piece at a time, and keeps none of it.

import ./loudness { Energy, Power }
import ./pcm
import ./plain

// The energy of this many samples can't overflow, so the vector loop needs no guard.
pub const longest_piece = 1 << 30

// Returns the sum of the squared samples.
pub inline fn energy(sound: [u8]) -> Int {
  require pcm.count(sound) <= longest_piece
  claim result == plain.energy(plain.samples(sound))

  size = pcm.count(sound)
  var total = 0
  for pair in 0..size / 2 {
    invariant total == plain.energy(plain.samples(sound)[..2 * pair])

    // Two squares add up to at most 2^31, so nothing is lost. This form is one vector instruction.
    (a, b) = (i32(pcm.get(sound, 2 * pair)), i32(pcm.get(sound, 2 * pair + 1)))
    total += Int(u32.wrap(a * a +% b * b))
  }

  odd = if size % 2 == 1 { Int(pcm.get(sound, size - 1)) } else { 0 }
  total + odd * odd
}

inline fn peak_of(sound: [u8]) -> u16 {
  claim plain.is_peak(plain.samples(sound), result)

  var lowest: i16 = 0, highest: i16 = 0
  for at in 0..pcm.count(sound) {
    (lowest, highest) = (min(lowest, pcm.get(sound, at)), max(highest, pcm.get(sound, at)))
  }

  u16(max(-Int(lowest), Int(highest)))
}

pub type Meter {
  pub readonly frame_size: Size,
  pub readonly size: Size = 0,  // The number of samples so far.
  pub readonly peak: u16 = 0,   // The furthest that any of them is from 0.
  whole_frames: List<Energy> = [],
  last_energy: Int = 0,  // That of the samples after the last whole frame.
  pub readonly samples: ProofOnly<List<i16>> = proof_only([]),
} where frame_size > 0
  claim @size == @samples.size
  claim plain.is_peak(@samples, @peak)
  claim @whole_frames.size == @size / @frame_size
  claim are_energies(@whole_frames, @samples, @frame_size)
  claim @last_energy == plain.energy(@samples[@whole_frames.size * @frame_size..])

// Whether each of `energies` is that of its frame.
spec fn are_energies(energies: [Energy], samples: [i16], frame_size: Int) -> Bool {
  frame_size > 0 and every i in 0..energies.size {
    i * frame_size < samples.size
      and energies[i] == plain.frame_energy(samples, i * frame_size, frame_size)
  }
}

pub fn Meter.new(frame_size: Size) -> Meter {
  require frame_size > 0
  claim result.frame_size == frame_size and result.size == 0

  Meter { frame_size }
}

pub simd fn Meter.add(edit self, sound: [u8]) {
  require pcm.count(sound) <= longest_piece
  claim @samples == old @samples + plain.samples(sound) and @frame_size == old @frame_size

  spec all = @samples + plain.samples(sound)
  var start: Size = 0, frame_end = @frame_size - @size % @frame_size
  while frame_end <= pcm.count(sound) {
    spec frame_start = @whole_frames.size * @frame_size

    invariant frame_start <= @size + start and @size + frame_end == frame_start + @frame_size
    invariant start < frame_end and start <= pcm.count(sound)
    invariant @last_energy == plain.energy(all[frame_start..@size + start])
    invariant are_energies(@whole_frames, all, @frame_size)

    prove plain.samples(pcm.part(sound, start, frame_end)) == all[@size + start..@size + frame_end]
    @whole_frames.push(@last_energy + energy(pcm.part(sound, start, frame_end)))
    (@last_energy, start, frame_end) = (0, frame_end, frame_end + @frame_size)
  }

  prove plain.samples(pcm.part(sound, start, pcm.count(sound))) == all[@size + start..]
  @last_energy += energy(pcm.part(sound, start, pcm.count(sound)))
  @size += pcm.count(sound)
  @peak = max(@peak, peak_of(sound))
  @samples = proof_only(all)
}

// Returns the energy of each frame. If the last one is short, the rest of it is silent.
pub fn Meter.energies(self) -> List<Energy> {
  claim result.size == @size.ceil_div(@frame_size) and are_energies(result, @samples, @frame_size)

  var energies = copy @whole_frames
  if @size % @frame_size > 0 { energies.push(@last_energy) }
  energies
}

pub fn Meter.powers(self) -> List<Power> {
  claim result.size == @size.ceil_div(@frame_size)
  claim every i, power in result {
    power == plain.frame_energy(@samples, i * @frame_size, @frame_size) / @frame_size
  }

  loudness.to_powers(@energies(), @frame_size)
}
