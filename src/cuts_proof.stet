// The terms in which `quietest` is proved. Any window's energy is the difference of two running
// totals, which makes sliding a matter of arithmetic.

part of cuts

spec fn energy_before(sound: [u8], end: Int) -> Int {
  opaque

  plain.energy(plain.samples(sound)[..end.clamp(0, sound.size / 2)])
}

spec fn energy_from(sound: [u8], start: Int, width: Int) -> Int {
  energy_before(sound, start + width) - energy_before(sound, start)
}

proof fn totals_give_energy(sound: [u8], start: Int, width: Int) {
  require 0 <= start, 0 <= width, start + width <= sound.size / 2
  claim energy_from(sound, start, width) == plain.energy(plain.samples(sound)[start..start + width])
  claim energy_from(sound, start, width) >= 0
}

spec fn is_as_good(sound: [u8], width: Int, mark: Int, start: Int, other: Int) -> Bool {
  (energy_from(sound, start, width), (start - mark).abs(), start)
    <= (energy_from(sound, other, width), (other - mark).abs(), other)
}

// Whether `entry` has the energy at the start of a stride, and a floor for all that's in it.
spec fn describes_stride(entry: (Int, Int), sound: [u8], width: Int, index: Int) -> Bool {
  entry.0 == energy_from(sound, index * stride, width)
    and every at in index * stride + 1..min((index + 1) * stride, sound.size / 2 - width) + 1 {
      entry.1 <= energy_from(sound, at, width)
    }
}
