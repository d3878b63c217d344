// Finds a DC offset, which would otherwise be measured as background sound.

import ./meter
import ./pcm
import ./plain
import ./recording { Recording }

// A mean that's no further from zero than this is let through.
const largest_mean = 32

fn sum_of(sound: [u8]) -> Int {
  require pcm.count(sound) <= meter.longest_piece
  claim result == plain.samples(sound).sum()

  var sum = 0
  for at in 0..pcm.count(sound) {
    invariant sum == plain.samples(sound)[..at].sum()

    sum += pcm.get(sound, at)
  }

  sum
}

// Whether the samples' mean is too far from zero, and makes up over half of their power.
pub fn is_found_in(file: Recording) -> Bool {
  claim never uses files except [files.read]
  claim every contents: List<u8> {
    if succeeds and file.holds(contents) {
      heard = plain.samples(contents)
      is_far = heard.sum().abs() > 32 * heard.size
      result == (is_far and 2 * heard.sum() * heard.sum() > plain.energy(heard) * heard.size)
    }
  }

  var sum: i128 = 0, energy: i128 = 0, buffer = pcm.silence(recording.piece_size)
  for start in 0..file.size by recording.piece_size {
    invariant every contents: List<u8> {
      if file.holds(contents) {
        done = plain.samples(contents)[..start]
        sum == done.sum() and energy == plain.energy(done)
      }
    }

    edit piece = pcm.part(edit buffer, 0, min(file.size - start, recording.piece_size))
    file.read_into(start, edit piece)
    sum += sum_of(piece)
    energy += meter.energy(piece)
  }

  // These compare totals, since a mean would be rounded.
  sum.abs() > i128(file.size) * largest_mean and 2 * sum * sum > energy * file.size
}
