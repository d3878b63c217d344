// How much gain a retake can take, which of its sounds are kept, and where its words go.

import random
import system { FakeDisk }
import ./jobs { evenly_spaced, job_for, replaced }
import ./sounds { any_amplitude, recorded, tone }
import ./splice

with Fs, Disk, FileInfo, FileControl = FakeDisk.new()

fn is_audible(sample: i16) -> Bool { Int(sample).abs() > 50 }

fn audible_part(samples: [i16]) -> List<i16> {
  samples.map(sample => if is_audible(sample) { sample } else { 0 })
}

// Up to two sounds, each followed by a gap. They have under a thirtieth of the power of a voice at
// 4000.
fn any_breaths(edit rng: random.Rng) -> List<i16> {
  var samples = List<i16>()
  for _ in 0..rng.below(3) {
    samples += tone(10 + 10 * rng.below(30), any_amplitude(edit rng, 60, 730))
    samples += tone(10 * rng.below(2) * rng.below(40), 12)
  }

  samples
}

test "a retake's loudest sample limits its gain, whichever block it's in" {
  var retake = tone(300, 2000)
  retake[each(0, 63, 64, 200, 299)] = each(i16(16_000), -16_000)
  _ = recorded("0", retake)
  timeline = splice.save(job_for(tone(1000, 20_000), evenly_spaced(1), 64), "out", 1)
  expect timeline.parts[1].source is :retake(_, _, matched, _)
    and matched.gain == 32_767 * 4096 / 16_000
}

test "at whatever level a retake was recorded, its words are kept and its lead-in isn't" (
  seed: u16,
) {
  var rng = random.new(seed), words = tone(300, 4000)
  for _ in 0..rng.below(4) {
    (word, gap) =
      (tone(10 + 10 * rng.below(40), any_amplitude(edit rng, 100, 400)), 10 * rng.below(40))
    words = (words + tone(gap, 12) + word).reversed()
  }

  divisor = any_amplitude(edit rng, 1, 12)
  retake = (tone(700, 12) + words + tone(700, 12)).map(sample => sample / divisor)
  heard = replaced(tone(600, 4000), retake, 4000)

  // The soft words lie within the pauses of 100, and leave a fade of 10.
  lead = words.find_where(sample => sample.abs() == 4000) else panic("one word is loud")
  (before, after) = (max(100 - lead, 10), max(100 - (words.size - lead - 300), 10))
  expect heard.map(is_audible) == (tone(before, 12) + words + tone(after, 12)).map(is_audible)
}

test "a quiet retake's hiss isn't taken for words, however much gain it's given" (seed: u16) {
  var rng = random.new(seed)
  hiss = tone(700, any_amplitude(edit rng, 0, 37))
  retake = hiss + tone(300, any_amplitude(edit rng, 250, 4000)) + hiss
  expect replaced(tone(600, 4000), retake, 4000).size == 100 + 300 + 100
}

test "whatever breaths are beside them, the words keep the old pauses and no breath is cut off" (
  seed: u16,
) {
  var rng = random.new(seed)
  (old_lead, old_tail) = (any_breaths(edit rng), any_breaths(edit rng).reversed())
  (lead, tail) = (any_breaths(edit rng), any_breaths(edit rng).reversed())
  spoken = lead + tone(1000 + 10 * rng.below(50), 4000) + tail
  retake = tone(10 + 10 * rng.below(30), 12) + spoken + tone(10 + 10 * rng.below(30), 12)
  heard = replaced(old_lead + tone(1000, 4000) + old_tail, retake, 4000)

  // The cuts are 100 samples from the old sound, and a fade is 10.
  before = max(100 + old_lead.size - lead.size, 10)
  after = max(100 + old_tail.size - tail.size, 10)
  expect audible_part(heard) == audible_part(tone(before, 0) + spoken + tone(after, 0))
}
