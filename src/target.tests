// What a retake is matched to: the old sentence, even a whisper, but not a breath.

import random
import system { FakeDisk }
import ./jobs { replaced }
import ./sounds { any_amplitude, tone }

with Fs, Disk, FileInfo, FileControl = FakeDisk.new()

fn peaks_near(samples: [i16], amplitude: Int) -> Bool {
  samples.max() is some(peak) and (peak - amplitude).abs() * 50 <= amplitude
}

test "whatever faint sound a spoken retake replaces, it's as loud as the reading" (seed: u16) {
  var rng = random.new(seed)
  reading = any_amplitude(edit rng, 2000, 12_000)
  size = 10 * rng.below(200)
  loudest = if size < 1500 { reading / 8 } else { (reading - 1) / 10 }  // Or it's a whisper.
  faint = tone(size, any_amplitude(edit rng, 12, loudest))
  retake = tone(600, any_amplitude(edit rng, reading / 2, reading * 2))
  expect peaks_near(replaced(faint, retake, reading), reading)
}

test "a whispered retake is as quiet as the whisper that it replaces" (seed: u16) {
  var rng = random.new(seed)
  whisper = any_amplitude(edit rng, 200, 1000)
  retake = tone(600, any_amplitude(edit rng, whisper / 3, whisper * 3))
  expect peaks_near(replaced(tone(500 + 10 * rng.below(100), whisper), retake, 8000), whisper)
}

test "at whatever level its retake was recorded, a long whisper keeps its level and its pauses" (
  seed: u16,
) {
  var rng = random.new(seed)
  whisper = any_amplitude(edit rng, 800, 2500)
  (size, gap) = (10 + 10 * rng.below(140), tone(10 * rng.below(50), 12))
  line = tone(size, whisper) + gap + tone(1500 - size + 10 * rng.below(150), whisper)
  heard = replaced(line, tone(600, any_amplitude(edit rng, 200, 30_000)), 8000)
  expect peaks_near(heard, whisper) and heard.size == 100 + 600 + 100
}

test "a sound is surely a whisper from 1.5 s of speech, and down to 20 dB below the reading" {
  (line, is_whisper) = each(
    (tone(1500, 800), true),
    (tone(1500, 799), false),
    (tone(1490, 800), false),
    (tone(700, 800) + tone(500, 12) + tone(790, 800), false),
  )

  expect peaks_near(replaced(line, tone(600, 8000), 8000), if is_whisper { 800 } else { 8000 })
}
