// Sounds that the tests share.

import io
import random
import ./loudness { NoiseFloor, Power }
import ./meter { Meter }
import ./pcm
import ./recording { Recording }
import ./speech { Speech }

// A square wave, whose level is its amplitude.
pub fn tone(size: Size, amplitude: i16) -> List<i16> {
  List.filled_by(size, i => if i % 2 == 0 { amplitude } else { -amplitude })
}

pub fn speech_in(samples: [i16], frame_size: Size, room: Power) -> Speech? {
  var heard = Meter(frame_size)
  heard.add(pcm.encode(samples))
  speech.find(heard, NoiseFloor.of([room], 1))
}

// Half of the samples are at full scale, where rounding and saturation can go wrong.
pub fn harsh_noise(edit rng: random.Rng, size: Size) -> List<i16> {
  List.filled_by(size, _ => match rng.below(4) {
    0 => i16(-32_768)
    1 => i16(32_767)
    else => i16(rng.below(65_536) - 32_768)
  })
}

// Saves the samples on the test's fake disk, and opens them.
pub fn recorded(name: Str, samples: [i16]) -> Recording {
  io.save("./{name}", pcm.encode(samples), durable: false)
  Recording.open("./{name}")
}

// Bursts of noise with pauses between them, each of any length and loudness.
pub fn any_speech(edit rng: random.Rng, bursts: Int) -> List<i16> {
  var samples = List<i16>()
  for burst in 0..bursts {
    amplitude = if burst % 2 == 0 { 1000 + rng.below(31_768) } else { rng.below(20) }
    for _ in 0..20 + rng.below(400) { samples.push(i16(rng.below(2 * amplitude + 1) - amplitude)) }
  }

  samples
}

pub fn any_amplitude(edit rng: random.Rng, low: Int, high: Int) -> i16 {
  i16(low + rng.below(high - low + 1))
}
