import random
import ./sounds { harsh_noise }

fn plain_energies(samples: [i16], frame_size: Size) -> List<Int> {
  samples.chunks(frame_size).map(frame => frame.sum(sample => Int(sample).pow(2)))
}

test "the readings don't depend on where the pieces end" (seed: u16, size: u8, frame: u8) {
  var rng = random.new(seed), heard = Meter(Int(frame) + 1)
  samples = harsh_noise(edit rng, 4 * Int(size))
  while heard.size < samples.size {
    heard.add(pcm.encode(samples[heard.size..].first_items(rng.below(300))))
  }

  expect heard.energies().map(total => Int(total)) == plain_energies(samples, heard.frame_size)
  expect heard.peak == (samples.map(sample => Int(sample).abs()).max() else 0)
}

test "full scale fits" {
  var heard = Meter(100)
  heard.add(pcm.encode([-32_768; 100]))
  expect heard.powers() == [1 << 30] and heard.peak == 32_768
}
