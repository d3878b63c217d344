import random
import ./audio { unity_gain }
import ./sounds { harsh_noise }

fn gained(samples: [i16], gain: Gain) -> List<i16> {
  var sound = pcm.encode(samples)
  apply_gain(edit sound, gain)
  pcm.decode(sound)
}

test gained {
  [1, -1, 32_767, -32_768], unity_gain => [1, -1, 32_767, -32_768]
  [100, -100, 3, -3], unity_gain / 2   => [50, -50, 2, -1]
  [20_000, -20_000], unity_gain * 2    => [32_767, -32_768]
  [32_767, -32_768, 1], 65_535         => [32_767, -32_768, 16]
}

test "a crossfade weighs both sides, and saturates" {
  var sound = pcm.encode([100, 100, 100, -32_768])
  other = pcm.encode([-50, -50, -50, -32_768])
  crossfade(edit sound, [16_384, 8192, 0, 16_384], other, [0, 8192, 16_384, 16_384])
  expect pcm.decode(sound) == [100, 25, -50, -32_768]
}

test "a loop starts partway, and repeats" {
  var sound = pcm.silence(8)
  fill_from_loop(edit sound, pcm.encode([1, 2, 3]), 4)
  expect pcm.decode(sound) == [3, 1, 2, 3, 1, 2, 3, 1]
}

fn any_weights(edit rng: random.Rng, size: Size) -> List<Weight> {
  List.filled_by(size, _ => Weight(rng.below(full_weight + 1)))
}

// The sizes cover several whole vectors and every remainder.
test "the kernels match the plain versions at every size" (seed: u16, gain: Gain) {
  var rng = random.new(seed)
  for size in 0..100 {
    (a, b) = (pcm.encode(harsh_noise(edit rng, size)), pcm.encode(harsh_noise(edit rng, size)))
    (a_weights, b_weights) = (any_weights(edit rng, size), any_weights(edit rng, size))
    var fast = copy a, slow = copy a
    crossfade(edit fast, a_weights, b, b_weights)
    plain.crossfade(edit slow, a_weights, b, b_weights)
    expect fast == slow

    (fast, slow) = (copy a, copy a)
    apply_gain(edit fast, gain)
    plain.apply_gain(edit slow, gain)
    expect fast == slow

    weight = Weight(rng.below(full_weight + 1))
    mix_in(edit fast, b, weight)
    plain.mix_in(edit slow, b, weight)
    expect fast == slow

    sound = pcm.encode(harsh_noise(edit rng, 1 + rng.below(70)))
    first = rng.below(sound.size)
    fill_from_loop(edit fast, sound, first)
    plain.fill_from_loop(edit slow, sound, first)
    expect fast == slow
  }
}
