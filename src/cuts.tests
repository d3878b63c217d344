test quietest {
  [9, 9, 9, 1, 1, 9, 9, 9], 1, 7, 1, 1 => 4
  [9, 9, 9, 1, 1, 9, 9, 9], 1, 2, 1, 1 => 1
  [9, 0, 9, 2, 2, 2, 2, 9], 1, 7, 1, 2 => 5
  [0, 0, 0, 0, 0, 0, 0, 0], 1, 7, 3, 1 => 3
  [0, 0, 9, 9, 9, 9, 0, 0], 1, 7, 4, 1 => 1
  [9, 9, 9, 9], 0, 4, 3, 2             => 4
}

// With so few values, there are often ties.
type Faint = i16 where -2 <= it <= 2

test "no point is quieter than the one that's chosen" (
  faint: List<Faint>,
  points: [u8; 3],
  radius: u8,
) {
  samples = faint.map(sample => i16(sample))
  [a, b, mark] = points.map(point => Int(point) % (samples.size + 1)) else panic("there are three")
  (first, last) = (min(a, b), max(a, b))
  var ranked = List<(Int, Int, Int)>()
  for at in first..=last {
    around = samples[max(at - radius % 8, 0)..min(at + radius % 8, samples.size)]
    ranked.push((around.sum(sample => Int(sample) * Int(sample)), (at - mark).abs(), at))
  }

  expect quietest(samples, first, last, mark, radius % 8) == ranked.sorted()[0].2
}
