import random
import system { FakeDisk }
import ./jobs { job_for }
import ./sounds { any_amplitude, recorded, tone }
import ./splice

with Fs, Disk, FileInfo, FileControl = FakeDisk.new()

// Returns the point from `first` to `last` that has the least energy within `radius` of it.
fn quietest_point(samples: [i16], first: Size, last: Size, mark: Size, radius: Size) -> Size {
  around = List.filled_by(last - first + 2 * radius, i => samples.get(first - radius + i) else 0)
  first + quietest(pcm.encode(around), 2 * radius, mark - first)
}

test quietest_point {
  [9, 9, 9, 1, 1, 9, 9, 9], 1, 7, 1, 1 => 4
  [9, 9, 9, 1, 1, 9, 9, 9], 1, 2, 1, 1 => 1
  [9, 0, 9, 2, 2, 2, 2, 9], 1, 7, 1, 2 => 5
  [0, 0, 0, 0, 0, 0, 0, 0], 1, 7, 3, 1 => 3
  [0, 0, 9, 9, 9, 9, 0, 0], 1, 7, 4, 1 => 1
  [9, 9, 9, 9], 0, 4, 3, 2             => 4
}

// With so few values, there are often ties.
type Faint = i16 where -2 <= it <= 2

test "no point is quieter than the one that's chosen" (
  faint: List<Faint>,
  points: [u8; 3],
  radius: u8,
) {
  samples = faint.map(sample => i16(sample))
  [a, b, mark] = points.map(point => Int(point) % (samples.size + 1)) else panic("there are three")
  (first, last) = (min(a, b), max(a, b))
  var ranked = List<(Int, Int, Int)>()
  for at in first..=last {
    around = samples[max(at - radius % 8, 0)..min(at + radius % 8, samples.size)]
    ranked.push((around.sum(sample => Int(sample) * Int(sample)), (at - mark).abs(), at))
  }

  expect quietest_point(samples, first, last, mark, radius % 8) == ranked.sorted()[0].2
}

// The plain version, which slides over every sample.
fn plain_quietest(samples: [i16], width: Size, mark: Int) -> Size {
  var energy = samples[..width].sum(sample => Int(sample).pow(2))
  var best = (energy, mark.abs(), 0)
  for at in 1..=samples.size - width {
    energy += Int(samples[at - 1 + width]).pow(2) - Int(samples[at - 1]).pow(2)
    if (energy, (at - mark).abs(), at) < best { best = (energy, (at - mark).abs(), at) }
  }

  best.2
}

test "no stride is skipped that has the quietest point" (seed: u16, width: u8, mark: u8) {
  var rng = random.new(seed), samples = List<i16>()
  while samples.size < 300 + rng.below(600) {
    amplitude = [0, 1, 1, 20, 32_767][rng.below(5)]
    for _ in 0..rng.below(150) { samples.push(i16(rng.below(2 * amplitude + 1) - amplitude)) }
  }

  expect quietest(pcm.encode(samples), width, 3 * Int(mark) - 50)
    == plain_quietest(samples, width, 3 * Int(mark) - 50)
}

test "however quiet the pauses nearby are, a cut stays in the one that was marked" (seed: u16) {
  var rng = random.new(seed), chapter = List<i16>(), points = List<(Size, Span)>()
  for _ in 0..2 + rng.below(10) {
    pause = Span { start: chapter.size, end: chapter.size + 50 + 10 * rng.below(3) }
    chapter += tone(pause.size(), any_amplitude(edit rng, 0, 37))
    chapter += tone(10 + 10 * rng.below(2), any_amplitude(edit rng, 38, [60, 8000][rng.below(2)]))
    points.push((pause.start + 5 * rng.below(pause.size() / 5 + 1), pause))
  }

  // Each mark runs from one pause to the next, so some of them touch.
  firsts = List.filled_by(points.size - 1, i => i).filter(_ => rng.below(3) > 0)
  for i in 0..firsts.size { _ = recorded("{i}", tone(100, 2000)) }
  spans = firsts.map(i => Span { start: points[i].0, end: points[i + 1].0 })
  timeline = splice.save(job_for(chapter, spans, 1 << 12), "out", 1)
  for i, row in timeline.parts.filter(part => part.source is not :chapter) {
    (opening, closing) = (points[firsts[i]].1, points[firsts[i] + 1].1)
    expect opening.start <= row.before.start <= opening.end
    expect closing.start <= row.before.end <= closing.end
  }
}
