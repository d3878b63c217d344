// Moves each rough mark to the quietest point within reach.

import ./audio { Span, Tuning }
import ./marks { Marks }
import ./recording { Recording }

// Returns the squared amplitude of a sample. All is silent beyond the ends.
fn energy_at(samples: [i16], at: Int) -> Int {
  if 0 <= at < samples.size { Int(samples[at]) * Int(samples[at]) } else { 0 }
}

// Returns the point from `first` to `last` that has the least energy within `radius` of it. Of
// equally quiet points, it's the nearest to `mark`, and then the earliest.
fn quietest(samples: [i16], first: Size, last: Size, mark: Int, radius: Size) -> Size {
  require first <= last <= samples.size
  claim first <= result <= last

  var energy = 0
  for at in max(first - radius, 0)..min(first + radius, samples.size) {
    energy += energy_at(samples, at)
  }

  var best = first, least = energy
  for at in first + 1..last + 1 {
    energy += energy_at(samples, at - 1 + radius) - energy_at(samples, at - 1 - radius)
    if energy < least or (energy == least and (at - mark).abs() < (best - mark).abs()) {
      (best, least) = (at, energy)
    }
  }

  best
}

// Returns the quietest point that's within reach of `mark`, and from `earliest` to `latest`.
fn cut_near(chapter: Recording, mark: Size, earliest: Size, latest: Size, tuning: Tuning) -> Size {
  require earliest <= latest <= chapter.size
  require earliest <= mark + tuning.reach, mark - tuning.reach <= latest
  claim if succeeds {
    earliest <= result <= latest and (result - mark).abs() <= tuning.reach
  }

  (first, last) = (max(mark - tuning.reach, earliest), min(mark + tuning.reach, latest))

  // Looking a frame past the fade keeps a fade off the edge of a word.
  radius = min(tuning.fade + tuning.frame_size(), chapter.size)
  offset = max(first - radius, 0)
  samples = chapter.read(Span { start: offset, end: min(last + radius, chapter.size) })
  offset + quietest(samples, first - offset, last - offset, mark - offset, radius)
}

fn middle(span: Span) -> Size { span.start + span.size() / 2 }

// Returns the stretch to remove for each mark. A cut never passes the middle of a marked stretch,
// or both cuts of a short word could land in the same pause and leave the word in. But it may pass
// the point where two marks touch, so that they share a cut and no scrap is left between them.
pub fn choose(chapter: Recording, marks: Marks, tuning: Tuning) -> List<Span> {
  require marks.chapter_size == chapter.size
  claim if succeeds { result.size == marks.all.size }
  claim if succeeds {
    every i, cut in result {
      is_near(cut, marks.all[i].span, tuning.reach) and cut.end <= chapter.size
    }
  }

  claim if succeeds {
    every i in 1..result.size { result[i - 1].end <= result[i].start }
  }

  var cuts = List<Span>()
  for i, mark in marks.all {
    span = mark.span
    earliest = cuts.last()?.end else 0
    latest = if marks.all.get(i + 1) is some(next) { middle(next.span) } else { chapter.size }
    start = cut_near(chapter, span.start, earliest, middle(span), tuning)
    end = cut_near(chapter, span.end, middle(span), latest, tuning)
    cuts.push(Span { start, end })
  }

  cuts
}

spec fn is_near(cut: Span, marked: Span, reach: Int) -> Bool {
  (cut.start - marked.start).abs() <= reach and (cut.end - marked.end).abs() <= reach
}
