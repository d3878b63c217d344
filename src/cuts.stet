// Moves each rough mark to the quietest point of the nearest pause within reach.

part cuts_proof

import ./audio { Span, Tuning }
import ./loudness { NoiseFloor }
import ./marks { BadMark, Mark, Marks }
import ./meter
import ./pauses
import ./pcm
import ./plain
import ./recording { Recording }

// The search rules out this many points at a time.
const stride = 32

inline fn energy_at(sound: [u8], at: Size) -> Int {
  require at < pcm.count(sound)
  claim result == energy_from(sound, at, 1)

  Int(pcm.get(sound, at)) * Int(pcm.get(sound, at))
}

inline fn piece_energy(sound: [u8], start: Size, size: Size) -> Int {
  require start + size <= pcm.count(sound), size <= meter.longest_piece
  claim result == energy_from(sound, start, size)

  proof totals_give_energy(sound, start, size)
  meter.energy(pcm.part(sound, start, start + size))
}

// Returns the start of the `width` samples that have the least energy. Of equally quiet windows,
// it's the one that starts nearest to `mark`, and then the earliest.
simd fn quietest(sound: [u8], width: Size, mark: Int) -> Size {
  require width <= pcm.count(sound)
  claim plain.is_quietest(plain.samples(sound), width, mark, result)

  last = pcm.count(sound) - width
  var energy = 0
  for start in 0..width by meter.longest_piece {
    invariant energy == energy_from(sound, 0, start)

    energy += piece_energy(sound, start, min(meter.longest_piece, width - start))
  }

  // Sliding by a stride can't lose more energy than the samples that leave have. That gives a floor
  // for each stride, and those whose floor is above a window that's been seen needn't be searched.
  var best: Size = 0, least = energy, ceiling = energy
  var strides = List.filled(last / stride + 1, (0, 0))
  spec var ceiling_at = 0
  for index in 0..last / stride {
    invariant energy == energy_from(sound, index * stride, width)
    invariant 0 <= ceiling_at <= last and ceiling == energy_from(sound, ceiling_at, width)
    invariant every i in 0..index { describes_stride(strides[i], sound, width, i) }

    floor = energy - piece_energy(sound, index * stride, stride)
    prove every at in index * stride..(index + 1) * stride + 1 {
      floor <= energy_from(sound, at, width)
    } by {
      totals_give_energy(sound, at, (index + 1) * stride - at)
      totals_give_energy(sound, index * stride + width, at - index * stride)
    }

    strides[index] = (energy, floor)
    energy = floor + piece_energy(sound, index * stride + width, stride)
    spec ceiling_at = if energy < ceiling { (index + 1) * stride } else { ceiling_at }
    ceiling = min(ceiling, energy)
  }

  strides[last / stride] = (energy, 0)
  for index, (first_energy, floor) in strides {
    invariant best <= min(index * stride, last) and least == energy_from(sound, best, width)
    invariant every other in 0..min(index * stride, last) + 1 {
      energy_from(sound, other, width) > ceiling or is_as_good(sound, width, mark, best, other)
    }

    if floor > ceiling { continue }
    energy = first_energy
    for at in index * stride + 1..min((index + 1) * stride, last) + 1 {
      invariant energy == energy_from(sound, at - 1, width)
      invariant best < at and least == energy_from(sound, best, width)
      invariant every other in 0..at {
        energy_from(sound, other, width) > ceiling or is_as_good(sound, width, mark, best, other)
      }

      energy += energy_at(sound, at - 1 + width) - energy_at(sound, at - 1)
      if energy < least or (energy == least and (at - mark).abs() < (best - mark).abs()) {
        (best, least) = (at, energy)
      }
    }
  }

  // The window that set the ceiling wasn't skipped, so the best is quieter than all that were.
  prove least <= energy_from(sound, ceiling_at, width)
  prove every other in 0..last + 1 { is_as_good(sound, width, mark, best, other) }
  prove every at in 0..last + 1 {
    energy_from(sound, at, width) == plain.energy(plain.samples(sound)[at..at + width])
  } by {
    totals_give_energy(sound, at, width)
  }

  best
}

// Whether `cut` is in the same pause as `mark`, if that's in one that has any point from `earliest`
// to `latest`. From a mark at an end of the recording, the cut may only pass quiet sound.
spec fn stays_in_pause(
  contents: [u8],
  room: NoiseFloor,
  tuning: Tuning,
  mark: Int,
  earliest: Int,
  latest: Int,
  cut: Int,
) -> Bool {
  (heard, frame_size) = (plain.samples(contents), tuning.frame_size())
  (if earliest <= mark <= latest and (mark == 0 or mark == heard.size) {
    pauses.is_all_quiet(heard, room, frame_size, min(mark, cut), max(mark, cut))
  })
    and every from: Int, to: Int {
      (start, end) = (from * frame_size, to * frame_size)
      if pauses.is_pause(heard, room, frame_size, from, to)
          and start <= min(mark, latest)
          and max(mark, earliest) <= end {
        start <= cut <= end
      }
    }
}

// A cut may split a word if it's neither in a pause nor at an end of its recording.
data Point { at: Size, may_split: Bool }

// Returns a point that's within reach of `mark`, and from `earliest` to `latest`. It's the quietest
// of those in the nearest pause, or of them all if none is in a pause.
fn cut_near(
  file: Recording,
  mark: Size,
  earliest: Size,
  latest: Size,
  tuning: Tuning,
  room: NoiseFloor,
) -> Point {
  proved require earliest <= latest <= file.size
  proved require earliest <= mark + tuning.reach, mark - tuning.reach <= latest
  claim if succeeds {
    earliest <= result.at <= latest and (result.at - mark).abs() <= tuning.reach
  }

  claim every contents: List<u8> {
    if succeeds and file.holds(contents) {
      stays_in_pause(contents, room, tuning, mark, earliest, latest, result.at)
    }
  }

  allowed = Span {
    start: max(mark - tuning.reach, earliest),
    end: min(mark + tuning.reach, latest),
  }

  pause = pauses.nearest(file, mark, allowed, room, tuning.frame_size())
  Span { start: first, end: last } = (pause else allowed)

  // Looking a frame past the fade keeps a fade off the edge of a word.
  radius = min(tuning.fade + tuning.frame_size(), file.size)

  // All is silent beyond the recording's ends.
  var around = pcm.silence(last - first + 2 * radius)
  origin = first - radius
  (start, end) = (max(origin, 0), min(last + radius, file.size))
  file.read_into(start, edit pcm.part(edit around, start - origin, end - origin))
  at = first + quietest(around, 2 * radius, mark - first)
  Point { at, may_split: pause is none }
}

// Two cuts in any recording: what lies between them, and whether either of them may split a word.
pub data CutPair { span: Span, may_split: Bool }

fn between(start: Point, end: Point) -> CutPair {
  require start.at <= end.at

  span = Span { start: start.at, end: end.at }
  CutPair { span, may_split: start.may_split or end.may_split }
}

fn middle(span: Span) -> Size { span.start + span.size() / 2 }

// Whether the cut for `marked` can start no sooner than `earliest`.
fn leaves_room(earliest: Size, marked: Span, reach: Size) -> Bool {
  earliest <= middle(marked) and earliest <= marked.start + reach
}

// Returns the span to remove for one mark, given that the one before it ends at `earliest`.
// A cut never passes the middle of a marked span, or both cuts of a short word could land in the
// same pause and leave the word in. But it may pass the point where two marks touch, so that they
// share a cut and no scrap is left between them.
fn choose_removed(
  chapter: Recording,
  marks: Marks,
  index: Size,
  earliest: Size,
  tuning: Tuning,
  room: NoiseFloor,
) -> CutPair {
  proved require marks.chapter_size == chapter.size, index < marks.all.size
  proved require leaves_room(earliest, marks.all[index].span, tuning.reach)
  claim if succeeds {
    is_near(result.span, marks.all[index].span, tuning.reach)
      and earliest <= result.span.start
      and result.span.end <= chapter.size
  }

  claim if succeeds and index + 1 < marks.all.size {
    leaves_room(result.span.end, marks.all[index + 1].span, tuning.reach)
  }

  span = marks.all[index].span
  latest = if marks.all.get(index + 1) is some(next) { middle(next.span) } else { chapter.size }
  start = cut_near(chapter, span.start, earliest, middle(span), tuning, room)
  end = cut_near(chapter, span.end, middle(span), latest, tuning, room)
  between(start, end)
}

// Returns the cuts around a retake's *stretch*, which is the part of its file that's used.
pub fn choose_stretch(file: Recording, mark: Mark, tuning: Tuning, room: NoiseFloor) -> CutPair {
  claim if succeeds { is_stretch_for(result.span, mark, tuning.reach, file.size) }

  // If a time is in a pause, the cut stays in that pause.
  claim never uses files except [files.read]
  claim every contents: List<u8> {
    if succeeds and file.holds(contents) {
      center = ((mark.from else 0) + (mark.to else file.size)) / 2
      Span { start, end } = result.span
      start <= center <= end
        and (if mark.from is some(from) {
          stays_in_pause(contents, room, tuning, from, 0, center, start)
        })
        and (if mark.to is some(to) {
          stays_in_pause(contents, room, tuning, to, center, file.size, end)
        })
    }
  }

  if mark.from is some(from) and from >= file.size {
    fail BadMark.from_past_end(mark.line, file.name())
  }

  if mark.to is some(to) and to > file.size { fail BadMark.to_past_end(mark.line, file.name()) }

  halfway = middle(Span { start: mark.from else 0, end: mark.to else file.size })
  start = match mark.from {
    some(from) => cut_near(file, from, 0, halfway, tuning, room)
    none => Point { at: 0, may_split: false }
  }

  end = match mark.to {
    some(to) => cut_near(file, to, halfway, file.size, tuning, room)
    none => Point { at: file.size, may_split: false }
  }

  between(start, end)
}

pub spec fn is_near(cut: Span, marked: Span, reach: Int) -> Bool {
  (cut.start - marked.start).abs() <= reach and (cut.end - marked.end).abs() <= reach
}

// Whether each end of `used` is within reach of the mark's time for it, if it has one.
pub spec fn is_stretch_near(used: Span, mark: Mark, reach: Int) -> Bool {
  (if mark.from is some(from) { (used.start - from).abs() <= reach })
    and (if mark.to is some(to) { (used.end - to).abs() <= reach })
}

// Whether it's also inside the file, and goes right to any end that the mark has no time for.
pub spec fn is_stretch_for(used: Span, mark: Mark, reach: Int, file_size: Int) -> Bool {
  is_stretch_near(used, mark, reach)
    and used.end <= file_size
    and (if mark.from is none { used.start == 0 })
    and (if mark.to is none { used.end == file_size })
}

// What a cut has to fit. `earliest` is where the cut before it ends.
pub data Request { mark: Mark, earliest: Size, reach: Size, chapter_size: Size }

// The span of the chapter that's removed for a mark. Only a Cutter can make one.
pub type Cut {
  pub readonly request: Request,
  pub readonly span: Span,
  pub readonly may_split: Bool,
}
  claim is_near(@span, @request.mark.span, @request.reach)
  claim @request.earliest <= @span.start and @span.end <= @request.chapter_size

// The turn to cut the mark at `index`. Each cut depends on the one before, so there's one Cutter,
// which can't be copied. Workers pass it on, and it carries what `choose_removed` requires with it.
pub unique type Cutter {
  pub readonly marks: Frozen<Marks>,
  pub readonly tuning: Tuning,
  pub readonly index: Size = 0,
  pub readonly earliest: Size = 0,
}
  claim @index < @marks.all.size and leaves_room(@earliest, @marks.all[@index].span, @tuning.reach)

// Returns the turn of the first mark, or none if there are no marks.
pub fn Cutter.first(marks: Frozen<Marks>, tuning: Tuning) -> Cutter? {
  claim (result is none) == marks.all.is_empty()
  claim if result is some(first) {
    first.marks == marks and first.tuning == tuning and first.index == 0 and first.earliest == 0
  }

  if marks.all.is_empty() { none } else { Cutter { marks, tuning } }
}

pub fn Cutter.request(self) -> Request {
  mark = @marks.all[@index]
  Request { mark, earliest: @earliest, reach: @tuning.reach, chapter_size: @marks.chapter_size }
}

// Cuts this mark, and returns the next one's turn too, unless it's the last.
pub fn Cutter.cut(take self, chapter: Recording, room: NoiseFloor) -> (Cut, Cutter?) {
  require chapter.size == @marks.chapter_size

  // So every mark gets one cut, which starts no sooner than the one before it ends.
  claim if succeeds { result.0.request == @request() }
  claim if succeeds { (result.1 is none) == (@index + 1 == @marks.all.size) }
  claim if succeeds and result.1 is some(next) {
    next.index == @index + 1
      and next.earliest == result.0.span.end
      and next.marks == @marks
      and next.tuning == @tuning
  }

  // If a mark is in a pause and a cut is allowed there, the cut stays in that pause.
  claim never uses files except [files.read]
  claim every contents: List<u8> {
    if succeeds and chapter.holds(contents) {
      marked = @marks.all[@index].span
      latest = if @marks.all.get(@index + 1) is some(next) {
        middle(next.span)
      } else {
        chapter.size
      }

      Span { start, end } = result.0.span
      stays_in_pause(contents, room, @tuning, marked.start, @earliest, middle(marked), start)
        and stays_in_pause(contents, room, @tuning, marked.end, middle(marked), latest, end)
    }
  }

  CutPair { span, may_split } = choose_removed(chapter, @marks, @index, @earliest, @tuning, room)
  cut = Cut { request: @request(), span, may_split }
  if @index + 1 == @marks.all.size { return (cut, none) }
  (cut, Cutter { marks: @marks, tuning: @tuning, index: @index + 1, earliest: span.end })
}
