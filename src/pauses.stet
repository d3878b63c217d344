// Finds the pause of a recording in which a cut belongs. A cut is a point between two samples, so
// a span has the points at both of its ends.

part pauses_proof

import ./audio { Span }
import ./loudness { Energy, NoiseFloor }
import ./pcm
import ./plain
import ./recording { Recording }

// A shorter gap may be inside a word.
const fewest_frames = 5

// Returns the pauses among some frames, in order. These spans count frames. A frame is quiet if its
// energy is no more than `limit`.
fn quiet_runs(energies: [Energy], limit: Energy) -> List<Span> {
  claim every run in result { is_run(energies, limit, run.start, run.end) }
  claim every first: Int, past: Int {
    if is_run(energies, limit, first, past) {
      any run in result { run.start == first and run.end == past }
    }
  }

  var runs = List<Span>(), start: Size = 0
  for end in 0..energies.size + 1 {
    invariant start <= end and (start == 0 or start > energies.size or energies[start - 1] > limit)
    invariant every frame in start..end { frame < energies.size and energies[frame] <= limit }

    if end < energies.size and energies[end] <= limit { continue }
    if end - start >= fewest_frames { runs.push(Span { start, end }) }
    start = end + 1
  }

  runs
}

// Returns the energies of the frames from `first` up to `past`, or to the recording's end.
fn frame_energies(file: Recording, first: Size, past: Int, frame_size: Size) -> List<Energy> {
  require frame_size > 0, first <= past, first * frame_size <= file.size
  claim if succeeds {
    first + result.size == min(past, file.size.ceil_div(frame_size))
  }

  claim every contents: List<u8>, room: NoiseFloor, limit: Int {
    if succeeds and file.holds(contents) and is_limit(limit, room, frame_size) {
      shows(result, limit, first, plain.samples(contents), room, frame_size)
    }
  }

  var buffer = pcm.silence(recording.piece_size)
  span = Span { start: first * frame_size, end: min(past * frame_size, file.size) }

  // These steps save the prover a long search.
  prove span.end.ceil_div(frame_size) == min(past, file.size.ceil_div(frame_size))
  prove span.size().ceil_div(frame_size) == span.end.ceil_div(frame_size) - first
  file.measure(span, frame_size, edit buffer).energies()
}

// Returns the part of each pause that's in `allowed`, in order. It may be a single point.
fn within(file: Recording, allowed: Span, room: NoiseFloor, frame_size: Size) -> List<Span> {
  require allowed.end <= file.size, frame_size > 0
  claim never uses files except [files.read]
  claim every contents: List<u8>, from: Int, to: Int {
    if succeeds
        and file.holds(contents)
        and is_pause(plain.samples(contents), room, frame_size, from, to)
        and from * frame_size <= allowed.end
        and allowed.start <= to * frame_size {
      is_found(result, allowed, from * frame_size, to * frame_size)
    }
  }

  claim every contents: List<u8> {
    if succeeds and file.holds(contents) {
      every span in result {
        is_all_quiet(plain.samples(contents), room, frame_size, span.start, span.end)
      }
    }
  }

  claim if succeeds {
    every span in result { allowed.start <= span.start and span.end <= allowed.end }
  }

  // These frames are enough to recognize a pause that only just reaches what's allowed.
  first = max(allowed.start / frame_size - fewest_frames, 0)
  past = allowed.end / frame_size + fewest_frames
  energies = frame_energies(file, first, past, frame_size)
  limit = room.quiet_limit(frame_size)
  runs = quiet_runs(energies, limit)
  found = runs.filter_map(run => {
    pause = Span { start: (first + run.start) * frame_size, end: (first + run.end) * frame_size }
    if pause.end < allowed.start or allowed.end < pause.start {
      none
    } else {
      pause.within(allowed)
    }
  })

  prove every contents: List<u8>, from: Int, to: Int {
    if file.holds(contents)
        and is_pause(plain.samples(contents), room, frame_size, from, to)
        and from * frame_size <= allowed.end
        and allowed.start <= to * frame_size {
      is_found(found, allowed, from * frame_size, to * frame_size)
    }
  } by {
    // The pause is inside the recording and reaches what's allowed, so five of its frames are seen.
    prove is_quiet(plain.samples(contents), room, frame_size, from)
    prove to <= file.size.ceil_div(frame_size)
    prove from <= allowed.end / frame_size and allowed.start / frame_size <= to
    pause_is_run(energies, limit, first, plain.samples(contents), room, frame_size, from, to)
  }

  prove every contents: List<u8>, run: Span {
    if file.holds(contents) and is_run(energies, limit, run.start, run.end) {
      (start, end) = ((first + run.start) * frame_size, (first + run.end) * frame_size)
      is_all_quiet(plain.samples(contents), room, frame_size, start, end)
    }
  } by {
    run_is_quiet(energies, limit, first, plain.samples(contents), room, frame_size, run)
  }

  found
}

// Adds each end of a recording of `size` samples as a pause of one point, if it's allowed and isn't
// in one of the pauses that were `found`.
fn with_ends(take found: List<Span>, allowed: Span, size: Size) -> List<Span> {
  claim every span in result { span.start == span.end or (old found).has(span) }
  claim if allowed.start == 0 {
    any span in result { span.start == 0 }
  }

  claim if allowed.end == size {
    any span in result { span.end == size }
  }

  // An end never competes with a pause that it's in.
  claim every start: Int, end: Int {
    if 0 < end and start < size and is_found(old found, allowed, start, end) {
      is_found(result, allowed, start, end)
    }
  }

  if allowed.start == 0 and not found.any(pause => pause.start == 0) {
    found.insert(0, Span { start: 0, end: 0 })
  }

  if allowed.end == size and not found.any(pause => pause.end == size) {
    found.push(Span { start: size, end: size })
  }

  found
}

fn closest(pauses: [Span], mark: Size, allowed: Span) -> Span? {
  proved require every span in pauses { allowed.start <= span.start and span.end <= allowed.end }
  claim every start: Int, end: Int {
    if is_found(pauses, allowed, start, end)
        and start <= mark.clamp(allowed.start, allowed.end) <= end {
      result is some(pause) and start <= pause.start and pause.end <= end
    }
  }

  claim if result is some(pause) { pauses.has(pause) }
  claim if any span in pauses { span.start <= mark <= span.end } {
    result is some(pause) and pause.start <= mark <= pause.end
  }

  pauses.min_by(pause => (mark.clamp(pause.start, pause.end) - mark).abs())
}

// Returns the allowed part of the pause that has the nearest allowed point to `mark`, or of the
// first of two.
pub fn nearest(
  file: Recording,
  mark: Size,
  allowed: Span,
  room: NoiseFloor,
  frame_size: Size,
) -> Span? {
  require allowed.end <= file.size, frame_size > 0
  claim never uses files except [files.read]
  claim if succeeds and result is some(pause) {
    allowed.start <= pause.start and pause.end <= allowed.end
  }

  spec point = mark.clamp(allowed.start, allowed.end)
  claim every contents: List<u8>, from: Int, to: Int {
    if succeeds
        and file.holds(contents)
        and is_pause(plain.samples(contents), room, frame_size, from, to)
        and from * frame_size <= point <= to * frame_size {
      result is some(pause) and from * frame_size <= pause.start and pause.end <= to * frame_size
    }
  }

  claim every contents: List<u8> {
    if succeeds and file.holds(contents) and mark == point and (mark == 0 or mark == file.size) {
      result is some(pause)
        and pause.start <= mark <= pause.end
        and is_all_quiet(plain.samples(contents), room, frame_size, pause.start, pause.end)
    }
  }

  in_reach = with_ends(within(file, allowed, room, frame_size), allowed, file.size)
  chosen = closest(in_reach, mark, allowed)
  prove every contents: List<u8>, from: Int, to: Int {
    if file.holds(contents)
        and is_pause(plain.samples(contents), room, frame_size, from, to)
        and from * frame_size <= point <= to * frame_size {
      chosen is some(pause) and from * frame_size <= pause.start and pause.end <= to * frame_size
    }
  } by {
    pause_is_inside(plain.samples(contents), room, frame_size, from, to)
    prove is_found(in_reach, allowed, from * frame_size, to * frame_size)
  }

  chosen
}
