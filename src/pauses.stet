// Finds the pause of the chapter in which a cut belongs. A cut is a point between two samples, so
// a span has the points at both of its ends.

import ./audio { Span }
import ./meter { Power }
import ./pcm
import ./recording { Recording }
import ./speech { ratio_above_room }

// A shorter gap may be inside a word.
const fewest_frames = 5

// Returns the pauses among some frames, in order. These spans count frames.
fn quiet_runs(powers: [Power], room: Power) -> List<Span> {
  var runs = List<Span>(), start: Size = 0
  for end in 0..powers.size + 1 {
    if end < powers.size and powers[end] <= room * ratio_above_room { continue }
    if end - start >= fewest_frames { runs.push(Span { start, end }) }
    start = end + 1
  }

  runs
}

// Returns the part of each pause that's in `allowed`, in order. It may be a single point.
pub fn within(chapter: Recording, allowed: Span, room: Power, frame_size: Size) -> List<Span> {
  require allowed.end <= chapter.size, frame_size > 0

  // These frames are enough to recognize a pause that only just reaches what's allowed.
  first = max(allowed.start / frame_size - fewest_frames, 0)
  past = allowed.end / frame_size + fewest_frames
  around = Span { start: first * frame_size, end: min(past * frame_size, chapter.size) }
  var buffer = pcm.silence(recording.piece_size)
  quiet_runs(chapter.measure(around, frame_size, edit buffer).powers(), room)
    .map(run => Span {
      start: (first + run.start) * frame_size,
      end: (first + run.end) * frame_size,
    })
    .filter(pause => pause.start <= allowed.end and allowed.start <= pause.end)
    .map(pause => pause.within(allowed))
}

// Returns the pause that has the nearest point to `mark`, or the first of two.
pub fn nearest(pauses: [Span], mark: Size) -> Span? {
  pauses.min_by(pause => (mark.clamp(pause.start, pause.end) - mark).abs())
}
