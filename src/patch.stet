// Lays out the audio that goes between two cuts. It has three layers: room sound from end to end,
// the retake's phrases faded in over that, and the chapter faded out of one end and into the other.
//
//     chapter \ room / phrase \ room / phrase \ room / chapter
//     |--- pause ---|------ the retake's speech ----|--- pause ---|

import ./audio { Gain, Span, Tuning, Weight }
import ./speech { Speech }

// A phrase keeps 100 ms on each side, for soft consonants and the decay of its last word.
const margin_frames = 10

// One end of a patch. `pause` is the time between the cut and the old sentence, and `fade` is the
// length of the crossfade with the chapter's samples just inside the cut.
pub data Edge { pause: Size, fade: Size }

// The pause is lengthened if it can't hold the fade, which would otherwise dull a word.
fn Edge.size(self) -> Size { max(@pause, @fade) }

// Returns the pauses before and after the old sentence, in `size` samples that were removed. If
// nothing was said there, the retake goes in the middle.
pub fn pauses_around(sentence: Speech?, size: Size) -> (Size, Size) {
  some(spoken) = sentence else return (size / 2, size - size / 2)
  (spoken.extent().start, size - spoken.extent().end)
}

// Whether the runs are in order, and within `limits`.
spec fn are_inside(runs: [Span], limits: Span) -> Bool {
  (every run in runs { limits.start <= run.start and run.end <= limits.end })
    and every i in 1..runs.size { runs[i - 1].end <= runs[i].start }
}

spec fn is_kept(run: Span, kept: [Span]) -> Bool {
  any phrase in kept { phrase.start <= run.start and run.end <= phrase.end }
}

// Returns the stretches of a retake to keep: its speech, with a margin, as far as `limits` allow.
fn phrases(runs: [Span], margin: Size, limits: Span) -> List<Span> {
  // No word is left out.
  claim if are_inside(runs, limits) {
    every run in runs { is_kept(run, result) }
  }

  var kept = List<Span>()
  for index, run in runs {
    invariant if are_inside(runs, limits) and kept.last() is some(last) {
      index > 0
        and last.start <= runs[index - 1].start
        and last.end == min(runs[index - 1].end + margin, limits.end)
    }

    (start, end) = (max(run.start - margin, limits.start), min(run.end + margin, limits.end))
    speech.add_joined(edit kept, Span { start, end })
  }

  kept
}

// A retake's length, where the speech is in it, its gain, and how much of the room its pauses lack.
pub data Take { size: Size, speech: Speech, gain: Gain, top_up: Weight }

// A patch holds no samples. A Mixer makes them from it, a stretch at a time.
pub data Patch {
  cut: Span,  // What it replaces in the chapter.
  size: Size,
  opening: Span,  // The fades with the chapter, and the phrases, by their places in it.
  closing: Span,
  phrases: List<Span>,
  fade: Size,   // The length of the fade at each end of a phrase that has room for it.
  origin: Int,  // Where it starts in the retake, which may be before the retake does.
  gain: Gain,
  thin_pauses: List<Span>,  // The places in the retake that get `top_up` of the room.
  top_up: Weight,
}

pub fn Patch.new(retake: Take, cut: Span, opening: Edge, closing: Edge, tuning: Tuning) -> Patch {
  // The retake is neither hurried nor stretched, and the pauses around it are the narrator's own.
  claim result.size
    == max(opening.pause, opening.fade)
      + retake.speech.extent().size()
      + max(closing.pause, closing.fade)
  claim result.cut == cut and result.gain == retake.gain

  extent = retake.speech.extent()
  size = opening.size() + extent.size() + closing.size()
  origin = extent.start - opening.size()
  limits = Span { start: max(origin, 0), end: min(origin + size, retake.size) }
  margin = margin_frames * tuning.frame_size() + min(tuning.fade, retake.size)
  Patch {
    cut,
    size,
    opening: Span { start: 0, end: opening.fade },
    closing: Span { start: size - closing.fade, end: size },
    phrases: phrases(retake.speech.runs, margin, limits).map(phrase => phrase.moved_by(-origin)),
    fade: tuning.fade,
    origin,
    gain: retake.gain,
    thin_pauses: if retake.top_up > 0 { retake.speech.pauses(retake.size) } else { [] },
    top_up: retake.top_up,
  }
}

test "a retake that replaces silence goes in its middle" { expect pauses_around(none, 9) == (4, 5) }
