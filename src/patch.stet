// Lays out the audio that goes between two cuts. It has three layers: room sound from end to end,
// the retake's phrases faded in over that, and the chapter faded out of one end and into the other.
//
//     chapter \ room / phrase \ room / phrase \ room / chapter
//     |--- pause ---|------ the retake's words -----|--- pause ---|

import ./audio { Gain, Span, Tuning, Weight }
import ./speech { Speech }

// A phrase keeps 100 ms on each side, for soft consonants and the decay of its last word.
const margin_frames = 10

// One end of a patch. `pause` is the time between the cut and the old words, and `fade` is the
// length of the crossfade with the chapter's samples just inside the cut.
pub data Edge { pause: Size, fade: Size }

// The retake's faint speech, such as a breath, takes up `faint` samples of the pause. The pause is
// lengthened if it can't hold the fade too, which would otherwise dull some speech.
fn Edge.size(self, faint: Size) -> Size { max(@pause, faint + @fade) }

// Returns the pauses before and after the old words, in `size` samples that were removed. If
// nothing was said there, the retake goes in the middle.
pub fn pauses_around(sentence: Speech?, size: Size) -> (Size, Size) {
  some(spoken) = sentence else return (size / 2, size - size / 2)
  (spoken.words.start, size - spoken.words.end)
}

// Whether the runs are in order, and within `limits`.
spec fn are_inside(runs: [Span], limits: Span) -> Bool {
  (every run in runs { limits.start <= run.start and run.end <= limits.end })
    and every i in 1..runs.size { runs[i - 1].end <= runs[i].start }
}

spec fn is_kept(run: Span, kept: [Span]) -> Bool {
  any phrase in kept { phrase.start <= run.start and run.end <= phrase.end }
}

// Returns the parts of a retake to keep: its speech, with a margin, as far as `limits` allow.
fn phrases(runs: [Span], margin: Size, limits: Span) -> List<Span> {
  // No word is left out.
  claim if are_inside(runs, limits) {
    every run in runs { is_kept(run, result) }
  }

  var kept = List<Span>()
  for index, run in runs {
    invariant if are_inside(runs, limits) and kept.last() is some(last) {
      index > 0
        and last.start <= runs[index - 1].start
        and last.end == min(runs[index - 1].end + margin, limits.end)
    }

    (start, end) = (max(run.start - margin, limits.start), min(run.end + margin, limits.end))
    speech.add_joined(edit kept, Span { start, end })
  }

  kept
}

// A retake whose gain has been chosen: its length, where the speech is in it, its gain, and how
// much of the room its pauses lack.
pub data LeveledRetake { size: Size, speech: Speech, gain: Gain, top_up: Weight }

// A patch holds no samples. A Mixer makes them from it, a piece at a time.
pub data Patch {
  cut: Span,  // What it replaces in the chapter.
  size: Size,
  opening: Span,  // The fades with the chapter, and the phrases, by their places in it.
  closing: Span,
  phrases: List<Span>,
  fade: Size,   // The length of the fade at each end of a phrase that has room for it.
  origin: Int,  // Where it starts in the retake, which may be before the retake does.
  gain: Gain,
  thin_pauses: List<Span>,  // The places in the retake that get `top_up` of the room.
  top_up: Weight,
}

pub fn Patch.new(
  retake: LeveledRetake,
  cut: Span,
  opening: Edge,
  closing: Edge,
  tuning: Tuning,
) -> Patch {
  // The retake is neither hurried nor slowed, and the pauses around it are the narrator's own.
  // One is only longer if the retake's speech starts or ends right at that fade.
  claim {
    (said, all) = (retake.speech.words, retake.speech.extent())
    (lead, tail) = (said.start - result.origin, result.origin + result.size - said.end)
    lead >= opening.pause
      and tail >= closing.pause
      and (lead == opening.pause or all.start - result.origin == opening.fade)
      and (tail == closing.pause or result.origin + result.size - all.end == closing.fade)
  }

  // None of its speech is cut off to fit, or is in a fade with the chapter.
  claim if are_inside(retake.speech.runs, retake.speech.extent())
      and retake.speech.extent().end <= retake.size {
    every run in retake.speech.runs {
      (start, end) = (run.start - result.origin, run.end - result.origin)
      result.opening.end <= start
        and end <= result.closing.start
        and any phrase in result.phrases { phrase.start <= start and end <= phrase.end }
    }
  }

  claim result.opening.end == opening.fade and result.closing.start == result.size - closing.fade
  claim result.cut == cut and result.gain == retake.gain

  (words, extent) = (retake.speech.words, retake.speech.extent())
  before = opening.size(words.start - extent.start)
  size = before + words.size() + closing.size(extent.end - words.end)
  origin = words.start - before
  limits = Span { start: max(origin, 0), end: min(origin + size, retake.size) }
  margin = margin_frames * tuning.frame_size() + min(tuning.fade, retake.size)
  Patch {
    cut,
    size,
    opening: Span { start: 0, end: opening.fade },
    closing: Span { start: size - closing.fade, end: size },
    phrases: phrases(retake.speech.runs, margin, limits).map(phrase => phrase.moved_by(-origin)),
    fade: tuning.fade,
    origin,
    gain: retake.gain,
    thin_pauses: if retake.top_up > 0 { retake.speech.pauses(retake.size) } else { [] },
    top_up: retake.top_up,
  }
}

test "a retake that replaces silence goes in its middle" { expect pauses_around(none, 9) == (4, 5) }
