// Builds the audio that goes between two cuts. It has three layers: room sound from end to end, the
// retake's phrases faded in over that, and the chapter faded out of one end and into the other.
//
//     chapter \ room / phrase \ room / phrase \ room / chapter
//     |--- pause ---|------ the retake's speech ----|--- pause ---|

import ./audio { Span, Tuning }
import ./fades
import ./room { Room }
import ./speech { Speech }

// A phrase keeps 100 ms on each side, for soft consonants and the decay of its last word.
const margin_frames = 10

// One end of a patch. `pause` is the time between the cut and the old sentence, and `chapter` is
// the samples just inside the cut, which the fade uses.
pub data Edge { pause: Size, chapter: List<i16> }

// The pause is lengthened if it can't hold the fade, which would otherwise dull a word.
fn Edge.size(self) -> Size { max(@pause, @chapter.size) }

// Returns the pauses before and after the old sentence, in `size` samples that were removed. If
// nothing was said there, the retake goes in the middle.
pub fn pauses_around(sentence: Speech?, size: Size) -> (Size, Size) {
  some(spoken) = sentence else return (size / 2, size - size / 2)
  (spoken.extent().start, size - spoken.extent().end)
}

// Returns the stretches of a retake to keep: its speech, with a margin, as far as `limits` allow.
fn phrases(runs: [Span], margin: Size, limits: Span) -> List<Span> {
  var kept = List<Span>()
  for run in runs {
    (start, end) = (max(run.start - margin, limits.start), min(run.end + margin, limits.end))
    speech.add_joined(edit kept, Span { start, end })
  }

  kept
}

// Puts `phrase` in the place of `background`, with a fade at each end.
fn lay_over(edit background: [i16], phrase: [i16], fade: Size) {
  require background.size == phrase.size

  head = min(fade, phrase.size / 2)
  tail = phrase.size - head
  fades.fade_out(edit background[..head], phrase[..head])
  background[head..tail].copy_from(phrase[head..tail])
  fades.fade_in(edit background[tail..], phrase[tail..])
}

// A retake at its final level, and where the speech is in it.
pub data Take { samples: List<i16>, speech: Speech }

// `position` is where the patch goes in the chapter, which picks the stretch of room sound.
pub fn build(
  retake: Take,
  opening: Edge,
  closing: Edge,
  room: Room,
  position: Size,
  tuning: Tuning,
) -> List<i16> {
  // The retake is neither hurried nor stretched, and the pauses around it are the narrator's own.
  claim result.size
    == max(opening.pause, opening.chapter.size)
      + retake.speech.extent().size()
      + max(closing.pause, closing.chapter.size)

  extent = retake.speech.extent()
  var patch = room.play(position, opening.size() + extent.size() + closing.size())

  // This is where the patch starts in the retake, which may be before the retake does.
  origin = extent.start - opening.size()
  limits = Span { start: max(origin, 0), end: min(origin + patch.size, retake.samples.size) }
  margin = margin_frames * tuning.frame_size() + min(tuning.fade, retake.samples.size)
  for phrase in phrases(retake.speech.runs, margin, limits) {
    lay_over(
      edit patch[phrase.start - origin..phrase.end - origin],
      retake.samples[phrase.start..phrase.end],
      tuning.fade,
    )
  }

  last_fade = patch.size - closing.chapter.size
  fades.fade_in(edit patch[..opening.chapter.size], opening.chapter)
  fades.fade_out(edit patch[last_fade..], closing.chapter)
  patch
}
