// Makes the samples of any part of a patch, from just the samples that it needs of each layer.

import io
import ./audio { Span, overlapping }
import ./fades { Direction, Fader }
import ./kernels
import ./patch { Patch }
import ./pcm
import ./plain
import ./recording { Recording }
import ./room { Room }

// `stretch` is the part of the file `retake` that the patch knows as the whole retake.
pub data Mixer {
  patch: read Patch,
  chapter: read Recording,
  retake: read Recording,
  stretch: Span,
  room: read Room,
  fader: read Fader,
} where stretch.end <= retake.size

// `sound` holds the part `window` of the patch. This returns the place in it of `span`.
inline fn place(sound: [u8], window: Span, span: Span) -> edit [u8] {
  pcm.part(edit sound, span.start - window.start, span.end - window.start)
}

// Fills `sound` with the part `window` of the patch. It overwrites `scratch`.
pub fn Mixer.render(self, window: Span, edit sound: [u8], edit scratch: [u8]) {
  require window.end <= @patch.size, pcm.count(sound) == window.size(), scratch.size >= sound.size

  // The only gain is the patch's, and it's only applied to samples fresh from the retake.
  claim never uses files except [files.read]
  claim before kernels.apply_gain(given, gain) {
    every contents: List<u8> {
      if @retake.holds(contents)
          and plain.never_clips(
            plain.samples(contents)[@stretch.start..@stretch.end],
            @patch.gain,
          ) {
        gain == @patch.gain and plain.never_clips(plain.samples(given), gain)
      }
    }
  }

  var done = window.start
  for phrase in overlapping(@patch.phrases, window) {
    shown = phrase.within(window)
    @play_room(done, edit place(edit sound, window, Span { start: done, end: shown.start }))
    @play_phrase(phrase, shown, edit place(edit sound, window, shown), edit scratch)
    done = shown.end
  }

  @play_room(done, edit place(edit sound, window, Span { start: done, end: window.end }))
  @fade(@patch.opening, :enters, window, edit sound, edit scratch, (at, edit other) => {
    @chapter.read_into(@patch.cut.start + at, edit other)
  })

  @fade(@patch.closing, :leaves, window, edit sound, edit scratch, (at, edit other) => {
    @chapter.read_into(@patch.cut.end - (@patch.size - at), edit other)
  })
}

// Where the patch goes in the chapter picks the piece of room sound.
fn Mixer.play_room(self, at: Size, edit sound: [u8]) {
  @room.play(@patch.cut.start + at, edit sound)
}

// Fills `sound` with the part `window` of a phrase, which fades from the room and back into it.
fn Mixer.play_phrase(self, phrase: Span, window: Span, edit sound: [u8], edit scratch: [u8]) {
  require window.end + @patch.origin <= @stretch.size(), pcm.count(sound) == window.size()

  in_retake = window.moved_by(@patch.origin)
  @retake.read_into(@stretch.start + in_retake.start, edit sound)
  kernels.apply_gain(edit sound, @patch.gain)
  @top_up(in_retake, edit sound, edit scratch)

  size = min(@patch.fade, phrase.size() / 2)
  head = Span { start: phrase.start, end: phrase.start + size }
  tail = Span { start: phrase.end - size, end: phrase.end }
  for (span, direction) in [(head, Direction.enters), (tail, Direction.leaves)] {
    @fade(span, direction, window, edit sound, edit scratch, (at, edit other) => {
      @play_room(at, edit other)
    })
  }
}

// Adds room sound to the pauses in `sound`, which holds the part `window` of the retake.
fn Mixer.top_up(self, window: Span, edit sound: [u8], edit scratch: [u8]) {
  pauses = overlapping(@patch.thin_pauses, window)
  if pauses.is_empty() { return }

  // Pauses can be as short as a frame, so the room is played once for all of them.
  needed = Span { start: pauses[0].start, end: pauses[pauses.size - 1].end }.within(window)
  @room.play(needed.start, edit place(edit scratch, window, needed))
  for pause in pauses {
    shown = pause.within(window)
    kernels.mix_in(
      edit place(edit sound, window, shown),
      place(scratch, window, shown),
      @patch.top_up,
    )
  }
}

// Carries out the part of the fade over `span` that's in `window`. `play_other` gives the other
// sound, from a position in the patch.
fn Mixer.fade(
  self,
  span: Span,
  direction: Direction,
  window: Span,
  edit sound: [u8],
  edit scratch: [u8],
  play_other: fn(Size, edit [u8]) fails io.Error,
) {
  shown = span.within(window)
  if shown.size() == 0 { return }

  edit other = place(edit scratch, window, shown)
  play_other(shown.start, edit other)
  @fader.apply(
    edit place(edit sound, window, shown),
    direction,
    other,
    shown.start - span.start,
    span.size(),
  )
}
