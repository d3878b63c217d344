// Makes the finished chapter in one pass, a block at a time.

import io
import ./audio { Span, Tuning }
import ./cuts
import ./fades { Fader }
import ./level
import ./marks { Mark, Marks }
import ./meter { Power }
import ./mixer { Mixer }
import ./patch { Edge, Patch, Take }
import ./pcm
import ./recording { Recording }
import ./room { Room }
import ./speech { Speech }
import ./timeline { Timeline }

// How far to listen on each side of a cut, if the sentence itself is too short to measure.
const context_seconds = 5

// This many samples stay in the processor's cache between a read and their use.
const block_size = 1 << 16

pub data Job { chapter: Recording, marks: Marks, retake_folder: Path, room: Room, tuning: Tuning }

pub fn Job.retake_path(self, mark: Mark) -> Path {
  @retake_folder.inside(mark.retake) else fail marks.BadMark.bad_name(mark.line)
}

fn Job.speech_in_chapter(self, span: Span, edit buffer: [u8]) -> Speech? {
  speech.find(@chapter.measure(span, @tuning.frame_size(), edit buffer), @room.power)
}

// Returns the level of the speech that's removed or, if there's under half a second of that, of the
// reading around it.
fn Job.target_level(self, cut: Span, removed: Speech?, edit buffer: [u8]) -> Power? {
  if removed is some(sentence) and 2 * sentence.runs.sum(run => run.size()) >= @tuning.rate {
    return sentence.level
  }

  context = context_seconds * @tuning.rate
  around = Span { start: max(cut.start - context, 0), end: min(cut.end + context, @chapter.size) }
  @speech_in_chapter(around, edit buffer)?.level
}

// Returns the two ends of the patch for `cut`. A fade is shortened if the chapter runs out.
fn Job.edges(self, cut: Span, removed: Speech?) -> (Edge, Edge) {
  (before, after) = patch.pauses_around(removed, cut.size())
  opening = Edge { pause: before, fade: min(@tuning.fade, @chapter.size - cut.start) }
  closing = Edge { pause: after, fade: min(@tuning.fade, cut.end) }
  (opening, closing)
}

// Returns the patch that goes in place of `cut`, and the gain that the retake is given.
fn Job.plan(self, retake: Recording, cut: Span, edit buffer: [u8]) -> (Patch, level.Match) {
  heard = retake.measure(retake.whole(), @tuning.frame_size(), edit buffer)
  spoken = speech.find(heard, @room.power) else fail retake.refusal(:no_speech)
  removed = @speech_in_chapter(cut, edit buffer)
  matched = level.matching(heard.peak, spoken.level, @target_level(cut, removed, edit buffer))
  top_up = @room.top_up(spoken.background, matched.gain)
  (opening, closing) = @edges(cut, removed)
  leveled = Take { size: retake.size, speech: spoken, gain: matched.gain, top_up }
  (Patch(leveled, cut, opening, closing, @tuning), matched)
}

// Passes the finished chapter to `write`. Each write goes with the timeline's entry for it.
fn Job.render(self, edit timeline: Timeline, write: fn([u8]) fails io.Error) {
  fader = Fader(@tuning.fade)
  var buffer = pcm.silence(block_size), scratch = pcm.silence(block_size)
  for i, cut in cuts.choose(@chapter, @marks, @tuning) {
    mark = @marks.all[i]
    @chapter.copy_to(timeline.keep_until(cut.start), write)
    retake = Recording.open(@retake_path(mark))
    (planned, matched) = @plan(retake, cut, edit buffer)
    timeline.replace_until(cut.end, planned.size, mark.retake, matched)
    mixer = Mixer { patch: planned, chapter: @chapter, retake, room: @room, fader }
    for start in 0..planned.size by block_size {
      window = Span { start, end: min(start + block_size, planned.size) }
      edit sound = pcm.part(edit buffer, 0, window.size())
      mixer.render(window, edit sound, edit scratch)
      write(sound)
    }

    retake.check_unchanged()
  }

  @chapter.copy_to(timeline.keep_until(@chapter.size), write)
  @chapter.check_unchanged()
  @room.file.check_unchanged()
}

// Saves the finished chapter, whole or not at all, and returns its edit table.
pub fn Job.save(self, out: Path) -> Timeline {
  var timeline = Timeline()
  io.save_with(out, write => @render(edit timeline, write))
  timeline
}
