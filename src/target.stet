// Decides what a retake is matched to, by listening to the chapter at its cut and around it.

import ./audio { Rate, Span }
import ./job { Job }
import ./loudness { Power }
import ./meter { Meter }
import ./speech { Speech }

// How far to listen on each side of a cut, for the level of the reading.
const context_seconds = 5

// Less speech than this is too little to take a level from.
const shortest_sentence_ms = 500

// A breath or hiss is over 10 dB below both the retake and the reading.
const breath_ratio = 10

// This much speech is a whisper and not a breath, if it's no more than 20 dB below the reading.
const sure_whisper_ms = 1500
const faintest_whisper_ratio = 100

pub data Target {
  sentence: Speech?,   // What was said between the cuts. A breath or hiss counts as silence.
  level: Power?,       // With none, the retake keeps its own level.
  sides: List<Power>,  // The level of each side of the cut that has speech, to judge `level` by.
}

// A retake is matched to the sentence that it replaces or, if there's too little of that, to the
// reading around it.
pub fn choose(job: Job, cut: Span, retake_level: Power, edit buffer: [u8]) -> Target {
  sentence = sentence_in(job, cut, retake_level, edit buffer)
  level = match sentence {
    some(said) if lasts(said, shortest_sentence_ms, job.tuning.rate) => some(said.level)
    else => level_around(job, cut, edit buffer)
  }

  sides = if level is none { List<Power>() } else { levels_beside(job, cut, edit buffer) }
  Target { sentence, level, sides }
}

// A whisper is as faint beside the reading as a breath is. So it's known by a retake that's nearly
// as quiet, or by its length.
fn sentence_in(job: Job, cut: Span, retake_level: Power, edit buffer: [u8]) -> Speech? {
  sound = try speech.find(measure(job, cut, edit buffer), job.room.floor)
  is_breath = is_faint_beside(sound, retake_level)
    and level_around(job, cut, edit buffer) is some(reading)
    and is_faint_beside(sound, reading)
    and not is_surely_whisper(sound, reading, job.tuning.rate)
  if is_breath { none } else { sound }
}

fn is_faint_beside(sound: Speech, level: Power) -> Bool { sound.level * breath_ratio < level }

fn is_surely_whisper(sound: Speech, reading: Power, rate: Rate) -> Bool {
  lasts(sound, sure_whisper_ms, rate) and sound.level * faintest_whisper_ratio >= reading
}

// Whether there's at least this much speech, not counting its pauses.
fn lasts(sound: Speech, ms: Int, rate: Rate) -> Bool { 1000 * sound.size() >= ms * rate }

fn level_around(job: Job, cut: Span, edit buffer: [u8]) -> Power? {
  speech.level_of(measure(job, with_context(job, cut), edit buffer), job.room.floor)
}

fn levels_beside(job: Job, cut: Span, edit buffer: [u8]) -> List<Power> {
  around = with_context(job, cut)
  sides = [Span { start: around.start, end: cut.start }, Span { start: cut.end, end: around.end }]
  sides.filter_map(side => speech.level_of(measure(job, side, edit buffer), job.room.floor))
}

fn with_context(job: Job, cut: Span) -> Span {
  context = context_seconds * job.tuning.rate
  Span { start: max(cut.start - context, 0), end: min(cut.end + context, job.chapter.size) }
}

fn measure(job: Job, span: Span, edit buffer: [u8]) -> Meter {
  job.chapter.measure(span, job.tuning.frame_size(), edit buffer)
}
