// The reasons to ask the engineer to listen to a retake. None of them changes the audio.

import ./audio { Span }
import ./gain { Match, decibels }
import ./meter { Meter }
import ./nudge { Nudge, power_ratio, unity_ratio }
import ./speech { Speech }
import ./target { Target }

pub type Warning = gain(Match) | louder | faint | split

// This follows the retake's name and time.
pub fn Warning.message(self) -> Text {
  match self {
    :gain(Match { gain, wanted }) =>
      "needs a gain of {decibels(wanted)} dB, but can only take {decibels(gain)} dB"
    :louder => "is matched to a sound much louder than the reading nearby"
    :faint => "starts or ends with a faint sound, which may be hiss"
    :split => "has a cut that isn't in a pause, and may split a word"
  }
}

// What a retake is judged by.
pub data Evidence {
  matched: Match,
  goal: read Target,
  nudge: Nudge,
  heard: read Meter,
  kept: read Speech,
  may_split: Bool,  // Whether any of its cuts may split a word.
}

// Returns a retake's warnings, in the order that they're printed.
pub fn Evidence.warnings(self) -> List<Warning> {
  var found = List<Warning>()
  if falls_short(@matched) { found.push(:gain(@matched)) }
  if is_louder(@goal, @nudge) { found.push(:louder) }
  if has_faint_end(@heard, @kept) { found.push(:faint) }
  if @may_split { found.push(:split) }
  found
}

// A shortfall of less than about half a decibel can't be heard.
fn falls_short(matched: Match) -> Bool { Int(matched.gain) * 100 < matched.wanted * 95 }

expect falls_short(Match { gain: 3800, wanted: 4096 })
expect not falls_short(Match { gain: 4095, wanted: 4096 })

// Four times the power is about 6 dB.
const louder_ratio = 4

fn is_louder(goal: Target, nudge: Nudge) -> Bool {
  goal.level is some(level)
    and goal.sides.max() is some(loudest)
    and level * power_ratio(nudge) > loudest * louder_ratio * unity_ratio
}

// An end is half a second, and is faint if it's over 20 dB below the retake's level.
const end_frames = 50
const faint_end_ratio = 100

fn has_faint_end(heard: Meter, kept: Speech) -> Bool {
  Span { start, end } = kept.extent()
  powers = heard.powers()
  frames = powers[start / heard.frame_size..end.ceil_div(heard.frame_size)]
  if frames.size < end_frames { return false }

  // This compares totals, since a mean would be rounded.
  [frames.first_items(end_frames), frames.last_items(end_frames)].any(
    edge => edge.sum(frame_power => Int(frame_power)) * faint_end_ratio < kept.level * end_frames
  )
}
