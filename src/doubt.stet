// The reasons to ask the engineer to listen to a retake. None of them changes the audio.

import ./audio { Span }
import ./meter { Meter, Power }
import ./nudge { Nudge, power_ratio, unity_ratio }

pub table Doubt | message: Str {
  louder        | "is matched to a sound much louder than the reading nearby"
  faint         | "starts or ends with a faint sound, which may be hiss"
  split         | "has a cut that isn't in a pause, and may split a word"
}

// Four times the power is about 6 dB.
const ratio_above_sides = 4

// `sides` has the level of each side of the cut that has speech.
pub fn is_louder(target: Power, nudge: Nudge, sides: [Power]) -> Bool {
  sides.max() is some(loudest)
    and target * power_ratio(nudge) > loudest * ratio_above_sides * unity_ratio
}

// An end is half a second, and is faint if it's over 20 dB below the retake's level.
const end_frames = 50
const ratio_below_level = 100

// `kept` is from the first of the retake's speech that's kept to the last.
pub fn has_faint_end(heard: Meter, kept: Span, level: Power) -> Bool {
  powers = heard.powers()
  frames = powers[kept.start / heard.frame_size..kept.end.ceil_div(heard.frame_size)]
  if frames.size < end_frames { return false }

  // This compares totals, since a mean would be rounded.
  [frames.first_items(end_frames), frames.last_items(end_frames)].any(
    end => end.sum(frame_power => Int(frame_power)) * ratio_below_level < level * end_frames
  )
}
