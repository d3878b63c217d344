// Tells speech from pauses, by the loudness of each short frame.

import ./audio { Span }
import ./loudness { Energy, NoiseFloor, Power }
import ./meter { Meter }

// Speech is more than 10 dB above the room, and less than 40 dB below the voice's loudest frame.
// The second test finds the pauses of a retake that has more background than the room has.
const ratio_below_loudest = 10_000

// Frames that are more than 10 dB below the average, such as breaths, don't count toward a level.
const ratio_below_average = 10

// Speech that has under a thirtieth of the level's power, about 15 dB less, isn't a word.
const ratio_below_level = 30

// In half a second of sound or more, a frame that's over 10 dB above all but the loudest 100 ms is
// a click or a clap. With less sound than that, it could be a short word.
const ratio_of_click = 10
const most_click_frames = 10
const fewest_frames_to_find_clicks = 50

pub data Speech {
  runs: List<Span>,  // The unbroken stretches of speech, in order.
  words: Span,       // From the first word to the last, without any breath before or after them.
  level: Power,
  background: NoiseFloor,  // The median frame of the pauses, or 0 if there are none.
} where runs.size > 0 and level > 0

// From the first of the speech to the last, however faint it is.
pub fn Speech.extent(self) -> Span {
  Span { start: @runs[0].start, end: @runs[@runs.size - 1].end }
}

// The number of samples of speech, without the pauses between them.
pub fn Speech.size(self) -> Size { @runs.sum(run => run.size()) }

// Returns all that isn't speech, in a recording of `size` samples.
pub fn Speech.pauses(self, size: Size) -> List<Span> {
  var pauses = List<Span>(), start: Size = 0
  for run in @runs {
    pauses.push(Span { start, end: run.start })
    start = run.end
  }

  pauses + [Span { start, end: size }]
}

// Returns the loudest of the frames that isn't a click, or none if there are no frames.
fn loudest_voice(take sounds: List<Energy>) -> Energy? {
  if sounds.size < fewest_frames_to_find_clicks { return sounds.max() }
  sounds.sort_by_int(energy => -energy)
  sustained = sounds[most_click_frames]
  sounds.first_where(energy => energy <= sustained * ratio_of_click)
}

fn level_of(spoken: [Power]) -> Power {
  average = loudness.mean(spoken)
  loudness.mean(spoken.filter(frame_power => frame_power * ratio_below_average >= average))
}

// Returns none if the sound is all pause. A second search, with a lower floor, keeps the
// `known_level` that the first one found.
pub fn find(heard: Meter, floor: NoiseFloor, known_level: Power? = none) -> Speech? {
  (frames, frame_size) = (heard.energies(), heard.frame_size)
  quiet_limit = floor.quiet_limit(frame_size)
  loudest = try loudest_voice(frames.filter(energy => energy > quiet_limit))
  gate = max(quiet_limit, loudest / ratio_below_loudest)
  var runs = List<Span>(), spoken = List<Energy>(), unspoken = List<Energy>()
  for index, energy in frames {
    if energy <= gate {
      unspoken.push(energy)
      continue
    }

    if energy <= loudest { spoken.push(energy) }
    start = index * frame_size
    add_joined(edit runs, Span { start, end: min(start + frame_size, heard.size) })
  }

  level = known_level else level_of(loudness.to_powers(spoken, frame_size))
  softest_word = max(gate + 1, (level * frame_size).ceil_div(ratio_below_level))
  first = frames.find_where(energy => energy >= softest_word)
    else panic("some speech is as loud as its level")
  last = frames.find_last_where(energy => energy >= softest_word) else panic("there's a first word")
  words = Span { start: first * frame_size, end: min((last + 1) * frame_size, heard.size) }

  unspoken.sort()
  median = if unspoken.is_empty() { 0 } else { unspoken[unspoken.size / 2] }
  Speech { runs, words, level, background: NoiseFloor.of([median], frame_size) }
}

// Adds a span that starts and ends no sooner than the last one, and joins the two if they meet.
pub fn add_joined(edit spans: List<Span>, span: Span) {
  if spans.last() is some(last) and span.start <= last.end {
    spans[spans.size - 1] = Span { start: last.start, end: span.end }
  } else {
    spans.push(span)
  }
}
