// Tells speech from pauses, by the loudness of each short frame.

import ./audio { Span }
import ./loudness { Energy, NoiseFloor, Power, mean, to_powers }
import ./meter { Meter }

// Speech is more than 10 dB above the room, and less than 40 dB below the voice's loudest frame.
// The second test finds the pauses of a retake that has more background than the room has.
const background_ratio = 10_000

// Frames that are more than 10 dB below the average, such as breaths, don't count toward a level.
const uncounted_ratio = 10

// Speech that has under a thirtieth of the level's power, about 15 dB less, isn't a word.
const word_ratio = 30

// In half a second of sound or more, a frame that's over 10 dB above all but the loudest 100 ms is
// a click or a clap. With less sound than that, it could be a short word.
const click_ratio = 10
const most_click_frames = 10
const fewest_frames_to_find_clicks = 50

pub data Speech {
  runs: List<Span>,  // The unbroken spans of speech, in order.
  words: Span,       // From the first word to the last, without any breath before or after them.
  level: Power,
  background: NoiseFloor,  // The median frame of the pauses, or 0 if there are none.
} where runs.size > 0 and level > 0

// From the first of the speech to the last, however faint it is.
pub fn Speech.extent(self) -> Span {
  Span { start: @runs[0].start, end: @runs[@runs.size - 1].end }
}

// The number of samples of speech, without the pauses between them.
pub fn Speech.size(self) -> Size { @runs.sum(run => run.size()) }

// Returns all that isn't speech, in a recording of `size` samples.
pub fn Speech.pauses(self, size: Size) -> List<Span> {
  var pauses = List<Span>(), start: Size = 0
  for run in @runs {
    pauses.push(Span { start, end: run.start })
    start = run.end
  }

  pauses + [Span { start, end: size }]
}

// Returns none if the sound is all pause.
pub fn find(heard: Meter, floor: NoiseFloor) -> Speech? {
  frames = try Frames.of(heard, floor)
  frames.speech(frames.level())
}

// Returns just the level that `find` would give.
pub fn level_of(heard: Meter, floor: NoiseFloor) -> Power? { Frames.of(heard, floor)?.level() }

// Listens to the same sound again, for all that stands out from a `floor` that's no higher. The
// level stays as it was, and the words go by that.
pub fn Speech.down_to(self, heard: Meter, floor: NoiseFloor) -> Speech {
  frames = Frames.of(heard, floor) else panic("a lower floor finds no less speech")
  frames.speech(@level)
}

// A sound that has some speech in it.
type Frames {
  energies: List<Energy>,
  frame_size: Size,
  sound_size: Size,
  gate: Energy,     // A frame with more than this is speech.
  loudest: Energy,  // One with more than this is a click too.
}

fn Frames.of(heard: Meter, floor: NoiseFloor) -> Frames? {
  energies = heard.energies()
  quiet_limit = floor.quiet_limit(heard.frame_size)
  loudest = try loudest_voice(energies.filter(energy => energy > quiet_limit))
  gate = max(quiet_limit, loudest / background_ratio)
  Frames { energies, frame_size: heard.frame_size, sound_size: heard.size, gate, loudest }
}

// Returns the loudest of the frames that isn't a click, or none if there are no frames.
fn loudest_voice(take sounds: List<Energy>) -> Energy? {
  if sounds.size < fewest_frames_to_find_clicks { return sounds.max() }
  sounds.sort_by_int(energy => -energy)
  sustained = sounds[most_click_frames]
  sounds.first_where(energy => energy <= sustained * click_ratio)
}

fn Frames.speech(self, level: Power) -> Speech {
  Speech { runs: @runs(), words: @words(level), level, background: @background() }
}

fn Frames.level(self) -> Power {
  spoken = to_powers(@energies.filter(energy => @gate < energy <= @loudest), @frame_size)
  average = mean(spoken)
  mean(spoken.filter(frame_power => frame_power * uncounted_ratio >= average))
}

fn Frames.runs(self) -> List<Span> {
  var runs = List<Span>()
  for index, energy in @energies {
    if energy > @gate { add_joined(edit runs, @span(index, index)) }
  }

  runs
}

fn Frames.words(self, level: Power) -> Span {
  softest = max(@gate + 1, (level * @frame_size).ceil_div(word_ratio))
  first = @energies.find_where(energy => energy >= softest)
    else panic("some speech is as loud as its level")
  last = @energies.find_last_where(energy => energy >= softest) else panic("there's a first word")
  @span(first, last)
}

fn Frames.background(self) -> NoiseFloor {
  var unspoken = @energies.filter(energy => energy <= @gate)
  unspoken.sort()
  median = if unspoken.is_empty() { 0 } else { unspoken[unspoken.size / 2] }
  NoiseFloor.of([median], @frame_size)
}

// Returns the samples of the frames from `first` to `last`, which is included.
fn Frames.span(self, first: Size, last: Size) -> Span {
  Span { start: first * @frame_size, end: min((last + 1) * @frame_size, @sound_size) }
}

// Adds a span that starts and ends no sooner than the last one, and joins the two if they meet.
pub fn add_joined(edit spans: List<Span>, span: Span) {
  if spans.last() is some(last) and span.start <= last.end {
    spans[spans.size - 1] = Span { start: last.start, end: span.end }
  } else {
    spans.push(span)
  }
}
