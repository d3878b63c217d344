// The values that all of the audio code shares. Sound is raw bytes (pcm.stet), and every position
// and length counts samples.

// Samples in a second. A WAV header holds the same range.
pub type Rate = Int where 1 <= it < 1 << 32

// The samples from `start` up to `end`, which is left out.
pub data Span { start: Size, end: Size } where start <= end

pub fn Span.size(self) -> Size { @end - @start }

pub fn Span.moved_by(self, distance: Int) -> Span {
  Span { start: @start + distance, end: @end + distance }
}

// Returns the part that's inside `limits`, which may be empty.
pub fn Span.within(self, limits: Span) -> Span {
  claim limits.start <= result.start and result.end <= limits.end
  claim result.end - result.start == max(min(@end, limits.end) - max(@start, limits.start), 0)
  claim result.start == result.end or result.start == max(@start, limits.start)

  Span { start: @start.clamp(limits.start, limits.end), end: @end.clamp(limits.start, limits.end) }
}

// Returns those of `spans`, which are in order, that reach into `window`.
pub fn overlapping(spans: [Span], window: Span) -> [Span] {
  rest = spans[spans.partition_point(span => span.end <= window.start)..]
  rest[..rest.partition_point(span => span.start < window.end)]
}

// A fixed-point factor on a sample's amplitude, from 0 to just under 16.
pub type Gain = u16

pub const gain_bits = 12
pub const unity_gain: Gain = 1 << gain_bits

// A fixed-point share of one side of a crossfade, from 0 to 1.
pub type Weight = i16 where 0 <= it <= full_weight

pub const weight_bits = 14
pub const full_weight = 1 << weight_bits

// The weights of the sound that comes in and of the one that goes out, for each sample of a fade.
pub data Curve { rising: List<Weight>, falling: List<Weight> } where rising.size == falling.size

// What the engineer chose. `reach` is how far a cut may be from its mark.
pub data Tuning { rate: Rate, reach: Size, fade: Size }

// Loudness is measured over 10 ms, which is about one period of a low voice.
pub fn Tuning.frame_size(self) -> Size { @rate.ceil_div(100) }
