import random
import system { FakeDisk }
import ./audio { Tuning, unity_gain }
import ./patch { Edge, LeveledRetake }
import ./plain_patch
import ./sounds { harsh_noise, recorded, speech_in }

with Fs, Disk, FileInfo, FileControl = FakeDisk.new()

// Renders the whole patch, `step` samples at a time.
fn Mixer.render_all(self, step: Size) -> List<i16> {
  var sound = List.filled(2 * @patch.size, u8(0x55)), scratch = pcm.silence(step)
  for start in 0..@patch.size by step {
    window = Span { start, end: min(start + step, @patch.size) }
    @render(window, edit pcm.part(edit sound, window.start, window.end), edit scratch)
  }

  pcm.decode(sound)
}

// Each source is a constant, so a sample shows where it came from. A frame is one sample.
const chapter: i16 = -20
const studio: i16 = 10
const hiss: i16 = 3
const voice: i16 = 5000

fn flat(size: Size, value: i16) -> List<i16> { List.filled(size, value) }

fn patched(samples: [i16], pauses: (Size, Size), fade: Size, tops_up: Bool = false) -> List<i16> {
  tuning = Tuning { rate: 100, reach: 0, fade }
  room = Room.of(recorded("room", [studio]), tuning)
  spoken = speech_in(samples, 1, studio * studio) else panic("there's speech")
  top_up = if tops_up { room.top_up(spoken.background, unity_gain) } else { 0 }
  planned = Patch(
    LeveledRetake { size: samples.size, speech: spoken, gain: unity_gain, top_up },
    Span { start: 0, end: fade },
    Edge { pause: pauses.0, fade },
    Edge { pause: pauses.1, fade },
    tuning,
  )

  (reading, retake) = (recorded("chapter", flat(fade, chapter)), recorded("retake", samples))
  (stretch, fader) = (Span { start: 0, end: samples.size }, Fader(fade))
  Mixer { patch: planned, chapter: reading, retake, stretch, room, fader }.render_all(1000)
}

test "a retake's pauses get as much of the room as they lack" {
  (own, expected) = each((i16(0), i16(10)), (6, 14), (10, 10), (20, 20))
  expect patched([own, voice, own], (1, 1), 0, tops_up: true) == [expected, voice, expected]
}

test "the original's pauses are kept, and filled with the room" {
  retake = flat(90, hiss) + flat(5, voice) + flat(4, hiss)
  expect patched(retake, (30, 20), 0)
    == flat(20, studio) + flat(10, hiss) + flat(5, voice) + flat(4, hiss) + flat(16, studio)
}

test "a long pause inside a retake is filled with the room, and a short one is left" {
  short = flat(5, voice) + flat(20, hiss) + flat(5, voice)
  expect patched(short, (0, 0), 0) == short
  expect patched(flat(5, voice) + flat(27, hiss) + flat(5, voice), (0, 0), 0)
    == flat(5, voice) + flat(10, hiss) + flat(7, studio) + flat(10, hiss) + flat(5, voice)
}

test "every join is a crossfade" {
  retake = flat(50, hiss) + flat(5, voice) + flat(50, hiss)
  first_half = [i16(-15), 2] + flat(6, studio) + [10, 7] + flat(10, hiss)
  expect patched(retake, (20, 20), 2) == first_half + flat(5, voice) + first_half.reversed()
}

test "no fade touches a word that has a fade's length of silence beside it" (
  pauses: (u8, u8),
  silence: (u8, u8),
  gap: u8,
  fade: u8,
) {
  words = flat(3, voice) + flat(gap, hiss) + flat(3, voice)
  retake = flat(Int(silence.0) + fade, hiss) + words + flat(Int(silence.1) + fade, hiss)
  patch = patched(retake, (pauses.0, pauses.1), fade)
  for i, sample in words {
    if sample == voice { expect patch[Int(max(pauses.0, fade)) + i] == voice }
  }
}

fn any_size(edit rng: random.Rng, most: Size) -> Size { rng.below([1, 4, most][rng.below(3)] + 1) }

test "a patch is the same as the plain one, wherever its windows end" (seed: u32) {
  var rng = random.new(seed), samples = List<i16>()
  for _ in 0..=rng.below(5) {
    samples.append(List.filled_by(any_size(edit rng, 200), _ => i16(rng.below(9) - 4)))
    samples.append(harsh_noise(edit rng, any_size(edit rng, 60)) + [32_767])
    samples.append(flat(any_size(edit rng, 60), hiss))
  }

  tuning = Tuning { rate: 100 + rng.below(300), reach: 0, fade: any_size(edit rng, 80) }
  (reading, background) = (harsh_noise(edit rng, 100), harsh_noise(edit rng, 1 + rng.below(300)))
  cut = Span { start: rng.below(51), end: 50 + rng.below(51) }
  opening = Edge { pause: any_size(edit rng, 150), fade: min(tuning.fade, 100 - cut.start) }
  closing = Edge { pause: any_size(edit rng, 150), fade: min(tuning.fade, cut.end) }
  leveled = LeveledRetake {
    size: samples.size,
    speech: speech_in(samples, tuning.frame_size(), 10) else panic("there's speech"),
    gain: u16(rng.below(9000)),
    top_up: i16(any_size(edit rng, 16_384)),
  }

  planned = Patch(leveled, cut, opening, closing, tuning)
  (before, after) = (any_size(edit rng, 50), any_size(edit rng, 50))
  session = harsh_noise(edit rng, before) + samples + harsh_noise(edit rng, after)
  stretch = Span { start: before, end: before + samples.size }
  (reading_file, retake) = (recorded("chapter", reading), recorded("retake", session))
  room = Room.of(recorded("room", background), tuning, longest_held: rng.below(300))
  fader = Fader(tuning.fade)
  mixer = Mixer { patch: planned, chapter: reading_file, retake, stretch, room, fader }
  expect mixer.render_all(1 + any_size(edit rng, 300))
    == plain_patch.build(samples, leveled, reading, cut, (opening, closing), background, tuning)
}
