import ./sounds { speech_in }

// Each source is a constant, so a sample shows where it came from. A frame is one sample.
const chapter: i16 = -20
const studio: i16 = 10
const hiss: i16 = 3
const voice: i16 = 5000

fn flat(size: Size, value: i16) -> List<i16> { List.filled(size, value) }

fn patched(samples: [i16], pauses: (Size, Size), fade: Size) -> List<i16> {
  room = Room.of([studio], fade) else panic("it has a sample")
  spoken = speech_in(samples, 1, room.power) else panic("there's speech")
  opening = Edge { pause: pauses.0, chapter: flat(fade, chapter) }
  closing = Edge { pause: pauses.1, chapter: flat(fade, chapter) }
  tuning = Tuning { rate: 100, reach: 0, fade }
  build(Take { samples, speech: spoken }, opening, closing, room, 0, tuning)
}

test "the original's pauses are kept, and filled with the room" {
  retake = flat(90, hiss) + flat(5, voice) + flat(4, hiss)
  expect patched(retake, (30, 20), 0)
    == flat(20, studio) + flat(10, hiss) + flat(5, voice) + flat(4, hiss) + flat(16, studio)
}

test "a long pause inside a retake is filled with the room, and a short one is left" {
  short = flat(5, voice) + flat(20, hiss) + flat(5, voice)
  expect patched(short, (0, 0), 0) == short
  expect patched(flat(5, voice) + flat(27, hiss) + flat(5, voice), (0, 0), 0)
    == flat(5, voice) + flat(10, hiss) + flat(7, studio) + flat(10, hiss) + flat(5, voice)
}

test "every join is a crossfade" {
  retake = flat(50, hiss) + flat(5, voice) + flat(50, hiss)
  first_half = [i16(-15), 2] + flat(6, studio) + [10, 7] + flat(10, hiss)
  expect patched(retake, (20, 20), 2) == first_half + flat(5, voice) + first_half.reversed()
}

test "no fade touches a word that has a fade's length of silence beside it" (
  pauses: (u8, u8),
  silence: (u8, u8),
  gap: u8,
  fade: u8,
) {
  words = flat(3, voice) + flat(gap, hiss) + flat(3, voice)
  retake = flat(Int(silence.0) + fade, hiss) + words + flat(Int(silence.1) + fade, hiss)
  patch = patched(retake, (pauses.0, pauses.1), fade)
  for i, sample in words {
    if sample == voice { expect patch[Int(max(pauses.0, fade)) + i] == voice }
  }
}

test "a retake that replaces silence goes in its middle" { expect pauses_around(none, 9) == (4, 5) }
