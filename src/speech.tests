import random
import ./sounds { speech_in, tone }

test "runs of speech are found, to the frame" {
  samples = tone(25, 10) + tone(30, 1000) + tone(45, 10) + tone(15, 1000)
  speech = speech_in(samples, 10, 100) else panic("there's speech")
  expect speech.runs == [Span { start: 20, end: 60 }, Span { start: 100, end: 115 }]
  expect speech.extent() == Span { start: 20, end: 115 }
  expect speech.pauses(115).map(pause => (pause.start, pause.end))
    == [(0, 20), (60, 100), (115, 115)]
  expect speech.background.power() == 100
}

test "nothing within 10 dB of the room is speech" {
  expect speech_in([], 10, 100) is none
  expect speech_in(tone(100, 0), 10, 0) is none
  expect speech_in(tone(100, 31), 10, 100) is none
  expect speech_in(tone(100, 32), 10, 100) is not none
}

test "a loud retake's own background isn't speech" {
  samples = tone(50, 200) + tone(50, 20_000) + tone(10, 201)
  expect speech_in(samples, 10, 100)?.runs == [Span { start: 50, end: 110 }]
}

test "the words run between the frames that have a thirtieth of the level's power" {
  // Three samples of 1000 in a frame of ten have a thirtieth of the power of 3000.
  (edge, is_word) = each((tone(3, 1000), true), (tone(2, 1000) + [999], false))
  soft = edge + tone(7, 0)
  speech = speech_in(tone(20, 100) + soft + tone(100, 3000) + soft + tone(20, 100), 10, 100)
  expect speech?.runs == [Span { start: 0, end: 160 }]
  expect speech?.words
    == if is_word { Span { start: 20, end: 140 } } else { Span { start: 30, end: 130 } }
}

test "pauses and breaths don't lower the level" {
  samples = tone(500, 10) + tone(100, 100) + tone(100, 1000)
  expect speech_in(samples, 10, 100)?.level == 1_000_000
}

test "wherever a click is, it changes neither the level nor which words are found" (seed: u16) {
  var rng = random.new(seed), frames = List.filled(20, i16(2000))
  for _ in 0..30 + rng.below(100) { frames.push(i16(40 + rng.below(1960))) }
  frames.grow_by(10 + rng.below(100), 10)
  rng.shuffle(edit frames)

  var clicked = copy frames
  for _ in 0..=rng.below(10) {
    clicked[clicked.find(10) else panic("there are ten pauses")] = i16(7000 + rng.below(25_000))
  }

  [clean, spoiled] = [frames, clicked].filter_map(amplitudes => {
    speech_in(amplitudes.flat_map(amplitude => tone(10, amplitude)), 10, 100)
  }) else panic("both have speech")

  expect spoiled.level == clean.level
  for word in clean.runs { expect spoiled.runs.any(run => word.within(run) == word) }
}

test "a short word isn't taken for a click" {
  (word, breath) = each((30, 400), (110, 3000))
  expect speech_in(tone(breath, 100) + tone(word, 9000), 10, 100)?.level == 9000 * 9000
}
