import ./sounds { speech_in, tone }

test "runs of speech are found, to the frame" {
  samples = tone(25, 10) + tone(30, 1000) + tone(45, 10) + tone(15, 1000)
  speech = speech_in(samples, 10, 100) else panic("there's speech")
  expect speech.runs == [Span { start: 20, end: 60 }, Span { start: 100, end: 115 }]
  expect speech.extent() == Span { start: 20, end: 115 }
  expect speech.pauses(115).map(pause => (pause.start, pause.end))
    == [(0, 20), (60, 100), (115, 115)]
  expect speech.background == 100
}

test "nothing within 10 dB of the room is speech" {
  expect speech_in([], 10, 100) is none
  expect speech_in(tone(100, 0), 10, 0) is none
  expect speech_in(tone(100, 31), 10, 100) is none
  expect speech_in(tone(100, 32), 10, 100) is not none
}

test "a loud retake's own background isn't speech" {
  samples = tone(50, 200) + tone(50, 20_000) + tone(10, 201)
  expect speech_in(samples, 10, 100)?.runs == [Span { start: 50, end: 110 }]
}

test "pauses and breaths don't lower the level" {
  samples = tone(500, 10) + tone(100, 100) + tone(100, 1000)
  expect speech_in(samples, 10, 100)?.level == 1_000_000
}
