// The plain version of a patch, which holds every layer in memory and works a sample at a time.

import math { pi }
import ./audio { Span, Tuning }
import ./patch { Edge, LeveledRetake }

fn to_sample(scaled: Int, unit: Int) -> i16 {
  i16((scaled + unit / 2).floor_div(unit).clamp(-32_768, 32_767))
}

fn weight(at: Int, size: Int) -> Int {
  ((pi / 2.0 * (F64(at) + 0.5) / F64(size)).sin() * 16_384.0).round().to_int() else panic("finite")
}

fn blend(outgoing: i16, incoming: i16, at: Int, size: Int) -> i16 {
  to_sample(outgoing * weight(size - 1 - at, size) + incoming * weight(at, size), 16_384)
}

pub fn room_loop(room: [i16], fade: Size) -> List<i16> {
  seam = min(fade, room.size / 2)
  room[seam..room.size - seam]
    + List.filled_by(seam, i => blend(room[room.size - seam + i], room[i], i, seam))
}

pub fn build(
  samples: [i16],
  retake: LeveledRetake,
  chapter: [i16],
  cut: Span,
  edges: (Edge, Edge),
  room: [i16],
  tuning: Tuning,
) -> List<i16> {
  looped = room_loop(room, tuning.fade)
  runs = retake.speech.runs
  voice = List.filled_by(samples.size, at => {
    gained = to_sample(Int(samples[at]) * retake.gain, 4096)
    if runs.any(run => run.start <= at < run.end) { return gained }
    to_sample(Int(gained) * 16_384 + Int(looped[at % looped.size]) * retake.top_up, 16_384)
  })

  (opening, closing) = edges
  words = retake.speech.words
  origin = min(words.start - opening.pause, runs[0].start - opening.fade)
  size = max(words.end + closing.pause, runs[runs.size - 1].end + closing.fade) - origin
  var mixed = List.filled_by(size, at => looped[(cut.start + at) % looped.size])

  margin = 10 * tuning.frame_size() + tuning.fade
  var phrases = List<List<Int>>()
  for at in max(origin, 0)..min(origin + size, samples.size) {
    if not runs.any(run => run.start - margin <= at < run.end + margin) { continue }
    if phrases.last()?.last() != at - 1 { phrases.push([]) }
    phrases[phrases.size - 1].push(at)
  }

  for phrase in phrases {
    fade = min(tuning.fade, phrase.size / 2)
    tail = phrase.size - fade
    for i, at in phrase {
      under = mixed[at - origin]
      mixed[at - origin] = voice[at]
      if i < fade { mixed[at - origin] = blend(under, voice[at], i, fade) }
      if i >= tail { mixed[at - origin] = blend(voice[at], under, i - tail, fade) }
    }
  }

  for i in 0..opening.fade {
    mixed[i] = blend(chapter[cut.start + i], mixed[i], i, opening.fade)
  }

  for i in 0..closing.fade {
    left = closing.fade - i
    mixed[size - left] = blend(mixed[size - left], chapter[cut.end - left], i, closing.fade)
  }

  mixed
}
