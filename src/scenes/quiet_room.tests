// Speech is over 10 dB above the room and a pause isn't, however quiet the room is.

import random
import server/scenarios { run_command, write_file }
import ../main {
  coarse_command, command, expect_refusal, expect_table, finished, pickup_header,
  with_coarse_studio, with_studio, write_marks, write_steps,
}
import ../pcm
import ../sounds { tone }
import ./printed { cuts_made, no_speech_refusal, stretches_used }

// Its RMS is 0.9.
fn faint_hiss(size: Size) -> List<i16> {
  List.filled_by(size, i => if i % 5 == 4 { 0 } else { 1 })
}

// Returns `count` frames of ten samples, whose squares add up to `energy` in each.
fn frames_of(count: Size, energy: Int) -> List<i16> {
  var frame = List<i16>(), left = energy
  for _ in 0..10 {
    frame.push(i16(left.isqrt()))
    left -= left.isqrt().pow(2)
  }

  List.filled(count, frame).join([])
}

// Saves a room with an RMS from 0 to 10, and returns the energy of a frame that's 10 dB above it.
fn write_any_room(edit rng: random.Rng) -> F64 {
  least = rng.below([2, 12, 60, 500][rng.below(4)])
  energies = List.filled_by(30, _ => least + rng.below(least + 1))
  write_file("room.raw", pcm.encode(energies.flat_map(energy => frames_of(1, energy))))
  10.0 * (F64(energies.sum()) / 30.0).max_ignoring_nan(10.0)
}

// Returns the nearest whole energy that's 0.1 dB over `limit`, or that much under it.
fn just_beside(limit: F64, is_over: Bool) -> Int {
  tenth_of_db = 10.0.pow(0.01)
  energy = if is_over { (limit * tenth_of_db).ceil() } else { (limit / tenth_of_db).floor() }
  energy.to_int() else panic("it's finite")
}

test "a mark in a pause is cut there, though the room is nearly silent" with scenarios {
  with_coarse_studio(() => {
    sentence = List.filled(100, i16(2048))
    short_word = List.filled(10, i16(1)) + List.filled(8, i16(2048)) + faint_hiss(50)
    chapter = faint_hiss(100) + sentence + short_word + sentence + faint_hiss(100)
    write_file("chapter.raw", pcm.encode(chapter))
    write_file("takes/a.raw", pcm.encode(faint_hiss(50) + sentence + faint_hiss(50)))
    write_file("room.raw", pcm.encode(faint_hiss(100)))
    write_marks("0.9,2.05,a.raw\n")
    expect_table([
      "chapter,0,90,0,90,0,0:00:00.000,0:00:00.000,,",
      "retake,90,205,90,205,0,0:00:00.900,0:00:00.900,0.00,a.raw",
      "chapter,205,468,205,468,0,0:00:02.050,0:00:02.050,,",
    ])
  })
}

test "a retake that's 9.6 dB above a nearly silent room has no speech" with scenarios {
  with_coarse_studio(() => {
    write_steps("chapter.raw", [(1, 100), (2048, 100), (1, 100)])
    write_steps("takes/a.raw", [(4, 200)])
    write_file("room.raw", pcm.encode(List.filled_by(100, i => if i % 4 == 3 { 2 } else { 1 })))
    write_marks("0.9,2.1,a.raw\n")
    expect_refusal(coarse_command, 1, no_speech_refusal(2, "a.raw"))
  })
}

test "however quiet the room, a pause is up to 10 dB above it" (seed: u16, is_over: Bool)
    with scenarios {
  var rng = random.new(seed)
  with_studio(() => {
    gap = frames_of(10, just_beside(write_any_room(edit rng), is_over))
    sound = tone(500, 0) + tone(500, 2000) + gap + tone(80, 2000) + tone(500, 0)
    write_file("chapter.raw", pcm.encode(sound))
    write_file("takes/a.raw", pcm.encode(sound))
    write_marks("0.4,1.05,a.raw,0.4,1.05\n", pickup_header)
    cut = if is_over { 1200 } else { 1050 }
    outcome = run_command(command)
    expect cuts_made(outcome) == [(400, cut)]
    expect stretches_used(outcome) == [(400, cut)]
  })
}

test "however quiet the room, speech is over 10 dB above it" (seed: u16, is_over: Bool)
    with scenarios {
  var rng = random.new(seed)
  with_studio(() => {
    sound = frames_of(50, just_beside(write_any_room(edit rng), is_over))
    write_file("takes/a.raw", pcm.encode(sound))
    if not is_over {
      return expect_refusal(command, 1, no_speech_refusal(2, "a.raw"))
    }

    expect run_command(command).exit_code == 0
  })
}

test "however quiet the room, a gain brings out what it takes to 10 dB above it" (
  seed: u16,
  is_over: Bool,
) with scenarios {
  var rng = random.new(seed)
  with_studio(() => {
    // The gain is 4, and a soft sound also has to be 13 dB above the retake's own hiss.
    (limit, hiss) = (write_any_room(edit rng), rng.below(2) * rng.below(5))
    soft = frames_of(30, just_beside((limit / 16.0).max_ignoring_nan(20.0 * F64(hiss)), is_over))
    write_file("takes/a.raw", pcm.encode(frames_of(90, hiss) + tone(600, 50) + soft))
    write_file("chapter.raw", pcm.encode(tone(500, 0) + tone(600, 200) + tone(500, 0)))
    write_marks("0.4,1.2,a.raw\n")
    expect run_command(command).stdout.contains(",12.04,a.raw")

    // What's kept outgrows the pause of 100, with a fade. It's too faint to be a word.
    expect finished().size == if is_over { 1600 - 100 + 300 + 10 } else { 1600 }
  })
}
