// The studios in which the scenes run the real main, on a simulated machine. The scenes themselves
// are in scenes/, with a file for each subject.
//
// There are two rates. `with_studio` and `command` run at 1,000 Hz, where a sample is a millisecond
// and a frame is ten samples. `with_coarse_studio`, `with_pickups` and `coarse_command` run at
// 100 Hz, where a sample is a whole frame of 10 ms.

import random
import sim
import server/scenarios {
  CommandResult, check_all_or_nothing, check_concurrent, read_file_bytes, run_command,
  start_command, write_file,
}
import ./pcm
import ./scenes/printed {
  all_rows, cuts_made, gains_given, stretches_used, no_speech_refusal, louder_warning,
  faint_warning, split_warning,
}
import ./sounds { any_speech, tone }

pub const inputs = "chapter.raw marks.csv --retakes takes --room room.raw --rate 1000"
pub const command = "{inputs} -o out.raw"
pub const coarse_command = command.replace("1000", "100")

pub const pickup_header = "start,end,retake,from,to"
pub const nudged_header = "start,end,retake,nudge_db"

pub fn write_marks(rows: Str, header: Str = "start,end,retake") {
  write_file("marks.csv", "{header}\n{rows}")
}

// Saves a recording in which each value is held for a number of samples.
pub fn write_steps(path: Str, steps: [(i16, Size)]) {
  write_file(path, pcm.encode(steps.flat_map(((value, size)) => List.filled(size, value))))
}

// Saves a chapter at 100 Hz. It has a sentence of a second at each of `levels`, with a second of
// pause before and after each.
pub fn write_sentences(levels: [i16]) {
  var steps: List<(i16, Size)> = [(10, 100)]
  for level in levels { steps.extend([(level, 100), (10, 100)]) }
  write_steps("chapter.raw", steps)
}

// Saves a.raw at 100 Hz, with a second of speech between two pauses of half a second.
pub fn write_take(level: i16) {
  write_steps("takes/a.raw", [(10, 50), (level, 100), (10, 50)])
}

pub fn seconds(ms: Int) -> Text { "{ms / 1000}.{(ms % 1000).zero_pad(3)}" }

// Three sentences, of which the second is from 1.4 s to 2.2 s.
pub fn reading() -> List<i16> {
  tone(1000, 6000) + tone(400, 10) + tone(800, 8000) + tone(600, 10) + tone(1000, 7000)
}

pub fn with_studio(scene: fn()) {
  scenarios.run(main, autostart: false, () => {
    write_file("chapter.raw", pcm.encode(reading()))
    write_file("takes/a.raw", pcm.encode(tone(700, 3) + tone(900, 2000) + tone(50, 3)))
    write_file("room.raw", pcm.encode(tone(300, 12)))
    write_marks("1.2,2.5,a.raw\n")
    scene()
  })
}

// Three sentences of a second each, which start 1.6 s apart. The second is marked.
pub fn with_coarse_studio(scene: fn()) {
  scenarios.run(main, autostart: false, () => {
    write_steps("chapter.raw", [(2048, 100), (10, 60), (2048, 100), (10, 60), (2048, 100)])
    write_steps("takes/fix.raw", [(10, 30), (1024, 80), (10, 30)])
    write_steps("room.raw", [(10, 100)])
    write_marks("1.5,2.7,fix.raw\n")
    scene()
  })
}

// Four sentences of a second each, which start 1.6 s apart, and a session that has a slate, two
// takes and a shout.
pub fn with_pickups(scene: fn()) {
  with_coarse_studio(() => {
    sentence: List<(i16, Size)> = [(2048, 100), (10, 60)]
    write_steps("chapter.raw", sentence + sentence + sentence + [(2048, 100)])
    write_steps("takes/pickups.raw", [
      (10, 30),
      (4096, 40),
      (10, 50),
      (1024, 80),
      (10, 50),
      (512, 60),
      (10, 40),
      (30_720, 20),
      (10, 30),
    ])
    scene()
  })
}

pub fn finished() -> List<i16> {
  pcm.decode(read_file_bytes("out.raw") else panic("nothing was saved"))
}

pub fn expect_refusal(arguments: Str, exit_code: Int, message: Str) {
  expect run_command(arguments) == CommandResult { exit_code, stderr: "splice: {message}\n" }
  expect read_file_bytes("out.raw") is none
}

// Runs `coarse_command`, and expects just this output.
pub fn expect_table(rows: [Str], stderr: Str = "", more_columns: Str = "") {
  header = "part,old_start,old_end,new_start,new_end,moved,old_time,new_time,gain_db,retake"
  stdout = "{header}{more_columns}\n{rows.join("\n")}\n"
  expect run_command(coarse_command) == CommandResult { exit_code: 0, stdout, stderr }
}

pub fn expect_pickup_table(rows: [Str], stderr: Str = "") {
  expect_table(rows, stderr, ",take_start,take_end")
}

test "a retake that goes into a pause matches the reading around it" with scenarios {
  with_studio(() => {
    write_file("chapter.raw", pcm.encode(tone(9000, 500) + tone(6000, 4000) + tone(400, 10)))
    write_marks("15.1,15.3,a.raw\n")
    expect run_command(command).stdout.contains(",6.02,a.raw")
    write_file("chapter.raw", pcm.encode(tone(16_000, 10)))
    expect run_command(command).stdout.contains(",0.00,a.raw")
  })
}

test "a retake that goes into a pause isn't matched to a breath or to hiss" with scenarios {
  with_studio(() => {
    pause = each(tone(400, 10) + tone(600, 300) + tone(400, 10), tone(1400, 100))
    write_file("chapter.raw", pcm.encode(tone(1000, 4000) + pause + tone(1000, 4000)))
    write_marks("1.2,2.2,a.raw\n")
    expect run_command(command).stdout.lines()[2]
      == "retake,1200,2200,1200,3100,0,0:00:01.200,0:00:01.200,6.02,a.raw"
  })
}

test "a retake that would clip is left quieter, with a warning" with scenarios {
  with_studio(() => {
    write_file("takes/a.raw", pcm.encode(tone(2000, 2000) + [16_000] + tone(1999, 2000)))
    outcome = run_command(command)
    expect outcome.exit_code == 0
    expect outcome.stderr
      == "splice: warning: a.raw at 0:00:01.200 needs a gain of 11.97 dB, but can only take 6.23 dB\n"
    expect finished().max() == 32_766
  })
}

test "a retake that was recorded 18 dB too low keeps its soft words" with scenarios {
  with_studio(() => {
    words = tone(300, 30) + tone(500, 1000) + tone(300, 30)
    write_file("takes/a.raw", pcm.encode(tone(500, 1) + words + tone(500, 1)))
    expect run_command(command).exit_code == 0
    expect finished()[1210..2310] == words.map(sample => sample * 8)
  })
}

test "a clap in the mistake or in the retake doesn't change the gain" with scenarios {
  with_studio(() => {
    sentence = tone(1400, 10) + tone(800, 2000) + tone(100, 10)
    (in_mistake, in_retake) = each((i16(30_000), i16(10)), (10, 30_000))
    write_file("chapter.raw", pcm.encode(sentence + tone(50, in_mistake) + tone(900, 10)))
    write_file("takes/a.raw", pcm.encode(sentence + tone(50, in_retake)))
    expect gains_given(run_command(command)) == ["0.00"]
  })
}

test "a knock in the room recording costs a retake none of its words" with scenarios {
  with_studio(() => {
    words = tone(300, 1000) + tone(800, 8000) + tone(300, 1000)
    write_file("takes/a.raw", pcm.encode(tone(500, 12) + words + tone(500, 12)))
    write_file("room.raw", pcm.encode(tone(500, 12) + tone(20, 8000) + tone(3000, 12)))
    expect run_command(command).exit_code == 0
    expect finished()[1210..2610] == words
  })
}

test "a gated retake leaves no dead silence in the chapter" with scenarios {
  with_studio(() => {
    write_file("takes/a.raw", pcm.encode(tone(700, 0) + tone(900, 2000) + tone(700, 0)))
    expect run_command(command).exit_code == 0
    expect finished()[1300..2400] == tone(100, 12) + tone(900, 8000) + tone(100, 12)
  })
}

test "a cough in the mistake keeps its gain, with a warning" with scenarios {
  with_coarse_studio(() => {
    write_steps("chapter.raw", [
      (2048, 100),
      (10, 60),
      (2048, 35),
      (8192, 30),
      (2048, 35),
      (10, 60),
      (2048, 100),
    ])
    expect_table(
      [
        "chapter,0,150,0,150,0,0:00:00.000,0:00:00.000,,",
        "retake,150,270,150,250,0,0:00:01.500,0:00:01.500,13.42,fix.raw",
        "chapter,270,420,250,400,-20,0:00:02.700,0:00:02.500,,",
      ],
      louder_warning("fix.raw", "0:00:01.500"),
    )
  })
}

test "a retake is called louder if it's matched to over twice each side that speaks" (seed: u16)
    with scenarios {
  var rng = random.new(seed)
  (amplitudes, pause) = ([i16(10), 999, 1000, 3000], tone(200, 10))
  (before, after) = (amplitudes[rng.below(4)], amplitudes[rng.below(4)])
  mistake = [i16(2000), 2001, 9000][rng.below(3)]

  // Each side speaks only at the far end of its 5 s, and there's a shout just beyond that.
  lead = tone(100, 30_000) + tone(10, before) + tone(4990, 10)
  tail = tone(4990, 10) + tone(10, after) + tone(100, 30_000)
  with_studio(() => {
    write_file("chapter.raw", pcm.encode(lead + pause + tone(600, mistake) + pause + tail))
    write_marks("5.1,6.1,a.raw\n")
    is_louder = max(before, after) > 10 and mistake > 2 * max(before, after)
    outcome = run_command(command)
    expect outcome.exit_code == 0
    expect outcome.stderr == if is_louder { louder_warning("a.raw", "0:00:05.100") } else { "" }
    expect finished()[5300..6200] == tone(900, mistake)
  })
}

test "no noise in a mistake makes its retake twice as loud without a warning" (seed: u16)
    with scenarios {
  var rng = random.new(seed)

  // With under half a second of sound, the retake is matched to the noise and the reading together.
  mistake = tone(rng.below(600), 2000) + tone(rng.below(400), i16(2000 + rng.below(18_000)))
  side = tone(1000, 2000) + tone(400, 10)
  with_studio(() => {
    write_file("chapter.raw", pcm.encode(side + mistake + side.reversed()))
    write_marks("1.2,{seconds(1600 + mistake.size)},a.raw\n")
    is_warned = run_command(command).stderr.contains("louder")
    peak = finished().max() else panic("the chapter has samples")
    expect if is_warned { peak >= 4000 } else { peak <= 4000 }  // A gain is rounded down.
  })
}

test "a hissy retake keeps its lead-in and tail, with one warning" with scenarios {
  with_coarse_studio(() => {
    write_steps("takes/fix.raw", [(40, 100), (1024, 80), (40, 100)])
    expect_table(
      [
        "chapter,0,150,0,150,0,0:00:00.000,0:00:00.000,,",
        "retake,150,270,150,432,0,0:00:01.500,0:00:01.500,6.02,fix.raw",
        "chapter,270,420,432,582,162,0:00:02.700,0:00:04.320,,",
      ],
      faint_warning("fix.raw", "0:00:01.500"),
    )
  })
}

test "no retake brings in half a second of hiss without a warning" (seed: u16) with scenarios {
  var rng = random.new(seed)
  (voice, hiss) = (i16(800 + rng.below(8000)), i16(rng.below(80)))
  (lead, tail) = (rng.below(2) * (500 + rng.below(900)), rng.below(2) * (510 + rng.below(900)))
  with_studio(() => {
    write_file("takes/a.raw", pcm.encode(tone(lead, hiss) + tone(800, voice) + tone(tail, hiss)))
    warnings = run_command(command).stderr

    // With its fade, that much hiss outgrows even the longer pause, of 300.
    has_hiss = finished().size >= reading().size - 300 + 500 + 10
    expect warnings == if has_hiss { faint_warning("a.raw", "0:00:01.200") } else { "" }
  })
}

test "an end is faint if 50 kept frames average over 20 dB below the level" with scenarios {
  (opening, is_faint) = each(
    (tone(50, 100), false),
    (tone(49, 100) + [99], true),
    (tone(49, 40), false),
    (tone(1, 700) + tone(49, 0), true),  // The pause after a breath counts.
    (tone(50, 20), true),                // It's only kept once it's turned up.
    (tone(50, 15), false),               // It isn't kept.
  )

  retake = tone(100, 0) + opening + tone(80, 1000) + tone(100, 0)
  with_coarse_studio(() => {
    write_file("takes/fix.raw", pcm.encode(each(retake, retake.reversed())))
    expect run_command(coarse_command).stderr
      == if is_faint { faint_warning("fix.raw", "0:00:01.500") } else { "" }
  })
}

test "each warning is one line with the retake's new time, in chapter order" with scenarios {
  with_coarse_studio(() => {
    scene: List<(i16, Size)> = [(2048, 500), (10, 60), (8192, 100), (10, 60)]
    write_steps("chapter.raw", scene + scene)
    for name in ["fix.raw", "a\nb.raw"] { write_steps("takes/{name}", [(40, 100), (1024, 80)]) }
    write_marks("12.7,13.9,\"a\nb.raw\"\n5.5,6.7,fix.raw\n")
    expect run_command(coarse_command).stderr
      == louder_warning("fix.raw", "0:00:05.500")
        + faint_warning("fix.raw", "0:00:05.500")
        + louder_warning("a\u{fffd}b.raw", "0:00:13.410")
        + faint_warning("a\u{fffd}b.raw", "0:00:13.410")
  })
}

test "the warning about gain is one line too, with the retake's new time" with scenarios {
  with_coarse_studio(() => {
    write_steps("takes/a\nb.raw", [(1024, 40), (30_720, 1), (1024, 39)])
    write_marks("0,1.1,fix.raw\n1.5,2.7,\"a\nb.raw\"\n")
    expect run_command(coarse_command).stderr
      == "splice: warning: a\u{fffd}b.raw at 0:00:01.310 "
        + "needs a gain of 6.02 dB, but can only take 0.56 dB\n"
  })
}

test "a mark deep in a sentence of the chapter brings a warning" with scenarios {
  with_pickups(() => {
    write_steps("takes/fix.raw", [(10, 20), (1024, 80), (10, 20)])
    write_marks("1.9,2.9,fix.raw\n")
    expect_table(
      [
        "chapter,0,190,0,190,0,0:00:00.000,0:00:00.000,,",
        "retake,190,290,190,301,0,0:00:01.900,0:00:01.900,6.02,fix.raw",
        "chapter,290,580,301,591,11,0:00:02.900,0:00:03.010,,",
      ],
      split_warning("fix.raw", "0:00:01.900"),
    )
  })
}

test "no cut splits a word if it's at the edge of a pause, or of the chapter" with scenarios {
  (times, split_at) = each(
    ("0,5.8", ""),
    ("1.8,2.4", ""),
    ("0.2,5.6", ""),              // These move to the chapter's ends.
    ("1.81,2.4", "0:00:01.610"),  // This gets to within a sample of the pause.
    ("1.3,2.39", "0:00:01.300"),
    ("0.5,2.1", "0:00:00.500"),  // Two such cuts bring one warning.
  )

  with_pickups(() => {
    write_marks("{times},fix.raw\n")
    expect run_command(coarse_command).stderr
      == if split_at == "" { "" } else { split_warning("fix.raw", split_at) }
  })
}

test "a retake's warnings come in one order, with split last" with scenarios {
  with_coarse_studio(() => {
    write_steps("chapter.raw", [(2048, 500), (8192, 100), (10, 60)])
    write_steps("takes/fix.raw", [(40, 100), (1024, 40), (30_720, 1), (1024, 39)])
    write_marks("4.7,6.3,fix.raw\n")
    warnings = run_command(coarse_command).stderr.lines()
    expect warnings.size == 4
    for i, word in ["gain", "louder", "faint", "split"] { expect warnings[i].contains(word) }
  })
}

test "only the marked take goes in, and a shout outside it leaves its gain alone" with scenarios {
  with_pickups(() => {
    write_marks("1.3,2.9,pickups.raw,1.0,2.2\n", pickup_header)
    expect_pickup_table([
      "chapter,0,130,0,130,0,0:00:00.000,0:00:00.000,,,,",
      "retake,130,290,130,270,0,0:00:01.300,0:00:01.300,6.02,pickups.raw,100,220",
      "chapter,290,580,270,560,-20,0:00:02.900,0:00:02.700,,,,",
    ])
    expect finished().size == 560 and finished()[160..240] == List.filled(80, i16(2048))
  })
}

test "a from or a to that's outside the file is refused" with scenarios {
  (times, problem) = each(
    ("3.3,4.01", "`to` is past the end"),
    (",4.01", "`to` is past the end"),
    ("4.0,", "`from` is at or past the end"),
    ("5,6", "`from` is at or past the end"),
  )

  with_pickups(() => {
    write_marks("1.3,2.9,pickups.raw,{times}\n", pickup_header)
    expect_refusal(coarse_command, 1, "marks.csv: line 2: {problem} of takes/pickups.raw")
  })
}

test "a stretch with no speech is refused, before a later retake's fault" with scenarios {
  with_pickups(() => {
    write_marks("3.0,4.5,pickups.raw,4.0,\n1.3,2.9,pickups.raw,2.1,2.4\n", pickup_header)
    expect_refusal(coarse_command, 1, no_speech_refusal(3, "pickups.raw"))

    // Both of these cuts go to the same point.
    write_marks("1.3,2.9,pickups.raw,1.17,1.18\n", pickup_header)
    expect_refusal(coarse_command, 1, no_speech_refusal(2, "pickups.raw"))
  })
}

test "a bad from or to is reported before any retake is opened" with scenarios {
  with_pickups(() => {
    write_marks("1.3,2.9,missing.raw,,\n3.0,4.5,pickups.raw,2,1\n", pickup_header)
    expect_refusal(coarse_command, 1, "marks.csv: line 3: `to` has to be after `from`")
  })
}

test "rows share a file in any order, and their rough times move to its pauses" with scenarios {
  with_pickups(() => {
    rows = "pickups.raw,1.95,1.25,2.9,4.5\npickups.raw,0:03.05,0:02.3,1.3,2.9\n"
    write_marks(rows, "retake,to,from,start,end")
    expect_pickup_table([
      "chapter,0,130,0,130,0,0:00:00.000,0:00:00.000,,,,",
      "retake,130,290,130,250,0,0:00:01.300,0:00:01.300,12.04,pickups.raw,230,312",
      "retake,290,450,250,390,-40,0:00:02.900,0:00:02.500,6.02,pickups.raw,118,202",
      "chapter,450,580,390,520,-60,0:00:04.500,0:00:03.900,,,,",
    ])
  })
}

test "a missing time is that end of the file, and only what's used can be faint" with scenarios {
  with_pickups(() => {
    write_steps("takes/fix.raw", [(10, 10), (100, 30), (10, 20), (1024, 80), (10, 20)])
    write_marks("1.3,2.9,fix.raw,0.5\n3.0,4.5,fix.raw,\n", "start,end,retake,from")
    expect_pickup_table(
      [
        "chapter,0,130,0,130,0,0:00:00.000,0:00:00.000,,,,",
        "retake,130,290,130,270,0,0:00:01.300,0:00:01.300,6.02,fix.raw,50,160",
        "chapter,290,300,270,280,-20,0:00:02.900,0:00:02.700,,,,",
        "retake,300,450,280,441,-20,0:00:03.000,0:00:02.800,6.02,fix.raw,0,160",
        "chapter,450,580,441,571,-9,0:00:04.500,0:00:04.410,,,,",
      ],
      faint_warning("fix.raw", "0:00:02.800"),
    )
  })
}

test "a mark deep in a sentence of the session brings a warning" with scenarios {
  with_pickups(() => {
    write_marks("1.3,2.9,pickups.raw,1.45,2.2\n", pickup_header)
    expect_pickup_table(
      [
        "chapter,0,130,0,130,0,0:00:00.000,0:00:00.000,,,,",
        "retake,130,290,130,245,0,0:00:01.300,0:00:01.300,6.02,pickups.raw,145,220",
        "chapter,290,580,245,535,-45,0:00:02.900,0:00:02.450,,,,",
      ],
      split_warning("pickups.raw", "0:00:01.300"),
    )
  })
}

test "a click holds back the gain of just the row whose stretch it's in" with scenarios {
  with_pickups(() => {
    var session = pcm.decode(read_file_bytes("takes/pickups.raw") else panic("it's an input"))
    session[160] = 30_720
    write_file("takes/pickups.raw", pcm.encode(session))
    write_marks("1.3,2.9,pickups.raw,,0.9\n3.0,4.5,pickups.raw,1.0,2.2\n", pickup_header)
    expect_pickup_table(
      [
        "chapter,0,130,0,130,0,0:00:00.000,0:00:00.000,,,,",
        "retake,130,290,130,230,0,0:00:01.300,0:00:01.300,-6.02,pickups.raw,0,90",
        "chapter,290,300,230,240,-60,0:00:02.900,0:00:02.300,,,,",
        "retake,300,450,240,370,-60,0:00:03.000,0:00:02.400,0.56,pickups.raw,100,220",
        "chapter,450,580,370,500,-80,0:00:04.500,0:00:03.700,,,,",
      ],
      "splice: warning: pickups.raw at 0:00:02.400 "
        + "needs a gain of 6.02 dB, but can only take 0.56 dB\n",
    )
  })
}

test "a time at an end of the file may move in its pause, and a missing one doesn't"
    with scenarios {
  (times, moved) = each(("0,1.2", "7,113"), (",", "0,120"), ("0,", "7,120"), (",1.2", "0,113"))
  (edge, used) = each((i16(20), moved), (900, "0,120"))
  with_pickups(() => {
    write_steps("takes/fix.raw", [(edge, 5), (10, 20), (1024, 70), (10, 20), (edge, 5)])
    write_marks("1.3,2.9,fix.raw,{times}\n", pickup_header)
    outcome = run_command(coarse_command)
    expect outcome.stdout.lines()[2].ends_with(",fix.raw,{used}") and outcome.stderr == ""
  })
}

test "the take columns are there even if no row is" with scenarios {
  with_pickups(() => {
    write_marks("", "start,end,retake,{each("from", "to")}")
    expect_pickup_table(["chapter,0,580,0,580,0,0:00:00.000,0:00:00.000,,,,"])
  })
}

test "a session gives the chapter that its stretches give as files of their own" (
  seed: u16,
  reach: u8,
  fade: u8,
) with scenarios {
  var rng = random.new(seed), marked = List<(Int, Int)>()
  session = any_speech(edit rng, 1 + rng.below(8))
  for _ in 0..3 {
    from = rng.below(session.size)
    marked.push((from, from + 1 + rng.below(session.size - from)))
  }

  with_studio(() => {
    write_file("takes/a.raw", pcm.encode(session))
    rows = List.filled_by(3, i => "{i},{i}.9,a.raw,{seconds(marked[i].0)},{seconds(marked[i].1)}")
    write_marks(rows.reversed().join("\n"), pickup_header)
    arguments = "{command} --reach {reach}ms --fade {fade}ms"
    outcome = run_command(arguments)
    if outcome.exit_code != 0 {
      // The plain splicer tests which stretches have no speech.
      expect outcome.exit_code == 1 and outcome.stderr.contains("no speech")
      return
    }

    from_session = finished()
    for i, (start, end) in stretches_used(outcome) {
      expect (start - marked[i].0).abs() <= reach and (end - marked[i].1).abs() <= reach
      write_file("takes/{i}.raw", pcm.encode(session[start..end]))
    }

    write_marks(List.filled_by(3, i => "{i},{i}.9,{i}.raw").join("\n"))
    expect run_command(arguments).exit_code == 0
    expect finished() == from_session
  })
}

test "however quiet a session's other pauses are, a cut stays in the marked one" (seed: u16)
    with scenarios {
  var rng = random.new(seed), session = List<i16>(), pauses = List<(Int, Int)>()
  for _ in 0..6 {
    pauses.push((session.size, session.size + 50 + 10 * rng.below(3)))
    session += tone(pauses[pauses.size - 1].1 - session.size, i16(rng.below(38)))
    session += tone(90 + 10 * rng.below(2), 3000)
  }

  first = rng.below(5)
  (opening, closing) = (pauses[first], pauses[first + 1 + rng.below(5 - first)])
  from = opening.0 + rng.below(opening.1 - opening.0 + 1)
  to = closing.0 + rng.below(closing.1 - closing.0 + 1)
  with_studio(() => {
    write_file("takes/a.raw", pcm.encode(session))
    write_marks("1.2,2.5,a.raw,{seconds(from)},{seconds(to)}\n", pickup_header)
    outcome = run_command(command)
    (start, end) = stretches_used(outcome)[0]
    expect opening.0 <= start <= opening.1 and closing.0 <= end <= closing.1
    expect outcome.stderr == ""
  })
}

test "a bad nudge is refused with its line, before any retake is opened" with scenarios {
  (rows, line, cell) = each(
    ("0.9,2.1,fix.raw,-12.00\n2.9,4.1,fix.raw,-12.01\n", 3, "-12.01"),
    ("0.9,2.1,fix.raw,1.125\n", 2, "1.125"),
    ("0.9,2.1,missing.raw,\n2.9,4.1,fix.raw,louder\n", 3, "louder"),
  )

  with_coarse_studio(() => {
    write_marks(rows, nudged_header)
    problem = "{cell} isn't a nudge from -12 to +12 dB, such as -1.5 or 0.25"
    expect_refusal(coarse_command, 1, "marks.csv: line {line}: {problem}")
  })
}

test "a nudge is added to the gain that the match calls for" with scenarios {
  with_coarse_studio(() => {
    write_sentences([4096])
    write_take(2048)
    write_marks("0.9,2.1,a.raw,-1.5\n", nudged_header)
    expect_table([
      "chapter,0,90,0,90,0,0:00:00.000,0:00:00.000,,",
      "retake,90,210,90,210,0,0:00:00.900,0:00:00.900,4.52,a.raw",
      "chapter,210,300,210,300,0,0:00:02.100,0:00:02.100,,",
    ])
    expect finished()[100..200] == List.filled(100, i16(3446))
  })
}

test "rows that share a file each have their own nudge" with scenarios {
  with_coarse_studio(() => {
    write_sentences([2048, 2048, 2048])
    write_steps("takes/s.raw", [(10, 50), (1024, 100), (10, 100), (4096, 100), (10, 50)])
    rows = "+2,0.9,2.1,s.raw,0.4,1.6\n,2.9,4.1,s.raw,0.4,1.6\n-0.0,4.9,6.1,s.raw,2.4,3.6\n"
    write_marks(rows, "nudge_db,start,end,retake,from,to")
    expect_pickup_table([
      "chapter,0,90,0,90,0,0:00:00.000,0:00:00.000,,,,",
      "retake,90,210,90,210,0,0:00:00.900,0:00:00.900,8.02,s.raw,40,160",
      "chapter,210,290,210,290,0,0:00:02.100,0:00:02.100,,,,",
      "retake,290,410,290,410,0,0:00:02.900,0:00:02.900,6.02,s.raw,40,160",
      "chapter,410,490,410,490,0,0:00:04.100,0:00:04.100,,,,",
      "retake,490,610,490,610,0,0:00:04.900,0:00:04.900,-6.02,s.raw,240,360",
      "chapter,610,700,610,700,0,0:00:06.100,0:00:06.100,,,,",
    ])
  })
}

test "a nudge upward keeps the soft sounds that it brings out" with scenarios {
  with_coarse_studio(() => {
    write_sentences([1024, 1024])
    write_steps("takes/a.raw", [(2, 50), (1024, 100), (25, 20), (2, 50)])
    write_marks("0.9,2.1,a.raw,4\n2.9,4.1,a.raw,0\n", nudged_header)
    expect_table([
      "chapter,0,90,0,90,0,0:00:00.000,0:00:00.000,,",
      "retake,90,210,90,221,0,0:00:00.900,0:00:00.900,4.00,a.raw",
      "chapter,210,290,221,301,11,0:00:02.100,0:00:02.210,,",
      "retake,290,410,301,421,11,0:00:02.900,0:00:03.010,0.00,a.raw",
      "chapter,410,500,421,511,11,0:00:04.100,0:00:04.210,,",
    ])
  })
}

test "a retake that keeps its own level is nudged from that" with scenarios {
  with_coarse_studio(() => {
    write_steps("chapter.raw", [(10, 300)])
    write_take(2048)
    write_marks("1,2,a.raw,3.25\n", nudged_header)
    expect_table([
      "chapter,0,100,0,100,0,0:00:00.000,0:00:00.000,,",
      "retake,100,200,100,300,0,0:00:01.000,0:00:01.000,3.25,a.raw",
      "chapter,200,300,300,400,100,0:00:02.000,0:00:03.000,,",
    ])
  })
}

test "a nudge that would clip is held back, with a warning" with scenarios {
  with_coarse_studio(() => {
    write_sentences([16_000])
    write_take(16_000)
    write_marks("0.9,2.1,a.raw,9\n", nudged_header)
    outcome = run_command(coarse_command)
    expect outcome.exit_code == 0 and outcome.stdout.contains(",6.23,a.raw")
    expect outcome.stderr
      == "splice: warning: a.raw at 0:00:00.900 needs a gain of 9.00 dB, but can only take 6.23 dB\n"
    expect finished().max() == 32_766
  })
}

test "room sound is never nudged, and still fills a gated retake's pauses" with scenarios {
  with_coarse_studio(() => {
    write_steps("chapter.raw", [(10, 300)])
    write_steps("takes/a.raw", [(0, 50), (2048, 100), (0, 50)])
    write_marks("1,2,a.raw,{each("-12", "12")}\n", nudged_header)
    expect run_command(coarse_command).exit_code == 0

    // These leave out the fades, which are a sample each.
    for pause in [finished()[101..139], finished()[140..150], finished()[250..260]] {
      expect pause.all(sample => sample == 10)
    }
  })
}

test "a nudge that corrects a cough silences the warning about it" with scenarios {
  with_coarse_studio(() => {
    write_sentences([1024, 4096, 1024])
    write_take(512)
    write_marks("2.9,4.1,a.raw,-12\n", nudged_header)
    expect_table([
      "chapter,0,290,0,290,0,0:00:00.000,0:00:00.000,,",
      "retake,290,410,290,410,0,0:00:02.900,0:00:02.900,6.06,a.raw",
      "chapter,410,700,410,700,0,0:00:04.100,0:00:04.100,,",
    ])
  })
}

test "a large nudge upward brings the louder warning" with scenarios {
  with_coarse_studio(() => {
    write_sentences([2048, 2048, 2048])
    write_take(2048)
    write_marks("2.9,4.1,a.raw,12\n", nudged_header)
    expect_table(
      [
        "chapter,0,290,0,290,0,0:00:00.000,0:00:00.000,,",
        "retake,290,410,290,410,0,0:00:02.900,0:00:02.900,12.00,a.raw",
        "chapter,410,700,410,700,0,0:00:04.100,0:00:04.100,,",
      ],
      louder_warning("a.raw", "0:00:02.900"),
    )
  })
}

test "a nudged level is louder from four times the power, even past full scale" with scenarios {
  (nudge_db, is_louder) = each(("6.02", false), ("6.03", true))
  level = each(i16(40), 2048, 32_000)
  with_coarse_studio(() => {
    write_sentences([level, level, level])
    write_take(level)
    write_marks("2.9,4.1,a.raw,{nudge_db}\n", nudged_header)
    expect run_command(coarse_command).stderr.contains("louder") == is_louder
  })
}

// Three marks, whose retakes are all the same file.
fn write_three_nudges(nudges: [Text]) {
  write_marks(List.filled_by(3, i => "{i},{i}.9,a.raw,{nudges[i]}").join("\n"), nudged_header)
}

fn any_nudge(edit rng: random.Rng) -> Text { (F64(rng.below(2401) - 1200) / 100.0).to_fixed(2) }

test "a nudge moves no cut, and changes no gain but its own" (seed: u16) with scenarios {
  var rng = random.new(seed), nudges = List.filled_by(3, _ => any_nudge(edit rng))
  with_studio(() => {
    write_file("takes/a.raw", pcm.encode(any_speech(edit rng, 1 + rng.below(4))))
    write_three_nudges(nudges)
    before = run_command(command)
    changed = rng.below(3)
    nudges[changed] = any_nudge(edit rng)
    write_three_nudges(nudges)
    after = run_command(command)
    expect cuts_made(before).size == 3 and cuts_made(after) == cuts_made(before)
    for i, gain in gains_given(after) { expect i == changed or gain == gains_given(before)[i] }
  })
}

test "nudges that are empty or 0 change nothing" (seed: u16) with scenarios {
  var rng = random.new(seed)
  with_studio(() => {
    write_file("chapter.raw", pcm.encode(any_speech(edit rng, 8) + reading()))
    write_file("takes/a.raw", pcm.encode(any_speech(edit rng, 1 + rng.below(4))))
    write_marks("0,0.9,a.raw\n1,1.9,a.raw\n2,2.9,a.raw\n")
    (outcome, samples) = (run_command(command), finished())
    write_three_nudges(["", "0", "-0.00"])
    expect run_command(command) == outcome and finished() == samples
  })
}

test "a breath on each side of the mistake leaves its pauses as they were" with scenarios {
  with_coarse_studio(() => {
    pause: List<(i16, Size)> = [(10, 20), (100, 50), (10, 20)]
    write_steps("chapter.raw", [(2048, 200)] + pause + [(2048, 100)] + pause + [(2048, 200)])
    write_take(1024)
    write_marks("2.1,4.7,a.raw,\"misread, twice\nsee page 4\"\n", "start,end,retake,note")
    expect_table([
      "chapter,0,210,0,210,0,0:00:00.000,0:00:00.000,,",
      "retake,210,470,210,470,0,0:00:02.100,0:00:02.100,6.02,a.raw",
      "chapter,470,680,470,680,0,0:00:04.700,0:00:04.700,,",
    ])
    expect finished()[290..390] == List.filled(100, i16(2048))
  })
}

test "a retake's breaths lie within its pauses, which grow only to hold them" with scenarios {
  with_coarse_studio(() => {
    write_steps("chapter.raw", [(2048, 200), (10, 90), (2048, 100), (10, 90), (2048, 200)])
    lead: List<(i16, Size)> = [(10, 20), (100, 30), (10, 10)]
    write_steps("takes/a.raw", lead + [(1024, 100)] + lead.reversed())
    write_marks("2.1,4.0,a.raw\n")
    expect_table([
      "chapter,0,210,0,210,0,0:00:00.000,0:00:00.000,,",
      "retake,210,400,210,431,0,0:00:02.100,0:00:02.100,6.02,a.raw",
      "chapter,400,680,431,711,31,0:00:04.000,0:00:04.310,,",
    ])
    expect finished()[290..390] == List.filled(100, i16(2048))
    for breath in [finished()[250..280], finished()[400..430]] {
      expect breath == List.filled(30, i16(200))
    }
  })
}

test "a whisper of 1.5 s is matched by a louder retake, and a shorter one isn't" with scenarios {
  with_coarse_studio(() => {
    pause: List<(i16, Size)> = [(10, 50)]
    voice = pause + [(2048, 300)] + pause
    write_steps("chapter.raw", voice[1..] + [(256, 150)] + voice + [(256, 149)] + voice[..2])
    write_steps("takes/a.raw", pause + [(2048, 150)] + pause)
    write_marks("3.25,5.25,a.raw\n8.75,10.74,a.raw\n")
    expect_table([
      "chapter,0,325,0,325,0,0:00:00.000,0:00:00.000,,",
      "retake,325,525,325,525,0,0:00:03.250,0:00:03.250,-18.06,a.raw",
      "chapter,525,875,525,875,0,0:00:05.250,0:00:05.250,,",
      "retake,875,1074,875,1224,0,0:00:08.750,0:00:08.750,0.00,a.raw",
      "chapter,1074,1399,1224,1549,150,0:00:10.740,0:00:12.240,,",
    ])
  })
}
