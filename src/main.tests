// The studios in which the scenes run the real main, on a simulated machine. The scenes themselves
// are in scenes/, with a file for each subject.
//
// There are two rates. `with_studio` and `command` run at 1,000 Hz, where a sample is a millisecond
// and a frame is ten samples. `with_coarse_studio`, `with_pickups` and `coarse_command` run at
// 100 Hz, where a sample is a whole frame of 10 ms.

import random
import sim
import server/scenarios {
  CommandResult, check_all_or_nothing, check_concurrent, read_file_bytes, run_command,
  start_command, write_file,
}
import ./pcm
import ./scenes/printed {
  all_rows, cuts_made, gains_given, stretches_used, no_speech_refusal, louder_warning,
  faint_warning, split_warning,
}
import ./sounds { any_speech, tone }

pub const inputs = "chapter.raw marks.csv --retakes takes --room room.raw --rate 1000"
pub const command = "{inputs} -o out.raw"
pub const coarse_command = command.replace("1000", "100")

pub const pickup_header = "start,end,retake,from,to"
pub const nudged_header = "start,end,retake,nudge_db"

pub fn write_marks(rows: Str, header: Str = "start,end,retake") {
  write_file("marks.csv", "{header}\n{rows}")
}

// Saves a recording in which each value is held for a number of samples.
pub fn write_steps(path: Str, steps: [(i16, Size)]) {
  write_file(path, pcm.encode(steps.flat_map(((value, size)) => List.filled(size, value))))
}

// Saves a chapter at 100 Hz. It has a sentence of a second at each of `levels`, with a second of
// pause before and after each.
pub fn write_sentences(levels: [i16]) {
  var steps: List<(i16, Size)> = [(10, 100)]
  for level in levels { steps.extend([(level, 100), (10, 100)]) }
  write_steps("chapter.raw", steps)
}

// Saves a.raw at 100 Hz, with a second of speech between two pauses of half a second.
pub fn write_take(level: i16) {
  write_steps("takes/a.raw", [(10, 50), (level, 100), (10, 50)])
}

pub fn seconds(ms: Int) -> Text { "{ms / 1000}.{(ms % 1000).zero_pad(3)}" }

// Three sentences, of which the second is from 1.4 s to 2.2 s.
pub fn reading() -> List<i16> {
  tone(1000, 6000) + tone(400, 10) + tone(800, 8000) + tone(600, 10) + tone(1000, 7000)
}

pub fn with_studio(scene: fn()) {
  scenarios.run(main, autostart: false, () => {
    write_file("chapter.raw", pcm.encode(reading()))
    write_file("takes/a.raw", pcm.encode(tone(700, 3) + tone(900, 2000) + tone(50, 3)))
    write_file("room.raw", pcm.encode(tone(300, 12)))
    write_marks("1.2,2.5,a.raw\n")
    scene()
  })
}

// Three sentences of a second each, which start 1.6 s apart. The second is marked.
pub fn with_coarse_studio(scene: fn()) {
  scenarios.run(main, autostart: false, () => {
    write_steps("chapter.raw", [(2048, 100), (10, 60), (2048, 100), (10, 60), (2048, 100)])
    write_steps("takes/fix.raw", [(10, 30), (1024, 80), (10, 30)])
    write_steps("room.raw", [(10, 100)])
    write_marks("1.5,2.7,fix.raw\n")
    scene()
  })
}

// Four sentences of a second each, which start 1.6 s apart, and a session that has a slate, two
// takes and a shout.
pub fn with_pickups(scene: fn()) {
  with_coarse_studio(() => {
    sentence: List<(i16, Size)> = [(2048, 100), (10, 60)]
    write_steps("chapter.raw", sentence + sentence + sentence + [(2048, 100)])
    write_steps("takes/pickups.raw", [
      (10, 30),
      (4096, 40),
      (10, 50),
      (1024, 80),
      (10, 50),
      (512, 60),
      (10, 40),
      (30_720, 20),
      (10, 30),
    ])
    scene()
  })
}

pub fn finished() -> List<i16> {
  pcm.decode(read_file_bytes("out.raw") else panic("nothing was saved"))
}

pub fn expect_refusal(arguments: Str, exit_code: Int, message: Str) {
  expect run_command(arguments) == CommandResult { exit_code, stderr: "splice: {message}\n" }
  expect read_file_bytes("out.raw") is none
}

// Runs `coarse_command`, and expects just this output.
pub fn expect_table(rows: [Str], stderr: Str = "", more_columns: Str = "") {
  header = "part,old_start,old_end,new_start,new_end,moved,old_time,new_time,gain_db,retake"
  stdout = "{header}{more_columns}\n{rows.join("\n")}\n"
  expect run_command(coarse_command) == CommandResult { exit_code: 0, stdout, stderr }
}

pub fn expect_pickup_table(rows: [Str], stderr: Str = "") {
  expect_table(rows, stderr, ",take_start,take_end")
}

test "only the marked take goes in, and a shout outside it leaves its gain alone" with scenarios {
  with_pickups(() => {
    write_marks("1.3,2.9,pickups.raw,1.0,2.2\n", pickup_header)
    expect_pickup_table([
      "chapter,0,130,0,130,0,0:00:00.000,0:00:00.000,,,,",
      "retake,130,290,130,270,0,0:00:01.300,0:00:01.300,6.02,pickups.raw,100,220",
      "chapter,290,580,270,560,-20,0:00:02.900,0:00:02.700,,,,",
    ])
    expect finished().size == 560 and finished()[160..240] == List.filled(80, i16(2048))
  })
}

test "a from or a to that's outside the file is refused" with scenarios {
  (times, problem) = each(
    ("3.3,4.01", "`to` is past the end"),
    (",4.01", "`to` is past the end"),
    ("4.0,", "`from` is at or past the end"),
    ("5,6", "`from` is at or past the end"),
  )

  with_pickups(() => {
    write_marks("1.3,2.9,pickups.raw,{times}\n", pickup_header)
    expect_refusal(coarse_command, 1, "marks.csv: line 2: {problem} of takes/pickups.raw")
  })
}

test "a stretch with no speech is refused, before a later retake's fault" with scenarios {
  with_pickups(() => {
    write_marks("3.0,4.5,pickups.raw,4.0,\n1.3,2.9,pickups.raw,2.1,2.4\n", pickup_header)
    expect_refusal(coarse_command, 1, no_speech_refusal(3, "pickups.raw"))

    // Both of these cuts go to the same point.
    write_marks("1.3,2.9,pickups.raw,1.17,1.18\n", pickup_header)
    expect_refusal(coarse_command, 1, no_speech_refusal(2, "pickups.raw"))
  })
}

test "a bad from or to is reported before any retake is opened" with scenarios {
  with_pickups(() => {
    write_marks("1.3,2.9,missing.raw,,\n3.0,4.5,pickups.raw,2,1\n", pickup_header)
    expect_refusal(coarse_command, 1, "marks.csv: line 3: `to` has to be after `from`")
  })
}

test "rows share a file in any order, and their rough times move to its pauses" with scenarios {
  with_pickups(() => {
    rows = "pickups.raw,1.95,1.25,2.9,4.5\npickups.raw,0:03.05,0:02.3,1.3,2.9\n"
    write_marks(rows, "retake,to,from,start,end")
    expect_pickup_table([
      "chapter,0,130,0,130,0,0:00:00.000,0:00:00.000,,,,",
      "retake,130,290,130,250,0,0:00:01.300,0:00:01.300,12.04,pickups.raw,230,312",
      "retake,290,450,250,390,-40,0:00:02.900,0:00:02.500,6.02,pickups.raw,118,202",
      "chapter,450,580,390,520,-60,0:00:04.500,0:00:03.900,,,,",
    ])
  })
}

test "a missing time is that end of the file, and only what's used can be faint" with scenarios {
  with_pickups(() => {
    write_steps("takes/fix.raw", [(10, 10), (100, 30), (10, 20), (1024, 80), (10, 20)])
    write_marks("1.3,2.9,fix.raw,0.5\n3.0,4.5,fix.raw,\n", "start,end,retake,from")
    expect_pickup_table(
      [
        "chapter,0,130,0,130,0,0:00:00.000,0:00:00.000,,,,",
        "retake,130,290,130,270,0,0:00:01.300,0:00:01.300,6.02,fix.raw,50,160",
        "chapter,290,300,270,280,-20,0:00:02.900,0:00:02.700,,,,",
        "retake,300,450,280,441,-20,0:00:03.000,0:00:02.800,6.02,fix.raw,0,160",
        "chapter,450,580,441,571,-9,0:00:04.500,0:00:04.410,,,,",
      ],
      faint_warning("fix.raw", "0:00:02.800"),
    )
  })
}

test "a mark deep in a sentence of the session brings a warning" with scenarios {
  with_pickups(() => {
    write_marks("1.3,2.9,pickups.raw,1.45,2.2\n", pickup_header)
    expect_pickup_table(
      [
        "chapter,0,130,0,130,0,0:00:00.000,0:00:00.000,,,,",
        "retake,130,290,130,245,0,0:00:01.300,0:00:01.300,6.02,pickups.raw,145,220",
        "chapter,290,580,245,535,-45,0:00:02.900,0:00:02.450,,,,",
      ],
      split_warning("pickups.raw", "0:00:01.300"),
    )
  })
}

test "a click holds back the gain of just the row whose stretch it's in" with scenarios {
  with_pickups(() => {
    var session = pcm.decode(read_file_bytes("takes/pickups.raw") else panic("it's an input"))
    session[160] = 30_720
    write_file("takes/pickups.raw", pcm.encode(session))
    write_marks("1.3,2.9,pickups.raw,,0.9\n3.0,4.5,pickups.raw,1.0,2.2\n", pickup_header)
    expect_pickup_table(
      [
        "chapter,0,130,0,130,0,0:00:00.000,0:00:00.000,,,,",
        "retake,130,290,130,230,0,0:00:01.300,0:00:01.300,-6.02,pickups.raw,0,90",
        "chapter,290,300,230,240,-60,0:00:02.900,0:00:02.300,,,,",
        "retake,300,450,240,370,-60,0:00:03.000,0:00:02.400,0.56,pickups.raw,100,220",
        "chapter,450,580,370,500,-80,0:00:04.500,0:00:03.700,,,,",
      ],
      "splice: warning: pickups.raw at 0:00:02.400 "
        + "needs a gain of 6.02 dB, but can only take 0.56 dB\n",
    )
  })
}

test "a time at an end of the file may move in its pause, and a missing one doesn't"
    with scenarios {
  (times, moved) = each(("0,1.2", "7,113"), (",", "0,120"), ("0,", "7,120"), (",1.2", "0,113"))
  (edge, used) = each((i16(20), moved), (900, "0,120"))
  with_pickups(() => {
    write_steps("takes/fix.raw", [(edge, 5), (10, 20), (1024, 70), (10, 20), (edge, 5)])
    write_marks("1.3,2.9,fix.raw,{times}\n", pickup_header)
    outcome = run_command(coarse_command)
    expect outcome.stdout.lines()[2].ends_with(",fix.raw,{used}") and outcome.stderr == ""
  })
}

test "the take columns are there even if no row is" with scenarios {
  with_pickups(() => {
    write_marks("", "start,end,retake,{each("from", "to")}")
    expect_pickup_table(["chapter,0,580,0,580,0,0:00:00.000,0:00:00.000,,,,"])
  })
}

test "a session gives the chapter that its stretches give as files of their own" (
  seed: u16,
  reach: u8,
  fade: u8,
) with scenarios {
  var rng = random.new(seed), marked = List<(Int, Int)>()
  session = any_speech(edit rng, 1 + rng.below(8))
  for _ in 0..3 {
    from = rng.below(session.size)
    marked.push((from, from + 1 + rng.below(session.size - from)))
  }

  with_studio(() => {
    write_file("takes/a.raw", pcm.encode(session))
    rows = List.filled_by(3, i => "{i},{i}.9,a.raw,{seconds(marked[i].0)},{seconds(marked[i].1)}")
    write_marks(rows.reversed().join("\n"), pickup_header)
    arguments = "{command} --reach {reach}ms --fade {fade}ms"
    outcome = run_command(arguments)
    if outcome.exit_code != 0 {
      // The plain splicer tests which stretches have no speech.
      expect outcome.exit_code == 1 and outcome.stderr.contains("no speech")
      return
    }

    from_session = finished()
    for i, (start, end) in stretches_used(outcome) {
      expect (start - marked[i].0).abs() <= reach and (end - marked[i].1).abs() <= reach
      write_file("takes/{i}.raw", pcm.encode(session[start..end]))
    }

    write_marks(List.filled_by(3, i => "{i},{i}.9,{i}.raw").join("\n"))
    expect run_command(arguments).exit_code == 0
    expect finished() == from_session
  })
}

test "however quiet a session's other pauses are, a cut stays in the marked one" (seed: u16)
    with scenarios {
  var rng = random.new(seed), session = List<i16>(), pauses = List<(Int, Int)>()
  for _ in 0..6 {
    pauses.push((session.size, session.size + 50 + 10 * rng.below(3)))
    session += tone(pauses[pauses.size - 1].1 - session.size, i16(rng.below(38)))
    session += tone(90 + 10 * rng.below(2), 3000)
  }

  first = rng.below(5)
  (opening, closing) = (pauses[first], pauses[first + 1 + rng.below(5 - first)])
  from = opening.0 + rng.below(opening.1 - opening.0 + 1)
  to = closing.0 + rng.below(closing.1 - closing.0 + 1)
  with_studio(() => {
    write_file("takes/a.raw", pcm.encode(session))
    write_marks("1.2,2.5,a.raw,{seconds(from)},{seconds(to)}\n", pickup_header)
    outcome = run_command(command)
    (start, end) = stretches_used(outcome)[0]
    expect opening.0 <= start <= opening.1 and closing.0 <= end <= closing.1
    expect outcome.stderr == ""
  })
}

test "a bad nudge is refused with its line, before any retake is opened" with scenarios {
  (rows, line, cell) = each(
    ("0.9,2.1,fix.raw,-12.00\n2.9,4.1,fix.raw,-12.01\n", 3, "-12.01"),
    ("0.9,2.1,fix.raw,1.125\n", 2, "1.125"),
    ("0.9,2.1,missing.raw,\n2.9,4.1,fix.raw,louder\n", 3, "louder"),
  )

  with_coarse_studio(() => {
    write_marks(rows, nudged_header)
    problem = "{cell} isn't a nudge from -12 to +12 dB, such as -1.5 or 0.25"
    expect_refusal(coarse_command, 1, "marks.csv: line {line}: {problem}")
  })
}

test "a nudge is added to the gain that the match calls for" with scenarios {
  with_coarse_studio(() => {
    write_sentences([4096])
    write_take(2048)
    write_marks("0.9,2.1,a.raw,-1.5\n", nudged_header)
    expect_table([
      "chapter,0,90,0,90,0,0:00:00.000,0:00:00.000,,",
      "retake,90,210,90,210,0,0:00:00.900,0:00:00.900,4.52,a.raw",
      "chapter,210,300,210,300,0,0:00:02.100,0:00:02.100,,",
    ])
    expect finished()[100..200] == List.filled(100, i16(3446))
  })
}

test "rows that share a file each have their own nudge" with scenarios {
  with_coarse_studio(() => {
    write_sentences([2048, 2048, 2048])
    write_steps("takes/s.raw", [(10, 50), (1024, 100), (10, 100), (4096, 100), (10, 50)])
    rows = "+2,0.9,2.1,s.raw,0.4,1.6\n,2.9,4.1,s.raw,0.4,1.6\n-0.0,4.9,6.1,s.raw,2.4,3.6\n"
    write_marks(rows, "nudge_db,start,end,retake,from,to")
    expect_pickup_table([
      "chapter,0,90,0,90,0,0:00:00.000,0:00:00.000,,,,",
      "retake,90,210,90,210,0,0:00:00.900,0:00:00.900,8.02,s.raw,40,160",
      "chapter,210,290,210,290,0,0:00:02.100,0:00:02.100,,,,",
      "retake,290,410,290,410,0,0:00:02.900,0:00:02.900,6.02,s.raw,40,160",
      "chapter,410,490,410,490,0,0:00:04.100,0:00:04.100,,,,",
      "retake,490,610,490,610,0,0:00:04.900,0:00:04.900,-6.02,s.raw,240,360",
      "chapter,610,700,610,700,0,0:00:06.100,0:00:06.100,,,,",
    ])
  })
}

test "a nudge upward keeps the soft sounds that it brings out" with scenarios {
  with_coarse_studio(() => {
    write_sentences([1024, 1024])
    write_steps("takes/a.raw", [(2, 50), (1024, 100), (25, 20), (2, 50)])
    write_marks("0.9,2.1,a.raw,4\n2.9,4.1,a.raw,0\n", nudged_header)
    expect_table([
      "chapter,0,90,0,90,0,0:00:00.000,0:00:00.000,,",
      "retake,90,210,90,221,0,0:00:00.900,0:00:00.900,4.00,a.raw",
      "chapter,210,290,221,301,11,0:00:02.100,0:00:02.210,,",
      "retake,290,410,301,421,11,0:00:02.900,0:00:03.010,0.00,a.raw",
      "chapter,410,500,421,511,11,0:00:04.100,0:00:04.210,,",
    ])
  })
}

test "a retake that keeps its own level is nudged from that" with scenarios {
  with_coarse_studio(() => {
    write_steps("chapter.raw", [(10, 300)])
    write_take(2048)
    write_marks("1,2,a.raw,3.25\n", nudged_header)
    expect_table([
      "chapter,0,100,0,100,0,0:00:00.000,0:00:00.000,,",
      "retake,100,200,100,300,0,0:00:01.000,0:00:01.000,3.25,a.raw",
      "chapter,200,300,300,400,100,0:00:02.000,0:00:03.000,,",
    ])
  })
}

test "a nudge that would clip is held back, with a warning" with scenarios {
  with_coarse_studio(() => {
    write_sentences([16_000])
    write_take(16_000)
    write_marks("0.9,2.1,a.raw,9\n", nudged_header)
    outcome = run_command(coarse_command)
    expect outcome.exit_code == 0 and outcome.stdout.contains(",6.23,a.raw")
    expect outcome.stderr
      == "splice: warning: a.raw at 0:00:00.900 needs a gain of 9.00 dB, but can only take 6.23 dB\n"
    expect finished().max() == 32_766
  })
}

test "room sound is never nudged, and still fills a gated retake's pauses" with scenarios {
  with_coarse_studio(() => {
    write_steps("chapter.raw", [(10, 300)])
    write_steps("takes/a.raw", [(0, 50), (2048, 100), (0, 50)])
    write_marks("1,2,a.raw,{each("-12", "12")}\n", nudged_header)
    expect run_command(coarse_command).exit_code == 0

    // These leave out the fades, which are a sample each.
    for pause in [finished()[101..139], finished()[140..150], finished()[250..260]] {
      expect pause.all(sample => sample == 10)
    }
  })
}

test "a nudge that corrects a cough silences the warning about it" with scenarios {
  with_coarse_studio(() => {
    write_sentences([1024, 4096, 1024])
    write_take(512)
    write_marks("2.9,4.1,a.raw,-12\n", nudged_header)
    expect_table([
      "chapter,0,290,0,290,0,0:00:00.000,0:00:00.000,,",
      "retake,290,410,290,410,0,0:00:02.900,0:00:02.900,6.06,a.raw",
      "chapter,410,700,410,700,0,0:00:04.100,0:00:04.100,,",
    ])
  })
}

test "a large nudge upward brings the louder warning" with scenarios {
  with_coarse_studio(() => {
    write_sentences([2048, 2048, 2048])
    write_take(2048)
    write_marks("2.9,4.1,a.raw,12\n", nudged_header)
    expect_table(
      [
        "chapter,0,290,0,290,0,0:00:00.000,0:00:00.000,,",
        "retake,290,410,290,410,0,0:00:02.900,0:00:02.900,12.00,a.raw",
        "chapter,410,700,410,700,0,0:00:04.100,0:00:04.100,,",
      ],
      louder_warning("a.raw", "0:00:02.900"),
    )
  })
}

test "a nudged level is louder from four times the power, even past full scale" with scenarios {
  (nudge_db, is_louder) = each(("6.02", false), ("6.03", true))
  level = each(i16(40), 2048, 32_000)
  with_coarse_studio(() => {
    write_sentences([level, level, level])
    write_take(level)
    write_marks("2.9,4.1,a.raw,{nudge_db}\n", nudged_header)
    expect run_command(coarse_command).stderr.contains("louder") == is_louder
  })
}

// Three marks, whose retakes are all the same file.
fn write_three_nudges(nudges: [Text]) {
  write_marks(List.filled_by(3, i => "{i},{i}.9,a.raw,{nudges[i]}").join("\n"), nudged_header)
}

fn any_nudge(edit rng: random.Rng) -> Text { (F64(rng.below(2401) - 1200) / 100.0).to_fixed(2) }

test "a nudge moves no cut, and changes no gain but its own" (seed: u16) with scenarios {
  var rng = random.new(seed), nudges = List.filled_by(3, _ => any_nudge(edit rng))
  with_studio(() => {
    write_file("takes/a.raw", pcm.encode(any_speech(edit rng, 1 + rng.below(4))))
    write_three_nudges(nudges)
    before = run_command(command)
    changed = rng.below(3)
    nudges[changed] = any_nudge(edit rng)
    write_three_nudges(nudges)
    after = run_command(command)
    expect cuts_made(before).size == 3 and cuts_made(after) == cuts_made(before)
    for i, gain in gains_given(after) { expect i == changed or gain == gains_given(before)[i] }
  })
}

test "nudges that are empty or 0 change nothing" (seed: u16) with scenarios {
  var rng = random.new(seed)
  with_studio(() => {
    write_file("chapter.raw", pcm.encode(any_speech(edit rng, 8) + reading()))
    write_file("takes/a.raw", pcm.encode(any_speech(edit rng, 1 + rng.below(4))))
    write_marks("0,0.9,a.raw\n1,1.9,a.raw\n2,2.9,a.raw\n")
    (outcome, samples) = (run_command(command), finished())
    write_three_nudges(["", "0", "-0.00"])
    expect run_command(command) == outcome and finished() == samples
  })
}
