// `from` and `to` take a retake from a stretch of a longer recording.

import random
import server/scenarios { read_file_bytes, run_command, write_file }
import ../main {
  coarse_command, command, expect_pickup_table, expect_refusal, finished, pickup_header, seconds,
  with_pickups, with_studio, write_marks, write_steps,
}
import ../pcm
import ../sounds { any_speech, tone }
import ./printed { faint_warning, no_speech_refusal, split_warning, stretches_used }

test "only the marked take goes in, and a shout outside it leaves its gain alone" with scenarios {
  with_pickups(() => {
    write_marks("1.3,2.9,pickups.raw,1.0,2.2\n", pickup_header)
    expect_pickup_table([
      "chapter,0,130,0,130,0,0:00:00.000,0:00:00.000,,,,",
      "retake,130,290,130,270,0,0:00:01.300,0:00:01.300,6.02,pickups.raw,100,220",
      "chapter,290,580,270,560,-20,0:00:02.900,0:00:02.700,,,,",
    ])
    expect finished().size == 560 and finished()[160..240] == List.filled(80, i16(2048))
  })
}

test "rows share a file in any order, and their rough times move to its pauses" with scenarios {
  with_pickups(() => {
    rows = "pickups.raw,1.95,1.25,2.9,4.5\npickups.raw,0:03.05,0:02.3,1.3,2.9\n"
    write_marks(rows, "retake,to,from,start,end")
    expect_pickup_table([
      "chapter,0,130,0,130,0,0:00:00.000,0:00:00.000,,,,",
      "retake,130,290,130,250,0,0:00:01.300,0:00:01.300,12.04,pickups.raw,230,312",
      "retake,290,450,250,390,-40,0:00:02.900,0:00:02.500,6.02,pickups.raw,118,202",
      "chapter,450,580,390,520,-60,0:00:04.500,0:00:03.900,,,,",
    ])
  })
}

test "a session gives the chapter that its stretches give as files of their own" (
  seed: u16,
  reach: u8,
  fade: u8,
) with scenarios {
  var rng = random.new(seed), marked = List<(Int, Int)>()
  session = any_speech(edit rng, 1 + rng.below(8))
  for _ in 0..3 {
    from = rng.below(session.size)
    marked.push((from, from + 1 + rng.below(session.size - from)))
  }

  with_studio(() => {
    write_file("takes/a.raw", pcm.encode(session))
    rows = List.filled_by(3, i => "{i},{i}.9,a.raw,{seconds(marked[i].0)},{seconds(marked[i].1)}")
    write_marks(rows.reversed().join("\n"), pickup_header)
    arguments = "{command} --reach {reach}ms --fade {fade}ms"
    outcome = run_command(arguments)
    if outcome.exit_code != 0 {
      // The plain splicer tests which stretches have no speech.
      expect outcome.exit_code == 1 and outcome.stderr.contains("no speech")
      return
    }

    from_session = finished()
    for i, (start, end) in stretches_used(outcome) {
      expect (start - marked[i].0).abs() <= reach and (end - marked[i].1).abs() <= reach
      write_file("takes/{i}.raw", pcm.encode(session[start..end]))
    }

    write_marks(List.filled_by(3, i => "{i},{i}.9,{i}.raw").join("\n"))
    expect run_command(arguments).exit_code == 0
    expect finished() == from_session
  })
}

test "a click holds back the gain of just the row whose stretch it's in" with scenarios {
  with_pickups(() => {
    var session = pcm.decode(read_file_bytes("takes/pickups.raw") else panic("it's an input"))
    session[160] = 30_720
    write_file("takes/pickups.raw", pcm.encode(session))
    write_marks("1.3,2.9,pickups.raw,,0.9\n3.0,4.5,pickups.raw,1.0,2.2\n", pickup_header)
    expect_pickup_table(
      [
        "chapter,0,130,0,130,0,0:00:00.000,0:00:00.000,,,,",
        "retake,130,290,130,230,0,0:00:01.300,0:00:01.300,-6.02,pickups.raw,0,90",
        "chapter,290,300,230,240,-60,0:00:02.900,0:00:02.300,,,,",
        "retake,300,450,240,370,-60,0:00:03.000,0:00:02.400,0.56,pickups.raw,100,220",
        "chapter,450,580,370,500,-80,0:00:04.500,0:00:03.700,,,,",
      ],
      "splice: warning: pickups.raw at 0:00:02.400 "
        + "needs a gain of 6.02 dB, but can only take 0.56 dB\n",
    )
  })
}

test "a missing time is that end of the file, and only what's used can be faint" with scenarios {
  with_pickups(() => {
    write_steps("takes/fix.raw", [(10, 10), (100, 30), (10, 20), (1024, 80), (10, 20)])
    write_marks("1.3,2.9,fix.raw,0.5\n3.0,4.5,fix.raw,\n", "start,end,retake,from")
    expect_pickup_table(
      [
        "chapter,0,130,0,130,0,0:00:00.000,0:00:00.000,,,,",
        "retake,130,290,130,270,0,0:00:01.300,0:00:01.300,6.02,fix.raw,50,160",
        "chapter,290,300,270,280,-20,0:00:02.900,0:00:02.700,,,,",
        "retake,300,450,280,441,-20,0:00:03.000,0:00:02.800,6.02,fix.raw,0,160",
        "chapter,450,580,441,571,-9,0:00:04.500,0:00:04.410,,,,",
      ],
      faint_warning("fix.raw", "0:00:02.800"),
    )
  })
}

test "a time at an end of the file may move in its pause, and a missing one doesn't"
    with scenarios {
  (times, moved) = each(("0,1.2", "7,113"), (",", "0,120"), ("0,", "7,120"), (",1.2", "0,113"))
  (edge, used) = each((i16(20), moved), (900, "0,120"))
  with_pickups(() => {
    write_steps("takes/fix.raw", [(edge, 5), (10, 20), (1024, 70), (10, 20), (edge, 5)])
    write_marks("1.3,2.9,fix.raw,{times}\n", pickup_header)
    outcome = run_command(coarse_command)
    expect outcome.stdout.lines()[2].ends_with(",fix.raw,{used}") and outcome.stderr == ""
  })
}

test "however quiet a session's other pauses are, a cut stays in the marked one" (seed: u16)
    with scenarios {
  var rng = random.new(seed), session = List<i16>(), pauses = List<(Int, Int)>()
  for _ in 0..6 {
    pauses.push((session.size, session.size + 50 + 10 * rng.below(3)))
    session += tone(pauses[pauses.size - 1].1 - session.size, i16(rng.below(38)))
    session += tone(90 + 10 * rng.below(2), 3000)
  }

  first = rng.below(5)
  (opening, closing) = (pauses[first], pauses[first + 1 + rng.below(5 - first)])
  from = opening.0 + rng.below(opening.1 - opening.0 + 1)
  to = closing.0 + rng.below(closing.1 - closing.0 + 1)
  with_studio(() => {
    write_file("takes/a.raw", pcm.encode(session))
    write_marks("1.2,2.5,a.raw,{seconds(from)},{seconds(to)}\n", pickup_header)
    outcome = run_command(command)
    (start, end) = stretches_used(outcome)[0]
    expect opening.0 <= start <= opening.1 and closing.0 <= end <= closing.1
    expect outcome.stderr == ""
  })
}

test "a mark deep in a sentence of the session brings a warning" with scenarios {
  with_pickups(() => {
    write_marks("1.3,2.9,pickups.raw,1.45,2.2\n", pickup_header)
    expect_pickup_table(
      [
        "chapter,0,130,0,130,0,0:00:00.000,0:00:00.000,,,,",
        "retake,130,290,130,245,0,0:00:01.300,0:00:01.300,6.02,pickups.raw,145,220",
        "chapter,290,580,245,535,-45,0:00:02.900,0:00:02.450,,,,",
      ],
      split_warning("pickups.raw", "0:00:01.300"),
    )
  })
}

test "the take columns are there even if no row is" with scenarios {
  with_pickups(() => {
    write_marks("", "start,end,retake,{each("from", "to")}")
    expect_pickup_table(["chapter,0,580,0,580,0,0:00:00.000,0:00:00.000,,,,"])
  })
}

test "a from or a to that's outside the file is refused" with scenarios {
  (times, problem) = each(
    ("3.3,4.01", "`to` is past the end"),
    (",4.01", "`to` is past the end"),
    ("4.0,", "`from` is at or past the end"),
    ("5,6", "`from` is at or past the end"),
  )

  with_pickups(() => {
    write_marks("1.3,2.9,pickups.raw,{times}\n", pickup_header)
    expect_refusal(coarse_command, 1, "marks.csv: line 2: {problem} of takes/pickups.raw")
  })
}

test "a stretch with no speech is refused, before a later retake's fault" with scenarios {
  with_pickups(() => {
    write_marks("3.0,4.5,pickups.raw,4.0,\n1.3,2.9,pickups.raw,2.1,2.4\n", pickup_header)
    expect_refusal(coarse_command, 1, no_speech_refusal(3, "pickups.raw"))

    // Both of these cuts go to the same point.
    write_marks("1.3,2.9,pickups.raw,1.17,1.18\n", pickup_header)
    expect_refusal(coarse_command, 1, no_speech_refusal(2, "pickups.raw"))
  })
}

test "a bad from or to is reported before any retake is opened" with scenarios {
  with_pickups(() => {
    write_marks("1.3,2.9,missing.raw,,\n3.0,4.5,pickups.raw,2,1\n", pickup_header)
    expect_refusal(coarse_command, 1, "marks.csv: line 3: `to` has to be after `from`")
  })
}
