// `nudge_db` corrects one retake's gain, and changes nothing else.

import random
import server/scenarios { run_command, write_file }
import ../main {
  coarse_command, command, expect_pickup_table, expect_refusal, expect_table, finished,
  nudged_header, reading, with_coarse_studio, with_studio, write_marks, write_sentences,
  write_steps, write_take,
}
import ../pcm
import ../sounds { any_speech }
import ./printed { cuts_made, gains_given, louder_warning }

fn any_nudge(edit rng: random.Rng) -> Text { (F64(rng.below(2401) - 1200) / 100.0).to_fixed(2) }

// Three marks, whose retakes are all the same file.
fn write_three_nudges(nudges: [Text]) {
  write_marks(List.filled_by(3, i => "{i},{i}.9,a.raw,{nudges[i]}").join("\n"), nudged_header)
}

test "a nudge is added to the gain that the match calls for" with scenarios {
  with_coarse_studio(() => {
    write_sentences([4096])
    write_take(2048)
    write_marks("0.9,2.1,a.raw,-1.5\n", nudged_header)
    expect_table([
      "chapter,0,90,0,90,0,0:00:00.000,0:00:00.000,,",
      "retake,90,210,90,210,0,0:00:00.900,0:00:00.900,4.52,a.raw",
      "chapter,210,300,210,300,0,0:00:02.100,0:00:02.100,,",
    ])
    expect finished()[100..200] == List.filled(100, i16(3446))
  })
}

test "a retake that keeps its own level is nudged from that" with scenarios {
  with_coarse_studio(() => {
    write_steps("chapter.raw", [(10, 300)])
    write_take(2048)
    write_marks("1,2,a.raw,3.25\n", nudged_header)
    expect_table([
      "chapter,0,100,0,100,0,0:00:00.000,0:00:00.000,,",
      "retake,100,200,100,300,0,0:00:01.000,0:00:01.000,3.25,a.raw",
      "chapter,200,300,300,400,100,0:00:02.000,0:00:03.000,,",
    ])
  })
}

test "rows that share a file each have their own nudge" with scenarios {
  with_coarse_studio(() => {
    write_sentences([2048, 2048, 2048])
    write_steps("takes/s.raw", [(10, 50), (1024, 100), (10, 100), (4096, 100), (10, 50)])
    rows = "+2,0.9,2.1,s.raw,0.4,1.6\n,2.9,4.1,s.raw,0.4,1.6\n-0.0,4.9,6.1,s.raw,2.4,3.6\n"
    write_marks(rows, "nudge_db,start,end,retake,from,to")
    expect_pickup_table([
      "chapter,0,90,0,90,0,0:00:00.000,0:00:00.000,,,,",
      "retake,90,210,90,210,0,0:00:00.900,0:00:00.900,8.02,s.raw,40,160",
      "chapter,210,290,210,290,0,0:00:02.100,0:00:02.100,,,,",
      "retake,290,410,290,410,0,0:00:02.900,0:00:02.900,6.02,s.raw,40,160",
      "chapter,410,490,410,490,0,0:00:04.100,0:00:04.100,,,,",
      "retake,490,610,490,610,0,0:00:04.900,0:00:04.900,-6.02,s.raw,240,360",
      "chapter,610,700,610,700,0,0:00:06.100,0:00:06.100,,,,",
    ])
  })
}

test "a nudge upward keeps the soft sounds that it brings out" with scenarios {
  with_coarse_studio(() => {
    write_sentences([1024, 1024])
    write_steps("takes/a.raw", [(2, 50), (1024, 100), (25, 20), (2, 50)])
    write_marks("0.9,2.1,a.raw,4\n2.9,4.1,a.raw,0\n", nudged_header)
    expect_table([
      "chapter,0,90,0,90,0,0:00:00.000,0:00:00.000,,",
      "retake,90,210,90,221,0,0:00:00.900,0:00:00.900,4.00,a.raw",
      "chapter,210,290,221,301,11,0:00:02.100,0:00:02.210,,",
      "retake,290,410,301,421,11,0:00:02.900,0:00:03.010,0.00,a.raw",
      "chapter,410,500,421,511,11,0:00:04.100,0:00:04.210,,",
    ])
  })
}

test "room sound is never nudged, and still fills a gated retake's pauses" with scenarios {
  with_coarse_studio(() => {
    write_steps("chapter.raw", [(10, 300)])
    write_steps("takes/a.raw", [(0, 50), (2048, 100), (0, 50)])
    write_marks("1,2,a.raw,{each("-12", "12")}\n", nudged_header)
    expect run_command(coarse_command).exit_code == 0

    // These leave out the fades, which are a sample each.
    for pause in [finished()[101..139], finished()[140..150], finished()[250..260]] {
      expect pause.all(sample => sample == 10)
    }
  })
}

test "a nudge moves no cut, and changes no gain but its own" (seed: u16) with scenarios {
  var rng = random.new(seed), nudges = List.filled_by(3, _ => any_nudge(edit rng))
  with_studio(() => {
    write_file("takes/a.raw", pcm.encode(any_speech(edit rng, 1 + rng.below(4))))
    write_three_nudges(nudges)
    before = run_command(command)
    changed = rng.below(3)
    nudges[changed] = any_nudge(edit rng)
    write_three_nudges(nudges)
    after = run_command(command)
    expect cuts_made(before).size == 3 and cuts_made(after) == cuts_made(before)
    for i, gain in gains_given(after) { expect i == changed or gain == gains_given(before)[i] }
  })
}

test "nudges that are empty or 0 change nothing" (seed: u16) with scenarios {
  var rng = random.new(seed)
  with_studio(() => {
    write_file("chapter.raw", pcm.encode(any_speech(edit rng, 8) + reading()))
    write_file("takes/a.raw", pcm.encode(any_speech(edit rng, 1 + rng.below(4))))
    write_marks("0,0.9,a.raw\n1,1.9,a.raw\n2,2.9,a.raw\n")
    (outcome, samples) = (run_command(command), finished())
    write_three_nudges(["", "0", "-0.00"])
    expect run_command(command) == outcome and finished() == samples
  })
}

test "a nudge that would clip is held back, with a warning" with scenarios {
  with_coarse_studio(() => {
    write_sentences([16_000])
    write_take(16_000)
    write_marks("0.9,2.1,a.raw,9\n", nudged_header)
    outcome = run_command(coarse_command)
    expect outcome.exit_code == 0 and outcome.stdout.contains(",6.23,a.raw")
    expect outcome.stderr
      == "splice: warning: a.raw at 0:00:00.900 needs a gain of 9.00 dB, but can only take 6.23 dB\n"
    expect finished().max() == 32_766
  })
}

test "a nudge is held back to just under full scale" with scenarios {
  with_coarse_studio(() => {
    write_sentences([16_384])
    write_steps("takes/fix.raw", [(10, 50), (16_384, 100), (10, 50)])
    write_marks("0.9,2.1,fix.raw,9\n", nudged_header)
    expect_table(
      [
        "chapter,0,90,0,90,0,0:00:00.000,0:00:00.000,,",
        "retake,90,210,90,210,0,0:00:00.900,0:00:00.900,6.02,fix.raw",
        "chapter,210,300,210,300,0,0:00:02.100,0:00:02.100,,",
      ],
      "splice: warning: fix.raw at 0:00:00.900 "
        + "needs a gain of 9.00 dB, but can only take 6.02 dB\n",
    )
    expect finished().max() == 32_764
  })
}

test "a nudge that corrects a cough silences the warning about it" with scenarios {
  with_coarse_studio(() => {
    write_sentences([1024, 4096, 1024])
    write_take(512)
    write_marks("2.9,4.1,a.raw,-12\n", nudged_header)
    expect_table([
      "chapter,0,290,0,290,0,0:00:00.000,0:00:00.000,,",
      "retake,290,410,290,410,0,0:00:02.900,0:00:02.900,6.06,a.raw",
      "chapter,410,700,410,700,0,0:00:04.100,0:00:04.100,,",
    ])
  })
}

test "a large nudge upward brings the louder warning" with scenarios {
  with_coarse_studio(() => {
    write_sentences([2048, 2048, 2048])
    write_take(2048)
    write_marks("2.9,4.1,a.raw,12\n", nudged_header)
    expect_table(
      [
        "chapter,0,290,0,290,0,0:00:00.000,0:00:00.000,,",
        "retake,290,410,290,410,0,0:00:02.900,0:00:02.900,12.00,a.raw",
        "chapter,410,700,410,700,0,0:00:04.100,0:00:04.100,,",
      ],
      louder_warning("a.raw", "0:00:02.900"),
    )
  })
}

test "a nudged level is louder from four times the power, even past full scale" with scenarios {
  (nudge_db, is_louder) = each(("6.02", false), ("6.03", true))
  level = each(i16(40), 2048, 32_000)
  with_coarse_studio(() => {
    write_sentences([level, level, level])
    write_take(level)
    write_marks("2.9,4.1,a.raw,{nudge_db}\n", nudged_header)
    expect run_command(coarse_command).stderr.contains("louder") == is_louder
  })
}

test "a bad nudge is refused with its line, before any retake is opened" with scenarios {
  (rows, line, cell) = each(
    ("0.9,2.1,fix.raw,-12.00\n2.9,4.1,fix.raw,-12.01\n", 3, "-12.01"),
    ("0.9,2.1,fix.raw,1.125\n", 2, "1.125"),
    ("0.9,2.1,missing.raw,\n2.9,4.1,fix.raw,louder\n", 3, "louder"),
  )

  with_coarse_studio(() => {
    write_marks(rows, nudged_header)
    problem = "{cell} isn't a nudge from -12 to +12 dB, such as -1.5 or 0.25"
    expect_refusal(coarse_command, 1, "marks.csv: line {line}: {problem}")
  })
}
