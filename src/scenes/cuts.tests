// Each mark moves to a quiet point in the nearest pause, and a recording's ends count as pauses.

import random
import server/scenarios { run_command, write_file }
import ../main {
  coarse_command, command, expect_pickup_table, expect_table, pickup_header, seconds,
  with_coarse_studio, with_studio, write_marks, write_steps,
}
import ../pcm
import ../sounds { tone }
import ./printed { cuts_made, stretches_used }

// A sentence whose first word comes after only 30 ms.
const abrupt_sentence: List<(i16, Size)> = [(10, 3), (2048, 10), (10, 6), (2048, 81), (10, 50)]

test "marks that are inside words move to the pauses, as far as they may" with scenarios {
  with_studio(() => {
    write_marks("1.45,2.1,a.raw\n")
    expect cuts_made(run_command(command)) == [(1380, 2220)]
    expect cuts_made(run_command("{command} --fade 50ms")) == [(1340, 2260)]
    expect cuts_made(run_command("{command} --reach 60.9ms")) == [(1390, 2100)]
    expect cuts_made(run_command("{command} --reach 0s")) == [(1450, 2100)]
  })
}

test "a longer reach finds a pause, and a longer fade keeps further from the words" with scenarios {
  with_coarse_studio(() => {
    write_marks("1.9,2.3,fix.raw\n")
    expect_table(
      [
        "chapter,0,156,0,156,0,0:00:00.000,0:00:00.000,,",
        "retake,156,264,156,244,0,0:00:01.560,0:00:01.560,6.02,fix.raw",
        "chapter,264,420,244,400,-20,0:00:02.640,0:00:02.440,,",
      ],
      options: "--reach 400ms --fade 30ms",
    )
  })
}

test "a short word is removed, though the pause on one side is quieter" with scenarios {
  with_studio(() => {
    write_file("chapter.raw", pcm.encode(tone(500, 5) + tone(100, 8000) + tone(500, 10)))
    write_marks("0.5,0.6,a.raw\n")
    expect cuts_made(run_command(command)) == [(480, 620)]
  })
}

test "a short word after the end mark isn't lost" with scenarios {
  with_coarse_studio(() => {
    write_steps("chapter.raw", [
      (2048, 100),
      (10, 60),
      (2048, 100),
      (10, 30),
      (2048, 7),
      (8, 15),
      (2048, 100),
    ])
    write_marks("1.5,2.88,fix.raw\n")
    expect_table([
      "chapter,0,150,0,150,0,0:00:00.000,0:00:00.000,,",
      "retake,150,288,150,268,0,0:00:01.500,0:00:01.500,6.02,fix.raw",
      "chapter,288,412,268,392,-20,0:00:02.880,0:00:02.680,,",
    ])
  })
}

test "a short word at the start mark isn't heard twice" with scenarios {
  with_coarse_studio(() => {
    write_steps("chapter.raw", [
      (2048, 100),
      (10, 60),
      (2048, 7),
      (8, 10),
      (2048, 83),
      (10, 60),
      (2048, 100),
    ])
    write_marks("1.62,2.7,fix.raw\n")
    expect_table([
      "chapter,0,158,0,158,0,0:00:00.000,0:00:00.000,,",
      "retake,158,270,158,250,0,0:00:01.580,0:00:01.580,6.02,fix.raw",
      "chapter,270,420,250,400,-20,0:00:02.700,0:00:02.500,,",
    ])
  })
}

test "a tie between pauses goes to the earlier, and four frames aren't a pause" with scenarios {
  with_coarse_studio(() => {
    write_steps("chapter.raw", [
      (2048, 100),
      (10, 60),
      (2048, 8),
      (8, 10),
      (2048, 72),
      (12, 4),
      (2048, 6),
      (14, 5),
      (2048, 4),
      (10, 60),
      (2048, 100),
    ])
    write_marks("1.64,2.52,fix.raw\n")
    expect_table([
      "chapter,0,158,0,158,0,0:00:00.000,0:00:00.000,,",
      "retake,158,262,158,242,0,0:00:01.580,0:00:01.580,6.02,fix.raw",
      "chapter,262,429,242,409,-20,0:00:02.620,0:00:02.420,,",
    ])
  })
}

test "marks that touch share a cut" with scenarios {
  with_studio(() => {
    write_marks("0,0.9,a.raw\n0.9,2.5,a.raw\n")
    expect cuts_made(run_command(command)) == [(0, 1020), (1020, 2500)]
  })
}

test "marks that touch before a short word share a cut there" with scenarios {
  with_coarse_studio(() => {
    write_steps("chapter.raw", [
      (2048, 100),
      (10, 60),
      (2048, 100),
      (10, 30),
      (2048, 7),
      (8, 15),
      (2048, 100),
      (10, 60),
    ])
    write_marks("1.5,2.88,fix.raw\n2.88,4.2,fix.raw\n")
    expect_table([
      "chapter,0,150,0,150,0,0:00:00.000,0:00:00.000,,",
      "retake,150,288,150,268,0,0:00:01.500,0:00:01.500,6.02,fix.raw",
      "retake,288,420,268,358,-20,0:00:02.880,0:00:02.680,6.02,fix.raw",
      "chapter,420,472,358,410,-62,0:00:04.200,0:00:03.580,,",
    ])
  })
}

test "marks at the chapter's ends leave no word of the mistakes" with scenarios {
  with_coarse_studio(() => {
    write_steps("chapter.raw", abrupt_sentence + [(2048, 100)] + abrupt_sentence.reversed())
    write_steps("takes/a.raw", [(10, 50), (1024, 97), (10, 50)])
    write_marks("0,1.25,a.raw\n2.75,3.98,a.raw\n")
    expect_table([
      "retake,0,125,0,125,0,0:00:00.000,0:00:00.000,6.02,a.raw",
      "chapter,125,275,125,275,0,0:00:01.250,0:00:01.250,,",
      "retake,275,400,275,400,0,0:00:02.750,0:00:02.750,6.02,a.raw",
    ])
  })
}

test "a mark that's as near to the chapter's start as to a pause goes to the start" with scenarios {
  (start, cut) = each(("0.07", 0), ("0.08", 16))
  with_coarse_studio(() => {
    write_steps("chapter.raw", [(2048, 14), (10, 6), (2048, 80), (10, 50)])
    write_marks("{start},1.25,fix.raw\n")
    expect cuts_made(run_command(coarse_command)) == [(cut, 125)]
  })
}

test "a from at the file's start drops no word of the retake" with scenarios {
  with_coarse_studio(() => {
    write_steps("chapter.raw", [(10, 100), (2048, 97), (10, 100)])
    write_steps("takes/a.raw", abrupt_sentence)
    write_marks("0.9,2.1,a.raw,0,1.2\n", pickup_header)
    expect_pickup_table([
      "chapter,0,90,0,90,0,0:00:00.000,0:00:00.000,,,,",
      "retake,90,210,90,210,0,0:00:00.900,0:00:00.900,0.00,a.raw,0,120",
      "chapter,210,297,210,297,0,0:00:02.100,0:00:02.100,,,,",
    ])
  })
}

test "marks at a recording's ends take in all its words, however soon they come" (seed: u16)
    with scenarios {
  var rng = random.new(seed), words = tone(1 + rng.below(150), 3000)
  while words.size < 500 {
    words += tone(rng.below(120), 12) + tone(1 + rng.below(150), 3000)
  }

  (lead, tail) = (rng.below(3) * rng.below(50), rng.below(3) * rng.below(50))
  sound = tone(lead, 12) + words + tone(tail, 12)

  // Each mark is at least as near to its end of the recording as it is to the words.
  (start, end) = (rng.below(lead / 2 + 1), sound.size - rng.below(tail / 2 + 1))
  times = "{seconds(start)},{seconds(end)}"
  with_studio(() => {
    for name in ["chapter.raw", "takes/a.raw"] { write_file(name, pcm.encode(sound)) }
    write_marks("{times},a.raw,{times}\n", pickup_header)
    outcome = run_command(command)
    for (first, past) in [cuts_made(outcome)[0], stretches_used(outcome)[0]] {
      expect first <= lead and past >= lead + words.size
    }

    expect outcome.stderr == ""
  })
}
