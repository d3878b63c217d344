// The warnings "gain", "louder", "faint" and "split", and then their order. Those that a nudge or a
// pickup session brings are with those subjects.

import random
import server/scenarios { run_command, write_file }
import ../main {
  coarse_command, command, expect_table, finished, reading, seconds, with_coarse_studio,
  with_pickups, with_studio, write_marks, write_steps,
}
import ../pcm
import ../sounds { tone }
import ./printed { faint_warning, louder_warning, split_warning }

test "a retake that would clip is left quieter, with a warning" with scenarios {
  with_studio(() => {
    write_file("takes/a.raw", pcm.encode(tone(2000, 2000) + [16_000] + tone(1999, 2000)))
    outcome = run_command(command)
    expect outcome.exit_code == 0
    expect outcome.stderr
      == "splice: warning: a.raw at 0:00:01.200 needs a gain of 11.97 dB, but can only take 6.23 dB\n"
    expect finished().max() == 32_766
  })
}

test "the warning about gain is one line too, with the retake's new time" with scenarios {
  with_coarse_studio(() => {
    write_steps("takes/a\nb.raw", [(1024, 40), (30_720, 1), (1024, 39)])
    write_marks("0,1.1,fix.raw\n1.5,2.7,\"a\nb.raw\"\n")
    expect run_command(coarse_command).stderr
      == "splice: warning: a\u{fffd}b.raw at 0:00:01.310 "
        + "needs a gain of 6.02 dB, but can only take 0.56 dB\n"
  })
}

test "a cough in the mistake keeps its gain, with a warning" with scenarios {
  with_coarse_studio(() => {
    write_steps("chapter.raw", [
      (2048, 100),
      (10, 60),
      (2048, 35),
      (8192, 30),
      (2048, 35),
      (10, 60),
      (2048, 100),
    ])
    expect_table(
      [
        "chapter,0,150,0,150,0,0:00:00.000,0:00:00.000,,",
        "retake,150,270,150,250,0,0:00:01.500,0:00:01.500,13.42,fix.raw",
        "chapter,270,420,250,400,-20,0:00:02.700,0:00:02.500,,",
      ],
      louder_warning("fix.raw", "0:00:01.500"),
    )
  })
}

test "a retake is called louder if it's matched to over twice each side that speaks" (seed: u16)
    with scenarios {
  var rng = random.new(seed)
  (amplitudes, pause) = ([i16(10), 999, 1000, 3000], tone(200, 10))
  (before, after) = (amplitudes[rng.below(4)], amplitudes[rng.below(4)])
  mistake = [i16(2000), 2001, 9000][rng.below(3)]

  // Each side speaks only at the far end of its 5 s, and there's a shout just beyond that.
  lead = tone(100, 30_000) + tone(10, before) + tone(4990, 10)
  tail = tone(4990, 10) + tone(10, after) + tone(100, 30_000)
  with_studio(() => {
    write_file("chapter.raw", pcm.encode(lead + pause + tone(600, mistake) + pause + tail))
    write_marks("5.1,6.1,a.raw\n")
    is_louder = max(before, after) > 10 and mistake > 2 * max(before, after)
    outcome = run_command(command)
    expect outcome.exit_code == 0
    expect outcome.stderr == if is_louder { louder_warning("a.raw", "0:00:05.100") } else { "" }
    expect finished()[5300..6200] == tone(900, mistake)
  })
}

test "no noise in a mistake makes its retake twice as loud without a warning" (seed: u16)
    with scenarios {
  var rng = random.new(seed)

  // With under half a second of sound, the retake is matched to the noise and the reading together.
  mistake = tone(rng.below(600), 2000) + tone(rng.below(400), i16(2000 + rng.below(18_000)))
  side = tone(1000, 2000) + tone(400, 10)
  with_studio(() => {
    write_file("chapter.raw", pcm.encode(side + mistake + side.reversed()))
    write_marks("1.2,{seconds(1600 + mistake.size)},a.raw\n")
    is_warned = run_command(command).stderr.contains("louder")
    peak = finished().max() else panic("the chapter has samples")
    expect if is_warned { peak >= 4000 } else { peak <= 4000 }  // A gain is rounded down.
  })
}

test "a hissy retake keeps its lead-in and tail, with one warning" with scenarios {
  with_coarse_studio(() => {
    write_steps("takes/fix.raw", [(40, 100), (1024, 80), (40, 100)])
    expect_table(
      [
        "chapter,0,150,0,150,0,0:00:00.000,0:00:00.000,,",
        "retake,150,270,150,432,0,0:00:01.500,0:00:01.500,6.02,fix.raw",
        "chapter,270,420,432,582,162,0:00:02.700,0:00:04.320,,",
      ],
      faint_warning("fix.raw", "0:00:01.500"),
    )
  })
}

test "no retake brings in half a second of hiss without a warning" (seed: u16) with scenarios {
  var rng = random.new(seed)
  (voice, hiss) = (i16(800 + rng.below(8000)), i16(rng.below(80)))
  (lead, tail) = (rng.below(2) * (500 + rng.below(900)), rng.below(2) * (510 + rng.below(900)))
  with_studio(() => {
    write_file("takes/a.raw", pcm.encode(tone(lead, hiss) + tone(800, voice) + tone(tail, hiss)))
    warnings = run_command(command).stderr

    // With its fade, that much hiss outgrows even the longer pause, of 300.
    has_hiss = finished().size >= reading().size - 300 + 500 + 10
    expect warnings == if has_hiss { faint_warning("a.raw", "0:00:01.200") } else { "" }
  })
}

test "an end is faint if 50 kept frames average over 20 dB below the level" with scenarios {
  (opening, is_faint) = each(
    (tone(50, 100), false),
    (tone(49, 100) + [99], true),
    (tone(49, 40), false),
    (tone(1, 700) + tone(49, 0), true),  // The pause after a breath counts.
    (tone(50, 20), true),                // It's only kept once it's turned up.
    (tone(50, 15), false),               // It isn't kept.
  )

  retake = tone(100, 0) + opening + tone(80, 1000) + tone(100, 0)
  with_coarse_studio(() => {
    write_file("takes/fix.raw", pcm.encode(each(retake, retake.reversed())))
    expect run_command(coarse_command).stderr
      == if is_faint { faint_warning("fix.raw", "0:00:01.500") } else { "" }
  })
}

test "a mark deep in a sentence of the chapter brings a warning" with scenarios {
  with_pickups(() => {
    write_steps("takes/fix.raw", [(10, 20), (1024, 80), (10, 20)])
    write_marks("1.9,2.9,fix.raw\n")
    expect_table(
      [
        "chapter,0,190,0,190,0,0:00:00.000,0:00:00.000,,",
        "retake,190,290,190,301,0,0:00:01.900,0:00:01.900,6.02,fix.raw",
        "chapter,290,580,301,591,11,0:00:02.900,0:00:03.010,,",
      ],
      split_warning("fix.raw", "0:00:01.900"),
    )
  })
}

test "no cut splits a word if it's at the edge of a pause, or of the chapter" with scenarios {
  (times, split_at) = each(
    ("0,5.8", ""),
    ("1.8,2.4", ""),
    ("0.2,5.6", ""),              // These move to the chapter's ends.
    ("1.81,2.4", "0:00:01.610"),  // This gets to within a sample of the pause.
    ("1.3,2.39", "0:00:01.300"),
    ("0.5,2.1", "0:00:00.500"),  // Two such cuts bring one warning.
  )

  with_pickups(() => {
    write_marks("{times},fix.raw\n")
    expect run_command(coarse_command).stderr
      == if split_at == "" { "" } else { split_warning("fix.raw", split_at) }
  })
}

test "a retake's warnings come in one order, with split last" with scenarios {
  with_coarse_studio(() => {
    write_steps("chapter.raw", [(2048, 500), (8192, 100), (10, 60)])
    write_steps("takes/fix.raw", [(40, 100), (1024, 40), (30_720, 1), (1024, 39)])
    write_marks("4.7,6.3,fix.raw\n")
    warnings = run_command(coarse_command).stderr.lines()
    expect warnings.size == 4
    for i, word in ["gain", "louder", "faint", "split"] { expect warnings[i].contains(word) }
  })
}

test "each warning is one line with the retake's new time, in chapter order" with scenarios {
  with_coarse_studio(() => {
    scene: List<(i16, Size)> = [(2048, 500), (10, 60), (8192, 100), (10, 60)]
    write_steps("chapter.raw", scene + scene)
    for name in ["fix.raw", "a\nb.raw"] { write_steps("takes/{name}", [(40, 100), (1024, 80)]) }
    write_marks("12.7,13.9,\"a\nb.raw\"\n5.5,6.7,fix.raw\n")
    expect run_command(coarse_command).stderr
      == louder_warning("fix.raw", "0:00:05.500")
        + faint_warning("fix.raw", "0:00:05.500")
        + louder_warning("a\u{fffd}b.raw", "0:00:13.410")
        + faint_warning("a\u{fffd}b.raw", "0:00:13.410")
  })
}
