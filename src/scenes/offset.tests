// A room recording with a DC offset is refused.

import random
import server/scenarios { run_command, write_file }
import ../main {
  coarse_command, command, expect_refusal, expect_table, finished, reading, with_coarse_studio,
  with_studio, write_marks, write_steps,
}
import ../pcm
import ../sounds { tone }

const offset_refusal = `"room.raw": it has a DC offset, which would make soft words pass for pauses`

test "a room with a DC offset is refused" with scenarios {
  with_coarse_studio(() => {
    write_file("room.raw", pcm.encode(tone(100, -10).map(sample => sample + 300)))
    expect_refusal(coarse_command, 1, offset_refusal)
  })
}

test "a room that's 32 from zero is accepted" with scenarios {
  with_coarse_studio(() => {
    write_steps("room.raw", [(each(32, -32), 100)])
    expect_table([
      "chapter,0,150,0,150,0,0:00:00.000,0:00:00.000,,",
      "retake,150,270,150,250,0,0:00:01.500,0:00:01.500,6.02,fix.raw",
      "chapter,270,420,250,400,-20,0:00:02.700,0:00:02.500,,",
    ])
  })
}

test "an offset is judged exactly, on all of the room's samples" with scenarios {
  (room, is_refused) = each(
    (List.filled(100, i16(32)) + [33], true),
    (tone(100, 100).map(sample => sample + 100), false),
    (tone(100, 100).map(sample => sample + 100) + [100], true),
    (tone(40_000, 0) + List.filled(40_000, i16(100)), false),
    (tone(40_000, 0) + List.filled(40_001, i16(100)), true),
    (List.filled(100_000, i16(32_767)), true),
  )

  sign: i16 = each(1, -1)
  with_studio(() => {
    write_file("room.raw", pcm.encode(room.map(sample => sample * sign)))
    if is_refused { return expect_refusal(command, 1, offset_refusal) }
    expect run_command(command).exit_code == 0
  })
}

test "whatever offset a session has, it's refused or its soft words are kept" (seed: u16)
    with scenarios {
  var rng = random.new(seed)
  offset = i16((rng.below(81) - 40) * [1, 10, 500][rng.below(3)])
  words = tone(300, 150) + tone(800, 8000)
  retake = tone(500, 12) + words + tone(500, 12)
  with_studio(() => {
    for (name, samples) in [("chapter", reading()), ("takes/a", retake), ("room", tone(300, 12))] {
      write_file("{name}.raw", pcm.encode(samples.map(sample => sample + offset)))
    }

    if Int(offset).abs() > 32 { return expect_refusal(command, 1, offset_refusal) }
    expect run_command(command).exit_code == 0

    // The pause of 200 grows to hold the soft words and a fade.
    expect finished().size == reading().size - 200 + 300 + 10
  })
}

test "bad marks are reported before an offset is" with scenarios {
  with_studio(() => {
    write_marks(each("1,2,a.raw\n1.9,3,a.raw\n", "1,2\n", "1,4,a.raw\n", "1,2,../chapter.raw\n"))
    refusal = run_command(command)
    write_steps("room.raw", [(300, 100)])
    expect refusal.stderr.contains("marks.csv") and run_command(command) == refusal
  })
}
