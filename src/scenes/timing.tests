// A retake's speech is all kept, between the old pauses, and those are filled with room sound.

import server/scenarios { run_command, write_file }
import ../main {
  command, expect_table, finished, with_coarse_studio, with_studio, write_marks, write_steps,
  write_take,
}
import ../pcm
import ../sounds { tone }

test "a breath on each side of the mistake leaves its pauses as they were" with scenarios {
  with_coarse_studio(() => {
    pause: List<(i16, Size)> = [(10, 20), (100, 50), (10, 20)]
    write_steps("chapter.raw", [(2048, 200)] + pause + [(2048, 100)] + pause + [(2048, 200)])
    write_take(1024)
    write_marks("2.1,4.7,a.raw,\"misread, twice\nsee page 4\"\n", "start,end,retake,note")
    expect_table([
      "chapter,0,210,0,210,0,0:00:00.000,0:00:00.000,,",
      "retake,210,470,210,470,0,0:00:02.100,0:00:02.100,6.02,a.raw",
      "chapter,470,680,470,680,0,0:00:04.700,0:00:04.700,,",
    ])
    expect finished()[290..390] == List.filled(100, i16(2048))
  })
}

test "a retake's breaths lie within its pauses, which grow only to hold them" with scenarios {
  with_coarse_studio(() => {
    write_steps("chapter.raw", [(2048, 200), (10, 90), (2048, 100), (10, 90), (2048, 200)])
    lead: List<(i16, Size)> = [(10, 20), (100, 30), (10, 10)]
    write_steps("takes/a.raw", lead + [(1024, 100)] + lead.reversed())
    write_marks("2.1,4.0,a.raw\n")
    expect_table([
      "chapter,0,210,0,210,0,0:00:00.000,0:00:00.000,,",
      "retake,210,400,210,431,0,0:00:02.100,0:00:02.100,6.02,a.raw",
      "chapter,400,680,431,711,31,0:00:04.000,0:00:04.310,,",
    ])
    expect finished()[290..390] == List.filled(100, i16(2048))
    for breath in [finished()[250..280], finished()[400..430]] {
      expect breath == List.filled(30, i16(200))
    }
  })
}

test "a retake that was recorded 18 dB too low keeps its soft words" with scenarios {
  with_studio(() => {
    words = tone(300, 30) + tone(500, 1000) + tone(300, 30)
    write_file("takes/a.raw", pcm.encode(tone(500, 1) + words + tone(500, 1)))
    expect run_command(command).exit_code == 0
    expect finished()[1210..2310] == words.map(sample => sample * 8)
  })
}

test "a knock in the room recording costs a retake none of its words" with scenarios {
  with_studio(() => {
    words = tone(300, 1000) + tone(800, 8000) + tone(300, 1000)
    write_file("takes/a.raw", pcm.encode(tone(500, 12) + words + tone(500, 12)))
    write_file("room.raw", pcm.encode(tone(500, 12) + tone(20, 8000) + tone(3000, 12)))
    expect run_command(command).exit_code == 0
    expect finished()[1210..2610] == words
  })
}

test "a gated retake leaves no dead silence in the chapter" with scenarios {
  with_studio(() => {
    write_file("takes/a.raw", pcm.encode(tone(700, 0) + tone(900, 2000) + tone(700, 0)))
    expect run_command(command).exit_code == 0
    expect finished()[1300..2400] == tone(100, 12) + tone(900, 8000) + tone(100, 12)
  })
}
