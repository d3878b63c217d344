// A retake is brought to the level of what it replaces. ../target.tests tries many more levels.

import server/scenarios { run_command, write_file }
import ../main { command, expect_table, with_coarse_studio, with_studio, write_marks, write_steps }
import ../pcm
import ../sounds { tone }
import ./printed { gains_given }

test "a retake that goes into a pause matches the reading around it" with scenarios {
  with_studio(() => {
    write_file("chapter.raw", pcm.encode(tone(9000, 500) + tone(6000, 4000) + tone(400, 10)))
    write_marks("15.1,15.3,a.raw\n")
    expect run_command(command).stdout.contains(",6.02,a.raw")
    write_file("chapter.raw", pcm.encode(tone(16_000, 10)))
    expect run_command(command).stdout.contains(",0.00,a.raw")
  })
}

test "a retake that goes into a pause isn't matched to a breath or to hiss" with scenarios {
  with_studio(() => {
    pause = each(tone(400, 10) + tone(600, 300) + tone(400, 10), tone(1400, 100))
    write_file("chapter.raw", pcm.encode(tone(1000, 4000) + pause + tone(1000, 4000)))
    write_marks("1.2,2.2,a.raw\n")
    expect run_command(command).stdout.lines()[2]
      == "retake,1200,2200,1200,3100,0,0:00:01.200,0:00:01.200,6.02,a.raw"
  })
}

test "if under half a second of speech is removed, the reading around it is matched"
    with scenarios {
  with_coarse_studio(() => {
    write_steps("chapter.raw", [(4096, 200), (10, 50), (2048, 49), (10, 50), (4096, 200)])
    write_marks("2.3,3.19,fix.raw\n")
    expect_table([
      "chapter,0,230,0,230,0,0:00:00.000,0:00:00.000,,",
      "retake,230,319,230,350,0,0:00:02.300,0:00:02.300,11.67,fix.raw",
      "chapter,319,549,350,580,31,0:00:03.190,0:00:03.500,,",
    ])
  })
}

test "a whisper of 1.5 s is matched by a louder retake, and a shorter one isn't" with scenarios {
  with_coarse_studio(() => {
    pause: List<(i16, Size)> = [(10, 50)]
    voice = pause + [(2048, 300)] + pause
    write_steps("chapter.raw", voice[1..] + [(256, 150)] + voice + [(256, 149)] + voice[..2])
    write_steps("takes/a.raw", pause + [(2048, 150)] + pause)
    write_marks("3.25,5.25,a.raw\n8.75,10.74,a.raw\n")
    expect_table([
      "chapter,0,325,0,325,0,0:00:00.000,0:00:00.000,,",
      "retake,325,525,325,525,0,0:00:03.250,0:00:03.250,-18.06,a.raw",
      "chapter,525,875,525,875,0,0:00:05.250,0:00:05.250,,",
      "retake,875,1074,875,1224,0,0:00:08.750,0:00:08.750,0.00,a.raw",
      "chapter,1074,1399,1224,1549,150,0:00:10.740,0:00:12.240,,",
    ])
  })
}

test "a clap in the mistake or in the retake doesn't change the gain" with scenarios {
  with_studio(() => {
    sentence = tone(1400, 10) + tone(800, 2000) + tone(100, 10)
    (in_mistake, in_retake) = each((i16(30_000), i16(10)), (10, 30_000))
    write_file("chapter.raw", pcm.encode(sentence + tone(50, in_mistake) + tone(900, 10)))
    write_file("takes/a.raw", pcm.encode(sentence + tone(50, in_retake)))
    expect gains_given(run_command(command)) == ["0.00"]
  })
}

test "a clap of 100 ms in the middle of the mistake is still a click" with scenarios {
  with_coarse_studio(() => {
    side: List<(i16, Size)> = [(2048, 100), (10, 60), (2048, 45)]
    write_steps("chapter.raw", side + [(30_720, 10)] + side.reversed())
    expect_table([
      "chapter,0,150,0,150,0,0:00:00.000,0:00:00.000,,",
      "retake,150,270,150,250,0,0:00:01.500,0:00:01.500,6.02,fix.raw",
      "chapter,270,420,250,400,-20,0:00:02.700,0:00:02.500,,",
    ])
  })
}
