// Options, marks and recordings that are refused. Those of a pickup session, a nudge and a DC
// offset are with their own subjects.

import server/scenarios { read_file_bytes, run_command, write_file }
import ../main {
  coarse_command, command, expect_refusal, with_coarse_studio, with_studio, write_marks,
  write_steps,
}
import ../pcm
import ../sounds { tone }
import ./printed { no_speech_refusal }

test "a rate or a length that's out of range is refused" with scenarios {
  with_studio(() => {
    expect run_command(command.replace("1000", "0")).exit_code == 2
    expect run_command("{command} --reach=-1ms").exit_code == 2
    expect_refusal(
      "{command.replace("1000", "4000000000")} --fade 100000h",
      2,
      "--reach or --fade is too long to count in samples",
    )
  })
}

test "bad marks are refused, and nothing is saved" with scenarios {
  with_studio(() => {
    write_marks("1,2,a.raw\n1.999,3,a.raw\n")
    expect_refusal(command, 1, "marks.csv: lines 2 and 3: the retakes overlap")
    write_marks("1,2\n")
    expect_refusal(
      command,
      1,
      "marks.csv: a row has a different number of cells than the header, on line 2",
    )
    write_marks("soon,2,a.raw\n")
    expect_refusal(command, 1, "marks.csv: line 2: soon isn't a time such as 83.25 or 1:23.25")
    write_marks("2,1,a.raw\n")
    expect_refusal(command, 1, "marks.csv: line 2: the end has to be after the start")
    write_marks("1,4,a.raw\n")
    expect_refusal(command, 1, "marks.csv: line 2: the end is past the end of the chapter")
    write_marks("1,2,../chapter.raw\n")
    expect_refusal(
      command,
      1,
      "marks.csv: line 2: the retake has to be a file inside the folder of retakes",
    )
    write_marks("1,2,a.raw\n2,3,b.raw\n")
    expect_refusal(command, 2, `"takes/b.raw": no such file or folder`)
  })
}

test "marks that are out of order and overlap by a sample are refused" with scenarios {
  with_coarse_studio(() => {
    write_marks("2.69,4.2,fix.raw\n1.5,2.7,fix.raw\n")
    expect_refusal(coarse_command, 1, "marks.csv: lines 3 and 2: the retakes overlap")
  })
}

test "ditto marks that would hide a row are refused" with scenarios {
  with_coarse_studio(() => {
    sentence: List<(i16, Size)> = [(10, 50), (2048, 100)]
    write_steps("chapter.raw", sentence + sentence + sentence + [(10, 50)])
    write_steps("takes/a.raw", [(10, 20), (1024, 100), (10, 20)])
    write_marks("0.3,1.7,a.raw,\"\n1.8,3.2,a.raw,\"\n", "start,end,retake,note")
    problem = "a cell has a line break and a row's worth of commas, so a stray quote may hide a row"
    expect_refusal(coarse_command, 1, "marks.csv: line 2: {problem}")
  })
}

test "a row that a stray quote joins to the header is refused" with scenarios {
  with_coarse_studio(() => {
    write_marks("\",1.5,2.7,fix.raw,x\n", "note,start,end,retake,\"")
    problem = "a stray quote joins a row to the names of the columns"
    expect_refusal(coarse_command, 1, "marks.csv: line 1: {problem}")
  })
}

test "a silent retake or an empty room is refused" with scenarios {
  with_studio(() => {
    write_file("takes/a.raw", pcm.encode(tone(each(0, 500), 20)))
    expect_refusal(command, 1, no_speech_refusal(2, "a.raw"))
    write_file("room.raw", "")
    expect_refusal(command, 1, `"room.raw": it's empty`)
  })
}

test "a file that isn't raw 16-bit audio is refused" with scenarios {
  with_studio(() => {
    write_file("takes/a.raw", "odd")
    expect_refusal(command, 1, `"takes/a.raw": it ends in half a sample, so it isn't 16-bit audio`)
    write_file("chapter.raw", "RIFF....WAVEfmt ")
    expect_refusal(command, 1, `"chapter.raw": it's a WAV file, and not raw samples`)
  })
}

test "a retake that has a WAV header is refused" with scenarios {
  with_coarse_studio(() => {
    samples = read_file_bytes("takes/fix.raw") else panic("it's an input")
    write_file("takes/fix.raw", concat(["RIFF....WAVE", samples]))
    expect_refusal(coarse_command, 1, `"takes/fix.raw": it's a WAV file, and not raw samples`)
  })
}

test "a folder that's given as a recording is called one" with scenarios {
  with_studio(() => {
    outcome = run_command(command.replace("room.raw", "takes"))
    expect outcome.exit_code == 2 and outcome.stderr.contains("folder")
  })
}
