// The studios in which the scenes run the real main, on a simulated machine. The scenes themselves
// are in scenes/, with a file for each subject.
//
// There are two rates. `with_studio` and `command` run at 1,000 Hz, where a sample is a millisecond
// and a frame is ten samples. `with_coarse_studio`, `with_pickups` and `coarse_command` run at
// 100 Hz, where a sample is a whole frame of 10 ms.

import server/scenarios { CommandResult, read_file_bytes, run_command, write_file }
import ./pcm
import ./sounds { tone }

pub const inputs = "chapter.raw marks.csv --retakes takes --room room.raw --rate 1000"
pub const command = "{inputs} -o out.raw"
pub const coarse_command = command.replace("1000", "100")

pub const pickup_header = "start,end,retake,from,to"
pub const nudged_header = "start,end,retake,nudge_db"

pub fn write_marks(rows: Str, header: Str = "start,end,retake") {
  write_file("marks.csv", "{header}\n{rows}")
}

// Saves a recording in which each value is held for a number of samples.
pub fn write_steps(path: Str, steps: [(i16, Size)]) {
  write_file(path, pcm.encode(steps.flat_map(((value, size)) => List.filled(size, value))))
}

// Saves a chapter at 100 Hz. It has a sentence of a second at each of `levels`, with a second of
// pause before and after each.
pub fn write_sentences(levels: [i16]) {
  var steps: List<(i16, Size)> = [(10, 100)]
  for level in levels { steps.extend([(level, 100), (10, 100)]) }
  write_steps("chapter.raw", steps)
}

// Saves a.raw at 100 Hz, with a second of speech between two pauses of half a second.
pub fn write_take(level: i16) {
  write_steps("takes/a.raw", [(10, 50), (level, 100), (10, 50)])
}

pub fn seconds(ms: Int) -> Text { "{ms / 1000}.{(ms % 1000).zero_pad(3)}" }

// Three sentences, of which the second is from 1.4 s to 2.2 s.
pub fn reading() -> List<i16> {
  tone(1000, 6000) + tone(400, 10) + tone(800, 8000) + tone(600, 10) + tone(1000, 7000)
}

pub fn with_studio(scene: fn()) {
  scenarios.run(main, autostart: false, () => {
    write_file("chapter.raw", pcm.encode(reading()))
    write_file("takes/a.raw", pcm.encode(tone(700, 3) + tone(900, 2000) + tone(50, 3)))
    write_file("room.raw", pcm.encode(tone(300, 12)))
    write_marks("1.2,2.5,a.raw\n")
    scene()
  })
}

// Three sentences of a second each, which start 1.6 s apart. The second is marked.
pub fn with_coarse_studio(scene: fn()) {
  scenarios.run(main, autostart: false, () => {
    write_steps("chapter.raw", [(2048, 100), (10, 60), (2048, 100), (10, 60), (2048, 100)])
    write_steps("takes/fix.raw", [(10, 30), (1024, 80), (10, 30)])
    write_steps("room.raw", [(10, 100)])
    write_marks("1.5,2.7,fix.raw\n")
    scene()
  })
}

// Four sentences of a second each, which start 1.6 s apart, and a session that has a slate, two
// takes and a shout.
pub fn with_pickups(scene: fn()) {
  with_coarse_studio(() => {
    sentence: List<(i16, Size)> = [(2048, 100), (10, 60)]
    write_steps("chapter.raw", sentence + sentence + sentence + [(2048, 100)])
    write_steps("takes/pickups.raw", [
      (10, 30),
      (4096, 40),
      (10, 50),
      (1024, 80),
      (10, 50),
      (512, 60),
      (10, 40),
      (30_720, 20),
      (10, 30),
    ])
    scene()
  })
}

pub fn finished() -> List<i16> {
  pcm.decode(read_file_bytes("out.raw") else panic("nothing was saved"))
}

// Expects just this message, with nothing saved and none of a studio's inputs changed.
pub fn expect_refusal(arguments: Str, exit_code: Int, message: Str) {
  paths = ["chapter.raw", "marks.csv", "room.raw", "takes/a.raw", "takes/fix.raw"]
  before = paths.map(path => read_file_bytes(path))
  expect run_command(arguments) == CommandResult { exit_code, stderr: "splice: {message}\n" }
  expect read_file_bytes("out.raw") is none
  expect paths.map(path => read_file_bytes(path)) == before
}

// Runs `coarse_command` with any more `options`, and expects just this output.
pub fn expect_table(rows: [Str], stderr: Str = "", more_columns: Str = "", options: Str = "") {
  header = "part,old_start,old_end,new_start,new_end,moved,old_time,new_time,gain_db,retake"
  stdout = "{header}{more_columns}\n{rows.join("\n")}\n"
  expect run_command("{coarse_command} {options}") == CommandResult { exit_code: 0, stdout, stderr }
}

pub fn expect_pickup_table(rows: [Str], stderr: Str = "") {
  expect_table(rows, stderr, ",take_start,take_end")
}
