// The command: it reads the options, saves the finished chapter and prints the edit table.

import cli
import csv
import io
import ./audio { Rate }
import ./marks
import ./recording { BadRecording, Recording }
import ./splice { Job }

// Drops rerecorded sentences into a chapter, and prints a table of how its timings moved.
// All audio is raw: mono, signed 16-bit and little-endian.
data Options {
  chapter: cli.File,  // the original reading
  marks: cli.File,    // CSV with the columns start, end and retake
  retakes: cli.File,  // the folder that holds the retakes
  rate: Rate,         // samples in a second, in every recording
  out: cli.File,      // where to save the finished chapter
}

Options is cli.Cli {
  chapter as "CHAPTER",
  marks as "MARKS",
  retakes as "--retakes FOLDER",
  rate as "--rate HZ",
  out as "-o --out FILE"
}

type OutputIsInput {}

const refused: u8 = 1
const cannot_run: u8 = 2
const table_lost: u8 = 3

fn load_job(options: Options) -> Job {
  chapter = Recording.open(options.chapter.path())
  listed = marks.parse(io.read_text(options.marks.path()), options.rate, chapter.size)
  Job { chapter, marks: listed, retake_folder: options.retakes.path() }
}

fn would_overwrite_input(options: Options, job: Job) -> Bool {
  out = options.out.path()
  io.is_same_file(out, options.chapter.path())
    or io.is_same_file(out, options.marks.path())
    or job.marks.all.any(mark => io.is_same_file(out, job.retake_path(mark)))
}

// Saves the finished chapter, and returns the table.
fn run(options: Options) -> Text {
  job = load_job(options)
  if would_overwrite_input(options, job) { fail OutputIsInput {} }
  job.save(options.out.path()).to_csv(options.rate)
}

fn main() -> u8 {
  options = cli.read<Options>("splice") catch e { return cli.report(e) }
  edit_table = run(options) catch e {
    return match e {
      marks.BadMark(problem) => io.report(refused, "splice: {options.marks}: {problem}")
      csv.ParseError(problem) => io.report(refused, "splice: {options.marks}: {problem}")
      csv.RecordError(problem) => io.report(refused, "splice: {options.marks}: {problem}")
      BadRecording(problem) => io.report(refused, "splice: {problem}")
      OutputIsInput(_) => io.report(cannot_run, "splice: --out is one of the inputs")
      io.Error(problem) => io.report(cannot_run, "splice: {problem}")
    }
  }

  io.write_stdout(edit_table) catch e {
    return io.report(table_lost, "splice: the chapter was saved, but its table was lost: {e}")
  }

  0
}
