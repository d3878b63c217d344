// The command: it reads the options, saves the finished chapter and prints the edit table.

import cli
import cores
import csv
import io
import printf
import sockets
import system
import ./audio { Rate, Tuning }
import ./fades { Fader }
import ./job { Job }
import ./marks
import ./offset
import ./recording { BadRecording, Recording }
import ./room { Room }
import ./splice
import ./timecode
import ./timeline { Timeline }

// Drops rerecorded sentences into a chapter, and prints a table of how its timings moved.
// All audio is raw: mono, signed 16-bit and little-endian.
data Options {
  chapter: cli.File,      // the original reading
  marks: cli.File,        // CSV with start, end and retake, and optionally from, to and nudge_db
  retakes: cli.File,      // the folder that holds the retakes
  room: cli.File,         // a recording of the silent studio
  rate: Rate,             // samples in a second, in every recording
  out: cli.File,          // where to save the finished chapter
  reach: Length = 200ms,  // how far a cut may be from its mark
  fade: Length = 10ms,    // the length of each crossfade
}

type Length = Duration where it >= 0s, "can't be negative"

Options is cli.Cli {
  chapter as "CHAPTER",
  marks as "MARKS",
  retakes as "--retakes FOLDER",
  room as "--room FILE",
  rate as "--rate HZ",
  out as "-o --out FILE",
  reach as "--reach TIME",
  fade as "--fade TIME"
}

table BadOption   | message: LogLine {
  output_is_input | "--out is one of the inputs"
  too_long        | "--reach or --fade is too long to count in samples"
}

// How long a save may take to stop after a signal, since it may be waiting for a slow disk.
const cleanup_time = 30s

// Saving the output is the only way in which the program changes a file.
claim never uses files except [files.read, splice.save]

const refused: u8 = 1
const cannot_run: u8 = 2
const table_lost: u8 = 3

// This rounds down, so that a cut is never further away than the engineer allowed.
fn to_samples(length: Length, rate: Rate) -> Size {
  claim if succeeds { result == length.micros() * rate / 1_000_000 }

  count = length.micros().mul_div(rate, 1_000_000, :down) else fail BadOption.too_long
  Size.of(count) else fail BadOption.too_long
}

fn load_job(options: Options) -> Job {
  rate = options.rate
  tuning = Tuning {
    rate,
    reach: to_samples(options.reach, rate),
    fade: to_samples(options.fade, rate),
  }

  chapter = Recording.open(options.chapter.path())
  listed = marks.parse(io.read_text(options.marks.path()), rate, chapter.size)
  room = Room.of(Recording.open(options.room.path()), tuning)
  Job {
    chapter,
    marks: Frozen.of(listed),
    retake_folder: options.retakes.path(),
    room,
    tuning,
    fader: Fader(tuning.fade),
  }
}

// Whether `path` has been found to be another file than `out`.
spec fn is_apart(out: Path, path: Path) -> Bool {
  any io.is_same_file(first, second) returned false { first == out and second == path }
}

fn would_overwrite_input(options: Options, job: Job) -> Bool {
  claim if succeeds and not result {
    every input in [options.chapter, options.marks, options.room] {
      is_apart(options.out.path(), input.path())
    }
  }

  claim if succeeds and not result {
    every mark in job.marks.all {
      job.retake_folder.inside(mark.retake) is some(path) and is_apart(options.out.path(), path)
    }
  }

  out = options.out.path()
  io.is_same_file(out, options.chapter.path())
    or io.is_same_file(out, options.marks.path())
    or io.is_same_file(out, options.room.path())
    or job.marks.all.any(mark => io.is_same_file(out, job.retake_path(mark)))
}

fn print_warnings(timeline: Timeline, rate: Rate) {
  for part in timeline.parts {
    :retake(name, _, _, warnings) = part.source else continue

    // A name may have a line break in it.
    (shown, time) = (printf.replace_control_chars(name), timecode.format(part.after.start, rate))
    for warning in warnings {
      io.print_error("splice: warning: {shown} at {time} {warning.message()}")
    }
  }
}

// A signal cancels the save, which removes its draft as it does after any other failure. The
// program then ends by that signal, whether the save fails or not.
fn save_unless_stopped(job: Job, out: Path) -> Timeline {
  (timeline, received) = sockets.until_signal(
    [:int, :term, :hup],
    cleanup_time,
    () => splice.save(job, out, cores.count()),
  )
  if received is some(signal) { Signals.exit_with_signal(signal) }
  timeline
}

// Saves the finished chapter, and returns the table and whether to print its take columns.
fn run(options: Options) -> (Timeline, Bool) {
  claim before splice.save(job, out, _) {
    out == options.out.path() and any would_overwrite_input(asked, checked) returned false {
      asked == options and checked.marks == job.marks and checked.retake_folder == job.retake_folder
    }
  }

  // The reach that the cuts are held to is the one that the engineer gave.
  claim before splice.save(job, _, _) {
    job.tuning.reach == options.reach.micros() * options.rate / 1_000_000
  }

  claim before splice.save(job, _, _) {
    any offset.is_found_in(checked) returned false { checked.stamp == job.room.file.stamp }
  }

  job = load_job(options)
  if would_overwrite_input(options, job) { fail BadOption.output_is_input }

  // Bad marks are reported first, and their retakes' names have only just been checked.
  if offset.is_found_in(job.room.file) { fail job.room.file.refusal(:dc_offset) }
  timeline = save_unless_stopped(job, options.out.path())
  print_warnings(timeline, options.rate)
  (timeline, job.marks.has_take_columns)
}

fn refuse_marks(options: Options, problem: LogLine) -> u8 {
  io.report(refused, "splice: {options.marks}: {problem}")
}

fn main() -> u8 {
  options = cli.read<Options>("splice") catch e { return cli.report(e) }
  (edit_table, has_take_columns) = run(options) catch e {
    return match e {
      marks.BadMark(problem) => refuse_marks(options, problem.text())
      csv.ParseError(problem) => refuse_marks(options, system.unquoted_line(problem.text()))
      csv.RecordError(problem) => refuse_marks(options, system.unquoted_line("{problem}"))
      BadRecording(problem) => io.report(refused, "splice: {problem}")
      BadOption(problem) => io.report(cannot_run, "splice: {problem.message}")
      io.Error(problem) if problem.reason is :canceled => cannot_run  // A signal needs no message.
      io.Error(problem) => io.report(cannot_run, "splice: {problem}")
    }
  }

  edit_table.write_csv(
    options.rate,
    has_take_columns,
    write: piece => io.write_stdout(piece),
  ) catch e {
    return io.report(table_lost, "splice: the chapter was saved, but its table was lost: {e}")
  }

  0
}
