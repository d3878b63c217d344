// No input is overwritten, and the output is saved whole or not at all.

import io
import sim
import server/scenarios {
  CommandResult, check_all_or_nothing, check_concurrent, read_file_bytes, run_command,
  start_command, write_file,
}
import ../main {
  coarse_command, command, expect_refusal, finished, inputs, with_coarse_studio, with_studio,
}
import ../pcm
import ../sounds { tone }

// No run of `command` has this many file operations.
const last_operation = 60

// Halves the samples in `path`, in place, just before the given file operation of a run. Also
// returns whether the run got that far.
fn run_while_rewriting(path: Str, operation: Int) -> (CommandResult, Bool) {
  samples = pcm.decode(read_file_bytes(path) else panic("it's an input"))
  halved = pcm.encode(samples.map(sample => sample / 2))
  (outcome, change) = sim.pause_at_file_operation(
    operation,
    1m,
    () => run_command(command),
    _ => {
      scenarios.wait(1s)
      write_file(path, halved)
    },
  )

  (outcome, change is not none)
}

fn file_names() -> List<Text> {
  scenarios.main_host()
    .run_function(() => io.list_names(".") catch _ { panic("the folder is there") })
}

test "no input is overwritten" with scenarios {
  with_studio(() => {
    path = each("chapter.raw", "marks.csv", "room.raw", "takes/a.raw")
    before = read_file_bytes(path)
    expect_refusal("{inputs} -o ./{path}", 2, "--out is one of the inputs")
    expect read_file_bytes(path) == before
  })
}

test "the output can't be a retake that a mark names" with scenarios {
  with_coarse_studio(() => {
    arguments = coarse_command.replace("out.raw", "takes/fix.raw")
    expect_refusal(arguments, 2, "--out is one of the inputs")
  })
}

test "the output may replace a retake that no mark names" with scenarios {
  with_studio(() => {
    write_file("takes/unused.raw", pcm.encode(tone(900, 2000)))
    expect run_command("{inputs} -o takes/unused.raw") == run_command(command)
    expect read_file_bytes("takes/unused.raw") == pcm.encode(finished())
  })
}

test "whatever fails, the output is the old one or the new one" with scenarios {
  with_studio(() => {
    write_file("out.raw", "an earlier version")
    check_all_or_nothing(command)
  })
}

test "whenever an input is rewritten, a run saves no mix of old and new" with scenarios {
  with_studio(() => {
    (path, operation) = (each("chapter.raw", "room.raw", "takes/a.raw"), each(1..=last_operation))
    expect run_command(command).exit_code == 0
    from_old = finished()
    scenarios.remove_file("out.raw")

    (outcome, was_rewritten) = run_while_rewriting(path, operation)
    if operation == last_operation { expect not was_rewritten }  // So none was left out.
    if outcome.exit_code != 0 {
      expect outcome.exit_code == 2 and outcome.stderr.contains("changed")
      expect read_file_bytes("out.raw") is none
      return
    }

    saved = finished()
    expect run_command(command).exit_code == 0
    expect saved == from_old or saved == finished()
  })
}

test "whenever Ctrl-C comes, the output is the old one or the new one" with scenarios {
  with_studio(() => {
    expect run_command(command).exit_code == 0
    whole = read_file_bytes("out.raw")
    write_file("out.raw", "an earlier version")
    names = file_names()

    operation = each(1..=last_operation)
    process = start_command(command)
    (exit_code, sent) = sim.pause_at_file_operation(
      operation,
      1m,
      () => process.wait_for_exit(1m),
      _ => process.signal(:int),
    )

    if operation == last_operation { expect sent is none }  // So none was left out.
    expect exit_code == if sent is none { 0 } else { 130 }
    expect read_file_bytes("out.raw") == whole
      or scenarios.read_file("out.raw") == "an earlier version"
    expect file_names() == names
  })
}

test "two runs with one output act as if one ran after the other" with scenarios {
  with_studio(() => {
    write_file("other.csv", "start,end,retake\n0,1.2,a.raw\n")
    check_concurrent(command, command.replace("marks.csv", "other.csv"))
  })
}
