// What a run prints: its edit table, which is read by the names of its columns, and the messages
// that several files of scenes expect.

import csv
import server/scenarios { CommandResult }

pub data Row {
  part: Text,
  old_start: Int,
  old_end: Int,
  new_start: Int,
  new_end: Int,
  moved: Int,
  gain_db: Text,
  take_start: Int?,
  take_end: Int?,
}

Row is csv.Csv

pub fn all_rows(outcome: CommandResult) -> List<Row> {
  options = csv.RecordOptions { allow_missing: ["take_start", "take_end"] }
  csv.decode<Row>(outcome.stdout, ',', options) catch _ { panic("the run printed a table") }
}

fn retake_rows(outcome: CommandResult) -> List<Row> {
  all_rows(outcome).filter(row => row.part == "retake")
}

pub fn cuts_made(outcome: CommandResult) -> List<(Int, Int)> {
  retake_rows(outcome).map(row => (row.old_start, row.old_end))
}

pub fn stretches_used(outcome: CommandResult) -> List<(Int, Int)> {
  retake_rows(outcome).map(row => {
    (some(start), some(end)) = (row.take_start, row.take_end) else panic("the marks have times")
    (start, end)
  })
}

pub fn gains_given(outcome: CommandResult) -> List<Text> {
  retake_rows(outcome).map(row => row.gain_db)
}

pub fn no_speech_refusal(line: Int, name: Str) -> Text {
  "marks.csv: line {line}: the take in takes/{name} has no speech, "
    + "as none of it is 10 dB louder than the room"
}

pub fn louder_warning(name: Str, time: Str) -> Text {
  "splice: warning: {name} at {time} is matched to a sound much louder than the reading nearby\n"
}

pub fn faint_warning(name: Str, time: Str) -> Text {
  "splice: warning: {name} at {time} starts or ends with a faint sound, which may be hiss\n"
}

pub fn split_warning(name: Str, time: Str) -> Text {
  "splice: warning: {name} at {time} has a cut that isn't in a pause, and may split a word\n"
}
