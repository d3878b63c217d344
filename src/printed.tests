// Reads the edit table that a run printed, by the names of its columns.

import csv
import server/scenarios { CommandResult }

pub data Row {
  part: Text,
  old_start: Int,
  old_end: Int,
  new_start: Int,
  new_end: Int,
  moved: Int,
  gain_db: Text,
  take_start: Int?,
  take_end: Int?,
}

Row is csv.Csv

pub fn all_rows(outcome: CommandResult) -> List<Row> {
  options = csv.RecordOptions { allow_missing: ["take_start", "take_end"] }
  csv.decode<Row>(outcome.stdout, ',', options) catch _ { panic("the run printed a table") }
}

fn retake_rows(outcome: CommandResult) -> List<Row> {
  all_rows(outcome).filter(row => row.part == "retake")
}

pub fn cuts_made(outcome: CommandResult) -> List<(Int, Int)> {
  retake_rows(outcome).map(row => (row.old_start, row.old_end))
}

pub fn stretches_used(outcome: CommandResult) -> List<(Int, Int)> {
  retake_rows(outcome).map(row => {
    (some(start), some(end)) = (row.take_start, row.take_end) else panic("the marks have times")
    (start, end)
  })
}

pub fn gains_given(outcome: CommandResult) -> List<Text> {
  retake_rows(outcome).map(row => row.gain_db)
}
