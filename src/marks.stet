// The engineer's list of retakes and their rough positions.

import csv
import ./audio { Rate, Span }
import ./nudge { Nudge }
import ./timecode

// The span of the chapter that the file `retake` replaces, and the line that asked for it.
// `from` and `to` are roughly where the retake is in that file, and none is exactly that end of it.
pub data Mark {
  span: Span,
  retake: Text,
  line: Size,
  from: Size? = none,
  to: Size? = none,
  nudge: Nudge = 0,
} where is_forward(from, to)

fn is_forward(from: Size?, to: Size?) -> Bool {
  if to is some(end) { (from else 0) < end } else { true }
}

// Marks that can all be carried out, in the order that they're heard.
pub type Marks {
  pub readonly all: List<Mark>,
  pub readonly chapter_size: Size,
  pub readonly has_take_columns: Bool,  // Whether there's a column for `from` or `to`.
}
  claim every mark in @all { mark.span.start < mark.span.end <= @chapter_size }
  claim every i in 1..@all.size { @all[i - 1].span.end <= @all[i].span.start }

pub type BadMark =
  | no_header
  | hidden_row(line: Size)
  | row_in_header(line: Size)
  | bad_time(line: Size, time: Text)
  | bad_nudge(line: Size, cell: Text)
  | bad_name(line: Size)
  | backward(line: Size)
  | backward_take(line: Size)
  | past_end(line: Size)
  | overlap(line: Size, other_line: Size)
  | from_past_end(line: Size, file: Text)
  | to_past_end(line: Size, file: Text)
  | no_speech(line: Size, file: Text)

BadMark is Shown {
  fn text(self) -> LogLine {
    match self {
      :no_header => "the first line has to name the columns start, end and retake"
      :hidden_row(line) => "line {line}: a cell has a line break and a row's worth of commas, so a stray quote may hide a row"
      :row_in_header(line) => "line {line}: a stray quote joins a row to the names of the columns"
      :bad_time(line, time) => "line {line}: {time} isn't a time such as 83.25 or 1:23.25"
      :bad_nudge(line, cell) =>
        "line {line}: {cell} isn't a nudge from -12 to +12 dB, such as -1.5 or 0.25"
      :bad_name(line) => "line {line}: the retake has to be a file inside the folder of retakes"
      :backward(line) => "line {line}: the end has to be after the start"
      :backward_take(line) => "line {line}: `to` has to be after `from`"
      :past_end(line) => "line {line}: the end is past the end of the chapter"
      :overlap(line, other_line) => "lines {line} and {other_line}: the retakes overlap"
      :from_past_end(line, file) => "line {line}: `from` is at or past the end of {file}"
      :to_past_end(line, file) => "line {line}: `to` is past the end of {file}"
      :no_speech(line, file) =>
        "line {line}: the take in {file} has no speech, as none of it is 10 dB louder than the room"
    }
  }
}

spec fn is_in_order(marks: [Mark]) -> Bool {
  every i in 1..marks.size { marks[i - 1].span.end <= marks[i].span.start }
}

// Takes marks in any order. One may start exactly where another ends.
pub fn Marks.new(listed: [Mark], chapter_size: Size, has_take_columns: Bool = false) -> Marks {
  claim if succeeds {
    is_permutation(result.all, listed) and result.chapter_size == chapter_size
  }

  // Marks that are already in order, and fit the chapter without overlapping, are never refused.
  claim if is_in_order(listed)
      and listed.all(mark => mark.span.start < mark.span.end <= chapter_size) {
    succeeds
  }

  all = listed.sorted_by(mark => mark.span.start)
  for i, mark in all {
    if mark.span.size() == 0 { fail BadMark.backward(mark.line) }
    if mark.span.end > chapter_size { fail BadMark.past_end(mark.line) }
    if i > 0 and all[i - 1].span.end > mark.span.start {
      fail BadMark.overlap(all[i - 1].line, mark.line)
    }
  }

  Marks { all, chapter_size, has_take_columns }
}

data Row {
  start: Text,
  end: Text,
  retake: Text,
  from: Text = "",
  to: Text = "",
  nudge_db: Text = "",
}

Row is csv.Csv

const line_breaks = ascii_set("\n\r")
const take_columns: [Str] = ["from", "to"]
const optional_columns: [Str] = ["from", "to", "nudge_db"]

fn parse_time(cell: Str, rate: Rate, line: Size) -> Size {
  timecode.parse(cell, rate) else fail BadMark.bad_time(line, cell)
}

fn parse_optional_time(cell: Str, rate: Rate, line: Size) -> Size? {
  if cell.is_empty() { none } else { parse_time(cell, rate, line) }
}

// Between two stray quotes, such as ditto marks, CSV takes whole lines for the text of one cell.
fn may_hide_row(cells: [Text]) -> Bool {
  cells.any(cell => cell.find_in(line_breaks) is not none and cell.count(",") >= cells.size - 1)
}

// A row that's joined to the header can add to its columns, and so have too few commas for them.
// It still shows as a later line that has two times.
fn has_joined_row(names: [Text], rate: Rate) -> Bool {
  header = names.join(",")
  header.split_in(line_breaks).list()[1..].any(line => {
    line.split(',').filter_map(cell => timecode.parse(cell.trim(), rate)).size >= 2
  })
}

// Reads CSV that has the columns start, end and retake, and may have from, to and nudge_db.
pub fn parse(text: Str, rate: Rate, chapter_size: Size) -> Marks {
  var reader = csv.named_reader(text, ','), listed = List<Mark>()
  if may_hide_row(reader.names) { fail BadMark.hidden_row(reader.line) }
  if has_joined_row(reader.names, rate) { fail BadMark.row_in_header(reader.line) }
  reader.rename_columns(name => name.trim().lower_ascii())
  if not ["start", "end", "retake"].all(name => reader.names.has(name)) { fail BadMark.no_header }

  while reader.next() {
    line = reader.line
    if may_hide_row(reader.row) { fail BadMark.hidden_row(line) }
    row = reader.decode<Row>(csv.RecordOptions {
      allow_missing: optional_columns,
      trim_cells: true,
    })

    (start, end) = (parse_time(row.start, rate, line), parse_time(row.end, rate, line))
    if end < start { fail BadMark.backward(line) }
    from = parse_optional_time(row.from, rate, line)
    to = parse_optional_time(row.to, rate, line)
    if not is_forward(from, to) { fail BadMark.backward_take(line) }
    nudge_db = nudge.parse(row.nudge_db) else fail BadMark.bad_nudge(line, row.nudge_db)
    span = Span { start, end }
    listed.push(Mark { span, retake: row.retake, line, from, to, nudge: nudge_db })
  }

  Marks(listed, chapter_size, take_columns.any(name => reader.names.has(name)))
}
