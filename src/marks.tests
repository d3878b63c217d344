import random

// Reads the marks for a chapter of 100 seconds, at 10 samples a second.
fn parse_rows(rows: Str) -> List<Mark> { parse("start,end,retake\n{rows}", 10, 1000).all }

test "marks are sorted, and may touch each other and the chapter's ends" {
  expect parse_rows("50,1:40,b.raw\n\n0, 50.0, a.raw\n") == [
    Mark { span: Span { start: 0, end: 500 }, retake: "a.raw", line: 4 },
    Mark { span: Span { start: 500, end: 1000 }, retake: "b.raw", line: 2 },
  ]
}

test "a spreadsheet's export is read" {
  marks = parse("\u{feff}Retake,Note,Start,End\r\n\"a, b.raw\",misread,1,2\r\n", 10, 1000)
  expect marks.all == [Mark { span: Span { start: 10, end: 20 }, retake: "a, b.raw", line: 2 }]
}

test "each mistake is refused with its line" {
  expect parse("1,2,a\n", 10, 1000) fails BadMark.no_header
  expect parse_rows("1,soon,a\n") fails BadMark.bad_time(2, "soon")
  expect parse_rows("2,1,a\n") fails BadMark.backward(2)
  expect parse_rows("2,2,a\n") fails BadMark.backward(2)
  expect parse_rows("1,100.1,a\n") fails BadMark.past_end(2)
  expect parse_rows("1,2.1,a\n2,3,b\n") fails BadMark.overlap(2, 3)
  expect parse_rows("1,2,a\n1,2,b\n") fails BadMark.overlap(2, 3)
  expect parse_rows("4,5,a\n20,21,b\n1,9,c\n") fails BadMark.overlap(4, 2)
}

// Reads one mark that has these columns too.
fn parse_with(columns: Str, cells: Str) -> Marks {
  parse("start,end,retake,{columns}\n1,2,a,{cells}\n", 10, 1000)
}

fn take_times(columns: Str, cells: Str) -> (Size?, Size?) {
  mark = parse_with(columns, cells).all[0]
  (mark.from, mark.to)
}

test take_times {
  "from,to", "1.04,2:00.05" => (10, 1201)
  " To ,FROM", " 2 , 0"     => (0, 20)
  "from,to", " ,"           => (none, none)
  "from", "3"               => (30, none)
  "to", "0.1"               => (none, 1)
  "note", "3"               => (none, none)
}

test "either column is noticed, even if nothing is in it" {
  expect parse_with(each("from", "to"), "").has_take_columns
  expect parse("start,end,retake,to\n", 10, 1000).has_take_columns
  expect not parse_with("note", "3").has_take_columns
}

test "a from or a to has to be a time, and to has to be the later once they're rounded" {
  expect parse_with("from,to", each("-1,2", "1,-1")) fails BadMark.bad_time(2, "-1")
  expect parse_with(
    "from,to",
    each("2,1", "2,2", "1.96,2.04", ",0.04"),
  ) fails BadMark.backward_take(2)
  expect parse_with("to", "0") fails BadMark.backward_take(2)
}

test "a nudge is read with or without from and to, and isn't a take column" {
  expect parse_with(" Nudge_dB ", " -1.5 ").all[0].nudge == -1.5
  expect parse_with("from,nudge_db,to", "1,+2,3").all[0].nudge == 2
  expect parse_with(each("nudge_db", "note"), each("", " ")).all[0].nudge == 0
  expect not parse_with("nudge_db", "3").has_take_columns
}

type Start = Int where 0 <= it < 30
type Length = Int where 1 <= it <= 6

test "marks are refused exactly when a sample is in two of them" (spans: List<(Start, Length)>) {
  listed = spans.map(((start, size)) => {
    Mark { span: Span { start, end: start + size }, retake: "a", line: 1 }
  })

  var uses = [0; 40]
  for (start, size) in spans {
    for at in start..start + size { uses[at] += 1 }
  }

  if uses.any(count => count > 1) {
    expect Marks(listed, 40) fails BadMark.overlap(_, _)
  } else {
    expect Marks(listed, 40).all.size == listed.size
  }
}

test "a cell is refused if it has both a line break and enough commas for a row" {
  line_break = each("\n", "\r\n", "\r")
  expect parse_with("note", "\"a,b{line_break}c,d,e\"") fails BadMark.hidden_row(2)
  expect parse_with("note", "\"a,b{line_break}c,d\"").all.size == 1
  expect parse_with("note,more", "\"a,b{line_break}c,d,e\",\",,,,\"").all.size == 1
}

test "a hidden row is reported by the line where its own row starts" {
  expect parse_rows("1,2,\"a\nb\"\n\n3,\"\n4,\",\"\n5,6,\"\n") fails BadMark.hidden_row(5)
  expect parse("\nstart,end,retake,\"\n1,2,a,\"\n", 10, 1000) fails BadMark.hidden_row(2)
}

test "a row that's joined to the header is refused, and a name may have a line break" {
  text = "note,start,end,retake,\"\n\",1,2,a,x\n" + each("", "x,3,4,a,\"\n\",5,6,a,x\n")
  expect parse(text, 10, 1000) fails BadMark.row_in_header(1)
  expect parse_with("\"my\nnote\",a,b,c", "w,x,y,z").all.size == 1
}

const stray_notes: [Str] = ["", "x", "\"", "\"", "\"x", "x\"", "\"\"", "\"x, y\"", "\"x\ny\""]

test "whatever quotes are in the notes, every row is read or the marks are refused" (seed: u16) {
  var rng = random.new(seed), rows: List<List<Text>> = [["start", "end", "retake"]]
  for i in 0..=rng.below(4) { rows.push(["{i}", "{i}.5", "a"]) }

  // Notes can be in any column, and a stray quote can be in the header too.
  for _ in 0..=rng.below(2) {
    column = rng.below(rows[0].size + 1)
    for edit row in rows { row.insert(column, stray_notes[rng.below(stray_notes.size)]) }
  }

  line_break = ["\n", "\r\n", "\n\n"][rng.below(3)]
  marks = parse(rows.map(row => row.join(",")).join(line_break), 10, 1000) catch _ { return }
  expect marks.all.map(mark => Int(mark.span.start)) == List.filled_by(rows.size - 1, i => 10 * i)
}
