// Reads the marks for a chapter of 100 seconds, at 10 samples a second.
fn parse_rows(rows: Str) -> List<Mark> { parse("start,end,retake\n{rows}", 10, 1000).all }

test "marks are sorted, and may touch each other and the chapter's ends" {
  expect parse_rows("50,1:40,b.raw\n\n0, 50.0, a.raw\n") == [
    Mark { span: Span { start: 0, end: 500 }, retake: "a.raw", line: 4 },
    Mark { span: Span { start: 500, end: 1000 }, retake: "b.raw", line: 2 },
  ]
}

test "a spreadsheet's export is read" {
  marks = parse("\u{feff}Retake,Note,Start,End\r\n\"a, b.raw\",misread,1,2\r\n", 10, 1000)
  expect marks.all == [Mark { span: Span { start: 10, end: 20 }, retake: "a, b.raw", line: 2 }]
}

test "each mistake is refused with its line" {
  expect parse("1,2,a\n", 10, 1000) fails BadMark.no_header
  expect parse_rows("1,soon,a\n") fails BadMark.bad_time(2, "soon")
  expect parse_rows("2,1,a\n") fails BadMark.backward(2)
  expect parse_rows("2,2,a\n") fails BadMark.backward(2)
  expect parse_rows("1,100.1,a\n") fails BadMark.past_end(2)
  expect parse_rows("1,2.1,a\n2,3,b\n") fails BadMark.overlap(2, 3)
  expect parse_rows("1,2,a\n1,2,b\n") fails BadMark.overlap(2, 3)
  expect parse_rows("4,5,a\n20,21,b\n1,9,c\n") fails BadMark.overlap(4, 2)
}

type Start = Int where 0 <= it < 30
type Length = Int where 1 <= it <= 6

test "marks are refused exactly when a sample is in two of them" (spans: List<(Start, Length)>) {
  listed = spans.map(((start, size)) => {
    Mark { span: Span { start, end: start + size }, retake: "a", line: 1 }
  })

  var uses = [0; 40]
  for (start, size) in spans {
    for at in start..start + size { uses[at] += 1 }
  }

  if uses.any(count => count > 1) {
    expect Marks(listed, 40) fails BadMark.overlap(_, _)
  } else {
    expect Marks(listed, 40).all.size == listed.size
  }
}
