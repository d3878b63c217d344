// The edit table, which says where each part of the chapter was and where it is now.

import csv
import ./audio { Rate, Span }
import ./gain { Match, decibels }
import ./timecode
import ./warning { Warning }

// `stretch` is the part of the file `name` that was used.
pub type Source =
  | chapter
  | retake(name: Text, stretch: Span, matched: Match, warnings: List<Warning>)

// `before` is a span of the original, and `after` is what stands for it in the finished chapter.
pub data Part { source: Source, before: Span, after: Span }

// The parts so far, which cover the start of both chapters with no gap and no overlap.
pub type Timeline {
  pub readonly parts: List<Part> = [],
  pub readonly old_size: Size = 0,
  pub readonly new_size: Size = 0,
}
  claim @old_size == @parts.sum(part => part.before.size())
  claim @new_size == @parts.sum(part => part.after.size())
  claim if @parts.first() is some(first) { first.before.start == 0 and first.after.start == 0 }
  claim if @parts.last() is some(last) {
    last.before.end == @old_size and last.after.end == @new_size
  }
  claim every i in 1..@parts.size {
    @parts[i].before.start == @parts[i - 1].before.end
      and @parts[i].after.start == @parts[i - 1].after.end
  }
  claim every part in @parts {
    if part.source is :chapter { part.after.size() == part.before.size() }
  }

pub spec fn Timeline.retake_rows(self) -> [Part] {
  @parts.filter(part => part.source is not :chapter)
}

// Makes room for the parts of `retakes` edits at once, since a list that grows leaves its old
// memory with whichever core grew it.
pub fn Timeline.new(retakes: Size = 0) -> Timeline {
  claim result.parts.is_empty()

  var parts = List<Part>()
  parts.reserve(2 * retakes + 1)
  Timeline { parts }
}

// Keeps the original up to `end`, and returns the span that has to be copied for that.
pub fn Timeline.keep_until(edit self, end: Size) -> Span {
  require end >= @old_size
  claim result == Span { start: old @old_size, end }
  claim @old_size == end and @new_size == old @new_size + result.size()

  before = Span { start: @old_size, end }
  if before.size() > 0 {
    after = Span { start: @new_size, end: @new_size + before.size() }
    @parts.push(Part { source: :chapter, before, after })
    (@old_size, @new_size) = (before.end, after.end)
  }

  before
}

// Replaces the original up to `end` with `size` samples that were made from a retake.
pub fn Timeline.replace_until(
  edit self,
  end: Size,
  size: Size,
  name: Str,
  stretch: Span,
  matched: Match,
  warnings: [Warning],
) {
  require end >= @old_size
  claim @old_size == end and @new_size == old @new_size + size

  before = Span { start: @old_size, end }
  after = Span { start: @new_size, end: @new_size + size }
  @parts.push(Part { source: :retake(name, stretch, matched, warnings), before, after })
  (@old_size, @new_size) = (before.end, after.end)
}

const header = "part,old_start,old_end,new_start,new_end,moved,old_time,new_time,gain_db,retake"

// Passes the table to `write` in pieces of about `piece_bytes`, so that it's never all in memory.
pub fn Timeline.write_csv<E>(
  self,
  rate: Rate,
  has_take_columns: Bool,
  piece_bytes: Size = 1 << 13,
  write: fn(Str) fails E,
) {
  write(if has_take_columns { "{header},take_start,take_end\n" } else { "{header}\n" })
  var writer = csv.Writer.for_programs(',', line_ending: :lf)
  for part in @parts {
    (before, after) = (part.before, part.after)
    writer.write_cell(if part.source is :chapter { "chapter" } else { "retake" })
    for number in [before.start, before.end, after.start, after.end] {
      writer.write_cell("{number}")
    }

    writer.write_cell("{after.start - before.start}")
    for at in [before.start, after.start] { writer.write_cell(timecode.format(at, rate)) }
    match part.source {
      :chapter => for _ in 0..(if has_take_columns { 4 } else { 2 }) { writer.write_cell("") }
      :retake(name, stretch, matched, _) => {
        writer.write_cell(decibels(matched.gain))
        writer.write_cell(name)
        if has_take_columns {
          for at in [stretch.start, stretch.end] { writer.write_cell("{at}") }
        }
      }
    }

    writer.end_row()
    if writer.pending_bytes() >= piece_bytes { write(writer.take_text()) }
  }

  write(writer.take_text())
}

test "the table lists each part, and leaves out empty stretches of the chapter" {
  var timeline = Timeline()
  used = Span { start: 0, end: 200 }
  _ = timeline.keep_until(0)
  timeline.replace_until(100, 250, "a.raw", used, Match { gain: 8192, wanted: 9000 }, [:louder])
  expect timeline.keep_until(1000) == Span { start: 100, end: 1000 }
  timeline.replace_until(2000, 500, "b, again.raw", used, Match { gain: 4096, wanted: 4096 }, [])
  _ = timeline.keep_until(61_000)
  var text = ""
  timeline.write_csv(1000, false, each(1, 100, 1000), piece => text.add(piece))
  expect text.lines() == [
    header,
    "retake,0,100,0,250,0,0:00:00.000,0:00:00.000,6.02,a.raw",
    "chapter,100,1000,250,1150,150,0:00:00.100,0:00:00.250,,",
    `retake,1000,2000,1150,1650,150,0:00:01.000,0:00:01.150,0.00,"b, again.raw"`,
    "chapter,2000,61000,1650,60650,-350,0:00:02.000,0:00:01.650,,",
  ]
}
