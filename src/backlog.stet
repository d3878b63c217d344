// Keeps the edit table, and divides what it lists into blocks to be written.

import ./audio { Span }
import ./plan { Plan }
import ./timeline { Part, Timeline }

// A row of the table, with what a writer needs to make its samples.
pub data Segment { span: Span, content: Content }
pub type Content = chapter(start: Size) | retake(Frozen<Plan>)

// Whether a segment is just what a row of the table says.
pub spec fn is_row(segment: Segment, row: Part) -> Bool {
  segment.span == row.after and match segment.content {
    :chapter(start) => row.source is :chapter and row.before.start == start
    :retake(plan) => is_row_for(plan, row)
  }
}

pub spec fn is_row_for(plan: Plan, row: Part) -> Bool {
  row.source is :retake(name, stretch, matched, warnings)
    and name == plan.cut.request.mark.retake
    and stretch == plan.stretch
    and matched == plan.matched
    and warnings == plan.warnings
    and row.before == plan.cut.span
    and row.after.size() == plan.patch.size
}

// Some of the finished chapter, which is written at once.
pub type Block { pub readonly span: Span, pub readonly segments: List<Segment> }
  // Each of its samples is in exactly one of the segments.
  claim @segments.size > 0
  claim @segments[0].span.start <= @span.start
  claim @span.end <= @segments[@segments.size - 1].span.end
  claim every i in 1..@segments.size { @segments[i - 1].span.end == @segments[i].span.start }

// Whether a block's samples are the chapter's own, wherever `segment` says to copy them.
pub spec fn Block.is_copied(self, segment: Segment, heard: [i16], chapter: [i16]) -> Bool {
  if segment.content is :chapter(start) {
    every at in max(segment.span.start, @span.start)..min(segment.span.end, @span.end) {
      at - @span.start < heard.size
        and start + at - segment.span.start < chapter.size
        and heard[at - @span.start] == chapter[start + at - segment.span.start]
    }
  } else {
    true
  }
}

// `handed_out` is how much of the finished chapter has been given to writers.
pub type Backlog {
  pub readonly timeline: Timeline,
  pub readonly handed_out: Size = 0,
  unwritten: Deque<Segment> = Deque(),
}
  // The segments are the table's last rows, and begin with the one that's next to be written.
  claim @unwritten.size <= @timeline.parts.size
  claim every i in 0..@unwritten.size {
    is_row(@unwritten[i], @timeline.parts[@timeline.parts.size - @unwritten.size + i])
  }
  claim @handed_out <= @timeline.new_size
  claim match @unwritten.first() {
    some(next) => next.span.start <= @handed_out
    none => @handed_out == @timeline.new_size
  }
  // A row never changes, so what has been written agrees with the final table too.
  claim every method { (old @timeline.parts).is_prefix_of(@timeline.parts) }
  claim every method except [next_block] { @handed_out == old @handed_out }

pub fn Backlog.new(retakes: Size) -> Backlog {
  claim result.timeline.parts.is_empty() and result.handed_out == 0

  Backlog { timeline: Timeline(retakes) }
}

// How much of the table is waiting to be handed out.
pub fn Backlog.size(self) -> Size { @timeline.new_size - @handed_out }

// Adds the chapter up to `end`, as it is.
pub fn Backlog.keep_until(edit self, end: Size) {
  proved require end >= @timeline.old_size
  claim @timeline.old_size == end and @timeline.retake_rows() == (old @timeline).retake_rows()

  start = @timeline.new_size
  kept = @timeline.keep_until(end)
  if kept.size() == 0 { return }
  span = Span { start, end: @timeline.new_size }
  @unwritten.push_back(Segment { span, content: :chapter(kept.start) })
}

// Adds a plan's patch, in place of its cut.
pub fn Backlog.replace(edit self, take plan: Plan) {
  proved require plan.cut.span.start == @timeline.old_size
  claim @timeline.old_size == plan.cut.span.end
  claim @timeline.parts.last() is some(row)
    and is_row_for(plan, row)
    and @timeline.retake_rows() == (old @timeline).retake_rows() + [row]

  start = @timeline.new_size
  name = plan.cut.request.mark.retake
  @timeline.replace_until(
    plan.cut.span.end, plan.patch.size, name, plan.stretch, plan.matched, plan.warnings,
  )
  span = Span { start, end: @timeline.new_size }
  @unwritten.push_back(Segment { span, content: :retake(Frozen.of(plan)) })
}

// Hands out the next `size` samples.
pub fn Backlog.next_block(edit self, size: Size) -> Block {
  proved require 0 < size <= @size()

  // Each block begins where the last one ended, and is made from the table's own rows.
  claim result.span.start == old @handed_out and result.span.size() == size
  claim @handed_out == result.span.end and @timeline == old @timeline
  claim every segment in result.segments {
    any row in @timeline.parts { is_row(segment, row) }
  }

  span = Span { start: @handed_out, end: @handed_out + size }
  @handed_out = span.end
  var segments = List<Segment>()
  spec first = @timeline.parts.size - @unwritten.size
  while @unwritten.first() is some(segment) and segment.span.start < span.end {
    invariant first + segments.size + @unwritten.size == @timeline.parts.size
    invariant every i in 0..segments.size { is_row(segments[i], @timeline.parts[first + i]) }
    invariant every i in 0..@unwritten.size {
      is_row(@unwritten[i], @timeline.parts[first + segments.size + i])
    }

    invariant segments.is_empty() or segments[segments.size - 1].span.end <= span.end

    segments.push(segment)
    if segment.span.end > span.end { break }
    _ = @unwritten.pop_front()
  }

  prove every i in 0..segments.size { is_row(segments[i], @timeline.parts[first + i]) }
  Block { span, segments }
}
