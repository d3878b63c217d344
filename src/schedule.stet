// Shares out the work. Marks are planned in order, a little ahead of the writing, and the finished
// chapter is written in blocks of one size, wherever its parts begin and end.

import io
import tasks
import ./audio { Span, Tuning }
import ./cuts { Cut, Cutter }
import ./level { Match }
import ./marks { Marks }
import ./meter { Meter }
import ./patch { Patch }
import ./plain
import ./recording { Recording }
import ./timeline { Timeline }

// Planning this far ahead keeps the writers from waiting, while a retake is still in the system's
// cache when it's read again.
const blocks_ahead = 64

// `retake_stat` and `retake_samples` are how the retake's file was when it was measured.
pub type Plan {
  pub readonly cut: Cut,
  pub readonly retake_stat: io.Stat,
  pub readonly retake_samples: ProofOnly<List<i16>>,
  pub readonly level: Match,
  pub readonly patch: Patch,
}
  claim @patch.cut == @cut.span
  // The gain that's applied is the one in the table, and it clips no sample of the whole retake.
  claim @patch.gain == @level.gain
  claim @retake_samples.size == @retake_stat.size / 2
  claim plain.never_clips(@retake_samples, @patch.gain)

pub fn Plan.new(
  cut: Cut,
  retake: Recording,
  heard: Meter,
  level: Match,
  take patch: Patch,
) -> Plan {
  proved require patch.cut == cut.span and patch.gain == level.gain
  proved require heard.size == retake.size and plain.never_clips(heard.samples, patch.gain)

  Plan { cut, retake_stat: retake.stat, retake_samples: heard.samples, level, patch }
}

// A part of the finished chapter, and what it's made from.
pub data Stretch { span: Span, source: Source }
pub type Source = chapter(start: Size) | retake(Frozen<Plan>)

pub type Task = plan(Cutter) | write(block: Span, stretches: List<Stretch>) | stop

pub const progress = tasks.Notify.new()

pub locked port Work = Schedule

pub port type Schedule {
  mark_count: Size,
  chapter_size: Size,
  block_size: Size,
  timeline: Timeline,
  marks_begun: Size = 0,
  marks_placed: Size = 0,
  cutter: Cutter?,       // This is none while a cut is being chosen, and after the last.
  handed_out: Size = 0,  // How much of the finished chapter has been given to writers.
  unwritten: Deque<Stretch> = Deque(),
}

pub fn Schedule.new(marks: Frozen<Marks>, tuning: Tuning, block_size: Size) -> Schedule {
  (mark_count, chapter_size) = (marks.all.size, marks.chapter_size)
  var schedule = Schedule {
    mark_count,
    chapter_size,
    block_size,
    timeline: Timeline(mark_count),
    cutter: Cutter.first(marks, tuning),
  }

  if mark_count == 0 { schedule.keep_until(chapter_size) }
  schedule
}

// Returns none if there's nothing to do until another task has made progress.
pub fn Schedule.next_task(edit self) -> Task? {
  ready = @timeline.new_size - @handed_out
  is_planned = @marks_placed == @mark_count
  can_write = ready >= @block_size or (is_planned and ready > 0)

  // The system lets one core write to a file at a time, so keeping that busy comes first.
  is_planner_needed = ready < blocks_ahead * @block_size and @marks_begun == @marks_placed
  if (is_planner_needed or not can_write) and @cutter.take() is some(cutter) {
    @marks_begun += 1
    return :plan(cutter)
  }

  if can_write { return @next_block(min(ready, @block_size)) }
  if is_planned { :stop } else { none }
}

fn Schedule.next_block(edit self, size: Size) -> Task {
  block = Span { start: @handed_out, end: @handed_out + size }
  @handed_out = block.end
  var stretches = List<Stretch>()
  while @unwritten.first() is some(stretch) and stretch.span.start < block.end {
    stretches.push(stretch)
    if stretch.span.end > block.end { break }
    _ = @unwritten.pop_front()
  }

  :write(block, stretches)
}

// Lets the next mark be planned.
pub fn Schedule.pass_on(edit self, take cutter: Cutter) {
  @cutter = cutter
  progress.wake_all()
}

pub fn Schedule.is_next_to_place(self, index: Size) -> Bool { @marks_placed == index }

// Adds the next mark's patch, and the chapter before it. Each stretch that will be written goes
// with the timeline's entry for it.
pub fn Schedule.place(edit self, take plan: Plan) {
  @keep_until(plan.patch.cut.start)
  start = @timeline.new_size
  @timeline.replace_until(
    plan.patch.cut.end, plan.patch.size, plan.cut.request.mark.retake, plan.level,
  )
  span = Span { start, end: @timeline.new_size }
  @unwritten.push_back(Stretch { span, source: :retake(Frozen.of(plan)) })
  @marks_placed += 1
  if @marks_placed == @mark_count { @keep_until(@chapter_size) }
  progress.wake_all()
}

fn Schedule.keep_until(edit self, end: Size) {
  start = @timeline.new_size
  kept = @timeline.keep_until(end)
  span = Span { start, end: @timeline.new_size }
  @unwritten.push_back(Stretch { span, source: :chapter(kept.start) })
}

pub fn Schedule.take_timeline(edit self) -> Timeline { replace(edit @timeline, Timeline()) }
