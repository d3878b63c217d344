// Shares out the work. Marks are planned in order, a little ahead of the writing, and the finished
// chapter is written in blocks of one size, wherever its parts begin and end.

import tasks
import ./audio { Tuning }
import ./backlog { Backlog, Block }
import ./cuts { Cutter }
import ./marks { Marks }
import ./plan { Plan }
import ./timeline { Timeline }

// Planning this far ahead keeps the writers from waiting, while a retake is still in the system's
// cache when it's read again.
const blocks_ahead = 64

pub type Task = plan(Cutter) | write(Block) | stop

pub const progress = tasks.Notify.new()

pub locked port Work = Schedule

pub port type Schedule {
  marks: Frozen<Marks>,
  block_size: Size,
  backlog: Backlog,
  marks_begun: Size = 0,
  marks_placed: Size = 0,
  cutter: Cutter?,  // This is none while a cut is being chosen, and after the last.
} where block_size > 0

pub fn Schedule.new(marks: Frozen<Marks>, tuning: Tuning, block_size: Size) -> Schedule {
  require block_size > 0

  var backlog = Backlog(marks.all.size)
  if marks.all.is_empty() { backlog.keep_until(marks.chapter_size) }
  Schedule { marks, block_size, backlog, cutter: Cutter.first(marks, tuning) }
}

// Returns none if there's nothing to do until another task has made progress.
pub fn Schedule.next_task(edit self) -> Task? {
  // The blocks follow each other with no gap or overlap, and no worker stops while any is left.
  claim match result {
    some(:write(block)) => {
      block.span.start == old @backlog.handed_out and block.span.end == @backlog.handed_out
    }
    else => @backlog.handed_out == old @backlog.handed_out
  }

  claim if result is some(:stop) {
    @marks_placed == @marks.all.size and @backlog.handed_out == @backlog.timeline.new_size
  }

  ready = @backlog.size()
  is_planned = @marks_placed == @marks.all.size
  can_write = ready >= @block_size or (is_planned and ready > 0)

  // The system lets one core write to a file at a time, so keeping that busy comes first.
  is_planner_needed = ready < blocks_ahead * @block_size and @marks_begun == @marks_placed
  if (is_planner_needed or not can_write) and @cutter.take() is some(cutter) {
    @marks_begun += 1
    return :plan(cutter)
  }

  if can_write { return :write(@backlog.next_block(min(ready, @block_size))) }
  if is_planned { :stop } else { none }
}

// Lets the next mark be planned.
pub fn Schedule.pass_on(edit self, take cutter: Cutter) {
  @cutter = cutter
  progress.wake_all()
}

pub fn Schedule.is_next_to_place(self, index: Size) -> Bool { @marks_placed == index }

// Adds the next mark's patch, and the chapter before it.
pub fn Schedule.place(edit self, take plan: Plan) {
  @backlog.keep_until(plan.cut.span.start)
  @backlog.replace(plan)
  @marks_placed += 1
  if @marks_placed == @marks.all.size { @backlog.keep_until(@marks.chapter_size) }
  progress.wake_all()
}

pub fn Schedule.finished_table(self) -> Timeline { @backlog.timeline }
