// Shares out the work. Marks are planned in order, a little ahead of the writing, and the finished
// chapter is written in blocks of one size, wherever its parts begin and end.

import tasks
import ./audio { Tuning }
import ./backlog { Backlog, Block }
import ./cuts { Cutter, Request }
import ./marks { Mark, Marks }
import ./plan { Plan }
import ./recording { Stamp }
import ./timeline { Part, Timeline }

// Planning this far ahead keeps the writers from waiting, while a retake is still in the system's
// cache when it's read again.
const blocks_ahead = 64

pub type Task = plan(Cutter) | write(Block) | stop

pub const progress = tasks.Notify.new()

pub locked port Work = Schedule

pub port type Schedule {
  marks: Frozen<Marks>,
  reach: Size,
  block_size: Size,
  backlog: Backlog,
  marks_begun: Size = 0,
  marks_placed: Size = 0,
  cutter: Cutter?,  // This is none while a cut is being chosen, and after the last.
  first_stamps: Map<Text, Stamp> = Map(),
} where block_size > 0
  claim @marks_placed <= @marks.all.size
  claim has_rows_for(@backlog.timeline, @marks.all[..@marks_placed], @reach)
  claim if @marks_placed == @marks.all.size { @backlog.timeline.old_size == @marks.chapter_size }
  claim every method { @marks == old @marks and @reach == old @reach }
  claim every method {
    (old @backlog.timeline.parts).is_prefix_of(@backlog.timeline.parts)
  }
  claim every method except [next_task] { @backlog.handed_out == old @backlog.handed_out }

// Whether the table's retake rows are one for each mark, in order, with its cuts within reach.
spec fn has_rows_for(timeline: Timeline, marks: [Mark], reach: Int) -> Bool {
  timeline.retake_rows().size == marks.size and every i, row in timeline.retake_rows() {
    cuts.is_near(row.before, marks[i].span, reach)
      and row.source is :retake(name, stretch, _, _)
      and name == marks[i].retake
      and cuts.is_stretch_near(stretch, marks[i], reach)
  }
}

// Whether every mark is in the table, and every sample of that has been given to a writer.
fn Schedule.is_finished(self) -> Bool { @marks_placed == @marks.all.size and @backlog.size() == 0 }

pub fn Schedule.new(marks: Frozen<Marks>, tuning: Tuning, block_size: Size) -> Schedule {
  require block_size > 0
  claim result.marks == marks and result.reach == tuning.reach and result.backlog.handed_out == 0

  var backlog = Backlog(marks.all.size)
  if marks.all.is_empty() { backlog.keep_until(marks.chapter_size) }
  Schedule { marks, reach: tuning.reach, block_size, backlog, cutter: Cutter.first(marks, tuning) }
}

// Returns none if there's nothing to do until another task has made progress.
pub fn Schedule.next_task(edit self) -> Task? {
  // The blocks are made from the table's rows, and follow each other with no gap or overlap. No
  // worker stops while any is left.
  claim match result {
    some(:write(block)) => {
      block.span.start == old @backlog.handed_out
        and block.span.end == @backlog.handed_out
        and every segment in block.segments {
          any row in @backlog.timeline.parts { backlog.is_row(segment, row) }
        }
    }
    else => @backlog.handed_out == old @backlog.handed_out
  }

  claim if result is some(:stop) { @is_finished() }

  ready = @backlog.size()
  is_planned = @marks_placed == @marks.all.size
  can_write = ready >= @block_size or (is_planned and ready > 0)

  // The system lets one core write to a file at a time, so keeping that busy comes first.
  is_planner_needed = ready < blocks_ahead * @block_size and @marks_begun == @marks_placed
  if (is_planner_needed or not can_write) and @cutter.take() is some(cutter) {
    @marks_begun += 1
    return :plan(cutter)
  }

  if can_write { return :write(@backlog.next_block(min(ready, @block_size))) }
  if is_planned { :stop } else { none }
}

// Lets the next mark be planned.
pub fn Schedule.pass_on(edit self, take cutter: Cutter) {
  @cutter = cutter
  progress.wake_all()
}

// Returns how the file `name` was when a row first opened it, which may be now.
pub fn Schedule.first_stamp(edit self, name: Str, now: Stamp) -> Stamp {
  @first_stamps.get_or_insert(name, now)
}

pub fn Schedule.is_next_to_place(self, index: Size) -> Bool { @marks_placed == index }

fn Schedule.next_request(self) -> Request {
  require @marks_placed < @marks.all.size

  Request {
    mark: @marks.all[@marks_placed],
    earliest: @backlog.timeline.old_size,
    reach: @reach,
    chapter_size: @marks.chapter_size,
  }
}

// Adds the next mark's patch, and the chapter before it.
pub fn Schedule.place(edit self, take plan: Plan) {
  // A proof can't follow a Cutter from one core to the next, so this tests that the plan is for the
  // turn that's due. The cut itself isn't tested.
  require @marks_placed < @marks.all.size, plan.cut.request == @next_request()
  claim @marks_placed == old @marks_placed + 1
  claim backlog.is_row_for(plan, @backlog.timeline.retake_rows()[old @marks_placed])

  @backlog.keep_until(plan.cut.span.start)
  @backlog.replace(plan)
  @marks_placed += 1
  if @marks_placed == @marks.all.size { @backlog.keep_until(@marks.chapter_size) }
  progress.wake_all()
}

pub fn Schedule.finished_table(self) -> Timeline {
  require @is_finished()
  claim has_rows_for(result, @marks.all, @reach)
  claim result.old_size == @marks.chapter_size and result.new_size == @backlog.handed_out

  @backlog.timeline
}
