// What each core does: it asks the schedule for a task, and plans a mark or writes a block.

import io
import ./backlog { Block }
import ./cuts { Cutter }
import ./job { Job }
import ./marks { Mark }
import ./pcm
import ./plan { Plan }
import ./recording { Recording }
import ./render
import ./schedule { Task, Work, progress }

// A signal has come, or another worker has failed, and then it's that failure that's reported.
fn canceled(out: Path) -> io.Error { io.error(out, :canceled) }

fn wait_for_turn(index: Size, out: Path) {
  if not progress.wait_until(test: () => Work.is_next_to_place(index)) { fail canceled(out) }
}

fn wait_for_task(out: Path) -> Task {
  // It stops asking once it has a task, so it passes over none.
  claim before Work.next_task() {
    every Work.next_task() returned given { given is none }
  }

  :ok(task) = progress.wait_for_item(() => Work.next_task()) else fail canceled(out)
  task
}

// All of the rows that give times in one file have to be cut from the same version of it.
fn open_retake(job: Job, mark: Mark) -> Recording {
  path = job.retake_path(mark)
  file = Recording.open(path)
  if job.marks.has_take_columns and Work.first_stamp(mark.retake, file.stamp) != file.stamp {
    fail io.error(path, :changed)
  }

  file
}

// Cuts a mark, lets the next one be cut, and then plans the rest.
fn plan_turn(job: Job, take cutter: Cutter, edit buffer: [u8]) -> Plan {
  // A proof can't follow a Cutter from one core to the next.
  require cutter.tuning == job.tuning

  claim never uses files except [files.read]
  claim before Cutter.cut(_, _, room) { room == job.room.floor }
  claim if succeeds {
    any Recording.open(_) returned retake { result.is_measured_from(retake) }
  }

  claim if succeeds { result.was_chosen_for_its_mark(job.room.floor) }

  (cut, next_cutter) = cutter.cut(job.chapter, job.room.floor)
  if take next_cutter is some(next) { Work.pass_on(next) }
  plan.make(job, cut, open_retake(job, cut.request.mark), edit buffer)
}

// Every write goes through here, so that claims can name it.
fn write_block(block: Block, sound: [u8], write: fn(Size, [u8]) fails io.Error) {
  write(block.span.start * pcm.sample_bytes, sound)
}

// Does tasks until there are none left. `write` takes a block's offset in bytes. A lone worker
// writes the blocks in order.
pub fn work(job: Job, out: Path, write: fn(Size, [u8]) fails io.Error) {
  // Each block that a worker is given is written once, just as it was rendered.
  claim before write_block(block, sound, _) {
    any render.fill_block(_, rendered, made, _) returned _ { rendered == block and made == sound }
  }

  claim before write_block(block, _, _) {
    any wait_for_task(_) returned :write(given) { given == block }
  }

  claim before write_block(_, _, _) {
    after write_block(_, _, _) returned _ { wait_for_task returned :write(_) }
  }

  claim if succeeds {
    after wait_for_task(_) returned :write(block) { write_block(block) returned _ }
  }

  claim if succeeds { wait_for_task returned :stop }

  var buffer = pcm.silence(job.block_size), scratch = pcm.silence(job.block_size)
  loop {
    match wait_for_task(out) {
      :plan(cutter) => {
        index = cutter.index

        // A failure waits its turn too, so the one that's reported is always the earliest mark's.
        plan = plan_turn(job, cutter, edit buffer) catch e {
          wait_for_turn(index, out)
          fail e
        }

        wait_for_turn(index, out)
        Work.place(plan)
      }
      :write(block) => {
        edit sound = pcm.part(edit buffer, 0, block.span.size())
        render.fill_block(job, block, edit sound, edit scratch)
        write_block(block, sound, write)
      }
      :stop => return
    }
  }
}
