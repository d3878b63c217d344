// Makes the finished chapter in one pass, a block at a time, on several cores.

import cores
import io
import system { Disk }
import ./audio { Span, Tuning }
import ./backlog { Block, Stretch }
import ./cuts { Cutter }
import ./draft { Draft }
import ./fades { Fader }
import ./kernels
import ./marks { BadMark, Mark, Marks }
import ./mixer { Mixer }
import ./pcm
import ./plain
import ./plan { Plan }
import ./recording { Recording, Stamp }
import ./room { Room }
import ./schedule { Schedule, Task, Work, progress }
import ./timeline { Timeline }

// The system lets one core write to a file at a time, and this many keep that one busy.
const most_workers = 4

// `block_size` is how many samples are read or written at once. By default, they stay in the
// processor's cache in between.
pub data Job {
  chapter: Recording,
  marks: Frozen<Marks>,
  retake_folder: Path,
  room: Room,
  tuning: Tuning,
  fader: Fader,
  block_size: Size = 1 << 15,
} where marks.chapter_size == chapter.size

pub fn Job.retake_path(self, mark: Mark) -> Path {
  @retake_folder.inside(mark.retake) else fail BadMark.bad_name(mark.line)
}

// All of the rows that give times in one file have to be cut from the same version of it.
fn open_retake(job: Job, mark: Mark) -> Recording {
  path = job.retake_path(mark)
  file = Recording.open(path)
  if job.marks.has_take_columns and Work.first_stamp(mark.retake, file.stamp) != file.stamp {
    fail io.error(path, :changed)
  }

  file
}

// Cuts a mark, lets the next one be cut, and then plans the rest.
fn plan_turn(job: Job, take cutter: Cutter, edit buffer: [u8]) -> Plan {
  // A proof can't follow a Cutter from one core to the next.
  require cutter.tuning == job.tuning

  claim never uses files except [files.read]
  claim before Cutter.cut(_, _, room) { room == job.room.floor }
  claim if succeeds {
    any Recording.open(_) returned retake { result.is_measured_from(retake) }
  }

  claim if succeeds { result.was_chosen_for_its_mark(job.room.floor) }

  (cut, next_cutter) = cutter.cut(job.chapter, job.room.floor)
  if take next_cutter is some(next) { Work.pass_on(next) }
  plan.make(job, cut, open_retake(job, cut.request.mark), edit buffer)
}

// Whether the file that was opened as `stamp` has been found unchanged.
spec fn was_checked(stamp: Stamp) -> Bool {
  any Recording.check_unchanged(checked) returned _ { checked.stamp == stamp }
}

// Fills `sound` with the stretch `window` of a plan's patch.
fn Job.render_patch(self, plan: Plan, window: Span, edit sound: [u8], edit scratch: [u8]) {
  // Nothing clips if the retake still has the samples that were measured.
  claim never uses files except [files.read]
  claim before kernels.apply_gain(given, gain) {
    any Recording.reopen(_, _) returned retake {
      retake.stamp == plan.retake_stamp and gain == plan.level.gain and every contents: List<u8> {
        if retake.holds(contents)
            and plain.samples(contents)[plan.excerpt.start..plan.excerpt.end]
              == plan.retake_samples {
          plain.never_clips(plain.samples(given), gain)
        }
      }
    }
  }

  // The retake is checked for changes after its last read.
  claim if succeeds {
    after Mixer.render(_, _, _, _) returned _ { was_checked(plan.retake_stamp) }
  }

  retake = Recording.reopen(@retake_path(plan.cut.request.mark), plan.retake_stamp)
  mixer = Mixer {
    patch: plan.patch,
    chapter: @chapter,
    retake,
    excerpt: plan.excerpt,
    room: @room,
    fader: @fader,
  }

  mixer.render(window, edit sound, edit scratch)
  retake.check_unchanged()
}

// Whether a block's samples are those that were made for a retake's stretch, each at its own place.
spec fn is_patched(block: Block, stretch: Stretch, heard: [i16]) -> Bool {
  shown = stretch.span.within(block.span)
  stretch.source is :chapter(_)
    or any Job.render_patch(_, plan, window, piece, _) returned _ {
      stretch.source is :retake(own)
        and own.value == plan
        and window.start == shown.start - stretch.span.start
        and plain.samples(piece).size == shown.size()
        and every i, value in plain.samples(piece) {
          heard.get(shown.start - block.span.start + i) == value
        }
    }
}

// Fills `sound` with `block` of the finished chapter.
fn Job.render(self, block: Block, edit sound: [u8], edit scratch: [u8]) {
  require sound.size == block.span.size() * pcm.sample_bytes
  claim never uses files except [files.read]
  claim every contents: List<u8> {
    if succeeds and @chapter.holds(contents) {
      every stretch in block.stretches {
        block.is_copied(stretch, plain.samples(sound), plain.samples(contents))
      }
    }
  }

  claim if succeeds {
    every stretch in block.stretches { is_patched(block, stretch, plain.samples(sound)) }
  }

  for index, stretch in block.stretches {
    invariant every i in 0..index { is_patched(block, block.stretches[i], plain.samples(sound)) }
    invariant index == 0 or every i in 0..index {
      block.stretches[i].span.end <= block.stretches[index - 1].span.end
    }

    invariant every contents: List<u8> {
      if @chapter.holds(contents) {
        every i in 0..index {
          block.is_copied(block.stretches[i], plain.samples(sound), plain.samples(contents))
        }
      }
    }

    shown = stretch.span.within(block.span)
    edit piece = pcm.part(edit sound, shown.start - block.span.start, shown.end - block.span.start)
    window = shown.moved_by(-stretch.span.start)
    match stretch.source {
      // These bytes are written just as they're read.
      :chapter(start) => @chapter.read_into(start + window.start, edit piece)
      :retake(plan) => @render_patch(plan, window, edit piece, edit scratch)
    }
  }
}

// A signal has come, or another worker has failed, and then it's that failure that's reported.
fn canceled(out: Path) -> io.Error { io.error(out, :canceled) }

fn wait_for_turn(index: Size, out: Path) {
  if not progress.wait_until(test: () => Work.is_next_to_place(index)) { fail canceled(out) }
}

fn wait_for_task(out: Path) -> Task {
  // It stops asking once it has a task, so it passes over none.
  claim before Work.next_task() {
    every Work.next_task() returned given { given is none }
  }

  :ok(task) = progress.wait_for_item(() => Work.next_task()) else fail canceled(out)
  task
}

// Every write goes through here, so that claims can name it.
fn write_block(block: Block, sound: [u8], write: fn(Size, [u8]) fails io.Error) {
  write(block.span.start * pcm.sample_bytes, sound)
}

// Does tasks until there are none left. `write` takes a block's offset in bytes. A lone worker
// writes the blocks in order.
fn Job.work(self, out: Path, write: fn(Size, [u8]) fails io.Error) {
  // Each block that a worker is given is written once, just as it was rendered.
  claim before write_block(block, sound, _) {
    any Job.render(_, rendered, made, _) returned _ { rendered == block and made == sound }
  }

  claim before write_block(block, _, _) {
    any wait_for_task(_) returned :write(given) { given == block }
  }

  claim before write_block(_, _, _) {
    after write_block(_, _, _) returned _ { wait_for_task returned :write(_) }
  }

  claim if succeeds {
    after wait_for_task(_) returned :write(block) { write_block(block) returned _ }
  }

  claim if succeeds { wait_for_task returned :stop }

  var buffer = pcm.silence(@block_size), scratch = pcm.silence(@block_size)
  loop {
    match wait_for_task(out) {
      :plan(cutter) => {
        index = cutter.index

        // A failure waits its turn too, so the one that's reported is always the earliest mark's.
        plan = plan_turn(self, cutter, edit buffer) catch e {
          wait_for_turn(index, out)
          fail e
        }

        wait_for_turn(index, out)
        Work.place(plan)
      }
      :write(block) => {
        edit sound = pcm.part(edit buffer, 0, block.span.size())
        @render(block, edit sound, edit scratch)
        write_block(block, sound, write)
      }
      :stop => return
    }
  }
}

// Returns the table, unless what has been written mustn't be saved. Call it after the last read.
fn Job.final_check(self) -> Timeline {
  claim if succeeds {
    was_checked(@chapter.stamp) and was_checked(@room.file.stamp)
  }

  @chapter.check_unchanged()
  @room.file.check_unchanged()
  Work.finished_table()
}

// Saves the finished chapter, whole or not at all, and returns its edit table.
pub fn Job.save(self, out: Path, core_count: Size) -> Timeline {
  // The table is that of one schedule, for this job's marks and reach.
  claim Schedule.new.calls.size <= 1
  claim before Schedule.new(listed, tuning, _) { listed == @marks and tuning == @tuning }
  claim if succeeds {
    any Schedule.finished_table(_) returned finished { finished == result }
  }

  // Nothing is written to the draft but rendered blocks, each at its own place.
  claim before io.File.write_at(_, at, bytes) {
    any Job.render(_, block, sound, _) returned _ { at == 2 * block.span.start and bytes == sound }
  }

  // Whichever way it's saved, the final check comes after all the work and before the output's name
  // is touched.
  claim before Job.work(_, _, _) { Job.final_check never called }
  claim before Disk.publish(_, _, _) { Job.final_check returned _ }

  var timeline = Timeline()
  with Work = Schedule(@marks, @tuning, @block_size) {
    if Draft.begin(out) is some(file) {
      workers = min(min(core_count, most_workers), @chapter.size / @block_size + 1)
      file.publish_after(() => {
        cores.each(workers, _ => @work(out, (at, bytes) => {
          claim if succeeds { Draft.write_at(at: at, bytes: bytes) returned _ }

          file.write_at(at, bytes)
        }))

        timeline = @final_check()
      })
    } else {
      io.save_with(out, add => {
        @work(out, (_, bytes) => add(bytes))
        timeline = @final_check()
      })
    }
  }

  timeline
}
