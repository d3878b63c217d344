// Saves the finished chapter, which workers on several cores make in one pass, a block at a time.

import cores
import io
import system { Disk }
import ./draft { Draft }
import ./job { Job }
import ./recording { was_checked }
import ./render
import ./schedule { Schedule, Work }
import ./timeline { Timeline }
import ./worker

// The system lets one core write to a file at a time, and this many keep that one busy.
const most_workers = 4

// Returns the table, unless what has been written mustn't be saved. Call it after the last read.
fn final_check(job: Job) -> Timeline {
  claim if succeeds {
    was_checked(job.chapter.stamp) and was_checked(job.room.file.stamp)
  }

  job.chapter.check_unchanged()
  job.room.file.check_unchanged()
  Work.finished_table()
}

// Saves the finished chapter, whole or not at all, and returns its edit table.
pub fn save(job: Job, out: Path, core_count: Size) -> Timeline {
  // The table is that of one schedule, for this job's marks and reach.
  claim Schedule.new.calls.size <= 1
  claim before Schedule.new(listed, tuning, _) { listed == job.marks and tuning == job.tuning }
  claim if succeeds {
    any Schedule.finished_table(_) returned finished { finished == result }
  }

  // Nothing is written to the draft but rendered blocks, each at its own place.
  claim before io.File.write_at(_, at, bytes) {
    any render.fill_block(_, block, sound, _) returned _ {
      at == 2 * block.span.start and bytes == sound
    }
  }

  // Whichever way it's saved, the final check comes after all the work and before the output's name
  // is touched.
  claim before worker.work(_, _, _) { final_check never called }
  claim before Disk.publish(_, _, _) { final_check returned _ }

  var timeline = Timeline()
  with Work = Schedule(job.marks, job.tuning, job.block_size) {
    if Draft.begin(out) is some(file) {
      workers = min(min(core_count, most_workers), job.chapter.size / job.block_size + 1)
      file.publish_after(() => {
        cores.each(workers, _ => worker.work(job, out, (at, bytes) => {
          claim if succeeds { Draft.write_at(at: at, bytes: bytes) returned _ }

          file.write_at(at, bytes)
        }))

        timeline = final_check(job)
      })
    } else {
      io.save_with(out, add => {
        worker.work(job, out, (_, bytes) => add(bytes))
        timeline = final_check(job)
      })
    }
  }

  timeline
}
