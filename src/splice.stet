// Makes the finished chapter in one pass, holding one retake in memory at a time.

import io
import ./audio { Tuning, unity_gain }
import ./cuts
import ./marks { Mark, Marks }
import ./pcm
import ./recording { Recording }
import ./timeline { Timeline }

pub data Job { chapter: Recording, marks: Marks, retake_folder: Path, tuning: Tuning }

pub fn Job.retake_path(self, mark: Mark) -> Path {
  @retake_folder.inside(mark.retake) else fail marks.BadMark.bad_name(mark.line)
}

// Passes the finished chapter to `write`. Each write goes with the timeline's entry for it.
fn Job.render(self, edit timeline: Timeline, write: fn([u8]) fails io.Error) {
  for i, cut in cuts.choose(@chapter, @marks, @tuning) {
    mark = @marks.all[i]
    retake = Recording.open(@retake_path(mark)).read_all()
    @chapter.copy_to(timeline.keep_until(cut.start), write)
    timeline.replace_until(cut.end, retake.size, mark.retake, unity_gain)
    write(pcm.encode(retake))
  }

  @chapter.copy_to(timeline.keep_until(@chapter.size), write)
}

// Saves the finished chapter, whole or not at all, and returns its edit table.
pub fn Job.save(self, out: Path) -> Timeline {
  var timeline = Timeline()
  io.save_with(out, write => @chapter.while_unchanged(() => @render(edit timeline, write)))
  timeline
}
