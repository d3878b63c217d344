// The inputs of one run, which every worker reads and none changes.

import ./audio { Tuning }
import ./fades { Fader }
import ./marks { BadMark, Mark, Marks }
import ./recording { Recording }
import ./room { Room }

// `block_size` is how many samples are read or written at once. By default, they stay in the
// processor's cache in between.
pub data Job {
  chapter: Recording,
  marks: Frozen<Marks>,
  retake_folder: Path,
  room: Room,
  tuning: Tuning,
  fader: Fader,
  block_size: Size = 1 << 15,
} where marks.chapter_size == chapter.size

pub fn Job.retake_path(self, mark: Mark) -> Path {
  @retake_folder.inside(mark.retake) else fail BadMark.bad_name(mark.line)
}
