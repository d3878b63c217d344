// Jobs that the tests share. They run at 1,000 Hz on the test's fake disk, without main.

import io
import ./audio { Span, Tuning }
import ./fades { Fader }
import ./job { Job }
import ./marks { Mark, Marks }
import ./pcm
import ./room { Room }
import ./sounds { recorded, tone }
import ./splice

// Replaces `spans` of the chapter with the files 0, 1 and so on.
pub fn job_for(chapter: [i16], spans: [Span], block_size: Size) -> Job {
  listed = List.filled_by(spans.size, i => Mark { span: spans[i], retake: "{i}", line: i })
  tuning = Tuning { rate: 1000, reach: 40, fade: 10 }
  Job {
    chapter: recorded("chapter", chapter),
    marks: Frozen.of(Marks(listed, chapter.size)),
    retake_folder: ".",
    room: Room.of(recorded("room", tone(77, 12)), tuning, longest_held: 0),
    tuning,
    fader: Fader(tuning.fade),
    block_size,
  }
}

pub fn evenly_spaced(count: Size) -> List<Span> {
  List.filled_by(count, i => Span { start: 200 * i + 50, end: 200 * i + 150 })
}

// Returns what stands in the finished chapter for `old_sound`, which is between two sentences.
pub fn replaced(old_sound: [i16], retake: [i16], reading: i16) -> List<i16> {
  _ = recorded("0", retake)
  lead = tone(1000, reading) + tone(200, 12)
  marked = Span { start: 1100, end: 1300 + old_sound.size }
  job = job_for(lead + old_sound + lead.reversed(), [marked], 1 << 12)
  row = splice.save(job, "out", 1).parts[1]
  pcm.decode(io.read("out"))[row.after.start..row.after.end]
}
