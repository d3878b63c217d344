// The workers together save the right chapter, or nothing if a retake is bad or an input changes.

import file_details
import random
import system { FakeDisk }
import ./audio { Span }
import ./jobs { evenly_spaced, job_for }
import ./marks { BadMark }
import ./pcm
import ./sounds { any_speech, recorded, tone }

with Fs, Disk, FileInfo, FileControl = FakeDisk.new()

test "several workers with small blocks save what one does with a single block" (seed: u16) {
  var rng = random.new(seed), spans = List<Span>(), start = rng.below(2) * rng.below(300)
  chapter = any_speech(edit rng, 1 + rng.below(8))
  while start < chapter.size {
    end = min(start + 1 + rng.below(400), chapter.size)
    _ = recorded("{spans.size}", any_speech(edit rng, 1 + rng.below(3)))
    spans.push(Span { start, end })
    start = end + rng.below(2) * rng.below(600)
  }

  whole = save(job_for(chapter, spans, 1 << 16), "whole", 1)
  pieced = save(job_for(chapter, spans, 7 + rng.below(200)), "pieced", 4)
  expect pieced.parts == whole.parts
  expect io.read("pieced") == io.read("whole")

  // An output that's a link is written from start to end, and not by offsets.
  file_details.make_symlink("linked", "link")
  expect save(job_for(chapter, spans, 7 + rng.below(200)), "link", 4).parts == whole.parts
  expect io.read("linked") == io.read("whole")
}

test "whatever order the workers run in, a save that succeeds is right" {
  for i in 0..3 { _ = recorded("{i}", tone(20, 3) + tone(100 + 50 * i, 2000)) }
  expected = save(job_for(tone(700, 5000), evenly_spaced(3), 1 << 16), "whole", 1)
  job = job_for(tone(700, 5000), evenly_spaced(3), 128)
  var is_saved = false
  simulate(() => {
    is_saved = (save(job, "pieced", 3).parts == expected.parts or panic("wrong table")) catch _ {
      false
    }
  })

  if is_saved or io.exists("pieced") { expect io.read("pieced") == io.read("whole") }
}

test "of several bad retakes, the earliest is reported, and nothing is left behind" {
  _ = recorded("0", tone(100, 2000))
  _ = recorded("1", tone(5000, 0))
  job = job_for(tone(1000, 5000), evenly_spaced(4), 16)
  expect save(job, "out", 4) fails BadMark.no_speech(1, _)
  expect io.list_names(".") == ["0", "1", "chapter", "room"]
}

test "a chapter or a room that changes during the run fails it" {
  _ = recorded("0", tone(100, 2000))
  job = job_for(tone(1000, 5000), evenly_spaced(1), 64)
  io.open_to_write("./{each("chapter", "room")}").add([0, 0])

  // An output that's a link is saved in another way.
  if each(false, true) { file_details.make_symlink("linked", "out") }
  names = io.list_names(".")
  expect save(job, "out", 4) fails io.Error { reason: :changed, .. }
  expect io.list_names(".") == names
}

test "a chapter that an editor saves during the run fails it" {
  _ = recorded("0", tone(100, 2000))
  job = job_for(tone(1000, 5000), evenly_spaced(1), 64)
  io.save("chapter", pcm.encode(tone(1000, 2500)))
  expect save(job, "out", 4) fails io.Error { reason: :changed, .. }
}

test "a session that changes between two of its rows fails the run" {
  for name in ["session", "other"] { _ = recorded(name, tone(100, 2000)) }
  text = "start,end,retake,from\n0,0.1,session,\n2,2.1,other,\n4,4.1,session,\n"
  job = Job { ..job_for(tone(5000, 5000), [], 10), marks: Frozen.of(marks.parse(text, 1000, 5000)) }

  // By then the first row has been written, and the last hasn't been planned.
  with Work = Schedule(job.marks, job.tuning, job.block_size) {
    expect worker.work(job, "out", (at, _) => {
      if at == 2000 { io.save("session", pcm.encode(tone(200, 2000))) }
    }) fails io.Error { reason: :changed, .. }
  }
}
