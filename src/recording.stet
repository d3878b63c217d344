// An audio file that's read a stretch at a time, so that a long chapter is never all in memory.

import io
import ./audio { Span }
import ./meter { Meter }
import ./pcm { sample_bytes }
import ./plain

// `stat` is how the file was when it was opened.
pub type Recording { file: io.File, pub readonly stat: io.Stat, pub readonly size: Size }
  claim @size == @stat.size / 2

// Whether the file's size and every read of it so far agree with `contents`. Claims about what's
// read are under this condition, since no proof can know that other programs leave a file alone.
pub spec fn Recording.holds(self, contents: [u8]) -> Bool {
  contents.size == @stat.size and io.holds(@file.name, contents)
}

pub table Flaw | message: LogLine {
  half_sample  | "it ends in half a sample, so it isn't 16-bit audio"
  has_header   | "it's a WAV file, and not raw samples"
  empty        | "it's empty"
  no_speech    | "nothing in it is 10 dB louder than the room, so it has no speech"
}

pub data BadRecording { name: Text, flaw: Flaw }

BadRecording is Shown {
  fn text(self) -> LogLine { "{@name}: {@flaw.message}" }
}

pub fn Recording.open(path: Path) -> Recording {
  file = io.open(path)
  stat = file.stat()
  if stat.kind is not :file { fail file.error(:not_file) }

  recording = Recording { file, stat, size: stat.size / sample_bytes }
  if recording.has_wav_header() { fail recording.refusal(:has_header) }
  if stat.size % sample_bytes != 0 { fail recording.refusal(:half_sample) }
  recording
}

// Opens a file that `open` has accepted, and fails unless it's still as it was then.
pub fn Recording.reopen(path: Path, stat: io.Stat) -> Recording {
  claim if succeeds { result.stat == stat }

  recording = Recording { file: io.open(path), stat, size: stat.size / sample_bytes }
  recording.check_unchanged()
  recording
}

fn Recording.has_wav_header(self) -> Bool {
  @file.read_exact(0, 12) is some(head) and head.starts_with("RIFF") and head.ends_with("WAVE")
}

pub fn Recording.refusal(self, flaw: Flaw) -> BadRecording {
  BadRecording { name: @file.name, flaw }
}

// Fills `sound` with the samples from `start` on.
pub fn Recording.read_into(self, start: Size, edit sound: [u8]) {
  require start + pcm.count(sound) <= @size
  claim every contents: List<u8> {
    if succeeds and @holds(contents) {
      plain.samples(sound) == plain.samples(contents)[start..start + sound.size / 2]
    }
  }

  if @file.read_at(start * sample_bytes, edit sound) < sound.size { fail @file.error(:changed) }
}

// Measures a stretch of any length, by reading it into `buffer` a piece at a time.
pub fn Recording.measure(self, span: Span, frame_size: Size, edit buffer: [u8]) -> Meter {
  require span.end <= @size, frame_size > 0, pcm.count(buffer) > 0
  claim never uses files except [files.read]
  claim if succeeds { result.size == span.size() }
  claim every contents: List<u8> {
    if succeeds and @holds(contents) {
      result.samples == plain.samples(contents)[span.start..span.end]
    }
  }

  var heard = Meter(frame_size)
  for start in span.start..span.end by pcm.count(buffer) {
    edit piece = pcm.part(edit buffer, 0, min(span.end - start, pcm.count(buffer)))
    @read_into(start, edit piece)
    heard.add(piece)
  }

  heard
}

pub fn Recording.whole(self) -> Span { Span { start: 0, end: @size } }

// Fails if another program has changed the file since it was opened. Call it after the last read.
pub fn Recording.check_unchanged(self) {
  claim if succeeds {
    any io.File.stat(file) returned now { file.name == @file.name and now == @stat }
  }

  if @file.stat() != @stat { fail @file.error(:changed) }
}
