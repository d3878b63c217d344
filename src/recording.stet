// An audio file that's read a piece at a time, so that a long chapter is never all in memory.

import file_details
import io
import system { FileKind, FileTime }
import unix
import ./audio { Span }
import ./meter { Meter }
import ./pcm { sample_bytes }
import ./plain

// A good number of samples to read at once.
pub const piece_size = 1 << 15

// What shows that a file has changed. An io.Stat lacks `changed`, which no program can put back,
// and which also moves when another file takes this one's name.
pub data Stamp {
  kind: FileKind,
  size: Int,
  modified: FileTime,
  changed: FileTime,
  device: Int,
  inode: Int,
}

fn stamp_now(file: io.File) -> Stamp {
  claim if succeeds {
    any file_details.metadata_of(_) returned now {
      (result.size, result.modified, result.changed) == (now.size, now.modified, now.changed)
        and (result.kind, result.device, result.inode) == (now.kind, now.device, now.inode)
    }
  }

  details = file_details.metadata_of(file)
  unix.Metadata { kind, size, modified, changed, device, inode, .. } = details
  Stamp { kind, size, modified, changed, device, inode }
}

// `stamp` is how the file was when it was opened.
pub type Recording { file: io.File, pub readonly stamp: Stamp, pub readonly size: Size }
  claim @size == @stamp.size / 2

// Whether the file's size and every read of it so far agree with `contents`. Claims about what's
// read are under this condition, since no proof can know that other programs leave a file alone.
pub spec fn Recording.holds(self, contents: [u8]) -> Bool {
  contents.size == @stamp.size and io.holds(@file.name, contents)
}

pub table Flaw | message: LogLine {
  half_sample  | "it ends in half a sample, so it isn't 16-bit audio"
  has_header   | "it's a WAV file, and not raw samples"
  empty        | "it's empty"
  dc_offset    | "it has a DC offset, which would make soft words pass for pauses"
}

pub data BadRecording { name: Text, flaw: Flaw }

BadRecording is Shown {
  fn text(self) -> LogLine { "{@name}: {@flaw.message}" }
}

pub fn Recording.open(path: Path) -> Recording {
  file = io.open(path)
  stamp = stamp_now(file)
  if stamp.kind is :folder { fail file.error(:is_folder) }
  if stamp.kind is not :file { fail file.error(:not_file) }

  recording = Recording { file, stamp, size: stamp.size / sample_bytes }
  if recording.has_wav_header() { fail recording.refusal(:has_header) }
  if stamp.size % sample_bytes != 0 { fail recording.refusal(:half_sample) }
  recording
}

// Opens a file that `open` has accepted, and fails unless it's still as it was then.
pub fn Recording.reopen(path: Path, stamp: Stamp) -> Recording {
  claim if succeeds { result.stamp == stamp }

  recording = Recording { file: io.open(path), stamp, size: stamp.size / sample_bytes }
  recording.check_unchanged()
  recording
}

fn Recording.has_wav_header(self) -> Bool {
  @file.read_exact(0, 12) is some(head) and head.starts_with("RIFF") and head.ends_with("WAVE")
}

pub fn Recording.name(self) -> Text { @file.name }

pub fn Recording.refusal(self, flaw: Flaw) -> BadRecording { BadRecording { name: @name(), flaw } }

// Fills `sound` with the samples from `start` on.
pub fn Recording.read_into(self, start: Size, edit sound: [u8]) {
  require start + pcm.count(sound) <= @size
  claim every contents: List<u8> {
    if succeeds and @holds(contents) {
      plain.samples(sound) == plain.samples(contents)[start..start + sound.size / 2]
    }
  }

  if @file.read_at(start * sample_bytes, edit sound) < sound.size { fail @file.error(:changed) }
}

// Measures a span of any length, by reading it into `buffer` a piece at a time.
pub fn Recording.measure(self, span: Span, frame_size: Size, edit buffer: [u8]) -> Meter {
  require span.end <= @size, frame_size > 0, pcm.count(buffer) > 0
  claim never uses files except [files.read]
  claim if succeeds { result.size == span.size() }
  claim every contents: List<u8> {
    if succeeds and @holds(contents) {
      result.samples == plain.samples(contents)[span.start..span.end]
    }
  }

  var heard = Meter(frame_size)
  for start in span.start..span.end by pcm.count(buffer) {
    edit piece = pcm.part(edit buffer, 0, min(span.end - start, pcm.count(buffer)))
    @read_into(start, edit piece)
    heard.add(piece)
  }

  heard
}

// Fails if another program has changed the file since it was opened. Call it after the last read.
pub fn Recording.check_unchanged(self) {
  claim if succeeds {
    any stamp_now(file) returned now { file.name == @file.name and now == @stamp }
  }

  if stamp_now(@file) != @stamp { fail @file.error(:changed) }
}

// Whether the file that was opened as `stamp` has been found unchanged.
pub spec fn was_checked(stamp: Stamp) -> Bool {
  any Recording.check_unchanged(checked) returned _ { checked.stamp == stamp }
}
