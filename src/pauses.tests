import system { FakeDisk }
import ./sounds { recorded, tone }

with Fs, Disk, FileInfo, FileControl = FakeDisk.new()

// A frame is ten samples, and 10 dB above the room is an amplitude of 100.
fn found(chapter: [i16], start: Size, end: Size) -> List<(Int, Int)> {
  within(recorded("chapter", chapter), Span { start, end }, NoiseFloor.of([1000], 1), 10)
    .map(pause => (pause.start, pause.end))
}

fn gap(start: Size, size: Size, amplitude: i16) -> List<i16> {
  tone(start, 9000) + tone(size, amplitude) + tone(200, 9000)
}

test "a pause is five frames that are no more than 10 dB above the room" {
  expect found(gap(200, 50, 100), 123, 333) == [(200, 250)]
  expect found(gap(200, 50, 101), 123, 333) == []
  expect found(gap(200, 49, 0), 123, 333) == []
}

test "frames are counted from the chapter's start" {
  expect found(gap(203, 56, 0), each(120..130), 333) == []
  expect found(gap(203, 57, 0), 123, 333) == [(210, 260)]
}

test "a pause counts if only one of its ends is allowed" {
  expect found(gap(200, 50, 0), 100, 200) == [(200, 200)]
  expect found(gap(200, 50, 0), 250, 300) == [(250, 250)]
  expect found(gap(200, 50, 0), 100, 199) == []
  expect found(gap(200, 50, 0), 251, 300) == []
}

test "a short last frame counts, but nothing beyond the chapter does" {
  expect found(tone(40, 0) + tone(60, 9000) + tone(40, 0), 0, 140) == []
  expect found(tone(50, 0) + tone(50, 9000) + tone(41, 0), 0, 141) == [(0, 50), (100, 141)]
}

// `pauses` are those that were found in a recording of 100 samples.
fn with_ends_added(pauses: [(Size, Size)], start: Size, end: Size) -> List<(Int, Int)> {
  spans = pauses.map(pause => Span { start: pause.0, end: pause.1 })
  with_ends(spans, Span { start, end }, 100).map(pause => (pause.start, pause.end))
}

test "an end that's allowed is a pause of one point, unless it's in a pause already" {
  expect with_ends_added([(10, 60)], 0, 100) == [(0, 0), (10, 60), (100, 100)]
  expect with_ends_added([(10, 60)], 1, 99) == [(10, 60)]
  expect with_ends_added([(0, 50)], 0, 100) == [(0, 50), (100, 100)]
  expect with_ends_added([(50, 100)], 0, 100) == [(0, 0), (50, 100)]
}
