import file_details
import random
import system { FakeDisk }
import ./sounds { any_speech, recorded, tone }

with Fs, Disk, FileInfo, FileControl = FakeDisk.new()

// Replaces `spans` of the chapter with the files 0, 1 and so on.
fn job_for(chapter: [i16], spans: [Span], block_size: Size) -> Job {
  listed = List.filled_by(spans.size, i => Mark { span: spans[i], retake: "{i}", line: i })
  tuning = Tuning { rate: 1000, reach: 40, fade: 10 }
  Job {
    chapter: recorded("chapter", chapter),
    marks: Frozen.of(Marks(listed, chapter.size)),
    retake_folder: ".",
    room: Room.of(recorded("room", tone(77, 12)), tuning, longest_held: 0),
    tuning,
    fader: Fader(tuning.fade),
    block_size,
  }
}

fn evenly_spaced(count: Size) -> List<Span> {
  List.filled_by(count, i => Span { start: 200 * i + 50, end: 200 * i + 150 })
}

test "several workers with small blocks save what one does with a single block" (seed: u16) {
  var rng = random.new(seed), spans = List<Span>(), start = rng.below(2) * rng.below(300)
  chapter = any_speech(edit rng, 1 + rng.below(8))
  while start < chapter.size {
    end = min(start + 1 + rng.below(400), chapter.size)
    _ = recorded("{spans.size}", any_speech(edit rng, 1 + rng.below(3)))
    spans.push(Span { start, end })
    start = end + rng.below(2) * rng.below(600)
  }

  whole = job_for(chapter, spans, 1 << 16).save("whole", 1)
  pieced = job_for(chapter, spans, 7 + rng.below(200)).save("pieced", 4)
  expect pieced.parts == whole.parts
  expect io.read("pieced") == io.read("whole")

  // An output that's a link is written from start to end, and not by offsets.
  file_details.make_symlink("linked", "link")
  expect job_for(chapter, spans, 7 + rng.below(200)).save("link", 4).parts == whole.parts
  expect io.read("linked") == io.read("whole")
}

test "whatever order the workers run in, a save that succeeds is right" {
  for i in 0..3 { _ = recorded("{i}", tone(20, 3) + tone(100 + 50 * i, 2000)) }
  expected = job_for(tone(700, 5000), evenly_spaced(3), 1 << 16).save("whole", 1)
  job = job_for(tone(700, 5000), evenly_spaced(3), 128)
  var is_saved = false
  simulate(() => {
    is_saved = (job.save("pieced", 3).parts == expected.parts or panic("wrong table")) catch _ {
      false
    }
  })

  if is_saved or io.exists("pieced") { expect io.read("pieced") == io.read("whole") }
}

test "a retake's loudest sample limits its gain, whichever block it's in" {
  var retake = tone(300, 2000)
  retake[each(0, 63, 64, 200, 299)] = each(i16(16_000), -16_000)
  _ = recorded("0", retake)
  timeline = job_for(tone(1000, 20_000), evenly_spaced(1), 64).save("out", 1)
  expect timeline.parts[1].source is :retake(_, _, matched, _)
    and matched.gain == 32_767 * 4096 / 16_000
}

// Returns what stands in the finished chapter for `old_sound`, which is between two sentences.
fn replaced(old_sound: [i16], retake: [i16], reading: i16) -> List<i16> {
  _ = recorded("0", retake)
  lead = tone(1000, reading) + tone(200, 12)
  marked = Span { start: 1100, end: 1300 + old_sound.size }
  row = job_for(lead + old_sound + lead.reversed(), [marked], 1 << 12).save("out", 1).parts[1]
  pcm.decode(io.read("out"))[row.after.start..row.after.end]
}

fn between(edit rng: random.Rng, low: Int, high: Int) -> i16 {
  i16(low + rng.below(high - low + 1))
}

fn peaks_near(samples: [i16], amplitude: Int) -> Bool {
  samples.max() is some(peak) and (peak - amplitude).abs() * 50 <= amplitude
}

test "whatever faint sound a spoken retake replaces, it's as loud as the reading" (seed: u16) {
  var rng = random.new(seed)
  reading = between(edit rng, 2000, 12_000)
  size = 10 * rng.below(200)
  loudest = if size < 1500 { reading / 8 } else { (reading - 1) / 10 }  // Or it's a whisper.
  faint = tone(size, between(edit rng, 12, loudest))
  retake = tone(600, between(edit rng, reading / 2, reading * 2))
  expect peaks_near(replaced(faint, retake, reading), reading)
}

test "a whispered retake is as quiet as the whisper that it replaces" (seed: u16) {
  var rng = random.new(seed)
  whisper = between(edit rng, 200, 1000)
  retake = tone(600, between(edit rng, whisper / 3, whisper * 3))
  expect peaks_near(replaced(tone(500 + 10 * rng.below(100), whisper), retake, 8000), whisper)
}

test "at whatever level its retake was recorded, a long whisper keeps its level and its pauses" (
  seed: u16,
) {
  var rng = random.new(seed)
  whisper = between(edit rng, 800, 2500)
  (size, gap) = (10 + 10 * rng.below(140), tone(10 * rng.below(50), 12))
  line = tone(size, whisper) + gap + tone(1500 - size + 10 * rng.below(150), whisper)
  heard = replaced(line, tone(600, between(edit rng, 200, 30_000)), 8000)
  expect peaks_near(heard, whisper) and heard.size == 100 + 600 + 100
}

test "a sound is surely a whisper from 1.5 s of speech, and down to 20 dB below the reading" {
  (line, is_whisper) = each(
    (tone(1500, 800), true),
    (tone(1500, 799), false),
    (tone(1490, 800), false),
    (tone(700, 800) + tone(500, 12) + tone(790, 800), false),
  )

  expect peaks_near(replaced(line, tone(600, 8000), 8000), if is_whisper { 800 } else { 8000 })
}

fn is_audible(sample: i16) -> Bool { Int(sample).abs() > 50 }

test "at whatever level a retake was recorded, its words are kept and its lead-in isn't" (
  seed: u16,
) {
  var rng = random.new(seed), words = tone(300, 4000)
  for _ in 0..rng.below(4) {
    (word, gap) = (tone(10 + 10 * rng.below(40), between(edit rng, 100, 400)), 10 * rng.below(40))
    words = (words + tone(gap, 12) + word).reversed()
  }

  divisor = between(edit rng, 1, 12)
  retake = (tone(700, 12) + words + tone(700, 12)).map(sample => sample / divisor)
  heard = replaced(tone(600, 4000), retake, 4000)

  // The soft words lie within the pauses of 100, and leave a fade of 10.
  lead = words.find_where(sample => sample.abs() == 4000) else panic("one word is loud")
  (before, after) = (max(100 - lead, 10), max(100 - (words.size - lead - 300), 10))
  expect heard.map(is_audible) == (tone(before, 12) + words + tone(after, 12)).map(is_audible)
}

// Up to two sounds, each followed by a gap. They have under a thirtieth of the power of a voice at
// 4000.
fn any_breaths(edit rng: random.Rng) -> List<i16> {
  var samples = List<i16>()
  for _ in 0..rng.below(3) {
    samples += tone(10 + 10 * rng.below(30), between(edit rng, 60, 730))
    samples += tone(10 * rng.below(2) * rng.below(40), 12)
  }

  samples
}

fn audible_part(samples: [i16]) -> List<i16> {
  samples.map(sample => if is_audible(sample) { sample } else { 0 })
}

test "whatever breaths are beside them, the words keep the old pauses and no breath is cut off" (
  seed: u16,
) {
  var rng = random.new(seed)
  (old_lead, old_tail) = (any_breaths(edit rng), any_breaths(edit rng).reversed())
  (lead, tail) = (any_breaths(edit rng), any_breaths(edit rng).reversed())
  spoken = lead + tone(1000 + 10 * rng.below(50), 4000) + tail
  retake = tone(10 + 10 * rng.below(30), 12) + spoken + tone(10 + 10 * rng.below(30), 12)
  heard = replaced(old_lead + tone(1000, 4000) + old_tail, retake, 4000)

  // The cuts are 100 samples from the old sound, and a fade is 10.
  before = max(100 + old_lead.size - lead.size, 10)
  after = max(100 + old_tail.size - tail.size, 10)
  expect audible_part(heard) == audible_part(tone(before, 0) + spoken + tone(after, 0))
}

test "a quiet retake's hiss isn't taken for words, however much gain it's given" (seed: u16) {
  var rng = random.new(seed)
  hiss = tone(700, between(edit rng, 0, 37))
  retake = hiss + tone(300, between(edit rng, 250, 4000)) + hiss
  expect replaced(tone(600, 4000), retake, 4000).size == 100 + 300 + 100
}

test "of several bad retakes, the earliest is reported, and nothing is left behind" {
  _ = recorded("0", tone(100, 2000))
  _ = recorded("1", tone(5000, 0))
  job = job_for(tone(1000, 5000), evenly_spaced(4), 16)
  expect job.save("out", 4) fails BadMark.no_speech(1, _)
  expect io.list_names(".") == ["0", "1", "chapter", "room"]
}

test "a chapter or a room that changes during the run fails it" {
  _ = recorded("0", tone(100, 2000))
  job = job_for(tone(1000, 5000), evenly_spaced(1), 64)
  io.open_to_write("./{each("chapter", "room")}").add([0, 0])

  // An output that's a link is saved in another way.
  if each(false, true) { file_details.make_symlink("linked", "out") }
  names = io.list_names(".")
  expect job.save("out", 4) fails io.Error { reason: :changed, .. }
  expect io.list_names(".") == names
}

test "a chapter that an editor saves during the run fails it" {
  _ = recorded("0", tone(100, 2000))
  job = job_for(tone(1000, 5000), evenly_spaced(1), 64)
  io.save("chapter", pcm.encode(tone(1000, 2500)))
  expect job.save("out", 4) fails io.Error { reason: :changed, .. }
}

test "a retake that changes after it's measured isn't used" {
  measured = recorded("0", tone(100, 2000))
  expect Recording.reopen("0", measured.stamp).size == 100
  _ = recorded("0", tone(100, 30_000))
  expect Recording.reopen("0", measured.stamp) fails io.Error { reason: :changed, .. }
}

test "a session that changes between two of its rows fails the run" {
  for name in ["session", "other"] { _ = recorded(name, tone(100, 2000)) }
  text = "start,end,retake,from\n0,0.1,session,\n2,2.1,other,\n4,4.1,session,\n"
  job = Job { ..job_for(tone(5000, 5000), [], 10), marks: Frozen.of(marks.parse(text, 1000, 5000)) }

  // By then the first row has been written, and the last hasn't been planned.
  with Work = Schedule(job.marks, job.tuning, job.block_size) {
    expect job.work("out", (at, _) => {
      if at == 2000 { io.save("session", pcm.encode(tone(200, 2000))) }
    }) fails io.Error { reason: :changed, .. }
  }
}

type Change = rewritten | rewritten_with_old_time | saved_anew | moved_aside | removed

test "however a recording is changed, that's noticed" {
  opened = recorded("0", tone(100, 2000))
  modified = io.open("0").stat().modified
  Fs.time += 1_000_000_000
  _ = io.read("0")
  opened.check_unchanged()

  louder = pcm.encode(tone(100, 30_000))
  match each(Change.all) {
    :rewritten => io.open_to_write("0").write_at(0, louder)
    :rewritten_with_old_time => {
      io.open_to_write("0").write_at(0, louder)
      file_details.set_times("0", modified, modified)
    }
    :saved_anew => io.save("0", louder)
    :moved_aside => io.rename("0", "backup")
    :removed => io.remove("0")
  }

  expect opened.check_unchanged() fails io.Error { reason: :changed, .. }
}

test "however quiet the pauses nearby are, a cut stays in the one that was marked" (seed: u16) {
  var rng = random.new(seed), chapter = List<i16>(), points = List<(Size, Span)>()
  for _ in 0..2 + rng.below(10) {
    pause = Span { start: chapter.size, end: chapter.size + 50 + 10 * rng.below(3) }
    chapter += tone(pause.size(), between(edit rng, 0, 37))
    chapter += tone(10 + 10 * rng.below(2), between(edit rng, 38, [60, 8000][rng.below(2)]))
    points.push((pause.start + 5 * rng.below(pause.size() / 5 + 1), pause))
  }

  // Each mark runs from one pause to the next, so some of them touch.
  firsts = List.filled_by(points.size - 1, i => i).filter(_ => rng.below(3) > 0)
  for i in 0..firsts.size { _ = recorded("{i}", tone(100, 2000)) }
  spans = firsts.map(i => Span { start: points[i].0, end: points[i + 1].0 })
  timeline = job_for(chapter, spans, 1 << 12).save("out", 1)
  for i, row in timeline.parts.filter(part => part.source is not :chapter) {
    (opening, closing) = (points[firsts[i]].1, points[firsts[i] + 1].1)
    expect opening.start <= row.before.start <= opening.end
    expect closing.start <= row.before.end <= closing.end
  }
}
