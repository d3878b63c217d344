import system { FakeDisk }
import ./sounds { recorded, tone }

with Fs, Disk, FileInfo, FileControl = FakeDisk.new()

type Change = rewritten | rewritten_with_old_time | saved_anew | moved_aside | removed

test "however a recording is changed, that's noticed" {
  opened = recorded("0", tone(100, 2000))
  modified = io.open("0").stat().modified
  Fs.time += 1_000_000_000
  _ = io.read("0")
  opened.check_unchanged()

  louder = pcm.encode(tone(100, 30_000))
  match each(Change.all) {
    :rewritten => io.open_to_write("0").write_at(0, louder)
    :rewritten_with_old_time => {
      io.open_to_write("0").write_at(0, louder)
      file_details.set_times("0", modified, modified)
    }
    :saved_anew => io.save("0", louder)
    :moved_aside => io.rename("0", "backup")
    :removed => io.remove("0")
  }

  expect opened.check_unchanged() fails io.Error { reason: :changed, .. }
}

test "a retake that changes after it's measured isn't used" {
  measured = recorded("0", tone(100, 2000))
  expect Recording.reopen("0", measured.stamp).size == 100
  _ = recorded("0", tone(100, 30_000))
  expect Recording.reopen("0", measured.stamp) fails io.Error { reason: :changed, .. }
}
