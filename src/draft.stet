// A save that takes the same steps as io.save_with, but that several cores can write to at once.

import io
import system { Disk, OpenFile }

// Syncing this often has the disk work while the rest is made, and leaves little for the last sync.
const sync_interval_bytes = 1 << 27

// A hidden file beside `path`, which takes its place when it's published.
pub type Draft { path: Path, file: io.File, folder: OpenFile }

// Whether a save would refuse `path` for its spelling alone.
fn is_special(path: Str) -> Bool {
  is_device = path.starts_with("/dev/") and not path.starts_with("/dev/shm/")
  is_device or path.starts_with("/sys/") or path.ends_with("/")
}

expect is_special("/dev/new") and is_special("out.raw/") and not is_special("/dev/shm/out.raw")

// Returns none unless `path` is a plain file or a new name, in a folder that can be written to.
// io.save_with knows what to do with a link or a device, and how to report the rest.
pub fn Draft.begin(path: Path) -> Draft? {
  if is_special(path.display()) { return none }
  existing = io.stat_no_follow(path) catch _ { return none }
  if existing is some(stat) and stat.kind is not :file { return none }
  name = try path.name()
  :ok(folder) = Disk.open_to_change(:path(path)) else return none
  :ok(handle) = Disk.draft(folder, name.bytes, :writable, none) else return none
  Draft { path, file: io.File.of(handle, path.display()), folder }
}

pub fn Draft.write_at(self, at: Size, bytes: [u8]) {
  claim if succeeds {
    any io.File.write_at(_, place, written) returned _ { place == at and written == bytes }
  }

  @file.write_at(at, bytes)
  if (at + bytes.size) / sync_interval_bytes > at / sync_interval_bytes { @file.sync() }
}

// Calls `fill`, and then puts the draft in its place durably. After a failure, it's removed.
pub fn Draft.publish_after<E>(self, fill: fn() fails E | io.Error) {
  claim before Disk.publish(_, _, _) { io.File.sync returned _ }
  claim if succeeds { Disk.publish returned :done }
  claim if fails { Disk.unlink called or Disk.publish returned :done }

  {
    fill()
    @file.sync()
    match Disk.publish(@file.handle, false, false) {
      :done => {}
      :failed(reason) => fail @file.error(reason)
      else => fail @file.error(:other)
    }
  } catch e {
    _ = Disk.unlink(@file.handle)
    fail e
  }

  io.sync_parent(@path)
}
