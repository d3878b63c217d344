import system { FakeDisk }
import ./plain_patch
import ./recording { BadRecording }
import ./sounds { recorded }

with Fs, Disk, FileInfo, FileControl = FakeDisk.new()

fn played(samples: [i16], fade: Size, position: Size, size: Size) -> List<i16> {
  var sound = pcm.silence(size)
  Room.of(recorded("room", samples), fade, longest_held: each(0, 1000)).play(position, edit sound)
  pcm.decode(sound)
}

test "the room repeats, with its end faded into its start" {
  expect played([100, 100, 1, 2, 3, -100, -100], 2, 6, 7) == [2, 3, -54, 54, 1, 2, 3]
}

test "a room that's shorter than a fade still plays" {
  expect played([7], 100, 5, 3) == [7, 7, 7]
  expect played([], 100, 5, 3) fails BadRecording { flaw: :empty, .. }
}

test "the room plays the plain loop" (samples: List<i16>, fade: u8, position: u16, size: u8) {
  looped = plain_patch.room_loop(samples + [1], fade % 8)
  expect played(samples + [1], fade % 8, position, size)
    == List.filled_by(size, at => looped[(at + position) % looped.size])
}
