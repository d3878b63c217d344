import random
import system { FakeDisk }
import ./plain_patch
import ./recording { BadRecording }
import ./sounds { recorded, tone }

with Fs, Disk, FileInfo, FileControl = FakeDisk.new()

fn tuning_with(fade: Size) -> Tuning { Tuning { rate: 1000, reach: 0, fade } }

fn played(samples: [i16], fade: Size, position: Size, size: Size) -> List<i16> {
  var sound = pcm.silence(size)
  room = Room.of(recorded("room", samples), tuning_with(fade), longest_held: each(0, 1000))
  room.play(position, edit sound)
  pcm.decode(sound)
}

test "the room repeats, with its end faded into its start" {
  expect played([100, 100, 1, 2, 3, -100, -100], 2, 6, 7) == [2, 3, -54, 54, 1, 2, 3]
}

test "a room that's shorter than a fade still plays" {
  expect played([7], 100, 5, 3) == [7, 7, 7]
  expect played([], 100, 5, 3) fails BadRecording { flaw: :empty, .. }
}

test "the room plays the plain loop" (samples: List<i16>, fade: u8, position: u16, size: u8) {
  looped = plain_patch.room_loop(samples + [1], fade % 8)
  expect played(samples + [1], fade % 8, position, size)
    == List.filled_by(size, at => looped[(at + position) % looped.size])
}

test "wherever a noise is in the recording, the room's power is that of the rest" (seed: u16) {
  var rng = random.new(seed)
  hiss = 10 + rng.below(100)
  var samples = tone(1000 + rng.below(1000), i16(hiss))
  noise = tone(rng.below(200), i16(2000 + rng.below(30_000)))
  at = rng.below(samples.size - noise.size + 1)
  samples[at..at + noise.size].copy_from(noise)
  room = Room.of(recorded("room", samples), tuning_with(10))
  expect room.fill_power == hiss * hiss and room.floor == NoiseFloor.of([hiss * hiss], 1)
}
