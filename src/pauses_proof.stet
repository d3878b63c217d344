// What a pause is, and why looking at a few frames finds it. Keep this free of the code's helpers
// and constants.

part of pauses

spec fn is_within_10_db(energy: Int, room: NoiseFloor, frame_size: Int) -> Bool {
  energy * 65_536 <= 10 * room.fine_power * frame_size
}

// Whether `limit` is the most energy that a quiet frame can have.
spec fn is_limit(limit: Int, room: NoiseFloor, frame_size: Int) -> Bool {
  is_within_10_db(limit, room, frame_size) and not is_within_10_db(limit + 1, room, frame_size)
}

// Whether the frame with this number exists, and is no more than 10 dB above the room.
spec fn is_quiet(heard: [i16], room: NoiseFloor, frame_size: Int, frame: Int) -> Bool {
  opaque

  frame_size > 0
    and 0 <= frame
    and frame * frame_size < heard.size
    and is_within_10_db(plain.frame_energy(heard, frame * frame_size, frame_size), room, frame_size)
}

// Whether each of the samples from `start` up to `end` is in a quiet frame.
pub spec fn is_all_quiet(
  heard: [i16],
  room: NoiseFloor,
  frame_size: Int,
  start: Int,
  end: Int,
) -> Bool {
  frame_size > 0 and every at in start..end { is_quiet(heard, room, frame_size, at / frame_size) }
}

// Whether the frames from `first` up to `past` are the whole of a pause.
pub spec fn is_pause(
  heard: [i16],
  room: NoiseFloor,
  frame_size: Int,
  first: Int,
  past: Int,
) -> Bool {
  past - first >= 5
    and not is_quiet(heard, room, frame_size, first - 1)
    and not is_quiet(heard, room, frame_size, past)
    and every frame in first..past { is_quiet(heard, room, frame_size, frame) }
}

// The same, as far as `energies` shows.
spec fn is_run(energies: [Energy], limit: Int, first: Int, past: Int) -> Bool {
  0 <= first
    and first + 5 <= past <= energies.size
    and (first == 0 or energies[first - 1] > limit)
    and (past == energies.size or energies[past] > limit)
    and every frame in first..past { energies[frame] <= limit }
}

// Whether one of `found` is the allowed part of the points from `start` to `end`, and the others
// have none of those points.
spec fn is_found(found: [Span], allowed: Span, start: Int, end: Int) -> Bool {
  (any span in found {
    span.start == max(start, allowed.start) and span.end == min(end, allowed.end)
  })
    and every span in found {
      span.end < start or end < span.start or (start <= span.start and span.end <= end)
    }
}

// Whether `energies` tells which of the frames from `first` on are quiet.
spec fn shows(
  energies: [Energy],
  limit: Int,
  first: Int,
  heard: [i16],
  room: NoiseFloor,
  frame_size: Int,
) -> Bool {
  every i, energy in energies {
    (energy <= limit) == is_quiet(heard, room, frame_size, first + i)
  }
}

// If five frames of a pause are seen, then what's seen of it is a run, which no other run touches.
proof fn pause_is_run(
  energies: [Energy],
  limit: Int,
  first: Int,
  heard: [i16],
  room: NoiseFloor,
  frame_size: Int,
  from: Int,
  to: Int,
) {
  spec start = max(from - first, 0)
  spec end = min(to - first, energies.size)

  require shows(energies, limit, first, heard, room, frame_size)
  require is_pause(heard, room, frame_size, from, to), end - start >= 5

  claim is_run(energies, limit, start, end)
  claim every a: Int, b: Int {
    if is_run(energies, limit, a, b) {
      (a == start and b == end) or first + b < from or to < first + a
    }
  }
}

proof fn run_is_quiet(
  energies: [Energy],
  limit: Int,
  first: Int,
  heard: [i16],
  room: NoiseFloor,
  frame_size: Int,
  run: Span,
) {
  require frame_size > 0, first >= 0, shows(energies, limit, first, heard, room, frame_size)
  require is_run(energies, limit, run.start, run.end)
  claim is_all_quiet(
    heard,
    room,
    frame_size,
    (first + run.start) * frame_size,
    (first + run.end) * frame_size,
  )
}

// A pause has some of its recording's samples.
proof fn pause_is_inside(heard: [i16], room: NoiseFloor, frame_size: Int, from: Int, to: Int) {
  require is_pause(heard, room, frame_size, from, to)
  claim 0 < to * frame_size and from * frame_size < heard.size
}
