// What a pause is, and why looking at a few frames finds it. Keep this free of the code's helpers
// and constants.

part of pauses

// Whether the frame with this number exists, and is no more than 10 dB above the room.
spec fn is_quiet(heard: [i16], room: Int, frame_size: Int, frame: Int) -> Bool {
  opaque

  frame_size > 0
    and 0 <= frame
    and frame * frame_size < heard.size
    and plain.power(heard, frame * frame_size, frame_size) <= 10 * room
}

// Whether the frames from `first` up to `past` are the whole of a pause.
pub spec fn is_pause(heard: [i16], room: Int, frame_size: Int, first: Int, past: Int) -> Bool {
  past - first >= 5
    and not is_quiet(heard, room, frame_size, first - 1)
    and not is_quiet(heard, room, frame_size, past)
    and every frame in first..past { is_quiet(heard, room, frame_size, frame) }
}

// The same, as far as `powers` shows.
spec fn is_run(powers: [Power], room: Int, first: Int, past: Int) -> Bool {
  0 <= first
    and first + 5 <= past <= powers.size
    and (first == 0 or powers[first - 1] > 10 * room)
    and (past == powers.size or powers[past] > 10 * room)
    and every frame in first..past { powers[frame] <= 10 * room }
}

// Whether one of `found` is the allowed part of the points from `start` to `end`, and the others
// have none of those points.
spec fn is_found(found: [Span], allowed: Span, start: Int, end: Int) -> Bool {
  (any span in found {
    span.start == max(start, allowed.start) and span.end == min(end, allowed.end)
  })
    and every span in found {
      span.end < start or end < span.start or (start <= span.start and span.end <= end)
    }
}

// Whether `powers` tells which of the frames from `first` on are quiet.
spec fn shows(powers: [Power], first: Int, heard: [i16], room: Int, frame_size: Int) -> Bool {
  every i, power in powers {
    (power <= 10 * room) == is_quiet(heard, room, frame_size, first + i)
  }
}

// If five frames of a pause are seen, then what's seen of it is a run, which no other run touches.
proof fn pause_is_run(
  powers: [Power],
  first: Int,
  heard: [i16],
  room: Int,
  frame_size: Int,
  from: Int,
  to: Int,
) {
  spec start = max(from - first, 0)
  spec end = min(to - first, powers.size)

  require shows(powers, first, heard, room, frame_size)
  require is_pause(heard, room, frame_size, from, to), end - start >= 5

  claim is_run(powers, room, start, end)
  claim every a: Int, b: Int {
    if is_run(powers, room, a, b) {
      (a == start and b == end) or first + b < from or to < first + a
    }
  }
}
