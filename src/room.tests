import ./sounds { speech_in }

test "a retake's pauses get as much of the room as they lack" {
  room = Room.of([100], 0) else panic("it has a sample")
  (hiss, expected) = each((i16(0), i16(100)), (60, 140), (100, 100), (200, 200))
  var retake = [hiss, 5000, hiss]
  spoken = speech_in(retake, 1, room.power) else panic("there's speech")
  room.top_up(edit retake, spoken, 4096)
  expect retake == [expected, 5000, expected]
}

test "the room repeats, with its end faded into its start" {
  room = Room.of([100, 100, 1, 2, 3, -100, -100], 2) else panic("it has samples")
  expect room.play(6, 7) == [2, 3, -54, 54, 1, 2, 3]
}

test "a room that's shorter than a fade still plays" {
  expect Room.of([7], 100)?.play(5, 3) == [7, 7, 7]
  expect Room.of([], 100) is none
}
