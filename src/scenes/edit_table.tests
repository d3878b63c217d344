// The finished chapter is what the table says, and all but the retakes is an exact copy.

import random
import server/scenarios { run_command, start_command, write_file }
import ../main { command, finished, reading, seconds, with_studio, write_marks }
import ../pcm
import ../sounds { any_speech, tone }
import ./printed { all_rows }

test "a retake replaces the marked sentence" with scenarios {
  with_studio(() => {
    expect run_command(command).stdout.lines()[1..] == [
      "chapter,0,1200,0,1200,0,0:00:00.000,0:00:00.000,,",
      "retake,1200,2500,1200,2600,0,0:00:01.200,0:00:01.200,12.04,a.raw",
      "chapter,2500,3800,2600,3900,100,0:00:02.500,0:00:02.600,,",
    ]
    expect finished()[..1200] == reading()[..1200]
    expect finished()[1210..1290] == tone(80, 12)
    expect finished()[1400..2300] == tone(900, 8000)
    expect finished()[2350..2590] == tone(240, 12)
    expect finished()[2600..] == reading()[2500..]
  })
}

test "with no marks, the chapter is copied" with scenarios {
  with_studio(() => {
    write_marks("")
    expect run_command(command).exit_code == 0
    expect finished() == reading()
  })
}

// This reads only what the engineer sees, and doesn't depend on how cuts or gains are chosen.
test "the table accounts for every sample, and the cuts are within reach" (
  seed: u16,
  reach: u8,
  fade: u8,
) with scenarios {
  var rng = random.new(seed)
  chapter = any_speech(edit rng, 1 + rng.below(8))
  retake = any_speech(edit rng, 1 + rng.below(4))

  // Marks are often a few samples long, touch each other or reach an end of the chapter.
  var marked = List<(Int, Int)>(), start = rng.below(2) * rng.below(300)
  while start < chapter.size {
    end = min(start + 1 + rng.below(if rng.below(3) == 0 { 3 } else { 900 }), chapter.size)
    marked.push((start, end))
    start = end + rng.below(2) * rng.below(600)
  }

  with_studio(() => {
    write_file("chapter.raw", pcm.encode(chapter))
    write_file("takes/a.raw", pcm.encode(retake))
    write_marks(marked.reversed().map(((a, b)) => "{seconds(a)},{seconds(b)},a.raw\n").join(""))
    outcome = run_command("{command} --reach {reach}ms --fade {fade}ms")
    expect outcome.exit_code == 0

    out = finished()
    var old_at = 0, new_at = 0, retakes_seen = 0
    for row in all_rows(outcome) {
      printed.Row { old_start, old_end, new_start, new_end, moved, .. } = row
      expect (old_start, new_start, moved) == (old_at, new_at, new_at - old_at)
      if row.part == "chapter" {
        expect out[new_start..new_end] == chapter[old_start..old_end]
      } else {
        (mark_start, mark_end) = marked[retakes_seen]
        expect (old_start - mark_start).abs() <= reach and (old_end - mark_end).abs() <= reach
        retakes_seen += 1
      }

      (old_at, new_at) = (old_end, new_end)
    }

    expect (old_at, new_at, retakes_seen) == (chapter.size, out.size, marked.size)
  })
}

test "a table that can't be printed is reported" with scenarios {
  with_studio(() => {
    process = start_command(command)
    process.close_output()
    expect process.wait_for_exit(1m) == 3
  })
}
