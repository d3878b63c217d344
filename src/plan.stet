// Decides all about one mark before its audio is made: the retake's stretch, gain and timing.

import ./audio { Gain, Span }
import ./cuts { Cut, is_stretch_for }
import ./gain { Match }
import ./job { Job }
import ./loudness { NoiseFloor }
import ./marks { BadMark }
import ./meter { Meter }
import ./patch { Edge, LeveledRetake, Patch }
import ./plain
import ./recording { Recording, Stamp }
import ./room { Room }
import ./speech { Speech }
import ./target
import ./warning { Evidence, Warning }

// `stretch` is the part of the retake's file that's used. `retake_stamp` and `retake_samples` are
// how that file and that stretch were when they were measured.
pub type Plan {
  pub readonly cut: Cut,
  pub readonly stretch: Span,
  pub readonly retake_stamp: Stamp,
  pub readonly retake_samples: ProofOnly<List<i16>>,
  pub readonly matched: Match,
  pub readonly patch: Patch,
  pub readonly warnings: List<Warning>,
}
  claim @patch.cut == @cut.span
  claim is_stretch_for(@stretch, @cut.request.mark, @cut.request.reach, @retake_stamp.size / 2)
  // The gain that's applied is the one in the table, and it clips no sample of the whole retake.
  claim @patch.gain == @matched.gain
  claim @retake_samples.size == @stretch.size()
  claim plain.never_clips(@retake_samples, @patch.gain)

// Whether the plan's samples, which its gain can't clip, are all of those in its stretch of `file`.
pub spec fn Plan.is_measured_from(self, file: Recording) -> Bool {
  @retake_stamp == file.stamp and every contents: List<u8> {
    if file.holds(contents) {
      @retake_samples == plain.samples(contents)[@stretch.start..@stretch.end]
    }
  }
}

// Whether its stretch was cut by this mark's own times, and its gain has this mark's own nudge.
pub spec fn Plan.was_chosen_for_its_mark(self, floor: NoiseFloor) -> Bool {
  (any cuts.choose_stretch(file, asked, _, room) returned found {
    found.span == @stretch
      and file.stamp == @retake_stamp
      and asked == @cut.request.mark
      and room == floor
  })
    and any gain.matching(_, _, _, nudge) returned found {
      found == @matched and nudge == @cut.request.mark.nudge
    }
}

// Plans the retake that goes in place of `cut`. `file` is the one that its mark names.
pub fn make(job: Job, cut: Cut, file: Recording, edit buffer: [u8]) -> Plan {
  proved require cut.request.reach == job.tuning.reach
  claim never uses files except [files.read]
  claim if succeeds { result.is_measured_from(file) }
  claim if succeeds { result.was_chosen_for_its_mark(job.room.floor) }

  mark = cut.request.mark
  used = cuts.choose_stretch(file, mark, job.tuning, job.room.floor)
  heard = file.measure(used.span, job.tuning.frame_size(), edit buffer)
  spoken = speech.find(heard, job.room.floor) else fail BadMark.no_speech(mark.line, file.name())
  goal = target.choose(job, cut.span, spoken.level, edit buffer)
  matched = gain.matching(heard.peak, spoken.level, goal.level, mark.nudge)
  leveled = with_gain(heard, spoken, matched.gain, job.room)
  (opening, closing) = edges(job, cut.span, goal.sentence)

  may_split = cut.may_split or used.may_split
  evidence = Evidence { matched, goal, nudge: mark.nudge, heard, kept: leveled.speech, may_split }
  Plan {
    cut,
    stretch: used.span,
    retake_stamp: file.stamp,
    retake_samples: heard.samples,
    matched,
    patch: Patch(leveled, cut.span, opening, closing, job.tuning),
    warnings: evidence.warnings(),
  }
}

// A gain may bring out words that were too soft to tell from the room, so this listens again.
fn with_gain(heard: Meter, spoken: Speech, gain: Gain, room: Room) -> LeveledRetake {
  claim result.gain == gain

  kept = spoken.down_to(heard, room.floor_for(spoken.background, gain))
  LeveledRetake { size: heard.size, top_up: room.top_up(kept.background, gain), speech: kept, gain }
}

// Returns the two ends of the patch for `cut`. A fade is shortened if the chapter runs out.
fn edges(job: Job, cut: Span, removed: Speech?) -> (Edge, Edge) {
  (before, after) = patch.pauses_around(removed, cut.size())
  opening = Edge { pause: before, fade: min(job.tuning.fade, job.chapter.size - cut.start) }
  closing = Edge { pause: after, fade: min(job.tuning.fade, cut.end) }
  (opening, closing)
}
