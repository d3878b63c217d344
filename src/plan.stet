// All that's decided about one mark before its audio is made.

import ./audio { Span }
import ./cuts { Cut, is_take_for }
import ./warning { Warning }
import ./level { Match }
import ./meter { Meter }
import ./patch { Patch }
import ./plain
import ./recording { Recording, Stamp }

// The retake is the stretch `excerpt` of its file. `retake_stamp` and `retake_samples` are how that
// file and that stretch were when they were measured.
pub type Plan {
  pub readonly cut: Cut,
  pub readonly excerpt: Span,
  pub readonly retake_stamp: Stamp,
  pub readonly retake_samples: ProofOnly<List<i16>>,
  pub readonly level: Match,
  pub readonly patch: Patch,
  pub readonly warnings: List<Warning>,
}
  claim @patch.cut == @cut.span
  claim is_take_for(@excerpt, @cut.request.mark, @cut.request.reach, @retake_stamp.size / 2)
  // The gain that's applied is the one in the table, and it clips no sample of the whole retake.
  claim @patch.gain == @level.gain
  claim @retake_samples.size == @excerpt.size()
  claim plain.never_clips(@retake_samples, @patch.gain)

pub fn Plan.new(
  cut: Cut,
  retake: Recording,
  excerpt: Span,
  heard: Meter,
  level: Match,
  take patch: Patch,
  take warnings: List<Warning>,
) -> Plan {
  proved require patch.cut == cut.span and patch.gain == level.gain
  proved require is_take_for(excerpt, cut.request.mark, cut.request.reach, retake.size)
  proved require heard.size == excerpt.size() and plain.never_clips(heard.samples, patch.gain)

  Plan {
    cut,
    excerpt,
    retake_stamp: retake.stamp,
    retake_samples: heard.samples,
    level,
    patch,
    warnings,
  }
}
