// All that's decided about one mark before its audio is made.

import ./cuts { Cut }
import ./doubt { Doubt }
import ./level { Match }
import ./meter { Meter }
import ./patch { Patch }
import ./plain
import ./recording { Recording, Stamp }

// `retake_stamp` and `retake_samples` are how the retake's file was when it was measured.
pub type Plan {
  pub readonly cut: Cut,
  pub readonly retake_stamp: Stamp,
  pub readonly retake_samples: ProofOnly<List<i16>>,
  pub readonly level: Match,
  pub readonly patch: Patch,
  pub readonly doubts: List<Doubt>,
}
  claim @patch.cut == @cut.span
  // The gain that's applied is the one in the table, and it clips no sample of the whole retake.
  claim @patch.gain == @level.gain
  claim @retake_samples.size == @retake_stamp.size / 2
  claim plain.never_clips(@retake_samples, @patch.gain)

pub fn Plan.new(
  cut: Cut,
  retake: Recording,
  heard: Meter,
  level: Match,
  take patch: Patch,
  take doubts: List<Doubt>,
) -> Plan {
  proved require patch.cut == cut.span and patch.gain == level.gain
  proved require heard.size == retake.size and plain.never_clips(heard.samples, patch.gain)

  Plan { cut, retake_stamp: retake.stamp, retake_samples: heard.samples, level, patch, doubts }
}
