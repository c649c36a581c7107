// The switch for gaps at meeting points, and the lines that it leaves her to score.
import storage
import ./derived
import ./pattern { Pattern }
import ./size { Percent }

// This is the browser's setting, and no part of a design.
live saved_gaps = storage.slot("gaps", false)
pub live has_gaps = @saved_gaps.value

pub fn set_gaps(has_gaps: Bool) { @saved_gaps.set(has_gaps) }

// The lines that she scores, at 100%, for drawing at this size.
pub fn scores_for(percent: Percent) -> Pattern {
  if @has_gaps { derived.pattern.with_gaps(derived.sheet, percent) } else { derived.pattern }
}
